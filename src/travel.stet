// Searches the doubts about the sheet's travel between two moments. UNWIND and FOUND measure from
// the reel's end or from another flaw, so a doubt elsewhere on the reel doesn't matter to them.
import ./doubts { Doubt, Doubts }
import ./setup { Tolerance }
import ./statuses { Status }
import ./units { Time }

// Whether any of the doubt's step is between these moments, whichever comes first.
fn is_between(doubt: Doubt, a: Time, b: Time) -> Bool {
  // The two spans share some time.
  claim if doubt.since < doubt.until {
    result == (max(doubt.since, min(a, b)) < min(doubt.until, max(a, b)))
  }

  a != b and doubt.since < max(a, b) and doubt.until > min(a, b)
}

spec fn has_between(doubts: Doubts, severity: Status, a: Time, b: Time) -> Bool {
  any until: Time {
    doubts.at(until) is some(doubt) and doubt.severity() == severity and is_between(doubt, a, b)
  }
}

pub spec fn worst_over(doubts: Doubts, a: Time, b: Time) -> Status {
  if has_between(doubts, :broke, a, b) { return :broke }
  if has_between(doubts, :unclear, a, b) { return :unclear }
  if has_between(doubts, :slipped, a, b) { :slipped } else { :certain }
}

// Returns the worst doubt over the travel between `origin` and each of these times.
pub fn worst_between(doubts: Doubts, origin: Time, times: [Time]) -> List<Status> {
  claim result.size == times.size
  claim if doubts.is_valid() {
    every index, time in times { result[index] == worst_over(doubts, origin, time) }
  }

  earliest = min(times.min() else origin, origin)
  latest = max(times.max() else origin, origin)
  nearest = nearest_to(doubts, origin, earliest, latest)
  prove every time in times {
    every severity: Status {
      if doubts.is_valid() {
        has_between(doubts, severity, origin, time) == has_among(nearest, severity, origin, time)
      }
    }
  }

  times.map(time => worst_among(nearest, origin, time))
}

// Whether a doubt has the other's severity, and is passed on any way from `origin` that the other
// is.
spec fn screens(doubt: Doubt, other: Doubt, origin: Time) -> Bool {
  doubt.severity() == other.severity()
    and (if other.since < origin { doubt.since < origin and doubt.until >= other.until })
    and if other.until > origin { doubt.until > origin and doubt.since <= other.since }
}

// Of each severity, only the nearest doubt on either side of the origin matters.
fn nearest_to(doubts: Doubts, origin: Time, earliest: Time, latest: Time) -> List<Doubt> {
  claim if doubts.is_valid() {
    every doubt in result { doubts.at(doubt.until) == doubt }
  }

  claim every until: Time {
    if doubts.is_valid()
        and doubts.at(until) is some(other)
        and until > earliest
        and other.since < latest {
      any doubt in result { screens(doubt, other, origin) }
    }
  }

  var before = Map<Status, Doubt>(), after = Map<Status, Doubt>()
  for row in doubts.rows.all().after(earliest) {
    invariant every severity: Status {
      if doubts.is_valid() and before.get(severity) is some(kept) {
        doubts.at(kept.until) == kept
          and kept.severity() == severity
          and kept.since < origin
          and every until: Time {
            if _rest.rows_left().has(until) { kept.until < until }
          }
      }
    }

    invariant every severity: Status {
      if doubts.is_valid() and after.get(severity) is some(kept) {
        doubts.at(kept.until) == kept
          and kept.severity() == severity
          and kept.until > origin
          and every until: Time {
            if _rest.rows_left().has(until) { kept.until < until }
          }
      }
    }

    invariant every until: Time {
      if doubts.is_valid()
          and doubts.at(until) is some(seen)
          and until > earliest
          and not _rest.rows_left().has(until) {
        (if seen.since < origin {
          before.get(seen.severity()) is some(kept) and kept.until >= until
        })
          and if until > origin {
            after.get(seen.severity()) is some(kept) and kept.until <= until
          }
      }
    }

    doubt = row.value().doubt()
    if doubt.since >= latest { break }
    status: Status = doubt.severity()
    if doubt.since < origin { before[status] = doubt }
    if doubt.until > origin and not after.has(status) { after[status] = doubt }
  }

  before.values() + after.values()
}

spec fn has_among(doubts: [Doubt], severity: Status, a: Time, b: Time) -> Bool {
  any doubt in doubts { doubt.severity() == severity and is_between(doubt, a, b) }
}

fn worst_among(nearest: [Doubt], a: Time, b: Time) -> Status {
  claim result is :certain
    or (result is :slipped | :unclear | :broke and has_among(nearest, result, a, b))
  claim every severity: Status {
    if has_among(nearest, severity, a, b) { severity.code <= result.code }
  }

  worst = nearest.filter(doubt => is_between(doubt, a, b)).max_by(doubt => doubt.severity().code)
  if worst is some(doubt) { doubt.severity() } else { :certain }
}

// The most by which the track may overstate the sheet's travel in this time.
pub fn overstated_um(doubts: Doubts, since: Time, until: Time) -> Int {
  var total_um = 0
  for row in doubts.rows.all().after(since) {
    if row.value().doubt().since >= until { break }
    total_um += row.value().doubt().overstated_um
  }

  total_um
}

// Only the two ends of a stop that may have been a stall are saved as doubts. So it may have been
// one wherever the track got no further between two that are unclear or worse.
pub fn may_have_stalled_at(doubts: Doubts, time: Time, tolerance: Tolerance) -> Bool {
  before = doubts.last_through(time) else return false
  after = doubts.rows.all().after(time).next()?.value().doubt() else return false
  if before.severity() is :slipped or after.severity() is :slipped { return false }

  // A wheel may tremble by the tolerance either way.
  before.until < after.since and after.from <= before.reached() + 2 * tolerance.along_um()
}
