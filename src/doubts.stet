// Saves the steps of the track that can't be trusted.
import server/store
import ./reels { Reel, ReelNumber }
import ./rows { DoubtRow }
import ./setup { Setup }
import ./statuses { Severity }
import ./track { Point }
import ./units { Position, Time }

pub type Cause =
  // Wheels disagree. If none counted backward, `lag_um` is how far they fell behind the track.
  | slip(lag_um: Int?)
  // The travel was guessed or rounded too far, or it's a stop that a scanner can't vouch for.
  | guess
  // The track only backed up past a cut. Correcting the turn-up of the reel that was the newest
  // when that was found may lift the doubt.
  | overrun(newest: ReelNumber)
  // The track skipped `gap_um`, which no wheel counts. The reading that showed the break needn't be
  // at the step's end.
  | sheet_break(gap_um: Int, shown_at: Time)

pub data Doubt {
  since: Time,
  until: Time,
  cause: Cause,
  from: Position,      // the first paper that it casts doubt on
  overstated_um: Int,  // the most by which the track may overstate the sheet's travel

  // The part of that which only allows for the sheet having backed up, or for a break, done so
  // first.
  reversal_um: Int,

  hides_break: Bool,  // whether a break that no count showed would explain it too
}

pub fn Doubt.severity(self) -> Severity {
  match @cause {
    :slip(_) => :slipped
    :guess | :overrun(_) => :unclear
    :sheet_break(_, _) => :broke
  }
}

pub fn Doubt.is_break(self) -> Bool { @cause is :sheet_break(_, _) }

pub fn Doubt.is_overrun(self) -> Bool { @cause is :overrun(_) }

// Whether it's a break that may have come after this time.
pub fn Doubt.is_break_after(self, time: Time) -> Bool {
  claim result == (@cause is :sheet_break(_, shown_at) and time < max(shown_at, @since + 1))

  @cause is :sheet_break(_, shown_at) and (time <= @since or time < shown_at)
}

// The furthest that the track got in this step.
pub fn Doubt.reached(self) -> Position { @from + @overstated_um - @reversal_um }

// Each row is one step of the track, under the time that it ends. So rows never overlap.
pub type Doubts { pub readonly rows: store.Table<Time, DoubtRow, store.OnDisk> = store.Table() }

pub Doubts is store.Tables

pub fn Doubts.new() -> Doubts { Doubts {} }

pub spec fn Doubts.at(self, until: Time) -> Doubt? { @rows.row(until)?.doubt() }

pub spec fn Doubts.is_valid(self) -> Bool {
  (every until: Time {
    if @at(until) is some(doubt) {
      doubt.since < doubt.until and doubt.until == until and doubt.overstated_um >= 0
    }
  })
    and every until: Time, later: Time {
      if until < later and @at(until) is not none and @at(later) is some(next) {
        until <= next.since
      }
    }
}

// Whether each step that was in doubt still is, for as bad a cause and over as much paper.
pub spec fn Doubts.extends(self, earlier: Doubts) -> Bool {
  every until: Time {
    if earlier.at(until) is some(was) { @at(until) is some(now) and now.includes(was) }
  }
}

// The same, apart from the overruns that were found while this reel was the newest.
pub spec fn Doubts.extends_but_overruns(self, earlier: Doubts, reel: ReelNumber) -> Bool {
  every until: Time {
    if earlier.at(until) is some(was) and was.cause != Cause.overrun(reel) {
      @at(until) is some(now) and now.includes(was)
    }
  }
}

spec fn Doubt.includes(self, other: Doubt) -> Bool {
  @since == other.since
    and @severity().code >= other.severity().code
    and @from <= other.from
    and @overstated_um >= other.overstated_um
    and (if @is_overrun() { other.is_overrun() })
    and (if other.cause is :sheet_break(_, was_at) {
      @cause is :sheet_break(_, shown_at) and shown_at >= was_at
    })
    and if other.hides_break { @hides_break }
}

spec fn Doubt.is_about(self, from: Point, to: Point) -> Bool {
  @since == from.time and @until == to.time and @from <= from.position
}

// The sheet broke in this step. `gap_um` is the part of it that the track skipped.
pub fn broken(from: Point, to: Point, shown_at: Time, gap_um: Int = 0) -> Doubt {
  claim result.is_about(from, to) and result.is_break()
  claim result.from <= to.position - gap_um and to.position - result.overstated_um == result.from

  lowest = min(from.position, to.position - gap_um)
  Doubt {
    since: from.time,
    until: to.time,
    cause: :sheet_break(gap_um, shown_at),
    from: lowest,
    overstated_um: to.position - lowest,
    reversal_um: 0,
    hides_break: false,
  }
}

// This step wasn't measured reliably, so for all that's known the sheet ran backward at top speed.
// If the step begins a stop, that could have gone on for `stopped_for` more.
pub fn unmeasured(
  setup: Setup,
  from: Point,
  to: Point,
  cause: Cause,
  stopped_for: Int = 0,
  hides_break: Bool = false,
) -> Doubt {
  claim result.is_about(from, to) and result.cause == cause and result.from <= to.position
  claim to.position - result.overstated_um
    <= from.position - (to.time - from.time + stopped_for) * setup.top_speed_mm_per_s / 1000

  reversal_um = Int(i128(to.time - from.time + stopped_for) * setup.top_speed_mm_per_s / 1000)
  Doubt {
    since: from.time,
    until: to.time,
    cause,
    from: min(from.position, to.position),
    overstated_um: max(to.position - from.position, 0) + reversal_um,
    reversal_um,
    hides_break,
  }
}

// Adds another doubt about the same step.
fn Doubt.widened_by(self, other: Doubt) -> Doubt {
  require other.since == @since, other.until == @until
  claim result.until == @until and result.includes(self)
  claim result.severity().code >= other.severity().code
  claim @is_break() or result.includes(other)

  if @is_break() { return @break_widened_by(other) }

  // Paper that may have been off the reel when the sheet broke is lost for good.
  wider = if other.is_break() {
    other.losing(@overstated_um)
  } else {
    Doubt {
      ..other,
      cause: @cause.joined_with(other.cause),
      overstated_um: max(@overstated_um, other.overstated_um),
      reversal_um: max(@reversal_um, other.reversal_um),
    }
  }

  Doubt { ..wider, from: min(@from, wider.from), hides_break: @hides_break or other.hides_break }
}

fn Doubt.break_widened_by(self, other: Doubt) -> Doubt {
  match (@cause, other.cause) {
    (:sheet_break(gap_um, shown_at), :sheet_break(_, also_at)) => Doubt {
      ..self,
      cause: :sheet_break(gap_um, max(shown_at, also_at)),
    }
    // A correction can bring an overrun late, and it loses as much as if it had come first.
    (_, :overrun(_)) => @losing(other.overstated_um)
    // The wheels are bound to disagree with the track in a break.
    else => self
  }
}

// Has a break overstate the travel by at least this much, as if the sheet had backed up first.
fn Doubt.losing(self, overstated_um: Int) -> Doubt {
  more_um = max(overstated_um - @overstated_um, 0)
  Doubt {
    ..self,
    from: @from - more_um,
    overstated_um: @overstated_um + more_um,
    reversal_um: @reversal_um + more_um,
  }
}

// The cause of a step that's in doubt for two, neither of which is a break.
fn Cause.joined_with(self, other: Cause) -> Cause {
  match (self, other) {
    (:slip(some(lag_um)), :slip(some(more_um))) => :slip(lag_um + more_um)
    (:slip(_), :slip(_)) => :slip(none)
    (:overrun(_), :overrun(_)) => self
    else => :guess
  }
}

pub fn Doubts.add(edit self, doubt: Doubt) {
  require doubt.since < doubt.until, doubt.overstated_um >= 0
  claim if (old self).is_valid() { @is_valid() and @extends(old self) }
  claim if (old self).is_valid() {
    @at(doubt.until) is some(kept)
      and kept.since == doubt.since
      and (((old self).at(doubt.until) is some(was) and was.is_break()) or kept.includes(doubt))
      and kept.severity().code >= doubt.severity().code
      and if kept.is_overrun() { doubt.is_overrun() }
  }

  if @rows.all().after(doubt.since).next()?.value().doubt() is some(known)
      and known.since < doubt.until {
    if (known.since, known.until) != (doubt.since, doubt.until) {
      panic("the track's steps don't overlap")
    }

    widened = known.widened_by(doubt)
    if widened != known { @rows.put(doubt.until, DoubtRow(widened)) }
    return
  }

  @rows.put(doubt.until, DoubtRow(doubt))
}

// Lifts the overruns after this time that were found while this reel was the newest.
pub fn Doubts.lift_overruns(edit self, reel: ReelNumber, since: Time) {
  claim every until: Time {
    was = (old self).at(until)
    @at(until) == if until > since and was?.cause == Cause.overrun(reel) { none } else { was }
  }

  var lifted = List<Time>()
  for row in @rows.all().after(since) {
    invariant every until: Time {
      lifted.has(until)
        == (until > since
          and @at(until)?.cause == Cause.overrun(reel)
          and not _rest.rows_left().has(until))
    }

    if row.value().doubt().cause == Cause.overrun(reel) { lifted.push(row.key()) }
  }

  for done, time in lifted {
    invariant every until: Time {
      @at(until) == if lifted[..done].has(until) { none } else { (old self).at(until) }
    }

    @rows.remove(time)
  }
}

// Overruns don't count, so that the track never depends on a turn-up that may be corrected.
pub fn Doubts.is_measured_after(self, time: Time) -> Bool {
  @rows.all().after(time).all(row => row.value().doubt().is_overrun())
}

// How far the track skipped for breaks in this time.
pub fn Doubts.gaps_um(self, since: Time, until: Time) -> Int {
  var total_um = 0
  for row in @rows.all().after(since) {
    doubt = row.value().doubt()
    if doubt.since >= until { break }
    :sheet_break(gap_um, _) = doubt.cause else continue
    overlap = min(until, doubt.until) - max(since, doubt.since)
    total_um += Int(i128(gap_um) * overlap / (doubt.until - doubt.since))
  }

  total_um
}

// Whether any of the doubt's step was while this reel was being wound.
pub spec fn Doubt.is_on(self, reel: Reel) -> Bool {
  @until > reel.cut.time and if reel.next is some(next) { @since < next.time }
}

pub spec fn Doubts.has_none_on(self, reel: Reel) -> Bool {
  every until: Time {
    if @at(until) is some(doubt) { not doubt.is_on(reel) }
  }
}

pub fn Doubts.last_through(self, time: Time) -> Doubt? {
  claim if @is_valid() and result is some(last) { @at(last.until) == last and last.until <= time }
  claim every until: Time {
    if @is_valid() and @at(until) is not none and until <= time {
      result is some(last) and last.until >= until
    }
  }

  @rows.all().through(time).reversed().next()?.value().doubt()
}
