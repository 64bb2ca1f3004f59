// Sums up a reel's doubts, to say how certain its length and the positions on it are.
import ./breaks { has_break_on, has_broken }
import ./defects { Defect }
import ./doubts { Doubt, Doubts }
import ./reels { Reel }
import ./setup { Tolerance }
import ./statuses { Severity, Status, worse }
import ./track { Point }
import ./units { Position, Time }

// All of a reel's doubts that have one severity: when the first began, and the first paper that any
// of them reaches.
pub data Span { severity: Severity, since: Time, from: Position }

// Whether it casts doubt on all that this doubt does.
spec fn Span.stands_for(self, doubt: Doubt) -> Bool {
  @severity == doubt.severity() and @since <= doubt.since and @from <= doubt.from
}

// All that bears on how certain the positions on one reel are.
pub data Evidence {
  is_start_known: Bool,
  earlier: Doubt?,     // the last doubt before the reel's turn-up
  during: List<Span>,  // one for each severity on this reel
  finished: Time?,
  is_end_known: Bool,
  start: Position,
  wound_to: Position,
  unbroken_to: Position,  // where the reel's good paper ends
}

pub spec fn Evidence.has_break(self) -> Bool {
  any span in @during { span.severity is :broke }
}

// Whether it's only that wheels disagree as they stand or run forward, after this reel's break.
spec fn is_threading(doubts: Doubts, doubt: Doubt, reel: Reel) -> Bool {
  doubt.cause is :slip(some(_)) and has_break_on(doubts, reel, through: doubt.since)
}

// Whether this is a break, and the next reel was started partway through it.
fn is_break_at_end_of(doubt: Doubt, reel: Reel) -> Bool {
  doubt.is_break() and reel.next is some(next) and next.time < doubt.until
}

// The rest of a break that goes on past the reel's end overstates the next reel, and not this one.
fn part_on(doubt: Doubt, reel: Reel, wound_to: Position) -> Doubt {
  claim never panics
  claim result == Doubt { ..doubt, overstated_um: result.overstated_um }
  claim result == doubt
    or (is_break_at_end_of(doubt, reel)
      and result.overstated_um >= max(min(doubt.overstated_um, wound_to - doubt.from), 0))

  if not is_break_at_end_of(doubt, reel) { return doubt }
  on_reel_um = min(i128(wound_to) - doubt.from, doubt.overstated_um)
  Doubt { ..doubt, overstated_um: Int(max(on_reel_um, 0)) }
}

// The doubts so far, which are added in order of time.
type Tally {
  spans: Map<Status, Span> = Map(),
  overstated_um: Int = 0,
  skipped_um: Int = 0,          // the part of that which the track skipped in breaks
  broken_at: Position? = none,  // or the furthest that the reel has been unwound since
} where overstated_um >= 0

spec fn Tally.covers(self, doubt: Doubt) -> Bool {
  @spans.get(doubt.severity()) is some(span)
    and span.stands_for(doubt)
    and @overstated_um >= doubt.overstated_um
}

spec fn Tally.is_unbroken(self) -> Bool {
  @broken_at is none
    and @skipped_um == 0
    and every severity: Status { @spans.get(severity)?.severity != Status.broke }
}

// No doubt has been dropped since `earlier`, and a broken reel has got no longer.
spec fn Tally.extends(self, earlier: Tally) -> Bool {
  (every doubt: Doubt {
    if earlier.covers(doubt) { @covers(doubt) }
  }) and if earlier.broken_at is some(was) { @broken_at is some(now) and now <= was }
}

fn Tally.add(edit self, doubt: Doubt) {
  require doubt.overstated_um >= 0
  claim @covers(doubt)
  claim if (old self).is_unbroken() and not doubt.is_break() { @is_unbroken() }
  claim @extends(old self)
  claim @overstated_um == old @overstated_um + doubt.overstated_um
  claim doubt.cause is :slip(_)
    or (@spans.get(doubt.severity()) is some(widened)
      and widened.from <= doubt.from - old @overstated_um)

  // Paper that's off the reel at a break is lost for good, and a guess may hide a break. By then,
  // earlier doubts may have put the track ahead of the sheet.
  from = if doubt.cause is :slip(_) { doubt.from } else { doubt.from - @overstated_um }
  span = @spans.get(doubt.severity())
  @spans[doubt.severity()] = Span {
    severity: doubt.severity(),
    since: min(span?.since else doubt.since, doubt.since),
    from: min(span?.from else from, from),
  }

  if doubt.is_break() {
    broke_at = doubt.from + doubt.reversal_um
    @broken_at = min(@broken_at else broke_at, broke_at - @skipped_um)
    @skipped_um += doubt.overstated_um - doubt.reversal_um
  } else {
    @may_have_unwound_to(doubt.from - doubt.reversal_um)
  }

  @overstated_um += doubt.overstated_um
}

// Once the sheet has broken, no winding makes up for paper that may have come off the reel.
fn Tally.may_have_unwound_to(edit self, position: Position) {
  claim identical(self, Tally { ..old self, spans: @spans })
  claim @extends(old self)
  claim if (old @spans).is_empty() { @spans.is_empty() }
  claim if (old self).is_unbroken() { @is_unbroken() }
  claim if @spans.get(:broke) is some(lost) { lost.from <= position - @overstated_um }

  span = @spans.get(:broke) else return
  @spans[:broke] = Span { ..span, from: min(span.from, position - @overstated_um) }
}

// The sheet is being threaded, so the reel isn't unwinding. But travel that a wheel didn't count
// isn't taken to have been wound either, or it would hide that much of any later unwinding.
fn Tally.add_threading(edit self, doubt: Doubt, lag_um: Int) {
  claim @extends(old self) and @covers(Doubt { ..doubt, overstated_um: 0 })

  @add(Doubt { ..doubt, overstated_um: 0, reversal_um: 0 })
  (some(end), some(sure_to)) =
    (@broken_at, @spans.get(:broke)?.from) else panic("the sheet has broken")

  // A lag never takes off more than has been wound since the reel was at its shortest.
  reached = doubt.reached()
  @skipped_um += max(min(lag_um, reached - @skipped_um - end), 0)
  @overstated_um += max(min(lag_um, reached - @overstated_um - sure_to), 0)
}

// Takes in the lows up to `time`, and returns the rest.
fn Tally.unwind_through(edit self, lows: [Point], time: Time) -> [Point] {
  claim @extends(old self)
  claim if (old @broken_at) is none { identical(self, old self) }

  reached = lows.partition_point(low => low.time <= time)
  if @broken_at is some(end) and lows[..reached].min_by(low => low.position) is some(lowest) {
    @broken_at = min(end, lowest.position - @skipped_um)
    @may_have_unwound_to(lowest.position)
  }

  lows[reached..]
}

// If the sheet backed up in a doubt or after it, paper that was on the reel before may have come
// off again.
fn Tally.spans_at(self, wound_to: Position) -> List<Span> {
  claim result.size == @spans.size
  claim if @is_unbroken() {
    every span in result { span.severity is not :broke }
  }

  claim every doubt: Doubt {
    if @covers(doubt) {
      any span in result {
        span.stands_for(doubt) and span.from <= wound_to - doubt.overstated_um
      }
    }
  }

  surely_wound_to = wound_to - @overstated_um
  @spans.values().map(span => Span { ..span, from: min(span.from, surely_wound_to) })
}

// `lows` are the points that the reel was unwound to, in order of time.
pub fn Evidence.new(doubts: Doubts, reel: Reel, wound_to: Position, lows: [Point]) -> Evidence {
  claim result.start == reel.cut.position and result.wound_to == wound_to
  claim result.finished == reel.next?.time
    and result.is_end_known == (reel.next?.is_known else true)
  claim reel.cut.is_known or not result.is_start_known

  // No doubt is overlooked, whether it's before the turn-up, across it or after it.
  claim every until: Time {
    if doubts.is_valid() and doubts.at(until) is not none and until <= reel.cut.time {
      result.earlier is some(last) and last.until >= until
    }
  }

  claim every until: Time {
    if doubts.is_valid() and doubts.at(until) is some(doubt) and doubt.is_on(reel) {
      share = part_on(doubt, reel, wound_to)
      (if doubt.since < reel.cut.time { not result.is_start_known })
        and if doubt.since >= reel.cut.time or doubt.is_break_after(reel.cut.time) {
          any span in result.during {
            span.stands_for(share)
              and (is_threading(doubts, doubt, reel) or span.from <= wound_to - share.overstated_um)
          }
        }
    }
  }

  // And none is made up.
  claim if doubts.is_valid() and result.earlier is some(last) {
    doubts.at(last.until) == last and last.until <= reel.cut.time
  }

  claim if doubts.is_valid() and doubts.has_none_on(reel) {
    result.during.is_empty()
      and result.is_start_known == reel.cut.is_known
      and result.unbroken_to == wound_to
  }

  claim if doubts.is_valid() and not has_broken(doubts, reel) {
    not result.has_break() and result.unbroken_to == wound_to
  }

  started = reel.cut.time
  finished = reel.next?.time
  var is_start_known = reel.cut.is_known, tally = Tally {}, later_lows = lows
  spec var broke_until: Time = 0
  for row in doubts.rows.all().after(started) {
    invariant reel.cut.is_known or not is_start_known
    invariant every until: Time {
      if doubts.is_valid()
          and doubts.at(until) is some(seen)
          and until > started
          and not _rest.rows_left().has(until) {
        (if seen.since < started { not is_start_known })
          and if seen.since >= started or seen.is_break_after(started) {
            tally.covers(part_on(seen, reel, wound_to))
              or (is_threading(doubts, seen, reel)
                and tally.covers(Doubt { ..seen, overstated_um: 0 }))
          }
      }
    }

    invariant if doubts.is_valid() and tally.broken_at is not none {
      (doubts.at(broke_until) is some(seen) and seen.is_break() and seen.is_on(reel))
        and every until: Time {
          if _rest.rows_left().has(until) { broke_until < until }
        }
    }

    invariant if doubts.is_valid() and not has_broken(doubts, reel) { tally.is_unbroken() }
    invariant if doubts.is_valid() and doubts.has_none_on(reel) {
      is_start_known == reel.cut.is_known
        and tally.spans.is_empty()
        and tally.broken_at is none
        and tally.skipped_um == 0
    }

    doubt = row.value().doubt()
    if finished is some(time) and doubt.since >= time { break }
    if doubt.since < started { is_start_known = false }
    if doubt.since >= started or doubt.is_break_after(started) {
      later_lows = tally.unwind_through(later_lows, doubt.since)
      if tally.broken_at is not none and doubt.cause is :slip(some(lag_um)) {
        prove if doubts.is_valid() { broke_until <= doubt.since }
        prove if doubts.is_valid() { is_threading(doubts, doubt, reel) }
        is_cut_short = finished is some(time) and time < doubt.until
        tally.add_threading(doubt, if is_cut_short { 0 } else { lag_um })
      } else {
        tally.add(part_on(doubt, reel, wound_to))
        spec broke_until = if doubt.is_break() { doubt.until } else { broke_until }
      }
    }
  }

  _ = tally.unwind_through(later_lows, units.max_time)

  Evidence {
    is_start_known,
    earlier: doubts.last_through(started),
    during: tally.spans_at(wound_to),
    finished,
    is_end_known: reel.next?.is_known else true,
    start: reel.cut.position,
    wound_to,
    unbroken_to: min(tally.broken_at else wound_to, wound_to - tally.skipped_um),
  }
}

// A defect's position is the sheet's travel between the reel's turn-up and when it was seen. So
// it's certain if all of that was measured, and it then got to the reel with no doubt on the way.
// The flaw may be anywhere within the tolerance, so that has to hold of all that paper.
pub fn Evidence.status_of(self, defect: Defect, tolerance: Tolerance) -> Status {
  spec margin = 1000 * tolerance.along_mm
  claim (result is :certain)
    == (@is_start_known
      and @start + margin <= defect.position < @wound_to - margin
      and (@earlier is none or (@earlier is some(doubt) and doubt.until <= defect.confirmed_at))
      and (@finished is none or (@finished is some(time) and defect.confirmed_at <= time))
      and every span in @during {
        defect.position + margin < span.from and defect.confirmed_at <= span.since
      })

  // Paper that wasn't on the reel when the sheet broke is never said to be there.
  claim every span in @during {
    if span.severity is :broke and defect.position + margin >= span.from { result is :broke }
  }

  claim if result is :broke {
    @has_break()
      or (@earlier is some(doubt) and doubt.is_break() and defect.confirmed_at < doubt.until)
  }

  lowest = defect.position - tolerance.along_um()
  highest = defect.position + tolerance.along_um()
  var status: Status = if not @is_start_known {
    :unknown_start
  } else if lowest < @start or (highest >= @wound_to and @finished is not none) {
    :unclear
  } else if highest >= @wound_to {
    :not_wound
  } else {
    :certain
  }

  if @earlier is some(doubt) and defect.confirmed_at < doubt.until {
    status = worse(status, doubt.severity())
  }

  // Paper that has been cut off can't pass a scanner again.
  if @finished is some(time) and defect.confirmed_at > time { status = worse(status, :unclear) }

  worst = @during
    .filter(span => highest >= span.from or defect.confirmed_at > span.since)
    .max_by(span => span.severity.code)
  if worst is some(span) { worse(status, span.severity) } else { status }
}

// How certain the reel's length is.
pub fn Evidence.status(self, tolerance: Tolerance) -> Status {
  claim (result is :certain)
    == (@during.is_empty()
      and @is_start_known
      and @is_end_known
      and (@finished is none or @wound_to - @start > 2000 * tolerance.along_mm))
  claim (result is :broke) == @has_break()

  if @during.max_by(span => span.severity.code) is some(span) { return span.severity }
  if not @is_start_known { return :unknown_start }

  // A reel that began and ended in one stop suggests a stalled wheel.
  is_empty = @finished is not none and @wound_to - @start <= 2 * tolerance.along_um()
  if @is_end_known and not is_empty { :certain } else { :unclear }
}
