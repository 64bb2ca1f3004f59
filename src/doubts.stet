// The steps of the track that can't be trusted, and which positions they make uncertain.
import server/store
import ./defects { Defect }
import ./reels { Reel, ReelNumber }
import ./setup { Setup, Tolerance }
import ./statuses { Cause, Status, worse }
import ./track { Point }
import ./units { Position, Time }

pub data Doubt {
  since: Time,
  until: Time,
  cause: Cause,
  from: Position,      // the first paper that it casts doubt on
  overstated_um: Int,  // the most by which the track may overstate the sheet's travel

  // The part of that which only allows for the sheet having backed up, or for a break, done so
  // first.
  reversal_um: Int = 0,

  // For a break, how far the track skipped. No wheel counts that.
  gap_um: Int = 0,

  // For a slip in which no wheel counted backward, how far wheels fell behind the track.
  lag_um: Int? = none,

  // If the step is only in doubt for backing up past a cut, the newest reel when that was found.
  // Correcting that reel's turn-up may lift the doubt.
  overrun: ReelNumber? = none,

  // For a break, the time of the reading that showed it, which needn't be at the step's end.
  shown_at: Time = units.max_time,

  // Whether a break would explain it too. None is for a doubt that was saved without saying.
  hides_break: Bool? = none,
}

// Each row is one step of the track, under the time that it ends. So rows never overlap.
pub type Doubts { pub readonly rows: store.Table<Time, Doubt, store.OnDisk> = store.Table() }

pub Doubts is store.Tables

pub fn Doubts.new() -> Doubts { Doubts {} }

pub spec fn Doubts.at(self, until: Time) -> Doubt? { @rows.row(until) }

pub spec fn Doubts.is_valid(self) -> Bool {
  (every until: Time {
    if @at(until) is some(doubt) {
      doubt.since < doubt.until
        and doubt.until == until
        and doubt.overstated_um >= 0
        and (doubt.overrun is none or doubt.cause is :unclear)
    }
  })
    and every until: Time, later: Time {
      if until < later and @at(until) is not none and @at(later) is some(next) {
        until <= next.since
      }
    }
}

// Whether each step that was in doubt still is, for as bad a cause and over as much paper.
pub spec fn Doubts.extends(self, earlier: Doubts) -> Bool {
  every until: Time {
    if earlier.at(until) is some(was) { @at(until) is some(now) and now.includes(was) }
  }
}

// The same, apart from the overruns that were found while this reel was the newest.
pub spec fn Doubts.extends_but_overruns(self, earlier: Doubts, reel: ReelNumber) -> Bool {
  every until: Time {
    if earlier.at(until) is some(was) and was.overrun != reel {
      @at(until) is some(now) and now.includes(was)
    }
  }
}

spec fn Doubt.includes(self, other: Doubt) -> Bool {
  @since == other.since
    and @cause.code >= other.cause.code
    and @from <= other.from
    and @overstated_um >= other.overstated_um
    and (if other.overrun is none { @overrun is none })
    and (if other.cause is :broke { @shown_at >= other.shown_at })
    and if other.may_hide_break() { @may_hide_break() }
}

spec fn Doubt.is_about(self, from: Point, to: Point) -> Bool {
  @since == from.time and @until == to.time and @from <= from.position
}

// The sheet broke in this step. `gap_um` is the part of it that the track skipped.
pub fn broken(from: Point, to: Point, shown_at: Time, gap_um: Int = 0) -> Doubt {
  claim result.is_about(from, to) and result.cause is :broke
  claim result.from <= to.position - gap_um and to.position - result.overstated_um == result.from

  lowest = min(from.position, to.position - gap_um)
  Doubt {
    since: from.time,
    until: to.time,
    cause: :broke,
    from: lowest,
    overstated_um: to.position - lowest,
    gap_um,
    shown_at,
  }
}

// This step wasn't measured reliably, so for all that's known the sheet ran backward at top speed.
// If the step begins a stop, that could have gone on for `stopped_for` more.
pub fn unmeasured(
  setup: Setup,
  from: Point,
  to: Point,
  cause: Cause,
  stopped_for: Int = 0,
  hides_break: Bool = false,
) -> Doubt {
  claim result.is_about(from, to) and result.cause == cause and result.from <= to.position
  claim to.position - result.overstated_um
    <= from.position - (to.time - from.time + stopped_for) * setup.top_speed_mm_per_s / 1000

  reversal_um = Int(i128(to.time - from.time + stopped_for) * setup.top_speed_mm_per_s / 1000)
  Doubt {
    since: from.time,
    until: to.time,
    cause,
    from: min(from.position, to.position),
    overstated_um: max(to.position - from.position, 0) + reversal_um,
    reversal_um,
    hides_break,
  }
}

// The furthest that the track got in this step.
pub fn Doubt.reached(self) -> Position { @from + @overstated_um - @reversal_um }

// Whether it's a break that may have come after this time.
fn Doubt.is_break_after(self, time: Time) -> Bool {
  claim result == (@cause is :broke and time < max(@shown_at, @since + 1))

  @cause is :broke and (time <= @since or time < @shown_at)
}

fn Doubt.may_hide_break(self) -> Bool {
  @hides_break else (@cause is :unclear and @overrun is none)
}

// Adds another doubt about the same step.
fn Doubt.widened_by(self, other: Doubt) -> Doubt {
  claim result.until == @until and result.includes(self) and result.cause.code >= other.cause.code
  claim @since != other.since or @cause is :broke or result.includes(other)

  if @cause is :broke {
    if other.cause is :broke {
      return Doubt { ..self, shown_at: max(@shown_at, other.shown_at) }
    }

    // The wheels are bound to disagree with the track in a break.
    if other.overrun is none { return self }

    // A correction can bring an overrun late, and it loses as much as if it had come first.
    more_um = max(other.overstated_um - @overstated_um, 0)
    return Doubt {
      ..self,
      from: @from - more_um,
      overstated_um: @overstated_um + more_um,
      reversal_um: @reversal_um + more_um,
    }
  }

  // Paper that may have been off the reel when the sheet broke is lost for good.
  overstated_um = max(@overstated_um, other.overstated_um)
  lost_um = if other.cause is :broke { overstated_um - other.overstated_um } else { 0 }
  Doubt {
    ..self,
    cause: if other.cause.code > @cause.code { other.cause } else { @cause },
    from: min(@from, other.from - lost_um),
    overstated_um,
    reversal_um: if other.cause is :broke { lost_um } else { max(@reversal_um, other.reversal_um) },
    gap_um: other.gap_um,
    lag_um: if @lag_um is some(lag) and other.lag_um is some(more) { lag + more } else { none },
    overrun: if other.overrun is none { none } else { @overrun },
    shown_at: other.shown_at,
    hides_break: @may_hide_break() or other.may_hide_break(),
  }
}

pub fn Doubts.add(edit self, doubt: Doubt) {
  require doubt.since < doubt.until, doubt.overstated_um >= 0
  require doubt.overrun is none or doubt.cause is :unclear
  claim if (old self).is_valid() { @is_valid() and @extends(old self) }
  claim if (old self).is_valid() {
    @at(doubt.until) is some(kept)
      and kept.since == doubt.since
      and ((old self).at(doubt.until)?.cause == Status.broke or kept.includes(doubt))
      and kept.cause.code >= doubt.cause.code
      and if doubt.overrun is none { kept.overrun is none }
  }

  if @rows.all().after(doubt.since).next()?.value() is some(known) and known.since < doubt.until {
    if (known.since, known.until) != (doubt.since, doubt.until) {
      panic("the track's steps don't overlap")
    }

    widened = known.widened_by(doubt)
    if widened != known { @rows.put(doubt.until, widened) }
    return
  }

  @rows.put(doubt.until, doubt)
}

// Lifts the overruns after this time that were found while this reel was the newest.
pub fn Doubts.lift_overruns(edit self, reel: ReelNumber, since: Time) {
  claim every until: Time {
    was = (old self).at(until)
    @at(until) == if until > since and was?.overrun == reel { none } else { was }
  }

  var lifted = List<Time>()
  for row in @rows.all().after(since) {
    invariant every until: Time {
      lifted.has(until)
        == (until > since and @at(until)?.overrun == reel and not _rest.rows_left().has(until))
    }

    if row.value().overrun == reel { lifted.push(row.key()) }
  }

  for done, time in lifted {
    invariant every until: Time {
      @at(until) == if lifted[..done].has(until) { none } else { (old self).at(until) }
    }

    @rows.remove(time)
  }
}

// Overruns don't count, so that the track never depends on a turn-up that may be corrected.
pub fn Doubts.is_measured_after(self, time: Time) -> Bool {
  @rows.all().after(time).all(row => row.value().overrun is not none)
}

// How far the track skipped for breaks in this time.
pub fn Doubts.gaps_um(self, since: Time, until: Time) -> Int {
  var total_um = 0
  for row in @rows.all().after(since) {
    doubt = row.value()
    if doubt.since >= until { break }
    overlap = min(until, doubt.until) - max(since, doubt.since)
    total_um += Int(i128(doubt.gap_um) * overlap / (doubt.until - doubt.since))
  }

  total_um
}

// All that bears on how certain the positions on one reel are.
pub data Evidence {
  is_start_known: Bool,
  earlier: Doubt?,      // the last doubt before the reel's turn-up
  during: List<Doubt>,  // one for each cause on this reel, with the lowest `since` and `from`
  finished: Time?,
  is_end_known: Bool,
  start: Position,
  wound_to: Position,
  unbroken_to: Position,  // where the reel's good paper ends
}

pub spec fn Evidence.has_break(self) -> Bool {
  any doubt in @during { doubt.cause is :broke }
}

// Whether any of the doubt's step was while this reel was being wound.
pub spec fn Doubt.is_on(self, reel: Reel) -> Bool {
  @until > reel.cut.time and if reel.next is some(next) { @since < next.time }
}

pub spec fn Doubts.has_none_on(self, reel: Reel) -> Bool {
  every until: Time {
    if @at(until) is some(doubt) { not doubt.is_on(reel) }
  }
}

pub spec fn Doubts.has_break_on(self, reel: Reel, through: Time) -> Bool {
  any until: Time {
    until <= through and @at(until) is some(doubt) and doubt.cause is :broke and doubt.is_on(reel)
  }
}

// Whether it's only that wheels disagree as they stand or run forward, after this reel's break.
spec fn Doubts.is_threading(self, doubt: Doubt, reel: Reel) -> Bool {
  doubt.lag_um is not none and @has_break_on(reel, through: doubt.since)
}

// Whether the sheet broke on this reel before `time`. A break that may have come on either side of
// a turn-up is on both reels.
pub spec fn Doubts.has_broken_before(self, reel: Reel, time: Time) -> Bool {
  any until: Time {
    @at(until) is some(doubt)
      and doubt.is_break_after(reel.cut.time)
      and doubt.is_on(reel)
      and doubt.since < time
  }
}

pub spec fn Doubts.has_broken(self, reel: Reel) -> Bool { @has_broken_before(reel, units.max_time) }

// The start of the step in which the sheet first broke on this reel.
pub fn Doubts.first_break(self, reel: Reel) -> Time? {
  claim if @is_valid() and result is not none { @has_break_on(reel, units.max_time) }
  claim every time: Time {
    if @is_valid() {
      @has_broken_before(reel, time) == (result is some(first) and first < time)
    }
  }

  for row in @rows.all().after(reel.cut.time) {
    doubt = row.value()
    if reel.next is some(next) and doubt.since >= next.time { break }
    if doubt.is_break_after(reel.cut.time) { return doubt.since }
  }

  none
}

pub spec fn Doubts.may_have_broken_before(self, reel: Reel, time: Time) -> Bool {
  @has_broken_before(reel, time) or any until: Time {
    @at(until) is some(doubt)
      and doubt.may_hide_break()
      and doubt.is_on(reel)
      and doubt.since < time
  }
}

// The start of the first step in which the sheet broke on this reel, or may have.
pub fn Doubts.first_possible_break(self, reel: Reel) -> Time? {
  claim every time: Time {
    if @is_valid() {
      @may_have_broken_before(reel, time) == (result is some(first) and first < time)
    }
  }

  for row in @rows.all().after(reel.cut.time) {
    doubt = row.value()
    if reel.next is some(next) and doubt.since >= next.time { break }
    if doubt.is_break_after(reel.cut.time) or doubt.may_hide_break() { return doubt.since }
  }

  none
}

// Whether this is a break, and the next reel was started partway through it.
fn Doubt.is_break_at_end_of(self, reel: Reel) -> Bool {
  @cause is :broke and reel.next is some(next) and next.time < @until
}

// The rest of a break that goes on past the reel's end overstates the next reel, and not this one.
fn Doubt.part_on(self, reel: Reel, wound_to: Position) -> Doubt {
  claim never panics
  claim result == Doubt { ..self, overstated_um: result.overstated_um }
  claim result == self
    or (@is_break_at_end_of(reel)
      and result.overstated_um >= max(min(@overstated_um, wound_to - @from), 0))

  if not @is_break_at_end_of(reel) { return self }
  on_reel_um = min(i128(wound_to) - @from, @overstated_um)
  Doubt { ..self, overstated_um: Int(max(on_reel_um, 0)) }
}

// Whether a span casts doubt on all that this doubt does.
spec fn Doubt.stands_for(self, doubt: Doubt) -> Bool {
  @cause == doubt.cause and @since <= doubt.since and @from <= doubt.from
}

// Sums up a reel's doubts, which are added in order of time.
type Tally {
  spans: Map<Status, Doubt> = Map(),
  overstated_um: Int = 0,
  skipped_um: Int = 0,          // the part of that which the track skipped in breaks
  broken_at: Position? = none,  // or the furthest that the reel has been unwound since
} where overstated_um >= 0

spec fn Tally.covers(self, doubt: Doubt) -> Bool {
  @spans.get(doubt.cause) is some(span)
    and span.stands_for(doubt)
    and @overstated_um >= doubt.overstated_um
}

spec fn Tally.is_unbroken(self) -> Bool {
  @broken_at is none
    and @skipped_um == 0
    and every cause: Status { @spans.get(cause)?.cause != Status.broke }
}

// No doubt has been dropped since `earlier`, and a broken reel has got no longer.
spec fn Tally.extends(self, earlier: Tally) -> Bool {
  (every doubt: Doubt {
    if earlier.covers(doubt) { @covers(doubt) }
  }) and if earlier.broken_at is some(was) { @broken_at is some(now) and now <= was }
}

fn Tally.add(edit self, doubt: Doubt) {
  require doubt.overstated_um >= 0
  claim @covers(doubt)
  claim if (old self).is_unbroken() and doubt.cause is not :broke { @is_unbroken() }
  claim @extends(old self)
  claim @overstated_um == old @overstated_um + doubt.overstated_um
  claim doubt.cause is :slipped
    or (@spans.get(doubt.cause) is some(widened)
      and widened.from <= doubt.from - old @overstated_um)

  // Paper that's off the reel at a break is lost for good, and a guess may hide a break. By then,
  // earlier doubts may have put the track ahead of the sheet.
  from = if doubt.cause is :slipped { doubt.from } else { doubt.from - @overstated_um }
  span = @spans.get(doubt.cause) else doubt
  @spans[doubt.cause] = Doubt {
    ..doubt,
    since: min(span.since, doubt.since),
    from: min(span.from, from),
  }

  if doubt.cause is :broke {
    broke_at = doubt.from + doubt.reversal_um
    @broken_at = min(@broken_at else broke_at, broke_at - @skipped_um)
    @skipped_um += doubt.overstated_um - doubt.reversal_um
  } else {
    @may_have_unwound_to(doubt.from - doubt.reversal_um)
  }

  @overstated_um += doubt.overstated_um
}

// Once the sheet has broken, no winding makes up for paper that may have come off the reel.
fn Tally.may_have_unwound_to(edit self, position: Position) {
  claim identical(self, Tally { ..old self, spans: @spans })
  claim @extends(old self)
  claim if (old @spans).is_empty() { @spans.is_empty() }
  claim if (old self).is_unbroken() { @is_unbroken() }
  claim if @spans.get(:broke) is some(lost) { lost.from <= position - @overstated_um }

  span = @spans.get(:broke) else return
  @spans[:broke] = Doubt { ..span, from: min(span.from, position - @overstated_um) }
}

// The sheet is being threaded, so the reel isn't unwinding. But travel that a wheel didn't count
// isn't taken to have been wound either, or it would hide that much of any later unwinding.
fn Tally.add_threading(edit self, doubt: Doubt, lag_um: Int) {
  claim @extends(old self) and @covers(Doubt { ..doubt, overstated_um: 0 })

  @add(Doubt { ..doubt, overstated_um: 0, reversal_um: 0 })
  (some(end), some(sure_to)) =
    (@broken_at, @spans.get(:broke)?.from) else panic("the sheet has broken")

  // A lag never takes off more than has been wound since the reel was at its shortest.
  reached = doubt.reached()
  @skipped_um += max(min(lag_um, reached - @skipped_um - end), 0)
  @overstated_um += max(min(lag_um, reached - @overstated_um - sure_to), 0)
}

// Takes in the lows up to `time`, and returns the rest.
fn Tally.unwind_through(edit self, lows: [Point], time: Time) -> [Point] {
  claim @extends(old self)
  claim if (old @broken_at) is none { identical(self, old self) }

  reached = lows.partition_point(low => low.time <= time)
  if @broken_at is some(end) and lows[..reached].min_by(low => low.position) is some(lowest) {
    @broken_at = min(end, lowest.position - @skipped_um)
    @may_have_unwound_to(lowest.position)
  }

  lows[reached..]
}

// If the sheet backed up in a doubt or after it, paper that was on the reel before may have come
// off again.
fn Tally.spans_at(self, wound_to: Position) -> List<Doubt> {
  claim result.size == @spans.size
  claim if @is_unbroken() {
    every span in result { span.cause is not :broke }
  }

  claim every doubt: Doubt {
    if @covers(doubt) {
      any span in result {
        span.stands_for(doubt) and span.from <= wound_to - doubt.overstated_um
      }
    }
  }

  surely_wound_to = wound_to - @overstated_um
  @spans.values().map(span => Doubt { ..span, from: min(span.from, surely_wound_to) })
}

// `lows` are the points that the reel was unwound to, in order of time.
pub fn Doubts.evidence(self, reel: Reel, wound_to: Position, lows: [Point]) -> Evidence {
  claim result.start == reel.cut.position and result.wound_to == wound_to
  claim result.finished == reel.next?.time
    and result.is_end_known == (reel.next?.is_known else true)
  claim reel.cut.is_known or not result.is_start_known

  // No doubt is overlooked, whether it's before the turn-up, across it or after it.
  claim every until: Time {
    if @is_valid() and @at(until) is not none and until <= reel.cut.time {
      result.earlier is some(last) and last.until >= until
    }
  }

  claim every until: Time {
    if @is_valid() and @at(until) is some(doubt) and doubt.is_on(reel) {
      share = doubt.part_on(reel, wound_to)
      (if doubt.since < reel.cut.time { not result.is_start_known })
        and if doubt.since >= reel.cut.time or doubt.is_break_after(reel.cut.time) {
          any span in result.during {
            span.stands_for(share)
              and (@is_threading(doubt, reel) or span.from <= wound_to - share.overstated_um)
          }
        }
    }
  }

  // And none is made up.
  claim if @is_valid() and result.earlier is some(last) {
    @at(last.until) == last and last.until <= reel.cut.time
  }

  claim if @is_valid() and @has_none_on(reel) {
    result.during.is_empty()
      and result.is_start_known == reel.cut.is_known
      and result.unbroken_to == wound_to
  }

  claim if @is_valid() and not @has_broken(reel) {
    not result.has_break() and result.unbroken_to == wound_to
  }

  started = reel.cut.time
  finished = reel.next?.time
  var is_start_known = reel.cut.is_known, tally = Tally {}, later_lows = lows
  spec var broke_until: Time = 0
  for row in @rows.all().after(started) {
    invariant reel.cut.is_known or not is_start_known
    invariant every until: Time {
      if @is_valid()
          and @at(until) is some(seen)
          and until > started
          and not _rest.rows_left().has(until) {
        (if seen.since < started { not is_start_known })
          and if seen.since >= started or seen.is_break_after(started) {
            tally.covers(seen.part_on(reel, wound_to))
              or (@is_threading(seen, reel) and tally.covers(Doubt { ..seen, overstated_um: 0 }))
          }
      }
    }

    invariant if @is_valid() and tally.broken_at is not none {
      (@at(broke_until) is some(seen) and seen.cause is :broke and seen.is_on(reel))
        and every until: Time {
          if _rest.rows_left().has(until) { broke_until < until }
        }
    }

    invariant if @is_valid() and not @has_broken(reel) { tally.is_unbroken() }
    invariant if @is_valid() and @has_none_on(reel) {
      is_start_known == reel.cut.is_known
        and tally.spans.is_empty()
        and tally.broken_at is none
        and tally.skipped_um == 0
    }

    doubt = row.value()
    if finished is some(time) and doubt.since >= time { break }
    if doubt.since < started { is_start_known = false }
    if doubt.since >= started or doubt.is_break_after(started) {
      later_lows = tally.unwind_through(later_lows, doubt.since)
      if tally.broken_at is not none and doubt.lag_um is some(lag_um) {
        prove if @is_valid() { broke_until <= doubt.since }
        prove if @is_valid() { @is_threading(doubt, reel) }
        is_cut_short = finished is some(time) and time < doubt.until
        tally.add_threading(doubt, if is_cut_short { 0 } else { lag_um })
      } else {
        tally.add(doubt.part_on(reel, wound_to))
        spec broke_until = if doubt.cause is :broke { doubt.until } else { broke_until }
      }
    }
  }

  _ = tally.unwind_through(later_lows, units.max_time)

  Evidence {
    is_start_known,
    earlier: @last_through(started),
    during: tally.spans_at(wound_to),
    finished,
    is_end_known: reel.next?.is_known else true,
    start: reel.cut.position,
    wound_to,
    unbroken_to: min(tally.broken_at else wound_to, wound_to - tally.skipped_um),
  }
}

pub fn Doubts.last_through(self, time: Time) -> Doubt? {
  claim if @is_valid() and result is some(last) { @at(last.until) == last and last.until <= time }
  claim every until: Time {
    if @is_valid() and @at(until) is not none and until <= time {
      result is some(last) and last.until >= until
    }
  }

  @rows.all().through(time).reversed().next()?.value()
}

// A defect's position is the sheet's travel between the reel's turn-up and when it was seen. So
// it's certain if all of that was measured, and it then got to the reel with no doubt on the way.
// The flaw may be anywhere within the tolerance, so that has to hold of all that paper.
pub fn Evidence.status_of(self, defect: Defect, tolerance: Tolerance) -> Status {
  spec margin = 1000 * tolerance.along_mm
  claim (result is :certain)
    == (@is_start_known
      and @start + margin <= defect.position < @wound_to - margin
      and (@earlier is none or (@earlier is some(doubt) and doubt.until <= defect.last_seen))
      and (@finished is none or (@finished is some(time) and defect.last_seen <= time))
      and every doubt in @during {
        defect.position + margin < doubt.from and defect.last_seen <= doubt.since
      })

  // Paper that wasn't on the reel when the sheet broke is never said to be there.
  claim every doubt in @during {
    if doubt.cause is :broke and defect.position + margin >= doubt.from { result is :broke }
  }

  claim if result is :broke {
    @has_break()
      or (@earlier is some(doubt) and doubt.cause is :broke and defect.last_seen < doubt.until)
  }

  lowest = defect.position - tolerance.along_um()
  highest = defect.position + tolerance.along_um()
  var status: Status = if not @is_start_known {
    :unknown_start
  } else if lowest < @start or (highest >= @wound_to and @finished is not none) {
    :unclear
  } else if highest >= @wound_to {
    :not_wound
  } else {
    :certain
  }

  if @earlier is some(doubt) and defect.last_seen < doubt.until {
    status = worse(status, doubt.cause)
  }

  // Paper that has been cut off can't pass a scanner again.
  if @finished is some(time) and defect.last_seen > time { status = worse(status, :unclear) }

  worst = @during
    .filter(doubt => highest >= doubt.from or defect.last_seen > doubt.since)
    .max_by(doubt => doubt.cause.code)
  if worst is some(doubt) { worse(status, doubt.cause) } else { status }
}

// How certain the reel's length is.
pub fn Evidence.status(self, tolerance: Tolerance) -> Status {
  claim (result is :certain)
    == (@during.is_empty()
      and @is_start_known
      and @is_end_known
      and (@finished is none or @wound_to - @start > 2000 * tolerance.along_mm))
  claim (result is :broke) == @has_break()

  if @during.max_by(doubt => doubt.cause.code) is some(doubt) { return doubt.cause }
  if not @is_start_known { return :unknown_start }

  // A reel that began and ended in one stop suggests a stalled wheel.
  is_empty = @finished is not none and @wound_to - @start <= 2 * tolerance.along_um()
  if @is_end_known and not is_empty { :certain } else { :unclear }
}
