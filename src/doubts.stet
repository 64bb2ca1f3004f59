// Saves the steps of the track that can't be trusted.
import server/store
import ./reels { Reel, ReelNumber }
import ./setup { Setup }
import ./statuses { Cause, Status }
import ./track { Point }
import ./units { Position, Time }

pub data Doubt {
  since: Time,
  until: Time,
  cause: Cause,
  from: Position,      // the first paper that it casts doubt on
  overstated_um: Int,  // the most by which the track may overstate the sheet's travel

  // The part of that which only allows for the sheet having backed up, or for a break, done so
  // first.
  reversal_um: Int = 0,

  // For a break, how far the track skipped. No wheel counts that.
  gap_um: Int = 0,

  // For a slip in which no wheel counted backward, how far wheels fell behind the track.
  lag_um: Int? = none,

  // If the step is only in doubt for backing up past a cut, the newest reel when that was found.
  // Correcting that reel's turn-up may lift the doubt.
  overrun: ReelNumber? = none,

  // For a break, the time of the reading that showed it, which needn't be at the step's end.
  shown_at: Time = units.max_time,

  // Whether a break would explain it too. None is for a doubt that was saved without saying.
  hides_break: Bool? = none,
}

// Each row is one step of the track, under the time that it ends. So rows never overlap.
pub type Doubts { pub readonly rows: store.Table<Time, Doubt, store.OnDisk> = store.Table() }

pub Doubts is store.Tables

pub fn Doubts.new() -> Doubts { Doubts {} }

pub spec fn Doubts.at(self, until: Time) -> Doubt? { @rows.row(until) }

pub spec fn Doubts.is_valid(self) -> Bool {
  (every until: Time {
    if @at(until) is some(doubt) {
      doubt.since < doubt.until
        and doubt.until == until
        and doubt.overstated_um >= 0
        and (doubt.overrun is none or doubt.cause is :unclear)
    }
  })
    and every until: Time, later: Time {
      if until < later and @at(until) is not none and @at(later) is some(next) {
        until <= next.since
      }
    }
}

// Whether each step that was in doubt still is, for as bad a cause and over as much paper.
pub spec fn Doubts.extends(self, earlier: Doubts) -> Bool {
  every until: Time {
    if earlier.at(until) is some(was) { @at(until) is some(now) and now.includes(was) }
  }
}

// The same, apart from the overruns that were found while this reel was the newest.
pub spec fn Doubts.extends_but_overruns(self, earlier: Doubts, reel: ReelNumber) -> Bool {
  every until: Time {
    if earlier.at(until) is some(was) and was.overrun != reel {
      @at(until) is some(now) and now.includes(was)
    }
  }
}

spec fn Doubt.includes(self, other: Doubt) -> Bool {
  @since == other.since
    and @cause.code >= other.cause.code
    and @from <= other.from
    and @overstated_um >= other.overstated_um
    and (if other.overrun is none { @overrun is none })
    and (if other.cause is :broke { @shown_at >= other.shown_at })
    and if other.may_hide_break() { @may_hide_break() }
}

spec fn Doubt.is_about(self, from: Point, to: Point) -> Bool {
  @since == from.time and @until == to.time and @from <= from.position
}

// The sheet broke in this step. `gap_um` is the part of it that the track skipped.
pub fn broken(from: Point, to: Point, shown_at: Time, gap_um: Int = 0) -> Doubt {
  claim result.is_about(from, to) and result.cause is :broke
  claim result.from <= to.position - gap_um and to.position - result.overstated_um == result.from

  lowest = min(from.position, to.position - gap_um)
  Doubt {
    since: from.time,
    until: to.time,
    cause: :broke,
    from: lowest,
    overstated_um: to.position - lowest,
    gap_um,
    shown_at,
  }
}

// This step wasn't measured reliably, so for all that's known the sheet ran backward at top speed.
// If the step begins a stop, that could have gone on for `stopped_for` more.
pub fn unmeasured(
  setup: Setup,
  from: Point,
  to: Point,
  cause: Cause,
  stopped_for: Int = 0,
  hides_break: Bool = false,
) -> Doubt {
  claim result.is_about(from, to) and result.cause == cause and result.from <= to.position
  claim to.position - result.overstated_um
    <= from.position - (to.time - from.time + stopped_for) * setup.top_speed_mm_per_s / 1000

  reversal_um = Int(i128(to.time - from.time + stopped_for) * setup.top_speed_mm_per_s / 1000)
  Doubt {
    since: from.time,
    until: to.time,
    cause,
    from: min(from.position, to.position),
    overstated_um: max(to.position - from.position, 0) + reversal_um,
    reversal_um,
    hides_break,
  }
}

// The furthest that the track got in this step.
pub fn Doubt.reached(self) -> Position { @from + @overstated_um - @reversal_um }

// Whether it's a break that may have come after this time.
pub fn Doubt.is_break_after(self, time: Time) -> Bool {
  claim result == (@cause is :broke and time < max(@shown_at, @since + 1))

  @cause is :broke and (time <= @since or time < @shown_at)
}

pub fn Doubt.may_hide_break(self) -> Bool {
  @hides_break else (@cause is :unclear and @overrun is none)
}

// Adds another doubt about the same step.
fn Doubt.widened_by(self, other: Doubt) -> Doubt {
  claim result.until == @until and result.includes(self) and result.cause.code >= other.cause.code
  claim @since != other.since or @cause is :broke or result.includes(other)

  if @cause is :broke {
    if other.cause is :broke {
      return Doubt { ..self, shown_at: max(@shown_at, other.shown_at) }
    }

    // The wheels are bound to disagree with the track in a break.
    if other.overrun is none { return self }

    // A correction can bring an overrun late, and it loses as much as if it had come first.
    more_um = max(other.overstated_um - @overstated_um, 0)
    return Doubt {
      ..self,
      from: @from - more_um,
      overstated_um: @overstated_um + more_um,
      reversal_um: @reversal_um + more_um,
    }
  }

  // Paper that may have been off the reel when the sheet broke is lost for good.
  overstated_um = max(@overstated_um, other.overstated_um)
  lost_um = if other.cause is :broke { overstated_um - other.overstated_um } else { 0 }
  Doubt {
    ..self,
    cause: if other.cause.code > @cause.code { other.cause } else { @cause },
    from: min(@from, other.from - lost_um),
    overstated_um,
    reversal_um: if other.cause is :broke { lost_um } else { max(@reversal_um, other.reversal_um) },
    gap_um: other.gap_um,
    lag_um: if @lag_um is some(lag) and other.lag_um is some(more) { lag + more } else { none },
    overrun: if other.overrun is none { none } else { @overrun },
    shown_at: other.shown_at,
    hides_break: @may_hide_break() or other.may_hide_break(),
  }
}

pub fn Doubts.add(edit self, doubt: Doubt) {
  require doubt.since < doubt.until, doubt.overstated_um >= 0
  require doubt.overrun is none or doubt.cause is :unclear
  claim if (old self).is_valid() { @is_valid() and @extends(old self) }
  claim if (old self).is_valid() {
    @at(doubt.until) is some(kept)
      and kept.since == doubt.since
      and ((old self).at(doubt.until)?.cause == Status.broke or kept.includes(doubt))
      and kept.cause.code >= doubt.cause.code
      and if doubt.overrun is none { kept.overrun is none }
  }

  if @rows.all().after(doubt.since).next()?.value() is some(known) and known.since < doubt.until {
    if (known.since, known.until) != (doubt.since, doubt.until) {
      panic("the track's steps don't overlap")
    }

    widened = known.widened_by(doubt)
    if widened != known { @rows.put(doubt.until, widened) }
    return
  }

  @rows.put(doubt.until, doubt)
}

// Lifts the overruns after this time that were found while this reel was the newest.
pub fn Doubts.lift_overruns(edit self, reel: ReelNumber, since: Time) {
  claim every until: Time {
    was = (old self).at(until)
    @at(until) == if until > since and was?.overrun == reel { none } else { was }
  }

  var lifted = List<Time>()
  for row in @rows.all().after(since) {
    invariant every until: Time {
      lifted.has(until)
        == (until > since and @at(until)?.overrun == reel and not _rest.rows_left().has(until))
    }

    if row.value().overrun == reel { lifted.push(row.key()) }
  }

  for done, time in lifted {
    invariant every until: Time {
      @at(until) == if lifted[..done].has(until) { none } else { (old self).at(until) }
    }

    @rows.remove(time)
  }
}

// Overruns don't count, so that the track never depends on a turn-up that may be corrected.
pub fn Doubts.is_measured_after(self, time: Time) -> Bool {
  @rows.all().after(time).all(row => row.value().overrun is not none)
}

// How far the track skipped for breaks in this time.
pub fn Doubts.gaps_um(self, since: Time, until: Time) -> Int {
  var total_um = 0
  for row in @rows.all().after(since) {
    doubt = row.value()
    if doubt.since >= until { break }
    overlap = min(until, doubt.until) - max(since, doubt.since)
    total_um += Int(i128(doubt.gap_um) * overlap / (doubt.until - doubt.since))
  }

  total_um
}

// Whether any of the doubt's step was while this reel was being wound.
pub spec fn Doubt.is_on(self, reel: Reel) -> Bool {
  @until > reel.cut.time and if reel.next is some(next) { @since < next.time }
}

pub spec fn Doubts.has_none_on(self, reel: Reel) -> Bool {
  every until: Time {
    if @at(until) is some(doubt) { not doubt.is_on(reel) }
  }
}

pub fn Doubts.last_through(self, time: Time) -> Doubt? {
  claim if @is_valid() and result is some(last) { @at(last.until) == last and last.until <= time }
  claim every until: Time {
    if @is_valid() and @at(until) is not none and until <= time {
      result is some(last) and last.until >= until
    }
  }

  @rows.all().through(time).reversed().next()?.value()
}
