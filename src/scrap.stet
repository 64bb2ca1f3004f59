// Which reel a defect is listed on. That's the one that holds its position, unless its paper was
// unwound after a break and thrown away. Later reels then take up the same stretch of the track.
import ./defects { Defect }
import ./reels { Reel, ReelNumber }
import ./state { State }
import ./units { Position, Time }

// The paper in `from..to` that was seen by `until` was thrown away from this reel.
pub data Scrap { reel: ReelNumber, from: Position, to: Position, until: Time }

pub fn Scrap.covers(self, position: Position, seen: Time) -> Bool {
  @from <= position < @to and seen <= @until
}

// The paper in `from..to`, where none means no bound, with this reel's scraps and without other
// reels'. They're in order of time.
pub data Extent { from: Position?, to: Position?, reel: ReelNumber = 0, scraps: List<Scrap> = [] }

// A new flaw may have matched one that was thrown away, and then it's on the new reel.
pub fn Extent.has(self, defect: Defect) -> Bool {
  @has_sighting(defect.position, defect.last_match)
}

fn Extent.has_sighting(self, position: Position, seen: Time) -> Bool {
  if @from is some(from) and position < from { return false }
  if @scraps.first_where(scrap => scrap.covers(position, seen)) is some(first) {
    return first.reel == @reel
  }

  if @to is some(to) { position < to } else { true }
}

// It has nothing from here on. None means that the reel is still being wound.
pub fn Extent.end(self) -> Position? {
  claim every defect: Defect {
    if @has(defect) and result is some(end) { defect.position < end }
  }

  to = try @to
  max(to, @scraps.max_by(scrap => scrap.to)?.to else to)
}

// Whether it's past the end of a reel whose sheet broke, and was unwound before that end.
spec fn Scrap.follows_a_break(self, state: State) -> Bool {
  any reel: Reel {
    state.reels.describes(@reel, reel)
      and (reel.next is some(next) and @from == next.position and @until <= next.time)
      and state.doubts.has_break_on(reel, units.max_time)
      and state.reversals.has_top_on(reel, @to)
  }
}

// What has to be so for a sighting to be of paper that was thrown away from this reel.
pub spec fn may_be_from(state: State, number: ReelNumber, position: Position, seen: Time) -> Bool {
  any scrap: Scrap {
    scrap.reel == number and scrap.follows_a_break(state) and scrap.covers(position, seen)
  }
}

// The same, for any reel.
pub spec fn may_be_scrap(state: State, position: Position, seen: Time) -> Bool {
  any scrap: Scrap {
    scrap.follows_a_break(state) and scrap.covers(position, seen)
  }
}

pub fn extent_of(state: State, reel: Reel) -> Extent {
  claim result.reel == reel.cut.reel and result.to == reel.next?.position
  claim if reel.cut.reel == 0 { result.from is none } else { result.from == reel.cut.position }
  claim if state.is_valid() and state.reels.describes(reel.cut.reel, reel) {
    every scrap in result.scraps { scrap.follows_a_break(state) }
  }

  // A defect on the reel is only left out if even its latest sighting may be of scrap.
  claim every defect: Defect {
    if state.is_valid()
        and state.reels.describes(reel.cut.reel, reel)
        and (reel.cut.reel == 0 or reel.cut.position <= defect.position)
        and (if reel.next is some(next) { defect.position < next.position })
        and not result.has(defect) {
      may_be_scrap(state, defect.position, defect.last_match)
    }
  }

  var scraps = scraps_of(state, reel), earliest = reel
  while earliest.cut.reel != 0
      and state.reversals.reach_past(reel.cut.position, until: earliest.cut.time) {
    invariant if state.is_valid() and state.reels.describes(reel.cut.reel, reel) {
      every scrap in scraps { scrap.follows_a_break(state) }
    }

    earliest = state.reels.reel(earliest.previous) catch _ { panic("a reel's previous one exists") }
    scraps = scraps_of(state, earliest) + scraps
  }

  Extent {
    reel: reel.cut.reel,
    from: if reel.cut.reel == 0 { none } else { reel.cut.position },
    to: reel.next?.position,
    scraps,
  }
}

fn scraps_of(state: State, reel: Reel) -> List<Scrap> {
  claim if state.is_valid() and state.reels.describes(reel.cut.reel, reel) {
    every scrap in result { scrap.follows_a_break(state) }
  }

  next = reel.next else return []
  past_end = state.reversals.on(reel).filter(reversal => reversal.top > next.position)
  if past_end.is_empty() { return [] }

  broke_at = state.doubts.first_break(reel) else return []
  past_end.filter(reversal => reversal.to.time > broke_at).map(reversal => Scrap {
    reel: reel.cut.reel,
    from: next.position,
    to: reversal.top,
    until: min(reversal.to.time, next.time),
  })
}
