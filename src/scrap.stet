// Which reel a defect is listed on. That's the one that holds its position, unless its paper was
// unwound after a break and thrown away. Later reels then take up the same stretch of the track.
import ./breaks
import ./defects { Defect }
import ./reels { Reel, ReelNumber }
import ./state { State }
import ./units { Position, Time }

part proofs/scrap

// The paper in `from..to` that was seen by `until` was thrown away from this reel.
pub data Scrap { reel: ReelNumber, from: Position, to: Position, until: Time }

pub fn Scrap.covers(self, position: Position, seen: Time?) -> Bool {
  @from <= position < @to and seen is some(time) and time <= @until
}

// The paper in `from..to`, where none means no bound, with this reel's scraps and without other
// reels'. They're in order of time.
pub data Extent { from: Position?, to: Position?, reel: ReelNumber = 0, scraps: List<Scrap> = [] }

// A new flaw may have matched one that was thrown away, and then it's on the new reel.
pub fn Extent.has(self, defect: Defect) -> Bool {
  @has_sighting(defect.position, defect.latest_sighting)
}

fn Extent.has_sighting(self, position: Position, seen: Time?) -> Bool {
  if @from is some(from) and position < from { return false }
  if @scraps.first_where(scrap => scrap.covers(position, seen)) is some(first) {
    return first.reel == @reel
  }

  if @to is some(to) { position < to } else { true }
}

// It has nothing from here on. None means that the reel is still being wound.
pub fn Extent.end(self) -> Position? {
  claim every defect: Defect {
    if @has(defect) and result is some(end) { defect.position < end }
  }

  to = try @to
  max(to, @scraps.max_by(scrap => scrap.to)?.to else to)
}

// Whether it's past this reel's end, and was unwound after the sheet broke.
spec fn Scrap.is_from(self, state: State, reel: Reel) -> Bool {
  @reel == reel.cut.reel
    and reel.next is some(next)
    and @from == next.position
    and any until: Time {
      state.reversals.at(until) is some(reversal)
        and reversal.is_on(reel)
        and breaks.has_broken_before(state.doubts, reel, until)
        and @to == reversal.top
        and @from < @to
        and @until == min(until, next.time)
    }
}

spec fn Scrap.is_real(self, state: State) -> Bool {
  any reel: Reel { state.reels.describes(@reel, reel) and @is_from(state, reel) }
}

// Whether even the defect's latest sighting was of this paper.
spec fn Scrap.took(self, state: State, defect: Defect) -> Bool {
  @is_real(state) and @covers(defect.position, defect.latest_sighting)
}

spec fn Scrap.rank(self, state: State) -> Int { state.reels.rank(@reel) }

// Whether no reel before this rank threw the defect away.
spec fn is_kept_until(state: State, defect: Defect, rank: Int) -> Bool {
  every scrap: Scrap {
    if scrap.took(state, defect) { scrap.rank(state) >= rank }
  }
}

// A defect belongs to the first reel that threw it away, or else to the one that holds it.
pub spec fn belongs_to(state: State, defect: Defect, number: ReelNumber) -> Bool {
  if any scrap: Scrap { scrap.took(state, defect) } {
    is_kept_until(state, defect, state.reels.rank(number))
      and any scrap: Scrap { scrap.took(state, defect) and scrap.reel == number }
  } else {
    state.reels.holds(number, defect.position)
  }
}

pub proof fn a_defect_belongs_to_just_one_reel(state: State, defect: Defect) {
  require state.is_valid()
  claim any number: ReelNumber { belongs_to(state, defect, number) }
  claim every a: ReelNumber, b: ReelNumber {
    if belongs_to(state, defect, a) and belongs_to(state, defect, b) { a == b }
  }

  // It's a reel that can be asked for.
  claim every number: ReelNumber {
    if belongs_to(state, defect, number) { state.reels.has_begun(number) }
  }

  reels.paper_is_on_just_one_reel(state.reels, defect.position)
  search_forward(state, defect, -1)
}

// Whether these are just the scraps of the reels from `first` to `last`, in the reels' order.
spec fn are_scraps_of(state: State, scraps: [Scrap], first: Reel, last: Reel) -> Bool {
  (low, high) = (state.reels.rank(first.cut.reel), state.reels.rank(last.cut.reel))
  low <= high
    and (every scrap in scraps { scrap.is_real(state) and low <= scrap.rank(state) <= high })
    and (every scrap: Scrap {
      if scrap.is_real(state) and low <= scrap.rank(state) <= high { scraps.has(scrap) }
    })
    and every later in 0..scraps.size, index in 0..later {
      scraps[index].rank(state) <= scraps[later].rank(state)
    }
}

pub spec fn is_saved(state: State, reel: Reel) -> Bool {
  state.is_valid() and state.reels.describes(reel.cut.reel, reel)
}

// Whether the scraps of the reels before `earliest` all end before this reel starts.
spec fn is_out_of_reach(state: State, reel: Reel, earliest: Reel) -> Bool {
  every scrap: Scrap {
    if scrap.is_real(state) and scrap.rank(state) < state.reels.rank(earliest.cut.reel) {
      reel.cut.reel != 0 and scrap.to <= reel.cut.position
    }
  }
}

pub fn extent_of(state: State, reel: Reel) -> Extent {
  claim result.reel == reel.cut.reel and result.to == reel.next?.position
  claim if reel.cut.reel == 0 { result.from is none } else { result.from == reel.cut.position }
  claim every defect: Defect {
    if is_saved(state, reel) {
      result.has(defect) == belongs_to(state, defect, reel.cut.reel)
    }
  }

  var scraps = scraps_of(state, reel), earliest = reel
  while earliest.cut.reel != 0
      and state.reversals.reach_past(reel.cut.position, until: earliest.cut.time) {
    invariant if is_saved(state, reel) {
      is_saved(state, earliest) and are_scraps_of(state, scraps, earliest, reel)
    }

    previous = state.reels.reel(earliest.previous) catch _ { panic("a reel's previous one exists") }
    earlier = scraps_of(state, previous)

    // Going back one reel at a time misses no scrap.
    prove if is_saved(state, reel) { are_scraps_of(state, earlier + scraps, previous, reel) } by {
      // The two reels are adjacent, so their lists join with none in between.
      scraps_join(state, earlier, scraps, previous, earliest, reel)
    }

    earliest = previous
    scraps = earlier + scraps
  }

  extent = Extent {
    reel: reel.cut.reel,
    from: if reel.cut.reel == 0 { none } else { reel.cut.position },
    to: reel.next?.position,
    scraps,
  }

  // The search only stops once no earlier reel's scrap can reach this one.
  prove if is_saved(state, reel) { is_out_of_reach(state, reel, earliest) }
  prove every defect: Defect {
    if is_saved(state, reel) {
      extent.has(defect) == belongs_to(state, defect, reel.cut.reel)
    }
  } by {
    extent_has_what_belongs(state, reel, earliest, extent, defect)
  }

  extent
}

fn scraps_of(state: State, reel: Reel) -> List<Scrap> {
  claim if state.is_valid() {
    every scrap in result { scrap.is_from(state, reel) }
  }

  claim every scrap: Scrap {
    if state.is_valid() and scrap.is_from(state, reel) { result.has(scrap) }
  }

  claim if is_saved(state, reel) { are_scraps_of(state, result, reel, reel) }

  next = reel.next else return []
  past_end = state.reversals.on(reel).filter(reversal => reversal.top > next.position)
  if past_end.is_empty() { return [] }

  broke_at = breaks.first(state.doubts, reel, :shown) else return []
  past_end.filter(reversal => reversal.to.time > broke_at).map(reversal => Scrap {
    reel: reel.cut.reel,
    from: next.position,
    to: reversal.top,
    until: min(reversal.to.time, next.time),
  })
}
