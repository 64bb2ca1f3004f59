// The lemmas that show which reel a defect is listed on.
part of scrap

// Goes through the reels to the first that threw the defect away.
proof fn search_forward(state: State, defect: Defect, rank: Int) {
  require state.is_valid(), -1 <= rank <= units.max_time + 1, is_kept_until(state, defect, rank)
  claim if any scrap: Scrap { scrap.took(state, defect) } {
    any number: ReelNumber { belongs_to(state, defect, number) }
  }

  decreases units.max_time + 1 - rank

  if rank <= units.max_time and is_kept_until(state, defect, rank + 1) {
    search_forward(state, defect, rank + 1)
  } else {
    // The search ends by naming the reel.
    prove every scrap: Scrap {
      if scrap.took(state, defect) and scrap.rank(state) == rank {
        belongs_to(state, defect, scrap.reel)
      }
    }
  }
}

proof fn scraps_join(
  state: State,
  earlier: [Scrap],
  later: [Scrap],
  first: Reel,
  second: Reel,
  last: Reel,
) {
  require is_saved(state, first), is_saved(state, second)
  require second.cut.reel != 0, second.previous == first.cut.reel
  require are_scraps_of(state, earlier, first, first), are_scraps_of(state, later, second, last)
  claim are_scraps_of(state, earlier + later, first, last)

  // No reel was wound between the two, so no scrap is missed.
  prove every scrap: Scrap {
    if scrap.is_real(state) {
      not state.reels.rank(first.cut.reel) < scrap.rank(state) < state.reels.rank(second.cut.reel)
    }
  }
}

proof fn later_scraps_are_past_the_end(state: State, reel: Reel) {
  require is_saved(state, reel)
  claim every scrap: Scrap {
    if scrap.is_real(state) and scrap.rank(state) >= state.reels.rank(reel.cut.reel) {
      reel.next is some(next)
        and next.position <= scrap.from
        and (reel.cut.reel == 0 or reel.cut.position <= scrap.from)
    }
  }
}

proof fn extent_has_what_belongs(
  state: State,
  reel: Reel,
  earliest: Reel,
  extent: Extent,
  defect: Defect,
) {
  require is_saved(state, reel), are_scraps_of(state, extent.scraps, earliest, reel)
  require is_out_of_reach(state, reel, earliest)
  require extent.reel == reel.cut.reel, extent.to == reel.next?.position
  require if reel.cut.reel == 0 { extent.from is none } else { extent.from == reel.cut.position }
  claim extent.has(defect) == belongs_to(state, defect, reel.cut.reel)

  later_scraps_are_past_the_end(state, reel)

  // The scraps are in the reels' order, so no earlier reel threw the defect away.
  if (extent.from else defect.position) <= defect.position
      and extent.scraps.first_where(scrap => scrap.covers(defect.position, defect.latest_sighting))
        is some(first) {
    prove is_kept_until(state, defect, first.rank(state))
  }
}
