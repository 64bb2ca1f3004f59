// Answers questions about a reel.
import ./breaks
import ./defects { Defect, Place }
import ./evidence { Evidence }
import ./pages { Marked, Page }
import ./reels { Reel, ReelNumber }
import ./refusal { Refusal }
import ./scrap
import ./setup { Setup }
import ./state { State }
import ./statuses { Status, worse }
import ./suspects
import ./track { Point }
import ./units { Time }

pub data Summary {
  reel: ReelNumber,
  previous: ReelNumber,
  is_finished: Bool,
  started: Time,
  until: Time,     // the next turn-up, or how far the track has got
  length_um: Int,  // up to the break, if the sheet broke
  status: Status,
}

// With no number, it's about the reel that's being wound.
pub fn summary(state: State, setup: Setup, number: ReelNumber?) -> Summary fails Refusal {
  // A length that's certain runs between two measured cuts, with no doubt between them.
  claim if state.is_valid()
      and succeeds
      and result.status is :certain
      and state.reels.reel(number else state.reels.current()) returns asked {
    asked.cut.is_known
      and state.doubts.has_none_on(asked)
      and if asked.next is some(next) {
        next.is_known and result.length_um == next.position - asked.cut.position
      }
  }

  claim if state.is_valid()
      and succeeds
      and state.reels.reel(number else state.reels.current()) returns asked {
    (result.status is :broke) == breaks.has_broken(state.doubts, asked)
      and if result.status is not :broke and asked.next is some(next) {
        result.length_um == max(next.position - asked.cut.position, 0)
      }
  }

  claim if state.reels.reel(number else state.reels.current()) returns asked
      and asked.next is not none {
    succeeds
  }

  reel = state.reels.reel(number else state.reels.current())
  end = end_of(state, reel)
  evidence = evidence_on(state, reel)
  Summary {
    reel: reel.cut.reel,
    previous: reel.previous,
    is_finished: reel.next is not none,
    started: reel.cut.time,
    until: end.time,
    // A reel that has been unwound past its start is empty.
    length_um: max(evidence.unbroken_to - reel.cut.position, 0),
    status: evidence.status(setup.tolerance),
  }
}

fn end_of(state: State, reel: Reel) -> Point fails Refusal {
  match reel.next {
    some(next) => Point { time: next.time, position: next.position }
    none => state.track.end() else fail Refusal.not_reached
  }
}

pub fn evidence_on(state: State, reel: Reel) -> Evidence fails Refusal {
  Evidence(state.doubts, reel, end_of(state, reel).position, state.reversals.lows(reel))
}

// A defect's `position_um` is from the start of its reel, at the core.
pub data Listed { position_um: Int, across_mm: u16, scanners: u64, kinds: u64, status: Status }

pub fn Listed.new(reel: Reel, defect: Defect, status: Status) -> Listed {
  Listed {
    position_um: defect.position - reel.cut.position,
    across_mm: defect.across_mm,
    scanners: defect.scanners,
    kinds: defect.kinds,
    status,
  }
}

pub spec fn Listed.place(self) -> Place { (@position_um, @across_mm) }

pub spec fn Listed.is_at(self, reel: Reel, place: Place) -> Bool {
  reel.cut.position + @position_um == place.0 and @across_mm == place.1
}

spec fn Listed.is_before(self, reel: Reel, place: Place) -> Bool {
  (reel.cut.position + @position_um, @across_mm) < place
}

// What has to hold of a defect that's called certain, in terms of the saved cuts and doubts.
spec fn is_beyond_doubt(state: State, setup: Setup, reel: Reel, defect: Defect) -> Bool {
  margin = 1000 * setup.tolerance.along_mm
  reel.cut.is_known
    and not state.defects.has_twin(defect, setup.tolerance)
    and not suspects.is_suspect(state, setup.tolerance, reel, defect)
    and reel.cut.position <= defect.position - margin
    and (if reel.next is some(next) { defect.position + margin < next.position })
    and every until: Time {
      if state.doubts.at(until) is some(doubt) {
        is_between_cut_and_sighting = doubt.since < max(reel.cut.time, defect.confirmed_at)
          and doubt.until > min(reel.cut.time, defect.confirmed_at)
        not is_between_cut_and_sighting
          and if doubt.is_on(reel) { defect.position + margin < doubt.from }
      }
    }
}

pub spec fn Listed.is_of(self, reel: Reel, defect: Defect) -> Bool {
  @is_at(reel, defect.place()) and @scanners == defect.scanners and @kinds == defect.kinds
}

spec fn Listed.shows(self, state: State, setup: Setup, reel: Reel, defect: Defect) -> Bool {
  @is_of(reel, defect) and if @status is :certain { is_beyond_doubt(state, setup, reel, defect) }
}

// `after` is the position and the distance across of the last defect on the page before.
pub fn defects_on(state: State, setup: Setup, number: ReelNumber, after: Place?) -> Page<Listed>
    fails Refusal {
  // All that's listed is a saved defect that's on this reel, or was thrown away from it.
  claim if state.is_valid() and succeeds and state.reels.reel(number) returns asked {
    every item in result.defects {
      any defect: Defect {
        state.defects.at(defect.place()) == defect
          and scrap.belongs_to(state, defect, number)
          and item.shows(state, setup, asked, defect)
      }
    }
  }

  // It's in order, so nothing is listed twice.
  claim if state.is_valid() and succeeds {
    every index, item in result.defects {
      (if after is some(last) { last < item.place() })
        and if index > 0 { result.defects[index - 1].place() < item.place() }
    }
  }

  // Each of the reel's defects is on an earlier page, on this one, or on one that's still to come.
  claim every place: Place {
    if state.is_valid()
        and succeeds
        and state.reels.reel(number) returns asked
        and state.defects.at(place) is some(defect)
        and scrap.belongs_to(state, defect, number) {
      (after is some(last) and place <= (asked.cut.position + last.0, last.1))
        or (any item in result.defects { item.is_at(asked, place) })
        or (result.has_more and every item in result.defects { item.is_before(asked, place) })
    }
  }

  claim if succeeds and result.has_more { result.defects.size == 1_000 }
  claim if state.reels.has_begun(number) and state.track.end() is not none { succeeds }

  reel = state.reels.reel(number)
  page = pages.fetch(state, setup, reel, :from_core, after)
  Page { defects: list(state, setup, reel, page.defects), has_more: page.has_more }
}

// Gives each defect its position from the core, and the status of that position.
fn list(state: State, setup: Setup, reel: Reel, marked: [Marked]) -> List<Listed> fails Refusal {
  claim if state.track.end() is not none { succeeds }
  claim if succeeds { result.size == marked.size }
  claim if scrap.is_saved(state, reel) and succeeds {
    every index, item in result {
      if marked[index].is_right(state, setup, reel) {
        item.shows(state, setup, reel, marked[index].defect)
      }
    }
  }

  evidence = evidence_on(state, reel)
  marked.map(item => {
    Listed(reel, item.defect, worse(item.status, evidence.status_of(item.defect, setup.tolerance)))
  })
}
