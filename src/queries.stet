// Answers questions about a reel.
import ./defects { Place }
import ./doubts { Status }
import ./reels { Reel, ReelNumber }
import ./refusal { Refusal }
import ./setup { Setup }
import ./state { State }
import ./track { Point }
import ./units { Time }

const page_size = 1_000

pub data Summary {
  reel: ReelNumber,
  previous: ReelNumber,
  is_finished: Bool,
  started: Time,
  until: Time,     // the next turn-up, or how far the track has got
  length_um: Int,  // up to the break, if the sheet broke
  status: Status,
}

// With no number, it's about the reel that's being wound.
pub fn summary(state: State, setup: Setup, number: ReelNumber?) -> Summary fails Refusal {
  reel = state.reels.reel(number else state.reels.current())
  end = end_of(state, reel)
  evidence = state.doubts.evidence(reel, end.position)
  Summary {
    reel: reel.cut.reel,
    previous: reel.previous,
    is_finished: reel.next is not none,
    started: reel.cut.time,
    until: end.time,
    // A reel that has been unwound past its start is empty.
    length_um: max(evidence.unbroken_to - reel.cut.position, 0),
    status: evidence.status(setup.tolerance),
  }
}

fn end_of(state: State, reel: Reel) -> Point fails Refusal {
  match reel.next {
    some(next) => Point { time: next.time, position: next.position }
    none => state.track.end() else fail Refusal.not_reached
  }
}

// A defect's `position_um` is from the start of its reel, at the core.
pub data Listed { position_um: Int, across_mm: u16, scanners: u64, kinds: u64, status: Status }

pub data Page { defects: List<Listed>, has_more: Bool }

// `after` is the position and the distance across of the last defect on the page before.
pub fn defects_on(state: State, setup: Setup, number: ReelNumber, after: Place?) -> Page
    fails Refusal {
  reel = state.reels.reel(number)
  start = reel.cut.position
  var found = state.defects.between(
    from: if number == 0 { none } else { start },
    until: reel.next?.position,
    after: after.map(((position_um, across_mm)) => (start + position_um, across_mm)),
    limit: page_size + 1,
  )
  has_more = found.size > page_size
  found.truncate(page_size)

  evidence = state.doubts.evidence(reel, end_of(state, reel).position)
  listed = found.map(defect => Listed {
    position_um: defect.position - start,
    across_mm: defect.across_mm,
    scanners: defect.scanners,
    kinds: defect.kinds,
    status: evidence.status_of(defect, setup.tolerance),
  })

  Page { defects: listed, has_more }
}
