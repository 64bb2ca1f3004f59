// Answers questions about a reel.
import ./reels { ReelNumber }
import ./refusal { Refusal }
import ./state { State }
import ./track { Point }
import ./units { Time }

pub data Summary {
  reel: ReelNumber,
  previous: ReelNumber,
  is_finished: Bool,
  started: Time,
  until: Time,  // the next turn-up, or how far the track has got
  length_um: Int,
}

// With no number, it's about the reel that's being wound.
pub fn summary(state: State, number: ReelNumber?) -> Summary fails Refusal {
  reel = state.reels.reel(number else state.reels.current())
  end = match reel.next {
    some(next) => Point { time: next.time, position: next.position }
    none => state.track.end() else fail Refusal.not_reached
  }

  Summary {
    reel: reel.cut.reel,
    previous: reel.previous,
    is_finished: reel.next is not none,
    started: reel.cut.time,
    until: end.time,
    // A reel that has been unwound past its start is empty.
    length_um: max(end.position - reel.cut.position, 0),
  }
}
