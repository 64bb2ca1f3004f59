// A suspect is a defect that may have been thrown away from an earlier reel, though it's listed on
// this one. scrap.stet goes by the track, which can't say just which paper was thrown away, since
// a torn tail moves on its own and may be jogged. So a suspect is never certain.
import ./breaks
import ./defects { Defect }
import ./reels { Reel }
import ./scrap { is_saved }
import ./setup { Tolerance }
import ./state { State }
import ./units { Time }

// Whether this reel backed up by more than the tolerance at `time` or later, between its end and a
// break or what may have been one.
spec fn is_unwound_since(state: State, tolerance: Tolerance, reel: Reel, time: Time) -> Bool {
  reel.next is some(next) and any until: Time {
    state.reversals.at(until) is some(reversal)
      and reversal.is_on(reel)
      and reversal.top - reversal.to.position > 1000 * tolerance.along_mm
      and breaks.may_have_broken_before(state.doubts, reel, until)
      and time <= min(until, next.time)
  }
}

spec fn follows_unwinding(state: State, tolerance: Tolerance, reel: Reel, since: Time) -> Bool {
  any earlier: Reel {
    is_saved(state, earlier)
      and state.reels.rank(earlier.cut.reel) < state.reels.rank(reel.cut.reel)
      and is_unwound_since(state, tolerance, earlier, since)
  }
}

// Whether nothing has seen the defect since a reel before this one was unwound.
pub spec fn is_suspect(state: State, tolerance: Tolerance, reel: Reel, defect: Defect) -> Bool {
  follows_unwinding(state, tolerance, reel, defect.latest_sighting else defect.confirmed_at)
}

// Returns whether each of this reel's defects may have been thrown away from an earlier one.
pub fn find(state: State, tolerance: Tolerance, reel: Reel, page: [Defect]) -> List<Bool> {
  claim result.size == page.size
  claim if is_saved(state, reel) {
    every index, defect in page { result[index] == is_suspect(state, tolerance, reel, defect) }
  }

  sightings = page.map(defect => defect.latest_sighting else defect.confirmed_at)
  earliest = sightings.min() else return []
  unwound_at = last_unwinding_before(state, tolerance, reel, since: earliest)
  sightings.map(seen => unwound_at is some(time) and seen <= time)
}

// It leaves out the reels that were finished before `since`.
fn last_unwinding_before(state: State, tolerance: Tolerance, reel: Reel, since: Time) -> Time? {
  claim every time: Time {
    if is_saved(state, reel) and time >= since {
      follows_unwinding(state, tolerance, reel, time) == (result is some(last) and time <= last)
    }
  }

  var later = reel
  while later.cut.reel != 0 and later.cut.time >= since {
    invariant if is_saved(state, reel) { is_saved(state, later) }
    invariant every time: Time {
      if is_saved(state, reel) {
        follows_unwinding(state, tolerance, reel, time)
          == follows_unwinding(state, tolerance, later, time)
      }
    }

    previous = state.reels.reel(later.previous) catch _ { panic("a reel's previous one exists") }
    if last_unwinding_on(state, tolerance, previous) is some(time) { return time }
    later = previous
  }

  none
}

fn last_unwinding_on(state: State, tolerance: Tolerance, reel: Reel) -> Time? {
  claim every time: Time {
    if state.is_valid() {
      is_unwound_since(state, tolerance, reel, time) == (result is some(last) and time <= last)
    }
  }

  next = try reel.next
  last = try state.reversals.on(reel)
    .filter(reversal => reversal.top - reversal.to.position > tolerance.along_um())
    .max_by(reversal => reversal.to.time)

  broke_at = try breaks.first(state.doubts, reel, :possible)
  if last.to.time > broke_at { min(last.to.time, next.time) } else { none }
}
