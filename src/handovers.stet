// Keeps errors from adding up as scanners take turns to measure. The *leader* is the one whose step
// goes on the track, and a *handover* is a change of leader.
import server/store
import ./doubts { Doubts }
import ./scanners { Step }
import ./setup { Setup, Tolerance }
import ./track { Point, Track, interpolate, position_after }
import ./units { Position, ScannerId, Time }

pub data Leader { scanner: ScannerId, distance_um: Int, count_um: Int }

// It covers the time since the track was last guessed, broken or rounded too far.
pub type Handovers {
  pub readonly leader: Leader? = none,  // whose step went on the track last

  // Where the track would be at each earlier leader's latest reading, if it had gone on leading.
  reckonings: store.Table<ScannerId, Point> = store.Table(),
  spread_um: Int = 0,    // how far apart rounding may have put those
  coarsest_um: Int = 0,  // the longest count that has led

  pub readonly precise_since: Time = 0,  // The track hasn't been rounded too far since then.
}

pub Handovers is store.Tables { precise_since as "last_overflow" }

pub fn Handovers.new() -> Handovers { Handovers {} }

// No length is certain across this moment, so the rounding before it no longer matters.
pub fn Handovers.start_again(edit self) {
  @leader = none
  @reckonings.clear()
  @spread_um = 0
  @coarsest_um = 0
}

// How a measured step joins the track.
pub data Joint {
  shift_um: Int,     // how much further than the step itself the track goes
  is_unclear: Bool,  // whether a length across the step could be out by more than the tolerance
}

// Takes in the measured step that's about to go on the track.
pub fn Handovers.lead(
  edit self,
  setup: Setup,
  track: Track,
  doubts: Doubts,
  leader: Leader,
  step: Step,
) -> Joint {
  // While one scanner leads, the track moves just as it does.
  claim every last: Point {
    if track.ends_at(last)
        and last.time == step.since
        and ((old @leader) else leader).scanner == leader.scanner {
      result.shift_um == 0
    }
  }

  previous = @leader
  end = track.end() else panic("the track has begun")
  is_overlap_measured = step.since < end.time and doubts.is_measured_after(step.since)
  speed_um = if is_overlap_measured { shift_for_speed(track, end, step) } else { 0 }

  to = position_after(end, step) + speed_um
  rounding_um = @shift_for_rounding(setup.tolerance, leader, step, end, to)
  Joint {
    shift_um: speed_um + (rounding_um else 0),
    is_unclear: rounding_um is none and not is_starting_up(setup, track, previous, leader, step),
  }
}

// As the track begins, a scanner further up the line may just have been the first to report.
fn is_starting_up(
  setup: Setup,
  track: Track,
  previous: Leader?,
  leader: Leader,
  step: Step,
) -> Bool {
  previous is some(first)
    and (leader.distance_um, leader.scanner) < (first.distance_um, first.scanner)
    and track.began_after(step.since - setup.max_silence())
}

// A step that overlaps the track can be added from the track's end, or from where the track was
// when the step began. Each way takes one step's speed as steady. If the speed is changing they err
// in opposite directions, so a weighted mean keeps many handovers from adding up to an error.
// Returns how far that mean is past the first way's answer.
fn shift_for_speed(track: Track, end: Point, step: Step) -> Int {
  (before, after) = track.step_at(step.since) else return 0

  from_end = position_after(end, step)
  from_start = interpolate(before, after, step.since) + step.travel_um
  end_error = interpolation_error(step.since, end.time, step.until)
  start_error = interpolation_error(before.time, step.since, after.time)
  Int((from_start - from_end) * end_error / (end_error + start_error))
}

// Interpolating at `time` is out by this much, times half the acceleration.
fn interpolation_error(since: Time, time: Time, until: Time) -> i128 {
  i128(time - since) * (until - time)
}

// A wheel is always partway through a count, so one that carries on from another's last reading
// keeps both their fractions. But one that has led before can go back to its own reckoning, which
// drops them again. The step would take the track from `from` to `to`. Returns how far to shift
// that end, or none if a length across this step could be out by more than the tolerance.
fn Handovers.shift_for_rounding(
  edit self,
  tolerance: Tolerance,
  leader: Leader,
  step: Step,
  from: Point,
  to: Position,
) -> Int? {
  // A shift is only for a handover, and is no more than the two wheels could have rounded off.
  claim if (old @leader) is some(previous) and previous.scanner != leader.scanner {
    spec both_um = previous.count_um + leader.count_um
    if result is some(shift_um) {
      2 * shift_um.abs() <= max(both_um + 1, 0)
        and both_um + shift_um.abs() <= 1000 * tolerance.along_mm
    }
  } else {
    result == 0
  }

  previous = replace(edit @leader, leader) else return 0
  if previous.scanner == leader.scanner { return 0 }

  // Rounding explains this much either way. The rest of a difference is the wheels' sizes, and is
  // left on the track. So a shift only ever moves one reckoning toward another.
  both_um = previous.count_um + leader.count_um
  rounding_um = both_um.ceil_div(2)

  var shift_um = 0
  if @reckonings.get(leader.scanner) is some(own) and own.time == step.since {
    shift_um = (own.position + step.travel_um - to).clamp(-rounding_um, rounding_um)
  } else {
    @spread_um += rounding_um
  }

  @reckonings.remove(leader.scanner)
  @reckonings.put(previous.scanner, from)
  @coarsest_um = max(@coarsest_um, max(previous.count_um, leader.count_um))

  // A length is out by the gap between the reckonings at its two ends, plus up to a count.
  // Wheels that differ in size can put two reckonings a whole count apart, whatever the spread.
  over_many_um = max(@spread_um, @coarsest_um) + @coarsest_um

  // A length across just this step has both wheels' rounding, and the shift may be all error.
  over_this_um = both_um + shift_um.abs()
  if max(over_many_um, over_this_um) <= tolerance.along_um() { return shift_um }

  @start_again()
  @leader = leader
  @precise_since = step.until
  none
}

// Takes in a step that fits the track. A reckoning that misses one is never used again.
pub fn Handovers.reckon(edit self, scanner: ScannerId, step: Step, wheel_um: Int) {
  if @reckonings.get(scanner) is some(own) and own.time == step.since {
    @reckonings.put(scanner, Point { time: step.until, position: own.position + wheel_um })
  }
}
