// Keeps rounding from adding up as scanners take turns to measure. A wheel is always partway
// through a count, so one that carries on from another's last reading keeps both their fractions.
// But one that has led before can go back to its own reckoning, which drops them again.
import server/store
import ./scanners { Step }
import ./setup { Tolerance }
import ./track { Point }
import ./units { Position, ScannerId, Time }

pub data Leader { scanner: ScannerId, distance_um: Int, count_um: Int }

// It covers the time since the track was last guessed, broken or rounded too far.
pub type Handovers {
  pub readonly leader: Leader? = none,  // whose step went on the track last

  // Where the track would be at each earlier leader's latest reading, if it had gone on leading.
  reckonings: store.Table<ScannerId, Point> = store.Table(),
  spread_um: Int = 0,    // how far apart rounding may have put those
  coarsest_um: Int = 0,  // the longest count that has led

  pub readonly last_overflow: Time = 0,  // when the track was last rounded too far
}

pub Handovers is store.Tables

pub fn Handovers.new() -> Handovers { Handovers {} }

// No length is certain across this moment, so the rounding before it no longer matters.
pub fn Handovers.start_again(edit self) {
  @leader = none
  @reckonings.clear()
  @spread_um = 0
  @coarsest_um = 0
}

// The wheel's step would take the track from `from` to `to`. Returns how far to shift that end, or
// none if a length across this step could be out by more than the tolerance.
pub fn Handovers.lead(
  edit self,
  tolerance: Tolerance,
  wheel: Leader,
  step: Step,
  from: Point,
  to: Position,
) -> Int? {
  // A shift is only for a handover, and is no more than the two wheels could have rounded off.
  claim if (old @leader) is some(previous) and previous.scanner != wheel.scanner {
    spec both_um = previous.count_um + wheel.count_um
    if result is some(shift_um) {
      2 * shift_um.abs() <= max(both_um + 1, 0)
        and both_um + shift_um.abs() <= 1000 * tolerance.along_mm
    }
  } else {
    result == 0
  }

  previous = replace(edit @leader, wheel) else return 0
  if previous.scanner == wheel.scanner { return 0 }

  // Rounding explains this much either way. The rest of a difference is the wheels' sizes, and is
  // left on the track. So a shift only ever moves one reckoning toward another.
  both_um = previous.count_um + wheel.count_um
  rounding_um = both_um.ceil_div(2)

  var shift_um = 0
  if @reckonings.get(wheel.scanner) is some(own) and own.time == step.since {
    shift_um = (own.position + step.travel_um - to).clamp(-rounding_um, rounding_um)
  } else {
    @spread_um += rounding_um
  }

  @reckonings.remove(wheel.scanner)
  @reckonings.put(previous.scanner, from)
  @coarsest_um = max(@coarsest_um, max(previous.count_um, wheel.count_um))

  // A length is out by the gap between the reckonings at its two ends, plus up to a count.
  // Wheels that differ in size can put two reckonings a whole count apart, whatever the spread.
  over_many_um = max(@spread_um, @coarsest_um) + @coarsest_um

  // A length across just this step has both wheels' rounding, and the shift may be all error.
  over_this_um = both_um + shift_um.abs()
  if max(over_many_um, over_this_um) <= tolerance.along_um() { return shift_um }

  @start_again()
  @leader = wheel
  @last_overflow = step.until
  none
}

// Takes in a step that fits the track. A reckoning that misses one is never used again.
pub fn Handovers.reckon(edit self, scanner: ScannerId, step: Step, wheel_um: Int) {
  if @reckonings.get(scanner) is some(own) and own.time == step.since {
    @reckonings.put(scanner, Point { time: step.until, position: own.position + wheel_um })
  }
}
