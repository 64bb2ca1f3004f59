// Flaws that may have been thrown away are never certain on a later reel. Times are in
// milliseconds, and lengths in millimeters.
import ./answers { Answer, distances, figures, unwound }
import ./queries
import ./scanners { Reading }
import ./setup { Setup }
import ./shift { Order, Shift, prompt_orders }
import ./statuses { Status }
import ./unwinding

// A flaw is 30 m short of the reel at a break, and passes scanner 2 as the tail is pulled back.
pub fn pulled_back(turn_ups_ms: [Int]) -> Shift {
  var shift = Shift()
  shift.run_until([(50_000, 20)])
  shift.break_sheet()
  shift.run_until([(55_000, 0), (75_000, -5), (80_000, 0)])
  for ms in turn_ups_ms {
    shift.run_until([(ms, 20)])
    shift.turn_up()
  }

  shift.run_until([(120_000, 20)])
  shift.see(2, [49_000, 59_000])
  shift
}

test "a flaw that wasn't wound at a break, and is seen as it's pulled back, isn't certain" {
  shift = pulled_back(turn_ups_ms: [80_000, 110_000])
  state = shift.deliver(each(prompt_orders))
  expect Answer(state, shift.setup, 1)
    == Answer { length: (900_000, :broke), flaws: [(1_030_000, :broke)] }
  expect Answer(state, shift.setup, 2)
    == Answer { length: (600_000, :certain), flaws: [(130_000, :unclear)] }
  expect unwound(state, shift.setup, 2) == [(470_000, :unclear)]
}

test "a flaw that's pulled back after a break isn't certain, even if the break is reported late" {
  shift = pulled_back(turn_ups_ms: [80_000, 110_000])
  var state = State()
  shift.send(edit state, shift.frames.sorted_by(frame => match frame {
    :reading(2, reading) if 49_600_000 <= reading.time <= 57_900_000 => 57_900_001
    :reading(_, reading) => Int(reading.time)
    :turn_up(_, time) => time
  }))

  expect [1, 2].map(reel => Answer(state, shift.setup, u32(reel)).flaws)
    == [[], [(130_000, :unclear)]]
}

test "a flaw that's seen in threading, after a broken reel was unwound, is certain on the next" {
  var shift = pulled_back(turn_ups_ms: [82_500, 110_000])
  shift.see(2, [81_000])
  state = shift.deliver(each(prompt_orders))
  expect Answer(state, shift.setup, 2)
    == Answer { length: (550_000, :certain), flaws: [(20_000, :certain), (80_000, :unclear)] }
  expect unwound(state, shift.setup, 2) == [(470_000, :unclear), (530_000, :certain)]
}

test "each list marks both a flaw that may have been thrown away and one that's listed twice" {
  var shift = pulled_back(turn_ups_ms: [80_000, 110_000])
  shift.frames.push(:reading(1, Reading { time: 92_020_000, count: 2_140_400 }))
  shift.see(1, [92_020, 102_000])
  shift.see(2, [90_000, 100_000])

  state = shift.deliver(each(prompt_orders))
  expect Answer(state, shift.setup, 2) == Answer {
    length: (600_000, :certain),
    flaws: [(130_000, :unclear), (250_000, :slipped), (250_400, :slipped), (450_000, :certain)],
  }

  inner: List<(Int, Status)> = [(349_600, :slipped), (350_000, :slipped), (470_000, :unclear)]
  expect unwound(state, shift.setup, 2) == [(150_000, Status.certain)] + inner
  expect distances(unwinding.from_found(state, shift.setup, 2, (450_000_000, 500), 0, none))
    == [(199_600, :slipped), (200_000, :slipped), (320_000, :unclear)]
}

test "a flaw that may have been thrown away is unclear two reels after the break" {
  shift = pulled_back(turn_ups_ms: [80_000, 83_000, 110_000])
  state = shift.deliver(each(prompt_orders))
  expect [2, 3].map(reel => Answer(state, shift.setup, u32(reel))) == [
    Answer { length: (60_000, :certain), flaws: [] },
    Answer { length: (540_000, :certain), flaws: [(70_000, :unclear)] },
  ]

  expect unwound(state, shift.setup, 3) == [(470_000, :unclear)]
}

test "backing up after a break is only an unwinding if it's by more than the tolerance" {
  (back_mm, status) = each((200, Status.certain), (201, Status.unclear))
  var shift = Shift()
  shift.run_until([(50_000, 20)])
  shift.break_sheet()
  shift.run_until([(55_000, 0)])
  for tenth in 0..10 {
    step_mm = back_mm * (tenth + 1) / 10 - back_mm * tenth / 10
    for edit wheel in shift.wheels { wheel.count -= step_mm }
    shift.run(100, 0, 0)
  }

  shift.run_until([(60_000, 0)])
  shift.turn_up()
  shift.run_until([(90_000, 20)])
  shift.finish()
  shift.see(2, [53_000])

  state = shift.deliver(each(prompt_orders))
  expect Answer(state, shift.setup, 2)
    == Answer { length: (600_000, :certain), flaws: [(50_000 + back_mm, status)] }
  expect unwound(state, shift.setup, 2) == [(550_000 - back_mm, status)]
}

test "a jog forward in the unwinding doesn't make a flaw certain on the next reel" {
  var shift = Shift()
  shift.run_until([(50_000, 20)])
  shift.break_sheet()
  shift.run_until([(55_000, 0), (62_000, -5), (63_000, 0), (65_000, 5), (66_000, 0), (81_000, -5)])
  shift.finish()
  shift.see(1, [48_500, 61_000, 64_000, 67_000])
  shift.see(2, [46_500, 75_000])
  expect shift.answers(each(prompt_orders)).map(reel => reel.flaws)
    == [[(980_000, :broke)], [(80_000, :unclear)]]
}

test "a reversal counts from the furthest that the sheet got, even just after a smaller reversal" {
  var shift = Shift()
  shift.run(10_000, 20, 20)
  shift.break_sheet()
  for speed in [-1, 1, 1, -1, -1, -1] { shift.run(100, speed, speed) }
  shift.see(2, [10_400])
  shift.finish()
  expect shift.answers(each(Order.all))[1].flaws == [(50_300, :unclear)]
}

// The sheet stops at 50 s, and scanner 2 is silent for this long. Its count gains this much.
pub fn stop_in_silence(silent_ms: Int, gain: Int, turn_up_ms: Int = 85_000) -> Shift {
  var shift = Shift()
  shift.run_until([(50_000, 20)])
  shift.silence(2, silent_ms)
  shift.wheels[1].count += gain
  shift.run_until([(55_000, 0), (75_000, -5), (85_000, 0), (turn_up_ms, 20)])
  shift.turn_up()
  shift.run_until([(120_000, 20)])
  shift.finish()
  shift.see(1, [47_000, 67_000])
  shift.see(2, [45_000, 75_000])
  shift
}

test "a flaw that's unwound after a stop that may have been a break isn't certain on the next reel" {
  // After 20 s, the jump is a count that's possible.
  (silent_ms, status) = each((3_000, Status.unclear), (20_000, Status.slipped))
  shift = stop_in_silence(silent_ms, gain: 500_000)
  state = shift.deliver(each(prompt_orders))
  expect Answer(state, shift.setup, 1) == Answer { length: (900_000, status), flaws: [] }
  expect Answer(state, shift.setup, 2)
    == Answer { length: (700_000, :certain), flaws: [(50_000, :unclear)] }
  expect unwound(state, shift.setup, 2) == [(650_000, :unclear)]
}

test "a flaw that's unwound after a silent stop is certain if it's seen again, or no count jumped" {
  is_seen_again = each(false, true)
  var shift = stop_in_silence(3_000, gain: if is_seen_again { 500_000 } else { 0 })
  if is_seen_again { shift.see(1, [87_000]) }
  state = shift.deliver(each(prompt_orders))
  expect [1, 2].map(reel => Answer(state, shift.setup, u32(reel)).flaws)
    == [[], [(50_000, :certain)]]
  expect unwound(state, shift.setup, 2) == [(650_000, :certain)]
}

// README.md gives this as a limit.
test "after a stop that may have been a break, UNWIND can call a flaw on that same reel certain" {
  shift = stop_in_silence(3_000, gain: 500_000, turn_up_ms: 90_000)
  state = shift.deliver(each(prompt_orders))
  expect [1, 2].map(reel => Answer(state, shift.setup, u32(reel))) == [
    Answer { length: (1_000_000, :unclear), flaws: [(950_000, :unclear)] },
    Answer { length: (600_000, :certain), flaws: [] },
  ]

  expect unwound(state, shift.setup, 1) == [(50_000, :certain)]
}

test "a slip or a guess that hides no break leaves an unwound flaw certain on the next reel" {
  var shift = Shift()
  shift.run(10_000, 20, 20)
  (silent, speed_1) = each((0, 0), (1, 15), (2, 20))
  for scanner in [1, 2].last_items(silent) { shift.silence(scanner, 3_000) }
  shift.run(3_000, speed_1, 20)
  shift.run_until([(50_000, 20), (70_000, -5)])
  shift.finish()
  shift.see(1, [47_000])
  expect shift.answers(each(prompt_orders))[1].flaws == [(50_000, :certain)]
}

// ## Whatever the crew does before the next turn-up

type Tenths = Int where 1 <= it <= 20  // of a second
type Speed = Int where -8 <= it <= 8   // in meters a second

// A creep is for 100 ms at 1 m/s, so it takes three to back up by more than the tolerance.
type Move = runs(Tenths, Speed) | creeps_back | creeps_on | pauses

type Moves = List<Move> where it.size <= 10

// The speed in each 100 ms.
fn Move.speeds(self) -> List<Int> {
  match self {
    :runs(tenths, speed) => List.filled(tenths, Int(speed))
    :creeps_back => [-1]
    :creeps_on => [1]
    :pauses => [0]
  }
}

// Whether the sheet has just backed up further, to more than the tolerance behind where it was.
fn is_unwinding(places_mm: [Int]) -> Bool {
  now = places_mm[places_mm.size - 1]
  since = places_mm[..places_mm.size - 1].find_last_where(mm => mm <= now) else -1
  places_mm[since + 1..].any(mm => mm - now > 200)
}

// What DEFECTS, UNWIND and FOUND say of a finished reel's flaws, apart from those at a cut.
fn away_from_cuts(state: State, setup: Setup, reel: u32) -> List<queries.Listed> {
  length_um = queries.summary(state, setup, reel).length_um
  figures(state, setup, reel, finds: 1)
    .filter_map(figure => figure.flaw())
    .filter(flaw => 200_000 <= flaw.position_um < length_um - 200_000)
}

// The sheet has just stopped. As it moves, each scanner sees a flaw in every reading, and never
// sees it again. Then a short reel is wound, and a long one.
fn Shift.expect_doubt_until_unwound(edit self, moves: Moves, short_reel: Tenths, order: Order) {
  var places_mm: List<Int> = [0], seen_at = Map<u16, Int>(), unwound_at = 0
  for speed in moves.flat_map(move => move.speeds()) {
    @run(100, speed, speed)
    places_mm.push(places_mm[places_mm.size - 1] + 100 * speed)
    if is_unwinding(places_mm) { unwound_at = @now }
    for scanner in [1, 2] {
      across_mm = u16(30 * seen_at.size)
      @see(scanner, [@now], across_mm)
      seen_at[across_mm] = @now
    }
  }

  for ms in [100 * short_reel, 11_000] {
    @turn_up()
    @run(ms, 20, 20)
  }

  @finish()
  state = @deliver(order)
  for flaw in [@reel - 2, @reel - 1].flat_map(reel => away_from_cuts(state, @setup, reel)) {
    expect (flaw.status is :certain) == (seen_at[flaw.across_mm] > unwound_at)
  }
}

test "after a break, a flaw is certain on a later reel just if it's been seen since the unwinding" (
  moves: Moves,
  short_reel: Tenths,
  is_first_jumping: Bool,
  order: Order,
) {
  var shift = Shift()
  shift.run(10_000, 20, 20)
  shift.break_sheet(if is_first_jumping { 1 } else { 2 })
  shift.expect_doubt_until_unwound(moves, short_reel, order)
}

test "after a break at a turn-up, a flaw is certain later just if it's been seen since the unwinding" (
  moves: Moves,
  short_reel: Tenths,
  order: Order,
) {
  var shift = Shift()
  shift.run(1_000, 20, 20)
  shift.turn_up_at(1_050_000)
  shift.break_sheet()
  shift.run(10_000, 20, 20)
  shift.expect_doubt_until_unwound(moves, short_reel, order)
}

type SilentFor = Int where 21 <= it <= 900  // in tenths of a second

// In millimeters. It's more than wheels may differ by, and may or may not be possible in the time.
type Gain = Int where 10_000 <= it <= 3_000_000

test "after a jump in a silent stop, a flaw is certain later just if it's seen since the unwinding" (
  silence: SilentFor,
  gain: Gain,
  is_first_jumping: Bool,
  are_both_silent: Bool,
  moves: Moves,
  order: Order,
) {
  jumper = if is_first_jumping { 1 } else { 2 }
  var shift = Shift()
  shift.run(10_000, 20, 20)
  shift.silence(jumper, 100 * silence)
  if are_both_silent { shift.silence(3 - jumper, 100 * silence) }
  shift.wheels[jumper - 1].count += gain
  shift.run(100 * silence + 100, 0, 0)
  shift.expect_doubt_until_unwound(moves, short_reel: 10, order)
}
