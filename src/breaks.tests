// What's left on a reel, whatever the crew does between a break and the next turn-up.
import ./answers { Answer, unwound }
import ./queries
import ./setup { Setup }
import ./shift { Order, Shift, prompt_orders }
import ./state { State }
import ./statuses { Status }

const flaws_mm: List<Int> = [100_000, 1_000_000, 1_950_000, 1_980_000]

// It has wound 2,000 m, with those flaws.
fn full_reel() -> Shift {
  var shift = Shift()
  shift.run(100_000, 20, 20)
  shift.see(1, [4_500, 49_500, 97_000, 98_500])
  shift
}

// The sheet breaks, and then the wheels run for each time at each pair of speeds.
pub fn after_break(stages: [(Int, Int, Int)]) -> Shift {
  var shift = full_reel()
  shift.break_sheet()
  for (ms, speed_1, speed_2) in stages { shift.run(ms, speed_1, speed_2) }
  shift.finish()
  shift
}

// Only the first so many of its flaws are certain.
fn broken_reel(length_m: Int, certain: Int) -> Answer {
  Answer {
    length: (1000 * length_m, :broke),
    flaws: List.filled_by(flaws_mm.size, index => {
      (flaws_mm[index], if index < certain { Status.certain } else { Status.broke })
    }),
  }
}

test "paper that's unwound after a break stays off the reel when the wheels run forward again" {
  shift = after_break([(30_000, -1, -1), (10_000, 20, 20)])
  expect shift.answers(each(Order.all))[0] == broken_reel(1_970, certain: 3)
}

type Tenths = Int where 1 <= it <= 30   // of a second
type Speed = Int where -10 <= it <= 10  // in meters a second
type Stages = List<(Tenths, Speed)> where it.size <= 6

// It has wound 300 m, with a flaw every 2 m from 12 m to 298 m.
fn flawed_reel() -> Shift {
  var shift = Shift()
  shift.run(15_000, 20, 20)
  shift.see(1, List.filled_by(144, index => 100 * (index + 1)))
  shift
}

// What's right for that reel, if this much of it is left.
fn flawed_reel_ending_at(length_mm: Int) -> Answer {
  Answer {
    length: (length_mm, :broke),
    flaws: List.filled_by(144, index => {
      mm = 12_000 + 2_000 * index
      (mm, if mm + 200 < length_mm { Status.certain } else { Status.broke })
    }),
  }
}

test "a broken reel ends at the furthest that it was unwound, and nothing past that is certain" (
  stages: Stages,
  is_first_jumping: Bool,
  order: Order,
) {
  var shift = flawed_reel(), mm = 300_000, lowest_mm = 300_000
  if order is :first_leads { shift.setup.history_steps = 5 }
  shift.break_sheet(if is_first_jumping { 1 } else { 2 })
  for (tenths, speed) in stages {
    shift.run(100 * tenths, speed, speed)
    mm += 100 * tenths * speed
    lowest_mm = min(lowest_mm, mm)
  }

  shift.run(10_000, 20, 20)
  shift.finish()
  expect shift.answers(order)[0] == flawed_reel_ending_at(lowest_mm)
}

test "no flaw is certain that may have been unwound after a break, however much is wound later" (
  tenths: Tenths,
  speed_1: Speed,
  speed_2: Speed,
  is_unseen: Bool,
  order: Order,
) {
  var shift = flawed_reel()
  shift.break_sheet()
  if is_unseen {
    for scanner in [1, 2] { shift.silence(scanner, 6_000) }
  }

  shift.run(100 * tenths, speed_1, speed_2)
  shift.run(30_000, 20, 20)
  shift.finish()

  left_mm = 300_000 + 100 * tenths * min(speed_1, speed_2)
  flaws = shift.answers(order)[0].flaws
  expect flaws.size == 144
  for (mm, status) in flaws {
    if mm >= left_mm { expect status is :broke }
    if mm < 119_000 { expect status is :certain }  // That's over 6 s away at top speed.
  }
}

test "the flaws on paper that's thrown away stay on their reel, though the next starts behind them" {
  expect after_break([(100_000, -1, -1)]).answers(each(Order.all))
    == [broken_reel(1_900, certain: 2), Answer { length: (120_000, :certain), flaws: [] }]
}

test "a flaw that's seen as it's pulled off a broken reel isn't put on the next" {
  var shift = Shift()
  shift.run(10_000, 20, 20)
  shift.break_sheet()
  for (ms, speed) in [(40_000, -1), (1_000, 0), (100, 1), (5_000, -1)] {
    shift.run(ms, speed, speed)
  }

  shift.finish()
  shift.see(1, [55_100])
  statuses = shift.answers(each(Order.all)).map(reel => reel.flaws.map(flaw => flaw.1))
  expect statuses == [[:broke], []]
}

test "each reel lists its own flaws, wherever the turn-ups after a break fall" (
  stages: Stages,
  second_reel: Tenths,
  order: Order,
) {
  var shift = flawed_reel(), mm = 300_000, lowest_mm = 300_000
  shift.break_sheet()
  for (tenths, speed) in [(Tenths(30), Speed(-10)), (Tenths(30), Speed(-10))] + stages {
    shift.run(100 * tenths, speed, speed)
    mm += 100 * tenths * speed
    lowest_mm = min(lowest_mm, mm)
  }

  // The new sheet's flaws are often just where old ones were on the track.
  shift.turn_up()
  shift.run(100 * second_reel, 10, 10)
  flaws_ms = [shift.now + 100, shift.now + 200]
  shift.finish()
  shift.see(1, flaws_ms)

  // Such a pair is one defect, on the new reel. The track only skips for a break that's on time.
  first_mm = mm + 1_000 * second_reel + 12_000 + if order is :second_is_late { 0 } else { 50_200 }
  var left = flawed_reel_ending_at(lowest_mm)
  left.flaws.retain(flaw => [first_mm, first_mm + 2_000].all(at => (flaw.0 - at).abs() > 200))

  [broken, second, third] = shift.answers(order) else panic("there are three reels")
  expect broken == left
  expect second == Answer { length: (1_000 * second_reel, :certain), flaws: [] }
  expect third.flaws.size == 2
  for index, flaw in third.flaws { expect (flaw.0 - 12_000 - 2_000 * index).abs() <= 200 }
}

test "paper that backs off a reel with no break goes on the next, with its flaws" (
  tenths: Tenths,
  order: Order,
) {
  var shift = flawed_reel()
  shift.run(100 * tenths, -10, -10)
  shift.finish()

  end_mm = 300_000 - 1_000 * tenths
  all_mm = flawed_reel_ending_at(end_mm).flaws.map(flaw => flaw.0)
  expect shift.answers(order).map(reel => reel.flaws.map(flaw => flaw.0))
    == [all_mm.filter(mm => mm < end_mm), all_mm.filter(mm => mm >= end_mm).map(mm => mm - end_mm)]
}

test "threading after a break leaves the good paper certain" {
  (speed_1, speed_2) = each((0, 20), (20, 0))
  shift = after_break([(60_000, speed_1, speed_2)])
  expect shift.answers(each(Order.all))[0] == broken_reel(2_000, certain: 4)
}

test "threading neither adds to what's unwound nor makes up for it" {
  (speed_1, speed_2) = each((0, 20), (20, 0))
  unwinding = (30_000, -1, -1)
  threading = (60_000, speed_1, speed_2)
  shift = after_break(each([unwinding, threading], [threading, unwinding]))
  expect shift.answers(each(Order.all))[0] == broken_reel(1_970, certain: 3)
}

test "a wheel that counts backward after a break, while the other doesn't, still casts doubt" {
  (speed_1, speed_2, length_m) = each((0, -1, 2_000), (-1, 0, 1_990))
  shift = after_break([(10_000, speed_1, speed_2)])
  expect shift.answers(each(prompt_orders))[0] == broken_reel(length_m, certain: 2)
}

type Forward = Int where 0 <= it <= 30  // in meters a second
type Threading = List<(Tenths, Forward, Forward)> where it.size <= 6
type Period = Int where 1 <= it <= 20  // in tenths of a second, so never a silence

test "wheels that only stand or run forward after a break change nothing on the reel" (
  threading: Threading,
  unwound_m: Tenths?,
  periods: [Period; 2],
  is_first_jumping: Bool,
  order: Order,
) {
  var shift = flawed_reel()
  shift.break_sheet(if is_first_jumping { 1 } else { 2 })
  shift.run(100 * (unwound_m else 0), -10, -10)
  for index, period in periods { shift.wheels[index].period_ms = 100 * period }
  for (tenths, speed_1, speed_2) in threading { shift.run(100 * tenths, speed_1, speed_2) }
  shift.finish()
  expect shift.answers(order)[0] == flawed_reel_ending_at(300_000 - 1_000 * (unwound_m else 0))
}

test "only what both wheels counted after a break is unwound before the good paper is" (
  tenths: Tenths,
  speed_1: Forward,
  speed_2: Forward,
  order: Order,
) {
  var shift = flawed_reel()
  shift.break_sheet()
  shift.run(100 * tenths, speed_1, speed_2)
  shift.run(5_000, -10, -10)
  shift.finish()

  // The wheels can differ unnoticed by the tolerance, and by 0.4% for their sizes.
  left_mm = min(250_000 + 100 * tenths * min(speed_1, speed_2), 300_000)
  unnoticed_mm = 200 + 100 * tenths * max(speed_1, speed_2) * 4 / 1000
  state = shift.deliver(order)
  broken = Answer(state, shift.setup, 1)
  expect left_mm <= broken.length.0 <= left_mm + unnoticed_mm and broken.length.1 is :broke

  // Part of a millimeter can be what puts a flaw more than the tolerance from the end.
  length_um = queries.summary(state, shift.setup, 1).length_um
  expect broken.flaws == flawed_reel_ending_at(length_um.ceil_div(1000)).flaws
}

test "wheels that still disagree after the turn-up cast their full doubt on the new reel" {
  var shift = flawed_reel()
  shift.break_sheet()
  shift.run(1_000, 20, 20)
  shift.turn_up()
  shift.run(100, 20, 20)
  shift.see(1, [shift.now])
  shift.run(1_900, 20, 20)
  shift.run(1_000, 0, 20)
  shift.finish()
  expect shift.answers(each(Order.first_leads, Order.second_is_late, Order.winder_is_late))[1]
    == Answer { length: (40_000, :slipped), flaws: [(12_000, :slipped)] }
}

// ## A turn-up between the two readings that show a break

// Reel 2 is turned up at this many microseconds, and the jump is from 50 s to 50.1 s.
pub fn break_at_turn_up(time: Int) -> Shift {
  var shift = Shift()
  shift.run(50_000, 20, 20)
  shift.turn_up_at(time)
  shift.wheels[1].count += 500_000
  shift.run_until([(50_100, 20), (60_000, 0), (75_000, 20)])
  shift.turn_up()
  shift.run_until([(110_000, 20)])
  shift.finish()
  shift.see(1, [65_000])
  shift.see(2, [63_000])
  shift
}

test "a break just after a turn-up breaks the new reel too" {
  shift = break_at_turn_up(50_020_000)
  state = shift.deliver(each(prompt_orders))
  expect [1, 2, 3].map(reel => Answer(state, shift.setup, u32(reel))) == [
    Answer { length: (1_000_000, :broke), flaws: [] },
    Answer { length: (0, :broke), flaws: [(151_760, :broke)] },
    Answer { length: (700_000, :certain), flaws: [] },
  ]

  expect unwound(state, shift.setup, 2) == [(-151_760, :broke)]
}

test "what's unwound after a turn-up and a break in one silence stays on the new reel" {
  var shift = Shift()
  shift.run(48_000, 20, 20)
  for scanner in [1, 2] { shift.silence(scanner, 14_000) }
  shift.run_until([(50_000, 20)])
  shift.turn_up()
  shift.wheels[1].count += 500_000
  shift.run_until([(60_000, 20), (70_000, 0), (90_000, -5), (95_000, 0)])
  shift.turn_up()
  shift.run_until([(130_000, 20)])
  shift.finish()
  shift.see(1, [82_000])
  expect shift.answers(each(Order.first_leads, Order.second_is_late, Order.winder_is_late))[..3]
    == [
      Answer { length: (960_000, :broke), flaws: [] },
      Answer { length: (0, :broke), flaws: [(155_714, :broke)] },
      Answer { length: (700_000, :certain), flaws: [] },
    ]
}

// The sheet stands from 50 s to 60 s, with a jump at 50.1 s. These turn-ups, in microseconds, are
// sent for reel 2: the first on time, and any other after the last reading.
fn turned_up_near_a_break(times: [Int], order: Order) -> (State, Setup) {
  var shift = Shift()
  shift.run_until([(50_000, 20)])
  shift.break_sheet()
  shift.run_until([(60_000, 0), (100_000, 20)])
  shift.turn_up_at(times[0])
  shift.see(1, [70_000])

  var state = shift.deliver(order)
  for time in times[1..] { state.turn_up(shift.setup, 2, time) }
  state.turn_up(shift.setup, 3, 90_000_000)
  (state, shift.setup)
}

test "a reel that's turned up at the reading that shows a break, or corrected to later, is good" {
  times: List<Int> = each([50_100_000], [50_050_000, 60_000_000])
  (state, setup) = turned_up_near_a_break(times, each(prompt_orders))
  expect Answer(state, setup, 1).length == (1_000_000, :broke)
  expect Answer(state, setup, 2)
    == Answer { length: (600_000, :certain), flaws: [(210_000, :certain)] }
  expect unwound(state, setup, 2) == [(390_000, :certain)]
}

test "a reel that's turned up just before a break shows, or corrected to then, is broken" {
  times: List<Int> = each([50_099_999], [60_000_000, 50_050_000])
  (state, setup) = turned_up_near_a_break(times, each(prompt_orders))
  expect [1, 2].map(reel => Answer(state, setup, u32(reel)).length)
    == [(1_000_000, :broke), (0, :broke)]
  expect Answer(state, setup, 2).flaws.map(flaw => flaw.1) == [:broke]
  expect unwound(state, setup, 2).map(flaw => flaw.1) == [:broke]
}

type Offset = Int where -2_500 <= it <= 2_500  // in milliseconds from the break

test "a new reel is broken just if it's turned up before the reading that shows the break" (
  turn_up_ms: Offset,
  periods: [Period; 2],
  is_first_jumping: Bool,
  order: Order,
) {
  jumper = if is_first_jumping { 1 } else { 2 }
  var shift = Shift()
  for index, period in periods { shift.wheels[index].period_ms = 100 * period }
  shift.run(10_000, 20, 20)
  shift.turn_up_at(1000 * (10_000 + turn_up_ms))

  shown_ms = shift.wheels[jumper - 1].silent_until
  shift.wheels[jumper - 1].count += 500_000
  shift.run(5_000, 20, 20)
  seen_ms = shift.wheels[0].silent_until
  shift.run(5_000, 20, 20)
  shift.finish()
  shift.see(1, [seen_ms])

  state = shift.deliver(order)
  new_reel = Answer(state, shift.setup, 2)
  is_broken = 10_000 + turn_up_ms < shown_ms
  expect (new_reel.length.1 is :broke) == is_broken
  expect unwound(state, shift.setup, 2).map(flaw => flaw.1)
    == [if is_broken { Status.broke } else { Status.certain }]

  if is_broken { expect new_reel.flaws.map(flaw => flaw.1) == [:broke] }
  if is_broken and 10_000 + turn_up_ms > shown_ms - shift.wheels[jumper - 1].period_ms {
    expect new_reel.length.0 == 0
    expect Answer(state, shift.setup, 1).length.1 is :broke
  }
}
