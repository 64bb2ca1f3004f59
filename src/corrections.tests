// Correcting the time of the newest turn-up. Lengths are in millimeters, and times in milliseconds.
import ./doubts { Status }
import ./helpers { Bench, two_scanners }
import ./queries
import ./setup { Setup }
import ./shift { Answer, Order, Shift, prompt_orders }
import ./unwinding

const flaws_ms: List<Int> = [4_500, 7_000, 49_500, 97_000, 104_500, 114_500]

// It runs for 200 s, and reel 2 is said to have been turned up at 100 s.
pub fn mistimed_shift() -> Shift {
  var line = Shift(flaws_ms)
  line.run(100_000, 20, 20)
  line.turn_up()
  line.run(100_000, 20, 20)
  line
}

// The reel and all its flaws have one status.
pub fn reel_of(length_m: Int, flaws_m: [Int], status: Status = :certain) -> Answer {
  Answer { length: (1000 * length_m, status), flaws: flaws_m.map(m => (1000 * m, status)) }
}

// What's right for that shift if reel 2 really began at 110 s.
pub const at_110: List<Answer> = [
  reel_of(2_200, [100, 150, 1_000, 1_950, 2_100]),
  reel_of(1_800, [100]),
]

// A server that has had all of a shift's frames.
fn Shift.bench(self, order: Order) -> Bench { Bench { setup: @setup, state: @deliver(order) } }

fn Bench.answers(self) -> List<Answer> { [1, 2].map(reel => Answer(@state, @setup, u32(reel))) }

test "a turn-up can be moved later" {
  var bench = mistimed_shift().bench(each(Order.all))
  bench.turn_up(2, 110_000)
  expect bench.answers() == at_110
  expect queries.summary(bench.state, bench.setup, 2).started == 110_000_000

  unwound = unwinding.from_outside(bench.state, bench.setup, 1, none).defects
  expect unwound.map(item => (item.distance_um / 1000, item.defect.status))
    == [100, 250, 1_200, 2_050, 2_100].map(m => (1000 * m, Status.certain))
}

test "a turn-up can be moved earlier" {
  var bench = mistimed_shift().bench(each(Order.all))
  bench.turn_up(2, 95_000)
  expect bench.answers() == [reel_of(1_900, [100, 150, 1_000]), reel_of(2_100, [50, 200, 400])]
  expect unwinding.from_found(
    bench.state,
    bench.setup,
    1,
    (1_950_000_000, 500),
    0,
    none,
  ) fails :unknown_defect
}

test "a turn-up can be corrected more than once" {
  var bench = mistimed_shift().bench(each(Order.all))
  for ms in [110_000, 102_500] { bench.turn_up(2, ms) }
  expect bench.answers() == [reel_of(2_050, [100, 150, 1_000, 1_950]), reel_of(1_950, [50, 250])]
}

test "a correction moves a turn-up by 60 s at most, from the time that it has now" {
  var bench = mistimed_shift().bench(:first_leads)
  for time in [160_000_001, 39_999_999] {
    expect bench.state.turn_up(bench.setup, 2, time) fails :reel_taken
  }

  bench.turn_up(2, 160_000)
  expect bench.answers()
    == [reel_of(3_200, [100, 150, 1_000, 1_950, 2_100, 2_300]), reel_of(800, [])]

  expect bench.turn_up(2, 99_999) fails :reel_taken
  for ms in [220_000, 160_001, 100_001, 40_001] { bench.turn_up(2, ms) }
}

test "a frame that's sent again doesn't undo a correction" {
  var bench = mistimed_shift().bench(:first_leads)
  for ms in [102_500, 110_000, 110_000] { bench.turn_up(2, ms) }
  for ms in [100_000, 102_500] { expect bench.turn_up(2, ms) fails :reel_taken }
  expect bench.answers() == at_110

  bench.state.turn_up(bench.setup, 2, 100_000_001)
  expect bench.answers()[0] == reel_of(2_000, [100, 150, 1_000, 1_950])
}

test "a time that one reel has had is free for the next" {
  var bench = mistimed_shift().bench(:first_leads)
  for (reel, ms) in [(2, 95_000), (3, 101_000), (3, 100_000)] { bench.turn_up(u32(reel), ms) }
  expect bench.answers()[1] == reel_of(100, [50])
}

test "only the newest reel can be corrected, and it stays after the one before" {
  var bench = mistimed_shift().bench(each(Order.all))
  bench.turn_up(3, 130_000)
  expect bench.turn_up(2, 110_000) fails :reel_taken
  expect bench.turn_up(3, 100_000) fails :out_of_order
  bench.turn_up(3, 120_000)
  expect bench.answers() == [reel_of(2_000, [100, 150, 1_000, 1_950]), reel_of(400, [100, 300])]
}

test "the newest reel is the one with the latest turn-up, even if the readings haven't got there" {
  var bench = Bench {}
  bench.run(0, each(0, 1_000, 2_000, 3_000))
  bench.turn_up(9, 1_000)
  bench.turn_up(4, 2_000)
  expect bench.turn_up(9, 1_500) fails :reel_taken
  expect bench.turn_up(4, each(999, 1_000)) fails :out_of_order
  bench.turn_up(4, 1_001)
}

test "a later turn-up has to come after the corrected time" {
  ms = each(500, 1_500, 2_500)
  var bench = Bench {}
  bench.run(0, 2_000)
  bench.turn_up(2, 1_000)
  bench.turn_up(2, ms)
  expect bench.turn_up(3, ms) fails :out_of_order
  bench.turn_up(3, ms + 1)
}

test "a turn-up can be moved past the readings, and waits for them" {
  var line = mistimed_shift()
  reached = line.frames.find_where(
    frame => frame is :reading(_, reading) and reading.time > 105_000_000
  ) else panic("the shift runs for longer")
  rest = line.frames.split_off(reached)

  var bench = line.bench(:first_leads)
  bench.turn_up(2, 110_000)
  expect queries.summary(bench.state, bench.setup, 2) fails :not_reached
  expect queries.summary(bench.state, bench.setup, none).reel == 1
  expect unwinding.from_outside(bench.state, bench.setup, 1, none) fails :still_winding

  line.send(edit bench.state, rest)
  expect bench.answers() == at_110
}

test "a doubt goes to the reel that the corrected time puts it on" {
  var line = Shift(flaws_ms)
  line.run(100_000, 20, 20)
  line.turn_up()
  line.run(6_000, 20, 20)
  for scanner in [1, 2] { line.silence(scanner, 3_000) }
  line.run(94_000, 20, 20)

  var bench = line.bench(each(prompt_orders))
  bench.turn_up(2, 110_000)
  flaws = at_110[0].flaws[..4] + [(2_100_000, Status.unclear)]
  expect bench.answers() == [Answer { length: (2_200_000, :unclear), flaws }, at_110[1]]
}

test "a reel is unclear if the counts back up past its corrected start" {
  var line = Shift(flaws_ms)
  for (ms, speed) in [(60_000, 20), (1_000, -20), (39_000, 20)] { line.run(ms, speed, speed) }
  line.turn_up()
  line.run(100_000, 20, 20)

  var bench = line.bench(each(Order.all))
  bench.turn_up(2, 59_500)
  expect bench.answers()[1] == reel_of(2_770, [720, 870, 1_070], :unclear)
}

test "a reel is unclear if the counts backed up past its start in the time that it gains" {
  var line = Shift([])
  line.run(1_000, 20, 20)
  line.turn_up()
  line.run(1_000, 20, 20)
  line.run(3_000, -20, -20)
  line.run(56_000, 20, 20)

  // With the short history, only the corrected time is still in it.
  line.setup.history_steps = each(1, 500_000)
  var bench = line.bench(each(Order.first_leads, Order.second_leads))
  expect bench.answers()[0] == reel_of(20, [])
  bench.turn_up(2, 61_000)
  expect bench.answers()[0] == reel_of(1_100, [], :unclear)
}

test "a turn-up can't be moved to before the oldest point that's remembered" {
  var bench = Bench { setup: Setup { ..two_scanners, history_steps: 10 } }
  bench.turn_up(1, 2_000)
  bench.run(0, 5_000)
  expect bench.turn_up(1, 3_999) fails :too_old
  bench.turn_up(1, 4_000)
  expect Answer(bench.state, bench.setup, 1) == reel_of(10, [])
}
