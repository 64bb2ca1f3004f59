// Flaws that may have been thrown away are never certain on a later reel. Times are in
// milliseconds, and lengths in millimeters.
import ./shift { Answer, Order, Shift, prompt_orders, unwound }

// A flaw is 30 m short of the reel at a break, and passes scanner 2 as the tail is pulled back.
pub fn pulled_back(turn_up_ms: Int) -> Shift {
  var line = Shift([])
  line.run_until([(50_000, 20)])
  line.break_sheet()
  line.run_until([(55_000, 0), (75_000, -5), (80_000, 0), (turn_up_ms, 20)])
  line.turn_up()
  line.run_until([(110_000, 20)])
  line.turn_up()
  line.run_until([(120_000, 20)])
  for ms in [49_000, 59_000] { line.see(2, ms) }
  line
}

test "a flaw that wasn't wound at a break, and is seen as it's pulled back, isn't certain" {
  line = pulled_back(turn_up_ms: 80_000)
  state = line.deliver(each(prompt_orders))
  expect Answer(state, line.setup, 1)
    == Answer { length: (900_000, :broke), flaws: [(1_030_000, :broke)] }
  expect Answer(state, line.setup, 2)
    == Answer { length: (600_000, :certain), flaws: [(130_000, :unclear)] }
  expect unwound(state, line.setup, 2) == [(470_000, :unclear)]
}

test "nor is it if the break is reported late" {
  line = pulled_back(turn_up_ms: 80_000)
  var state = State()
  line.send(edit state, line.frames.sorted_by(frame => match frame {
    :reading(2, reading) if 49_600_000 <= reading.time <= 57_900_000 => 57_900_001
    :reading(_, reading) => Int(reading.time)
    :turn_up(_, time) => time
  }))

  expect [1, 2].map(reel => Answer(state, line.setup, u32(reel)).flaws)
    == [[], [(130_000, :unclear)]]
}

test "a flaw that's seen in threading after that is certain" {
  var line = pulled_back(turn_up_ms: 82_500)
  line.see(2, 81_000)
  state = line.deliver(each(prompt_orders))
  expect Answer(state, line.setup, 2)
    == Answer { length: (550_000, :certain), flaws: [(20_000, :certain), (80_000, :unclear)] }
  expect unwound(state, line.setup, 2) == [(470_000, :unclear), (530_000, :certain)]
}

test "a jog forward in the unwinding doesn't make a flaw certain on the next reel" {
  var line = Shift([48_500, 61_000, 64_000, 67_000])
  line.run_until([(50_000, 20)])
  line.break_sheet()
  line.run_until([(55_000, 0), (62_000, -5), (63_000, 0), (65_000, 5), (66_000, 0), (81_000, -5)])
  line.finish()
  for ms in [46_500, 75_000] { line.see(2, ms) }
  expect line.answers(each(prompt_orders)).map(reel => reel.flaws)
    == [[(980_000, :broke)], [(80_000, :unclear)]]
}
