import ./helpers { Bench, two_scanners }
import ./setup { Setup }

fn Bench.length_mm(self, reel: ReelNumber) -> Int { summary(@state, reel).length_um / 1000 }

test "a reel runs from its turn-up to the next, whenever those arrive" {
  var bench = Bench {}
  bench.turn_up(71, 1_050)
  expect summary(bench.state, 71) fails :not_reached
  bench.run(0, 30_000)
  expect summary(bench.state, none) == Summary {
    reel: 71,
    previous: 0,
    is_finished: false,
    started: 1_050_000,
    until: 30_000_000,
    length_um: 289_500_000,
  }

  bench.turn_up(5, 21_075)
  expect summary(bench.state, 71).is_finished
  expect summary(bench.state, none).previous == 71
  expect [0, 71, 5].map(reel => bench.length_mm(u32(reel))) == [10_500, 200_250, 89_250]
  expect summary(bench.state, 6) fails :unknown_reel
}

test "paper that's unwound comes off the reel's length, and goes back on once" {
  var bench = Bench {}
  bench.turn_up(1, 0)
  bench.run(0, 5_000)
  for step in 1..=10 { bench.read_both(5_000 + 100 * step, 50_000 - 1_000 * step) }
  expect bench.length_mm(1) == 40_000
  for step in 1..=10 { bench.read_both(6_000 + 100 * step, 40_000 + 1_000 * step) }
  expect bench.length_mm(1) == 50_000
}

test "turn-ups come in order, each with a new number, and may be sent again" {
  var bench = Bench {}
  bench.run(0, 2_000)
  for (reel, ms) in [(1, 1_000), (2, 3_000), (1, 1_000), (2, 3_000)] {
    bench.turn_up(u32(reel), ms)
  }

  expect bench.turn_up(1, 4_000) fails :reel_taken
  expect bench.turn_up(0, 4_000) fails :reel_taken
  expect bench.turn_up(3, each(500, 1_000, 2_500, 3_000)) fails :out_of_order
}

test "a turn-up from before the oldest point that's remembered is refused" {
  var bench = Bench { setup: Setup { ..two_scanners, history_steps: 10 } }
  bench.run(0, 5_000)
  expect bench.turn_up(1, 3_999) fails :too_old
  bench.turn_up(1, 4_000)
  expect bench.length_mm(1) == 10_000
}
