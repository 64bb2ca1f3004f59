import ./helpers { Bench, far, near, two_scanners }
import ./setup { Setup }

test "a reel runs from its turn-up to the next, whenever those arrive" {
  var bench = Bench {}
  bench.turn_up(71, 1_050)
  expect summary(bench.state, bench.setup, 71) fails :not_reached
  bench.run(0, 30_000)
  expect summary(bench.state, bench.setup, none) == Summary {
    reel: 71,
    previous: 0,
    is_finished: false,
    started: 1_050_000,
    until: 30_000_000,
    length_um: 289_500_000,
    status: :certain,
  }

  bench.turn_up(5, 21_075)
  expect summary(bench.state, bench.setup, 71).is_finished
  expect summary(bench.state, bench.setup, none).previous == 71
  expect [0, 71, 5].map(reel => bench.answer(u32(reel)).length.0) == [10_500, 200_250, 89_250]
  expect summary(bench.state, bench.setup, 6) fails :unknown_reel
}

test "paper that's unwound comes off the reel's length, and goes back on once" {
  var bench = Bench {}
  bench.turn_up(1, 0)
  bench.run(0, 5_000)
  for step in 1..=10 { bench.read_both(5_000 + 100 * step, 50_000 - 1_000 * step) }
  expect bench.answer(1).length.0 == 40_000
  for step in 1..=10 { bench.read_both(6_000 + 100 * step, 40_000 + 1_000 * step) }
  expect bench.answer(1).length.0 == 50_000
}

test "turn-ups come in order, each with a new number, and may be sent again" {
  var bench = Bench {}
  bench.run(0, 2_000)
  for (reel, ms) in [(1, 1_000), (2, 3_000), (1, 1_000), (2, 3_000)] {
    bench.turn_up(u32(reel), ms)
  }

  expect bench.turn_up(1, 4_000) fails :reel_taken
  expect bench.turn_up(0, 4_000) fails :reel_taken
  expect bench.turn_up(3, each(500, 1_000, 2_500, 3_000)) fails :out_of_order
}

test "a turn-up from before the oldest point that's remembered is refused" {
  var bench = Bench { setup: Setup { ..two_scanners, history_steps: 10 } }
  bench.run(0, 5_000)
  expect bench.turn_up(1, 3_999) fails :too_old
  bench.turn_up(1, 4_000)
  expect bench.answer(1).length.0 == 10_000
}

// Each defect's millimeters into the reel, millimeters across, and scanners.
fn Bench.listing(self, reel: ReelNumber) -> List<(Int, u16, u64)> {
  page = defects_on(@state, @setup, reel, none)
  page.defects.map(defect => (defect.position_um / 1000, defect.across_mm, defect.scanners))
}

const both: u64 = (1 << near) | (1 << far)

test "a flaw that both scanners see is listed once" {
  var bench = Bench { flaws: [(20_000, 5), (100_000, 300), (100_000, 900)] }
  bench.turn_up(1, 0)
  bench.run(0, 20_000)
  expect bench.listing(1) == [(20_000, 5, 1 << near), (100_000, 300, both), (100_000, 900, both)]
}

test "a flaw lands on the reel that it reaches, and not the one being wound when it's seen" {
  var bench = Bench { flaws: [(99_000, 1), (100_000, 2), (130_000, 3)] }
  bench.turn_up(1, 0)
  bench.run(0, 20_000)
  bench.turn_up(2, 10_000)
  expect bench.listing(1) == [(99_000, 1, both)]
  expect bench.listing(2) == [(0, 2, both), (30_000, 3, both)]
}

test "a flaw that passes a scanner three times is listed once" {
  var bench = Bench { flaws: [(55_000, 1), (95_000, 2)] }
  bench.turn_up(1, 0)
  bench.run(0, 5_000)
  for step in 1..=10 { bench.read_both(5_000 + 100 * step, 50_000 - 1_000 * step) }
  for step in 1..=60 { bench.read_both(6_000 + 100 * step, 40_000 + 1_000 * step) }
  expect bench.listing(1) == [(55_000, 1, both), (95_000, 2, both)]
}

test "sightings are of one flaw up to 200 mm along the sheet and 20 mm across" {
  for (late_ms, across_mm, expected) in [(20, 520, 1), (-20, 480, 1), (21, 500, 2), (0, 521, 2)] {
    var bench = Bench {}
    bench.turn_up(1, 0)
    bench.run(0, 900)
    _ = bench.read(far, 1_000, 10_000, [500])
    bench.run(1_100, 4_900)
    _ = bench.read(near, 5_000 + late_ms, 50_000 + 10 * late_ms, [u16(across_mm)])
    bench.run(5_100, 5_100)
    expect bench.listing(1).size == expected
    expect bench.listing(1).any(defect => (defect.0, defect.1) == (60_000, 500))
  }
}

test "a sighting that matches two defects joins the nearer" {
  (across_mm, first, second) = each((510, both, u64(1 << far)), (520, u64(1 << far), both))
  var bench = Bench { flaws: [(60_000, 500), (60_000, 530)] }
  bench.turn_up(1, 0)
  bench.run(0, 4_900)
  _ = bench.read(near, 5_000, 50_000, [u16(across_mm)])
  bench.run(5_100, 5_100)
  expect bench.listing(1) == [(60_000, 500, first), (60_000, 530, second)]
}

test "a scanner that catches up minutes late still has its flaws placed" {
  var bench = Bench { flaws: [(1_000_000, 1)] }
  bench.turn_up(1, 0)
  for scanner in [near, far] {
    for ms in 0..=200_000 by 500 { bench.scan(scanner, ms, 10 * ms) }
  }

  expect bench.listing(1) == [(1_000_000, 1, both)]
}

test "a reel's defects come 1,000 to a page, and a page never strays onto another reel" {
  var bench = Bench {}
  for step in 0..12 {
    for index in 0..200 { bench.flaws.push((20_000 + 1_000 * step, u16(50 * index))) }
  }

  bench.turn_up(1, 2_100)
  bench.turn_up(2, 3_100)
  bench.run(0, 4_000)

  first = defects_on(bench.state, bench.setup, 1, none)
  expect first.defects.size == 1_000 and first.has_more
  expect defects_on(bench.state, bench.setup, 1, (-5_000_000, 0)) == first

  last = first.defects[999]
  second = defects_on(bench.state, bench.setup, 1, (last.position_um, last.across_mm))
  expect second.defects.size == 1_000 and not second.has_more
  expect (second.defects[0].position_um, second.defects[0].across_mm) == (5_000_000, 0)
  expect defects_on(bench.state, bench.setup, 1, (50_000_000, 0)).defects == []
}
