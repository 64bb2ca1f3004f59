const millimeter_wheel = Encoder { nm_per_count: 1_000_000, counter_bits: 16 }

// Takes readings as (milliseconds, count), and returns the last step's verdict and micrometers.
fn last_step(readings: [(Int, u32)], encoder: Encoder = millimeter_wheel) -> (Verdict, Int) {
  line = Setup {
    top_speed_mm_per_s: 30_000,
    scanners: [setup.ScannerSetup { id: 0, distance_mm: 0, encoder }],
  }

  var scanner = Scanner(encoder, Reading { time: readings[0].0 * 1000, count: readings[0].1 })
  for (ms, count) in readings[1..] { scanner.advance(line, Reading { time: ms * 1000, count }) }
  (scanner.step.verdict, scanner.step.without_wild_guess().travel_um)
}

test "a count that falls is a rollover, a reversal or a break, by how far the sheet could go" {
  expect last_step([(0, 65_000), (100, 1_464)]) == (:rollover, 2_000_000)
  expect last_step([(0, 65_000), (100, 64_900)]) == (:backward, -100_000)
  expect last_step([(0, 40_000), (100, 0)]) == (:broke, 0)
}

test "a count that rises is forward, a reversal through zero or a break" {
  expect last_step([(0, 10), (100, 10)]) == (:forward, 0)
  expect last_step([(0, 10), (100, 2_010)]) == (:forward, 2_000_000)
  expect last_step([(0, 10), (100, 65_446)]) == (:backward, -100_000)
  expect last_step([(0, 10), (100, 20_000)]) == (:broke, 0)
}

test "top speed has a margin of 2%, 5 ms and one count" {
  expect last_step([(0, 0), (100, 3_211)]).0 is :forward
  expect last_step([(0, 0), (100, 3_212)]).0 is :broke
}

test "a change with two explanations is unclear, and the guess keeps to the earlier speed" {
  expect last_step([(0, 0), (100, 2_000), (1_100, 22_000)]) == (:forward, 20_000_000)
  expect last_step([(0, 0), (100, 2_000), (1_600, 34_000)]) == (:unclear, 32_000_000)
  expect last_step([(0, 2_000), (100, 0), (1_600, 32_000)]) == (:unclear, -33_536_000)
  expect last_step([(0, 0), (100, 2_000), (10_100, 5_392)]) == (:unclear, 200_000_000)
}

test "any change after a silence is unclear, unless it's impossible" {
  wide = Encoder { nm_per_count: 1_000_000, counter_bits: 32 }
  expect last_step([(0, 0), (2_000, 40_000)], wide) == (:forward, 40_000_000)
  expect last_step([(0, 0), (2_001, 40_000)], wide) == (:unclear, 40_000_000)
  expect last_step([(0, 9_000), (60_000, 4_000)], wide) == (:unclear, -5_000_000)
  expect last_step([(0, 900_000), (60_000, 0)], wide) == (:unclear, 0)
  expect last_step([(0, 9_000_000), (60_000, 0)], wide) == (:broke, 0)
}

test "any readings make a step, however far apart" (
  encoder: Encoder,
  top_speed: setup.Speed,
  readings: List<Reading>,
) {
  line = Setup {
    top_speed_mm_per_s: top_speed,
    tolerance: setup.Tolerance { along_mm: 1_000 },  // which allows every encoder
    scanners: [setup.ScannerSetup { id: 0, distance_mm: 0, encoder }],
  }

  var scanner = Scanner(encoder, Reading { time: 0, count: 0 })
  for Reading { time, count, .. } in readings.sorted_by(reading => reading.time) {
    if time == scanner.last.time { continue }
    scanner.advance(line, Reading { time, count: u32(Int(count) % encoder.lap()) })
    expect scanner.step.until == time
  }
}
