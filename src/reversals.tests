import ./helpers { Bench }

test "a reversal is saved once, however long it is and however long the wheel then trembles" {
  var bench = Bench {}
  bench.run(0, 10_000)
  for step in 1..=50 { bench.read_both(10_000 + 100 * step, 100_000 - 1_000 * step) }
  for step in 1..=50 { bench.read_both(15_000 + 100 * step, 50_000 + step % 2) }
  expect bench.state.reversals.rows.all().keys() == [15_000_000]
}
