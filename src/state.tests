import ./helpers { Bench, far, near, two_scanners }
import ./queries
import ./scrap { Extent }

// The track's end, in milliseconds and millimeters.
fn Bench.end(self) -> (Int, Int)? {
  @state.track.end().map(end => (end.time / 1000, end.position / 1000))
}

test "the track is the sheet's net travel, through rollovers and reversals" {
  var bench = Bench {}
  bench.run(0, 20_000)
  expect bench.end() == (20_000, 200_000)
  expect bench.state.track.position_at(50_000) == 500_000
  expect bench.state.track.position_at(20_000_001) is none

  for step in 1..=10 { bench.read_both(20_000 + 100 * step, 200_000 - 700 * step) }
  expect bench.end() == (21_000, 193_000)
  for step in 1..=7 { bench.read_both(21_000 + 100 * step, 193_000 + 1_000 * step) }
  expect bench.end() == (21_700, 200_000)
}

test "a guess takes the track back by 100 m at most" {
  (back_mm, end_mm) = each((100_000, 100_000), (100_001, 200_000))
  var bench = Bench {}
  bench.run(0, 20_000)
  expect bench.read(far, 40_000, 200_000 - back_mm) is :unclear
  expect bench.end() == (40_000, end_mm)
}

test "the track waits for a scanner that's behind, but only for 4 s" {
  var bench = Bench {}
  bench.run(0, 1_000)
  for ms in 1_100..=5_000 by 100 { _ = bench.read(far, ms, 10 * ms) }
  expect bench.end() == (1_000, 10_000)
  _ = bench.read(far, 5_100, 51_000)
  expect bench.end() == (5_100, 51_000)
}

test "the track starts at the earliest reading, even if that arrives second" {
  var bench = Bench {}
  _ = bench.read(near, 1_000, 10_000)
  expect bench.end() is none
  _ = bench.read(far, 950, 9_500)
  expect bench.end() == (950, 0)
}

test "the track starts without a scanner that never reports" {
  var bench = Bench {}
  for ms in 0..=4_100 by 100 { _ = bench.read(far, ms, 10 * ms) }
  expect bench.end() == (4_100, 41_000)
}

test "the scanner nearest the reel does the measuring" {
  var bench = Bench {}
  for ms in 0..=10_000 by 100 {
    _ = bench.read(far, ms, 10 * ms + ms / 100)
    _ = bench.read(near, ms, 10 * ms)
  }

  expect bench.end() == (10_000, 100_000)
}

test "another scanner measures while the nearest can't, and no length is counted twice" {
  var bench = Bench {}
  for ms in 0..=30_000 by 100 {
    if ms <= 1_000 or ms >= 20_000 { _ = bench.read(near, ms, 10 * ms) }
    _ = bench.read(far, ms + 30, 10 * (ms + 30))
  }

  expect bench.end() == (30_000, 300_000)
}

test "handing over again and again while the line speeds up loses no length" {
  var bench = Bench { setup: Setup { ..two_scanners, max_silence_ms: 500 } }
  bench.read_both(0, 0)

  // The line gains 2 m/s each second, and the nearest scanner misses every third reading.
  for ms in 200..=12_600 by 200 {
    if ms % 1_200 != 800 {
      _ = bench.read(if ms % 400 == 0 { near } else { far }, ms, ms * ms / 1000)
    }
  }

  expect bench.end() == (12_400, 153_760)
}

test "a flood of readings doesn't pile up behind a scanner that's waited for" {
  var bench = Bench {}
  bench.run(0, 0)
  for time in 1..=10_000 {
    _ = bench.state.report(two_scanners, near, Reading { ..bench.last_reading(near), time })
  }

  expect bench.state.track.end()?.time == 10_000
}

test "flaws that have been placed no longer count as waiting" {
  var bench = Bench {}
  for ms in 0..=5_000 by 100 {
    _ = bench.read(near, ms, 10 * ms, List.filled(256, u16(0)))
    _ = bench.read(far, ms, 10 * ms)
  }

  _ = bench.read(far, 5_100, 51_000)
  expect bench.end() == (5_000, 50_000)
}

test "a handover just after a break keeps all of the stretch that was skipped" {
  var bench = Bench {}
  bench.run(0, 1_000)
  expect bench.read(far, 1_100, 50_000) is :broke
  _ = bench.read(near, 1_150, 11_500)
  for ms in 1_200..=6_000 by 100 { _ = bench.read(far, ms, 39_000 + 10 * ms) }
  expect bench.end() == (6_000, 60_000 + 50_200)
}

fn Bench.last_reading(self, id: ScannerId) -> Reading {
  @state.scanners.get(id)?.last else panic("it has reported")
}

test "a reading from before the oldest point that's remembered is refused" {
  var bench = Bench { setup: Setup { ..two_scanners, history_steps: 10 } }
  bench.run(0, 0)
  for ms in 100..=10_000 by 100 { _ = bench.read(near, ms, 10 * ms) }
  expect bench.read(far, 8_999, 89_990) fails :too_old
  expect bench.read(far, 9_000, 90_000) is :unclear
}

test "a scanner starts afresh when the operator changes its encoder" {
  var bench = Bench {}
  bench.run(0, 1_000)
  var scanners = copy bench.setup.scanners
  scanners[0].encoder.counter_bits = 20
  bench.setup.scanners = scanners
  expect bench.read(near, 1_100, 11_000) is :first
  _ = bench.read(far, 1_100, 11_000)
  expect bench.end() == (1_100, 11_000)
}

test "a scanner's time can't be set back" {
  var bench = Bench {}
  bench.run(0, 100)
  var after = copy bench.state, tx = saved_state.fake_tx("", Moment.epoch())
  _ = after.scanners.update(near, scanner => { scanner.last.time = 0 })
  saved_state.run_rules(bench.state, after, edit tx)
  expect tx.broken_rule is not none
}

type Request =
  | read(is_near: Bool, wait_ms: u16, move_mm: i16, flaws: List<u16>)
  | turn_up(ago_ms: u16)

test "whatever the counts, every flaw is on one reel, and each reel can be asked about" (
  requests: List<Request>,
) {
  var bench = Bench {}, ms = 100_000, mm = 0, reels: u32 = 0, seen = Set<u16>()
  bench.read_both(ms, mm)
  for request in requests {
    match request {
      :read(is_near, wait_ms, move_mm, flaws) => {
        ms += 1 + wait_ms
        mm += move_mm
        _ = bench.read(if is_near { near } else { far }, ms, mm, flaws.first_items(256))
        seen.extend(flaws.first_items(256))
      }
      :turn_up(ago_ms) => {
        bench.turn_up(reels + 1, ms - ago_ms) catch :out_of_order { continue }
        reels += 1
      }
    }
  }

  bench.read_both(ms + 1, mm)
  var listed = List<u16>()
  for reel in 0..=reels {
    expect queries.summary(bench.state, bench.setup, reel).length_um >= 0
    listed.extend(
      queries.defects_on(bench.state, bench.setup, reel, none).defects
        .map(defect => defect.across_mm)
    )
  }

  stored = bench.state.defects.within(Extent { from: none, to: none }, none, 1_000_000)
  expect listed.sorted() == stored.map(defect => defect.across_mm).sorted()
  for across_mm in seen {
    expect listed.any(other => (Int(other) - across_mm).abs() <= 20)
  }
}
