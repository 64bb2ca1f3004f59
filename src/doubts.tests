import ./helpers { Bench, far, near, two_scanners }
import ./setup { Setup }
import ./statuses { Status }

test "a defect is certain once it's on the reel" {
  var bench = Bench { flaws: [(99_000, 1), (100_000, 1)] }
  bench.turn_up(1, 0)
  bench.run(0, 10_000)
  expect bench.answer(1).flaws == [(99_000, :certain), (100_000, :not_wound)]
  expect bench.answer(1).length == (100_000, :certain)
}

test "a defect within the tolerance of a cut may be on either reel, so it isn't certain" {
  for (cut_ms, reel, expected) in [
    (10_021, 1, (100_000, Status.certain)),
    (10_020, 1, (100_000, Status.unclear)),
    (9_981, 2, (190, Status.unclear)),
    (9_980, 2, (200, Status.certain)),
  ] {
    var bench = Bench { flaws: [(100_000, 1)] }
    bench.turn_up(1, 0)
    bench.turn_up(2, cut_ms)
    bench.run(0, 11_000)
    expect bench.answer(u32(reel)).flaws == [expected]
  }
}

test "a defect within the tolerance of a break may not have been wound" {
  var bench = Bench { flaws: [(100_000, 1)] }
  bench.turn_up(1, 0)
  bench.run(0, 10_000)
  bench.read_both(10_010, 100_100)
  expect bench.answer(1).flaws == [(100_000, :not_wound)]

  bench.read_both(10_100, 120_000)
  expect bench.answer(1).flaws == [(100_000, :broke)]
}

test "nothing is certain on a reel whose start wasn't measured" {
  var bench = Bench { flaws: [(70_000, 1), (170_000, 1)] }
  bench.run(1_000, 20_000)
  expect bench.answer(0).flaws == [(60_000, :unknown_start), (160_000, :unknown_start)]

  bench.turn_up(1, 500)
  bench.turn_up(2, 10_000)
  expect bench.answer(1).flaws == [(60_000, :unknown_start)]
  expect bench.answer(1).length == (90_000, :unknown_start)
  expect bench.answer(2).flaws == [(70_000, :certain)]
}

test "a break ends the reel's good paper, and the next reel is certain again" {
  jumper = each(near, far)
  var bench = Bench { flaws: [(90_000, 1), (140_000, 2)] }
  bench.turn_up(1, 0)
  bench.run(0, 10_000)

  // One wheel spins 20 m in 100 ms, and both then stand still until the new sheet comes.
  for ms in 10_100..=30_000 by 100 {
    travel = 100_000 + 10 * max(ms - 20_000, 0)
    for scanner in [near, far] {
      is_at_flaw = ms == if scanner == near { 26_000 } else { 22_000 }
      measured = travel + if scanner == jumper { 20_000 } else { 0 }
      verdict = bench.read(scanner, ms, measured, if is_at_flaw { [3] } else { [] })
      expect (verdict is :broke) == (scanner == jumper and ms == 10_100)
    }
  }

  bench.turn_up(2, 21_000)
  expect bench.answer(1).flaws == [(90_000, :certain), (140_000, :broke)]
  expect bench.answer(1).length == (100_000, :broke)
  expect bench.answer(2).flaws == [(60_000, :certain)]
  expect bench.answer(2).length == (90_000, :certain)
}

test "a break counts even if the scanner that saw it reports it late" {
  var bench = Bench { flaws: [(40_000, 1), (60_000, 1)] }
  bench.turn_up(1, 0)
  for ms in 0..=20_000 by 100 { bench.scan(near, ms, 10 * ms) }
  expect bench.answer(1).flaws == [(40_000, :certain), (60_000, :certain)]

  _ = bench.read(far, 5_000, 50_000)
  expect bench.read(far, 5_100, 0) is :broke
  expect bench.answer(1).flaws == [(40_000, :certain), (60_000, :broke)]
}

test "when every scanner is silent, what wasn't on the reel yet is uncertain" {
  var bench = Bench { flaws: [(90_000, 1), (140_000, 1), (230_000, 1), (520_000, 1)] }
  bench.turn_up(1, 0)
  bench.run(0, 10_000)
  bench.run(20_000, 40_000)

  // In those 10 s the sheet could have backed up 300 m, and only 200 m has been wound since.
  expect bench.answer(1).flaws[0] == (90_000, :unclear)

  bench.run(40_100, 60_000)
  bench.turn_up(2, 50_000)
  expect bench.answer(1).flaws == [(90_000, :certain), (140_000, :unclear), (230_000, :unclear)]
  expect bench.answer(1).length == (500_000, :unclear)
  expect bench.answer(2).flaws == [(20_000, :certain)]
}

test "a turn-up during a silence leaves both of its reels uncertain" {
  var bench = Bench { flaws: [(300_000, 1)] }
  bench.turn_up(1, 0)
  bench.run(0, 10_000)
  bench.turn_up(2, 15_000)
  bench.run(20_000, 40_000)
  expect bench.answer(1).length == (150_000, :unclear)
  expect bench.answer(2).flaws == [(150_000, :unknown_start)]
}

test "a defect that was on its way during a silence is uncertain until it's seen again" {
  var bench = Bench { flaws: [(138_000, 1), (149_000, 1)] }
  bench.turn_up(1, 0)
  bench.run(0, 10_000)
  bench.run(13_000, 20_000)
  bench.turn_up(2, 13_500)
  expect bench.answer(2).flaws == [(3_000, :unclear), (14_000, :certain)]
}

test "a counter that's too small to tell forward from backward makes positions uncertain" {
  var bench = Bench { setup: Setup { ..two_scanners, scanners: two_scanners.scanners[..1] } }
  bench.turn_up(1, 0)
  _ = bench.read(near, 0, 0, [1])
  expect bench.read(near, 1_000, 25_000, [2]) is :rollover
  expect bench.read(near, 2_500, 62_500) is :unclear
  for second in 1..=2 {
    _ = bench.read(near, 2_500 + 1_000 * second, 62_500 + 25_000 * second)
  }

  expect bench.answer(1).flaws == [(10_000, :certain), (35_000, :unclear)]
}

test "a scanner that restarts casts no doubt, unless the sheet stopped while it was away" {
  has_stopped = each(false, true)
  var bench = Bench {}
  bench.turn_up(1, 0)
  bench.run(0, 1_000)
  for ms in 1_100..=9_000 by 100 {
    _ = bench.read(near, ms, 10 * if has_stopped { min(ms, 5_000) } else { ms })
  }

  expect bench.read(far, 9_000, 5_000_000) is :broke
  expect bench.answer(1).length == if has_stopped { (50_000, :unclear) } else { (90_000, :certain) }
}

// The line runs at 10 m/s. One scanner is silent from 1 s to 9 s, and from 3 s to 6 s the other's
// wheel only trembles. Either it has stalled, or the line has stopped too. To make the silence a
// long one, its last 2.8 s are drawn out to 56 s.
fn Bench.pause_in_silence(edit self, silent: Int, has_stalled: Bool, is_long: Bool) {
  for ms in 0..=12_000 by 100 {
    at_ms = ms + if is_long { 19 * (ms - 6_200).clamp(0, 2_800) } else { 0 }
    paused_mm = if 3_000 < ms < 6_000 {
      30_000 + ms / 100 % 2
    } else {
      10 * (min(ms, 3_000) + max(ms - 6_000, 0))
    }

    _ = @read(near + far - silent, at_ms, paused_mm, if ms == 500 { [1] } else { [] })
    if not 1_000 < ms < 9_000 {
      _ = @read(silent, at_ms, if has_stalled { 10 * ms } else { paused_mm })
    }
  }
}

test "a scanner that comes back shows whether a stop was a stalled wheel" {
  (silent, has_stalled, is_long) = (each(near, far), each(false, true), each(false, true))
  var bench = Bench {}
  bench.turn_up(1, 0)
  bench.pause_in_silence(silent, has_stalled, is_long)

  // The sheet could have backed up 90 m in the stall, so even the flaw before it is in doubt.
  expected: Status = if not has_stalled { :certain } else if is_long { :unclear } else { :slipped }
  expect bench.answer(1).length == (90_000, expected)
  expect bench.answer(1).flaws.map(defect => defect.1) == [expected]
}

test "a stalled wheel casts doubt on each reel that was being wound" {
  var bench = Bench {}
  for index, ms in [0, 2_000, 4_000, 5_100, 7_000] { bench.turn_up(u32(index + 1), ms) }
  bench.pause_in_silence(silent: each(near, far), has_stalled: true, is_long: true)
  expect [1, 2, 3, 4, 5].map(reel => bench.answer(u32(reel)).length.1)
    == [:certain, :unclear, :unclear, :unclear, :certain]
}

test "a stall may begin or end in the step beside it" {
  var bench = Bench {}
  for index, ms in [0, 2_900, 2_950, 5_950, 6_050, 6_100] { bench.turn_up(u32(index + 1), ms) }
  bench.pause_in_silence(silent: far, has_stalled: true, is_long: true)
  expect [1, 2, 3, 4, 5, 6].map(reel => bench.answer(u32(reel)).length.1)
    == [:certain, :unclear, :unclear, :unclear, :unknown_start, :certain]
}

test "a stop is unclear if the track has forgotten where a scanner went silent" {
  var bench = Bench { setup: Setup { ..two_scanners, history_steps: 70 } }
  bench.turn_up(1, 0)
  bench.pause_in_silence(silent: far, has_stalled: false, is_long: each(false, true))
  expect bench.answer(1).length == (90_000, :unclear)

  // However long the wheel trembles, only the two steps at each end are saved.
  expect bench.state.doubts.rows.size() == 4
}

test "an impossible count after every scanner was silent is a break" {
  var bench = Bench {}
  bench.turn_up(1, 0)
  bench.run(0, 1_000)
  expect bench.read(far, 60_000, 5_000_000) is :broke
  expect bench.answer(1).length == (10_000, :broke)
}

test "counts that back up into a finished reel aren't believed" {
  var bench = Bench { flaws: [(25_000, 1)] }
  bench.run(0, 5_000)
  bench.turn_up(1, 0)
  bench.turn_up(2, 5_000)
  for step in 1..=40 { bench.read_both(5_000 + 100 * step, 50_000 - 1_000 * step) }
  bench.turn_up(3, 9_000)
  expect bench.answer(1).flaws == [(25_000, :unclear)]
  expect bench.answer(2).length == (0, :unclear)
  expect bench.answer(3).length == (0, :unknown_start)
}

test "a wheel that stops while the other turns makes positions uncertain, even at a crawl" {
  (stalled, mm_per_s) = (each(near, far), each(100, 10_000))
  var bench = Bench { flaws: [(60_000, 1), (140_000, 1)] }
  bench.turn_up(1, 0)
  bench.run(0, 10_000)
  for ms in 100..=5_000 by 100 {
    for scanner in [near, far] {
      travel = if scanner == stalled { 0 } else { mm_per_s * ms / 1000 }
      _ = bench.read(scanner, 10_000 + ms, 100_000 + travel)
    }
  }

  // Both then turn for long enough to make up for any reversal that the stall could have hidden.
  for second in 1..=15 {
    for scanner in [near, far] {
      travel = 10_000 * second + if scanner == stalled { 0 } else { 5 * mm_per_s }
      _ = bench.read(scanner, 15_000 + 1_000 * second, 100_000 + travel)
    }
  }

  expect bench.answer(1).flaws == [(60_000, :certain), (140_000, :slipped)]
}

test "wheels may differ by the tolerance over the length of the line, however long the reel" {
  extra_mm_per_s = each(-30, 30, 50)  // at 10 m/s, where 40 would be 200 mm in 50 m
  var bench = Bench {}
  bench.turn_up(1, 0)
  for second in 0..=600 {
    mm = 10_000 * second
    _ = bench.read(
      near,
      1000 * second,
      mm + extra_mm_per_s * second,
      if second == 594 { [7] } else { [] },
    )
    _ = bench.read(far, 1000 * second, mm, if second == 590 { [7] } else { [] })
  }

  expected: Status = if extra_mm_per_s.abs() < 40 { :certain } else { :slipped }
  expect bench.answer(1).length.1 == expected
  expect bench.answer(1).flaws.map(defect => defect.1) == [expected]
}

test "a flaw that an unnoticed slip splits in two isn't certain, but two real flaws are" {
  has_slipped = each(false, true)
  var bench = Bench {}
  bench.turn_up(1, 0)

  // Either the nearest wheel loses 320 mm as the flaw comes to it, or another flaw is 400 mm
  // behind.
  flaws_ms: List<Int> = if has_slipped { [0] } else { [0, 40] }
  for ms in 0..=10_000 by 40 {
    lost_mm = if has_slipped { min(ms, 4_000) * 8 / 100 } else { 0 }
    _ = bench.read(near, ms, 10 * ms - lost_mm, if flaws_ms.has(ms - 4_000) { [5] } else { [] })
    _ = bench.read(far, ms, 10 * ms, if flaws_ms.has(ms) { [5] } else { [] })
  }

  if has_slipped {
    expect bench.answer(1).flaws == [(49_680, :slipped), (50_000, :slipped)]
  } else {
    expect bench.answer(1).flaws == [(50_000, :certain), (50_400, :certain)]
  }
}

test "paper that's unwound after a break isn't said to be on the reel" {
  var bench = Bench { flaws: [(70_000, 1), (90_000, 1)] }
  bench.turn_up(1, 0)
  bench.run(0, 10_000)
  for step in 1..=20 {
    _ = bench.read(near, 10_000 + 100 * step, 100_000 - 1_000 * step)
    _ = bench.read(far, 10_000 + 100 * step, 500_000 - 1_000 * step)
  }

  bench.turn_up(2, 12_000)
  expect bench.answer(1).flaws == [(70_000, :certain), (90_000, :broke)]
  expect bench.answer(1).length == (80_000, :broke)
}

test "paper that's unwound between two breaks stays off the reel, however much is wound later" {
  var bench = Bench { flaws: [(70_000, 1), (90_000, 1)] }
  bench.turn_up(1, 0)
  bench.run(0, 10_000)
  for step in 1..=20 {
    _ = bench.read(near, 10_000 + 100 * step, 100_000 - 1_000 * step)
    _ = bench.read(far, 10_000 + 100 * step, 500_000 - 1_000 * step)
  }

  for step in 0..200 {
    _ = bench.read(near, 12_100 + 100 * step, 80_000 + 1_000 * step)
    _ = bench.read(far, 12_100 + 100 * step, 900_000 + 1_000 * step)
  }

  expect bench.answer(1).flaws == [(70_000, :certain), (90_000, :broke)]
  expect bench.answer(1).length == (80_000, :broke)
}

test "a silence after a break takes nothing off the reel's length" {
  var bench = Bench {}
  bench.turn_up(1, 0)
  bench.run(0, 10_000)
  for ms in [10_100, 10_200, 70_000] { bench.read_both(ms, 120_000) }
  expect bench.answer(1).length == (100_000, :broke)
}

// The sheet runs to 100 m, backs up to 40 m, stops from 16 s to 20 s, and then runs on.
fn backs_up_mm(ms: Int) -> Int {
  10 * (min(ms, 10_000) - (ms - 10_000).clamp(0, 6_000) + max(ms - 20_000, 0))
}

test "a break that's reported late doesn't make paper certain that a guess had put in doubt" {
  var bench = Bench { flaws: [(90_000, 1)] }
  bench.turn_up(1, 0)
  bench.run(0, 10_000)
  for ms in 20_000..=25_000 by 100 { _ = bench.read(near, ms, backs_up_mm(ms)) }
  expect bench.answer(1).flaws == [(90_000, :unclear)]

  for ms in 10_100..=25_000 by 100 {
    _ = bench.read(far, ms, backs_up_mm(ms) + if ms >= 17_000 { 500_000 } else { 0 })
  }

  expect bench.answer(1).flaws == [(90_000, :broke)]
  expect bench.answer(1).length == (100_000, :broke)
}

test "a break in a silence loses all that the sheet could have backed up first" {
  var bench = Bench { flaws: [(90_000, 1), (110_000, 1)] }
  bench.turn_up(1, 0)
  bench.run(0, 40_000)

  // In these 10 s it could have backed up 300 m.
  expect bench.read(far, 50_000, 5_000_000) is :broke
  for ms in 50_100..=99_000 by 100 { _ = bench.read(far, ms, 4_500_000 + 10 * ms) }
  expect bench.answer(1).flaws == [(90_000, :certain), (110_000, :broke)]
  expect bench.answer(1).length == (400_000, :broke)
}

test "a count with several explanations still shows a slip that fits none of them" {
  var bench = Bench {}
  bench.turn_up(1, 0)

  // At 25 m/s, the near counter is unclear after 1.5 s. The far wheel leads, and loses 30 m.
  for ms in 0..=60_000 by 100 {
    if ms % 1_500 == 0 { _ = bench.read(near, ms, 25 * ms) }
    lost_mm = 5 * (ms - 6_000).clamp(0, 6_000)
    _ = bench.read(far, ms, 25 * ms - lost_mm, if ms == 22_000 { [1] } else { [] })
  }

  expect bench.answer(1).flaws == [(570_000, :slipped)]
  expect bench.answer(1).length == (1_470_000, :slipped)
}

type Period = Int where 1 <= it <= 20     // in tenths of a second, so never a silence
type LineSpeed = Int where 2 <= it <= 29  // in meters a second

// In millimeters. It's more than wheels may differ by, and too little to look like a stop.
type Slip = Int where 1_200 <= it.abs() <= 5_000

test "a slip is noticed, however fast the line runs and however seldom the other scanner reports" (
  period: Period,
  speed: LineSpeed,
  slip_mm: Slip?,
) {
  slipping = each(near, far)
  var bench = Bench {}
  bench.turn_up(1, 0)
  for tenth in 0..=80 {
    (ms, mm) = (100 * tenth, 100 * tenth * speed)
    slipped_mm = (slip_mm else 0) * (tenth - 10).clamp(0, 50) / 50
    if tenth % period == 0 {
      _ = bench.read(near, ms, mm + if slipping == near { slipped_mm } else { 0 })
    }

    _ = bench.read(far, ms, mm + if slipping == far { slipped_mm } else { 0 })
  }

  expect bench.answer(1).length.1 == if slip_mm is none { :certain } else { :slipped }
}

test "a cleared counter isn't taken for a reversal of more paper than the reel holds" {
  var bench = Bench { setup: Setup { ..two_scanners, scanners: two_scanners.scanners[..1] } }
  bench.turn_up(1, 8_000)

  // With 10 m on the reel, the count falls by 25 m in a second. The flaw is really 100 m in.
  for second in 0..=30 {
    mm = 10_000 * second - if second < 10 { 0 } else { 35_000 }
    _ = bench.read(near, 1_000 * second, mm, if second == 17 { [1] } else { [] })
  }

  expect bench.answer(1).flaws == [(65_000, :unclear)]
  expect bench.answer(1).length == (185_000, :unclear)
}

type Move = Int where -30 <= it <= 30  // in tenths of a meter, over 100 ms
type Moves = List<Move> where it.size <= 30

test "a reel is certain just when its counts never back up past its start, to the tolerance" (
  before: Moves,
  during: Moves,
) {
  is_turn_up_late = each(false, true)
  var bench = Bench {}, mm = 0, start_mm = 0, lowest_mm = 0
  if not is_turn_up_late { bench.turn_up(1, 100 * before.size) }

  bench.read_both(0, 0)
  for index, move in before + during + List.filled(40, Move(30)) {
    mm += 100 * move
    bench.read_both(100 * (index + 1), mm)
    if index < before.size { (start_mm, lowest_mm) = (mm, mm) }
    lowest_mm = min(lowest_mm, mm)
  }

  if is_turn_up_late { bench.turn_up(1, 100 * before.size) }
  expected: Status = if lowest_mm >= start_mm - 200 { :certain } else { :unclear }
  expect bench.answer(1).length == (mm - start_mm, expected)
}

test "a break at a turn-up leaves the finished reel its length" {
  var bench = Bench { flaws: [(90_000, 1)] }
  bench.turn_up(1, 0)
  bench.run(0, 10_000)
  bench.turn_up(2, 10_010)
  bench.read_both(10_100, 120_000)
  expect bench.answer(1).length == (100_000, :broke)
  expect bench.answer(1).flaws == [(90_000, :certain)]
}

type Milliseconds = Int where 1 <= it <= 1_500

test "a broken reel ends at the break, however soon the turn-up comes and whoever reports first" (
  jump_ms: Milliseconds,
  turn_up_ms: Milliseconds,
) {
  var bench = Bench { flaws: [(99_000, 1)] }
  bench.turn_up(1, 0)
  bench.run(0, 10_000)
  bench.turn_up(2, 10_000 + turn_up_ms)
  for scanner in each([near, far], [far, near]) {
    for ms in 10_000 + jump_ms..=20_000 by 100 {
      _ = bench.read(scanner, ms, 10 * ms + if scanner == far { 500_000 } else { 0 })
    }
  }

  expect bench.answer(1).length == (100_000, :broke)
  expect bench.answer(1).flaws == [(99_000, :certain)]
}

test "an impossible count after every scanner was silent is a break, even if it comes second" {
  var bench = Bench {}
  bench.turn_up(1, 0)
  bench.run(0, 1_000)
  expect bench.read(near, 60_000, 10_000) is :unclear
  expect bench.read(far, 60_000, 5_000_000) is :broke
  expect bench.answer(1).length == (10_000, :broke)
}

type SilentFor = Int where 2_001 <= it <= 100_000  // in milliseconds

test "a break in a silence of every scanner ends the reel, whichever comes back first" (
  near_ms: SilentFor,
  far_ms: SilentFor,
  turn_up_ms: SilentFor?,
) {
  var bench = Bench {}
  bench.turn_up(1, 0)
  bench.run(0, 10_000)
  if turn_up_ms is some(ms) { bench.turn_up(2, 10_000 + ms) }
  for scanner in each([near, far], [far, near]) {
    for ms in 10_000 + (if scanner == near { near_ms } else { far_ms })..=120_000 by 1_000 {
      _ = bench.read(scanner, ms, 10 * ms + if scanner == far { 9_000_000 } else { 0 })
    }
  }

  expect bench.answer(1).length == (100_000, :broke)
}
