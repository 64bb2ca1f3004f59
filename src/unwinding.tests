// Lengths are in millimeters, and times in milliseconds.
import ./answers { distances, unwound }
import ./helpers { Bench, far, near }
import ./shift { Order, Shift, prompt_orders }

// Each defect's distance and status.
type Distances = List<(Int, Status)>

fn positions(listing: Page<Counted>) -> List<Int> {
  listing.defects.map(item => item.defect.position_um / 1000)
}

fn all_of(status: Status, meters: [Int]) -> Distances { meters.map(m => (1000 * m, status)) }

fn Shift.unwind(self, order: Order, reel: ReelNumber = 1) -> Page<Counted> {
  from_outside(@deliver(order), @setup, reel, none)
}

fn Bench.unwind(self, reel: ReelNumber) -> Distances { unwound(@state, @setup, reel) }

// What follows the flaw that's this far from reel 1's core, and 500 mm across.
fn Shift.found(self, order: Order, position_m: Int, at_m: u32) -> Distances {
  distances(
    from_found(@deliver(order), @setup, 1, (1_000_000 * position_m, 500), 1000 * at_m, none)
  )
}

// What follows a reel's outermost flaw, if the counter is cleared there.
fn Bench.found_first(self, reel: ReelNumber) -> Distances {
  first = from_outside(@state, @setup, reel, none).defects[0].defect
  distances(from_found(@state, @setup, reel, (first.position_um, first.across_mm), 0, none))
}

const flaws_ms: List<Int> = [4_500, 7_000, 49_500, 97_000]

fn good_shift() -> Shift {
  var shift = Shift()
  shift.run(100_000, 20, 20)
  shift.finish()
  shift.see(1, flaws_ms)
  shift
}

// Wheel 1 loses 15 m from 10 s to 13 s, and both scanners may be silent from 60 s to 63 s.
pub fn slipped_shift(has_silence: Bool) -> Shift {
  var shift = Shift()
  shift.run(10_000, 20, 20)
  shift.run(3_000, 15, 20)
  shift.run(47_000, 20, 20)
  if has_silence {
    for scanner in [1, 2] { shift.silence(scanner, 3_000) }
  }

  shift.run(40_000, 20, 20)
  shift.finish()
  shift.see(1, flaws_ms)
  shift
}

// The sheet breaks at 2,000 m, and 30 m is pulled off the reel.
pub fn broken_shift() -> Shift {
  var shift = Shift()
  shift.run(100_000, 20, 20)
  shift.break_sheet()
  shift.run(30_000, -1, -1)
  shift.finish()
  shift.see(1, flaws_ms + [98_500])
  shift
}

// The turn-up comes 100 mm after the last flaw.
fn close_shift() -> Shift {
  var shift = Shift()
  shift.run(99_500, 20, 20)
  shift.frames.push(:turn_up(2, 99_505_000))
  shift.run(6_100, 20, 20)
  shift.see(1, flaws_ms + [99_000])
  shift
}

// It has 1,500 flaws, in pairs across the sheet.
fn crowded_shift() -> Shift {
  var shift = Shift()
  shift.run(100_000, 20, 20)
  shift.finish()
  times_ms = List.filled_by(750, index => 1_000 + 100 * index)
  for across_mm in [500, 900] { shift.see(1, times_ms, u16(across_mm)) }
  shift
}

test "a reel's flaws are listed from the outside" {
  listing = good_shift().unwind(each(Order.all))
  expect distances(listing) == all_of(:certain, [50, 1_000, 1_850, 1_900])
  expect positions(listing) == [1_950_000, 1_000_000, 150_000, 100_000]
}

test "only a finished reel can be unwound" {
  expect good_shift().unwind(:first_leads, reel: 2) fails :still_winding
  expect good_shift().unwind(:first_leads, reel: 99) fails :unknown_reel

  var bench = Bench {}
  expect bench.unwind(0) fails :not_reached
  bench.run(0, 1_000)
  bench.turn_up(1, 2_000)
  expect bench.unwind(0) fails :still_winding
  expect bench.unwind(1) fails :not_reached
}

test "in UNWIND, a slip only casts doubt on the flaws that were seen before it" {
  shift = slipped_shift(has_silence: false)
  order = each(Order.first_leads, Order.second_leads, Order.second_is_late, Order.winder_is_late)
  expect distances(shift.unwind(order))
    == all_of(:certain, [50, 1_000]) + all_of(:slipped, [1_835, 1_885])
  expect shift.answers(order)[0].flaws
    == all_of(:certain, [100, 150]) + all_of(:slipped, [985, 1_935])
}

test "a flaw gets the worst doubt between it and the outside" {
  expect distances(slipped_shift(has_silence: true).unwind(each(prompt_orders)))
    == all_of(:certain, [50]) + all_of(:unclear, [1_000, 1_835, 1_885])
}

test "nothing is measured from a torn end" {
  expect distances(broken_shift().unwind(each(Order.all)))
    == all_of(:broke, [-10, 20, 970, 1_820, 1_870])
}

test "a start that wasn't measured doesn't matter from the outside" {
  var shift = good_shift()
  shift.frames.retain(frame => not (frame is :reading(_, reading) and reading.time < 1_000_000))
  order = each(prompt_orders)
  expect shift.answers(order)[0].length.1 is :unknown_start
  expect shift.answers(order)[0].flaws == all_of(:unknown_start, [80, 130, 980, 1_930])
  expect distances(shift.unwind(order)) == all_of(:certain, [50, 1_000, 1_850, 1_900])
  expect positions(shift.unwind(order)) == [1_930_000, 980_000, 130_000, 80_000]
}

test "a reversal changes no distance" {
  var shift = Shift()
  shift.run(50_000, 20, 20)
  shift.run(1_000, -20, -20)
  shift.run(51_000, 20, 20)
  shift.finish()
  shift.see(1, [4_500, 7_000, 49_500, 50_500, 51_500, 99_000])
  expect shift.unwind(each(Order.all)) == good_shift().unwind(:first_leads)
}

test "a flaw at the very outside may be on the next reel" {
  expect distances(close_shift().unwind(each(Order.all)))
    == [(100, Status.unclear)]
      + [40_100, 990_100, 1_840_100, 1_890_100].map(mm => (mm, Status.certain))
}

test "a flaw is unclear just when it's within the tolerance of a turn-up" {
  (start_ms, end_ms, expected) = each(
    (9_980, 10_021, (210, Status.certain)),
    (9_981, 10_021, (210, Status.unclear)),
    (9_980, 10_020, (200, Status.unclear)),
  )
  var bench = Bench { flaws: [(100_000, 1)] }
  bench.turn_up(1, start_ms)
  bench.turn_up(2, end_ms)
  bench.run(0, 11_000)
  expect bench.unwind(1) == [expected]
}

test "nothing on reel 0 is certain from the outside" {
  var bench = Bench { flaws: [(70_000, 1), (100_000, 1)] }
  bench.turn_up(1, 10_010)
  bench.run(0, 11_000)
  expect bench.unwind(0) == [(100, :unclear), (30_100, :unknown_start)]
}

test "a doubt counts from a flaw's last sighting, even if that's before its reel's turn-up" {
  var bench = Bench { flaws: [(138_000, 1), (149_000, 1)] }
  bench.turn_up(1, each(11_000, 13_500))
  bench.turn_up(2, 20_000)
  bench.run(0, 10_000)
  bench.run(13_000, 20_000)
  expect bench.unwind(1) == [(51_000, :certain), (62_000, :unclear)]
}

test "in UNWIND, a doubt counts just if some of it is before the reel's end" {
  (end_ms, expected) = each((10_000, (10_000, Status.certain)), (10_001, (10_010, Status.unclear)))
  var bench = Bench { flaws: [(90_000, 1)] }
  bench.turn_up(1, 0)
  bench.turn_up(2, end_ms)
  bench.run(0, 10_000)
  bench.run(13_000, 14_000)
  expect bench.unwind(1) == [expected]
}

test "a flaw that's seen after its reel has ended is unclear from the outside" {
  var bench = Bench { flaws: [(25_000, 1)] }
  bench.turn_up(1, 0)
  bench.turn_up(2, 5_000)
  bench.run(0, 5_000)
  for step in 1..=40 { bench.read_both(5_000 + 100 * step, 50_000 - 1_000 * step) }
  expect bench.unwind(1) == [(25_000, :unclear)]
}

// The nearest wheel loses 320 mm unnoticed, so the flaw at 50 m is listed twice.
fn bench_with_twins() -> Bench {
  var bench = Bench {}
  bench.turn_up(1, 0)
  bench.turn_up(2, 10_000)
  for ms in 0..=10_000 by 40 {
    mm = 10 * ms - min(ms, 4_000) * 8 / 100
    _ = bench.read(near, ms, mm, if [1_000, 4_000, 6_000].has(ms) { [5] } else { [] })
    _ = bench.read(far, ms, 10 * ms, if ms == 0 { [5] } else { [] })
  }

  bench
}

test "a defect that another scanner puts close by is slipped from the outside too" {
  expect bench_with_twins().unwind(1).map(flaw => flaw.1)
    == [:certain, :slipped, :slipped, :certain]
}

test "an old reel can be unwound, and a late frame can still add a doubt" {
  var bench = Bench { flaws: [(40_000, 1), (90_000, 1)] }
  bench.turn_up(1, 0)
  bench.turn_up(2, 10_000)
  for ms in 0..=20_000 by 100 { bench.scan(near, ms, 10 * ms) }
  expect bench.unwind(1) == all_of(:certain, [10, 60])

  _ = bench.read(far, 5_000, 50_000)
  _ = bench.read(far, 5_100, 50_000)
  bench.setup.history_steps = 1
  for ms in 20_100..=90_000 by 100 { bench.scan(near, ms, 10 * ms) }
  expect bench.unwind(1) == [(10_000, :certain), (60_000, :slipped)]
}

// Each defect's meters on the counter, and millimeters across.
fn ends(listing: Page<Counted>) -> List<(Int, u16)> {
  (listing.defects.first_items(1) + listing.defects.last_items(1)).map(
    item => (item.distance_um / 1_000_000, item.defect.across_mm)
  )
}

test "flaws come 1,000 to a page from the outside" {
  shift = crowded_shift()
  state = shift.deliver(each(prompt_orders))
  first = from_outside(state, shift.setup, 1, none)
  expect first.defects.size == 1_000 and first.has_more
  expect ends(first) == [(472, 900), (1_470, 500)]
  expect from_outside(state, shift.setup, 1, (9_000_000_000, 0)) == first

  second = from_outside(state, shift.setup, 1, (first.defects[999].defect.position_um, 500))
  expect second.defects.size == 500 and not second.has_more
  expect ends(second) == [(1_472, 900), (1_970, 500)]
  expect (first.defects + second.defects).all(item => item.defect.status is :certain)
}

// ## After a flaw is found

test "the flaws that follow one that's found are measured from it" {
  order = each(Order.all)
  expect good_shift().found(order, 1_950, at_m: 42) == all_of(:certain, [992, 1_842, 1_892])
  expect good_shift().found(order, 100, at_m: 1_900) == []
}

test "the found flaw has to be one that a finished reel lists" {
  shift = good_shift()
  state = shift.deliver(:first_leads)
  place = each((1_950_000_000, u16(501)), (1_950_000_001, u16(500)), (1 << 61, u16(500)))
  expect from_found(state, shift.setup, 1, place, 0, none) fails :unknown_defect
  expect from_found(state, shift.setup, 2, place, 0, none) fails :still_winding
  expect from_found(state, shift.setup, 99, place, 0, none) fails :unknown_reel
  expect from_found(State(), shift.setup, 0, place, 0, none) fails :not_reached
}

test "a flaw that was thrown away is found on its own reel, and not on the next" {
  var shift = Shift()
  shift.run(100_000, 20, 20)
  shift.break_sheet()
  shift.run(15_000, -10, -10)
  shift.finish()
  shift.finish()
  shift.see(1, flaws_ms)

  // Reel 2 starts at 1,900.2 m on the track.
  state = shift.deliver(:first_leads)
  expect from_found(state, shift.setup, 2, (49_800_000, 500), 0, none) fails :unknown_defect
  expect shift.found(:first_leads, 1_950, at_m: 0) == all_of(:certain, [950, 1_800, 1_850])
}

test "in FOUND, only a doubt between the found flaw and the listed one counts" {
  shift = slipped_shift(has_silence: each(false, true))
  order = each(prompt_orders)
  expect shift.found(order, 985, at_m: 1_000) == all_of(:slipped, [1_835, 1_885])
  expect shift.found(order, 150, at_m: 1_850) == all_of(:certain, [1_900])
}

test "in FOUND, a doubt between two flaws counts whichever was seen first" {
  var bench = Bench {}
  bench.turn_up(1, 0)
  bench.turn_up(2, 30_000)
  for ms in 0..=30_000 by 100 {
    _ = bench.read(near, ms, 10 * ms, if [6_000, 9_000].has(ms) { [1] } else { [] })
    _ = bench.read(
      far,
      ms,
      10 * ms - if ms < 8_000 { 0 } else { 900 },
      if ms == 7_000 { [2] } else { [] },
    )
  }

  expect bench.found_first(1) == [(20_000, :slipped), (50_000, :certain)]
}

test "there's no travel to doubt between flaws that were seen at one moment" {
  var bench = Bench {}
  bench.turn_up(1, 0)
  bench.turn_up(2, 30_000)
  bench.run(0, 10_000)

  // The far wheel is 400 mm behind, partway through one of the near wheel's steps.
  _ = bench.read(far, 10_050, 100_100, [100, 900])
  bench.run(10_100, 30_000)
  expect bench.unwind(1).map(flaw => flaw.1) == [:slipped, :slipped]
  expect bench.found_first(1) == [(0, :certain)]
}

test "a found flaw gets the crew back in step on a broken reel" {
  expect broken_shift().found(each(Order.all), 1_950, at_m: 35)
    == all_of(:certain, [985, 1_835, 1_885])
}

test "a flaw that may never have been wound stays so after another is found" {
  var bench = Bench { flaws: [(90_000, 1), (120_000, 1), (130_000, 1)] }
  bench.turn_up(1, 0)
  bench.run(0, 10_000)
  bench.read_both(10_100, 120_000)
  bench.turn_up(2, 10_100)
  expect bench.found_first(1) == [(10_000, :broke), (40_000, :certain)]
}

test "a found flaw at the turn-up is as good as any to measure from" {
  expect close_shift().found(each(Order.all), 1_990, at_m: 0)
    == all_of(:certain, [40, 990, 1_840, 1_890])
}

test "all that follows a found flaw is slipped if another scanner puts it close by" {
  bench = bench_with_twins()
  expect bench.found_first(1).map(flaw => flaw.1) == [:slipped, :slipped, :certain]
  expect distances(from_found(bench.state, bench.setup, 1, (49_680_000, 5), 0, none))
    == [(29_760, :slipped)]
}

test "no page after a found flaw strays before it" {
  shift = crowded_shift()
  state = shift.deliver(:first_leads)
  found = (1_428_000_000, u16(900))
  first = from_found(state, shift.setup, 1, found, 572_000, none)
  expect ends(first) == [(572, 500), (1_572, 900)] and first.has_more
  expect from_found(state, shift.setup, 1, found, 572_000, (1_500_000_000, 0)) == first

  second = from_found(state, shift.setup, 1, found, 572_000, (428_000_000, 900))
  expect ends(second) == [(1_572, 500), (1_970, 500)] and not second.has_more
}

test "in FOUND, a flaw that a later doubt may have put on the reel before isn't certain" {
  (start_ms, status) =
    each((10_000, Status.certain), (11_000, Status.unclear), (13_500, Status.unclear))
  var bench = Bench { flaws: [(137_000, 1), (139_000, 1)] }
  bench.turn_up(1, start_ms)
  bench.turn_up(2, 40_000)
  bench.run(0, 10_000)
  bench.run(13_000, 40_000)
  expect bench.found_first(1) == [(2_000, status)]
}

test "a later doubt can only put a flaw on the next reel if it's close to the found one" {
  (end_ms, status) = each((14_000, Status.unclear), (40_000, Status.certain))
  var bench = Bench { flaws: [(99_600, 100), (99_700, 200), (100_000, 300), (100_000, 400)] }
  bench.turn_up(1, 0)
  bench.turn_up(2, end_ms)
  for ms in 0..=10_000 by 10 { bench.read_both(ms, 10 * ms) }
  bench.run(13_000, 40_000)
  expect bench.found_first(1) == [(0, :certain), (300, status), (400, :certain)]
}

test "threading after a break casts no doubt on a flaw that's close to the found one" {
  var shift = Shift()
  shift.run(9_000, 20, 20)
  shift.run(100, 3, 3)
  shift.run(1_000, 20, 20)
  shift.break_sheet()
  shift.run(10_000, 0, 20)
  shift.finish()
  shift.see(1, [9_000, 9_100])
  listing = from_found(shift.deliver(each(Order.all)), shift.setup, 1, (190_300_000, 500), 0, none)
  expect distances(listing) == [(300, :certain)]
}

test "flaws that passed while a wheel may have stalled aren't said to be side by side" {
  var bench = Bench {}
  bench.turn_up(1, 0)
  bench.turn_up(2, 70_000)
  bench.run(0, 1_000)

  // The near wheel stands from 3 s to 9 s, which only shows when the far scanner is back.
  for ms in 1_100..=70_000 by 100 {
    flaws: List<u16> = if ms == 5_000 { [100] } else if ms == 7_000 { [900] } else { [] }
    _ = bench.read(near, ms, 10 * (min(ms, 3_000) + max(ms - 9_000, 0)), flaws)
  }

  expect bench.found_first(1) == [(0, :certain)]
  _ = bench.read(far, 70_000, 700_000)
  expect bench.found_first(1) == [(0, :unclear)]
}

test "in FOUND, flaws between two guesses are certain if the sheet ran on between them" {
  var bench = Bench { flaws: [(145_000, 1), (150_000, 1)] }
  bench.turn_up(1, 0)
  bench.turn_up(2, 20_000)
  for (from_ms, to_ms) in [(0, 1_000), (13_000, 14_000), (17_000, 20_000)] {
    bench.run(from_ms, to_ms)
  }

  expect bench.found_first(1) == [(5_000, :certain)]
}
