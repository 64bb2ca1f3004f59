// Scanners that drop out and come back, on a sheet that runs at a steady speed. No wheel slips,
// and the clocks are exact. Times are in microseconds, and lengths in micrometers.
import ./answers { Answer, Figure, figures, unwound }
import ./queries
import ./scanners { Flaw, Reading }
import ./setup { Encoder, ScannerSetup, Setup }
import ./shift { Frame, Shift }
import ./statuses { Status }

const second = 1_000_000
const meter = 1_000_000
const tolerance_um = 200_000

// Nothing is sent between these times. If it restarts, its count is then impossible.
data Dropout { since: Int, until: Int, restarts: Bool = false }

data Wheel {
  distance_m: Int,
  count_mm: Int,
  zero_um: Int = 0,  // what it has measured at the start
  error_ppm: Int = 0,
  starts_at: Int = 0,
  dropouts: List<Dropout> = [],
}

// Each flaw has a lane of its own across the sheet, and is seen by each scanner that's there.
data Run {
  mm_per_s: Int,
  wheels: List<Wheel>,
  flaws_um: List<Int>,
  turn_ups: List<Int>,  // of reel 1, reel 2 and so on
}

fn Run.setup(self) -> Setup {
  Setup {
    top_speed_mm_per_s: 30_000,
    scanners: List.filled_by(@wheels.size, index => ScannerSetup {
      id: index + 1,
      distance_mm: 1000 * @wheels[index].distance_m,
      encoder: Encoder { nm_per_count: 1_000_000 * @wheels[index].count_mm, counter_bits: 32 },
    }),
  }
}

fn Run.travel_um(self, time: Int) -> Int { @mm_per_s * time / 1000 }

fn Run.readings(self, wheel: Wheel) -> List<Reading> {
  var sightings = Map<Int, List<Flaw>>()
  for time in wheel.starts_at..=@turn_ups[@turn_ups.size - 1] + 9 * second by second / 10 {
    sightings[time] = []
  }

  for lane, flaw_um in @flaws_um {
    time = (flaw_um - wheel.distance_m * meter) * 1000 / @mm_per_s
    if time < wheel.starts_at { continue }
    sightings.get_or_insert(time, []).push(Flaw { across_mm: u16(30 * lane), kind: 0 })
  }

  var readings = List<Reading>()
  for time, flaws in sightings {
    if wheel.dropouts.any(dropout => dropout.since < time < dropout.until) { continue }
    wheel_um = wheel.zero_um + @travel_um(time) * (1_000_000 + wheel.error_ppm) / 1_000_000
    restarts = wheel.dropouts.count(dropout => dropout.restarts and dropout.until <= time)
    count = u32.wrap(1_000_000 + wheel_um / (1000 * wheel.count_mm) + 100_000_000 * restarts)
    readings.push(Reading { time, count, flaws })
  }

  readings
}

fn Run.shift(self) -> Shift {
  var frames = List.filled_by(@turn_ups.size, at => Frame.turn_up(u32(at + 1), @turn_ups[at]))
  for index, wheel in @wheels {
    frames.append(@readings(wheel).map(reading => Frame.reading(index + 1, reading)))
  }

  Shift { setup: @setup(), reel: u32(@turn_ups.size), frames }
}

// Checks all that's called certain on the finished reels, and returns each length's status.
fn Run.check(self) -> List<Status> {
  (setup, state) = (@setup(), @shift().deliver(:first_leads))
  List.filled_by(@turn_ups.size - 1, index => {
    reel = u32(index + 1)
    for figure in figures(state, setup, reel, finds: 1) {
      if figure.status is :certain { @expect_true(figure, reel) }
    }

    Answer(state, setup, reel).length.1
  })
}

fn Run.place_of(self, flaw: queries.Listed) -> Int { @flaws_um[flaw.across_mm / 30] }

fn Run.expect_true(self, figure: Figure, reel: u32) {
  (start_um, end_um) = (@travel_um(@turn_ups[reel - 1]), @travel_um(@turn_ups[reel]))
  (true_um, limit_um) = match figure.measure {
    :length => (end_um - start_um, tolerance_um)
    :from_core(flaw) => (@place_of(flaw) - start_um, tolerance_um)
    :from_outside(flaw) => (end_um - @place_of(flaw), tolerance_um)
    :from_found(found, flaw) => (@place_of(found) - @place_of(flaw), 2 * tolerance_um)
  }

  // README.md allows for the wheels' sizes on top, over the travel since a sighting up to 50 m from
  // the reel. A sighting's time is also rounded to a microsecond.
  worst_ppm = @wheels.map(wheel => wheel.error_ppm.abs()).max() else 0
  on_top_um = (true_um.abs() + 50 * meter) * worst_ppm / 1_000_000 + @travel_um(1)
  expect (figure.um - true_um).abs() <= limit_um + on_top_um
}

// Scanner 1 is away from 1.5 s to 5.2 s, and likewise every 10 s. It sees a flaw at 99 s.
fn coarse_run(dropouts: Int) -> Run {
  away = List.filled_by(dropouts, index => Dropout {
    since: 1_500_000 + 10 * second * index,
    until: 5_200_000 + 10 * second * index,
  })

  Run {
    mm_per_s: 13_330,
    wheels: [
      Wheel { distance_m: 10, count_mm: 100, dropouts: away },
      Wheel { distance_m: 50, count_mm: 1 },
    ],
    flaws_um: [1_329_670_000],
    turn_ups: [0, 105 * second],
  }
}

test "a coarse encoder's dropouts leave a reel and its flaw certain, and within the tolerance" {
  run = coarse_run(dropouts: each(0, 10))
  expect run.check() == [:certain]
  expect Answer(run.shift().deliver(:first_leads), run.setup(), 1).flaws.map(flaw => flaw.1)
    == [:certain]
}

pub fn coarse_shift() -> Shift { coarse_run(dropouts: 10).shift() }

test "a fine encoder's rounding doesn't add up over 300 dropouts" {
  var run = Run { ..coarse_run(dropouts: 300), mm_per_s: 13_333, turn_ups: [0, 3_000 * second] }
  run.wheels[0].count_mm = 10
  expect run.check() == [:certain]
}

test "a restart loses a wheel's reckoning, so the reel is unclear once those could add up" {
  (count_mm, status) = each((5, Status.certain), (50, Status.unclear))
  var run = coarse_run(dropouts: 10)
  run.wheels[0].count_mm = count_mm
  for edit dropout in run.wheels[0].dropouts { dropout.restarts = true }
  expect run.check() == [status]
}

test "a handover is unclear if one count is the whole tolerance, and so is a flaw seen across it" {
  var run = Run { ..coarse_run(dropouts: 1), flaws_um: [100 * meter, 130 * meter] }
  run.wheels[0].count_mm = 200
  run.turn_ups.push(110 * second)
  expect run.check() == [:unclear, :certain]

  // Scanner 1 sees both flaws once it's back, but scanner 2 placed the first before that.
  listing = unwound(run.shift().deliver(:first_leads), run.setup(), 1)
  expect listing.map(flaw => flaw.1) == [:certain, :unclear]
}

test "a handover is certain if a count is half the tolerance, and unclear if it's any longer" {
  (count_mm, status) = each((100, Status.certain), (101, Status.unclear))
  var shift = Shift()
  shift.run_until([(20_000, 20)])
  shift.silence(1, 5_000)
  shift.run_until([(50_000, 20)])
  shift.turn_up()
  shift.run_until([(60_000, 20)])
  shift.see(1, [10_000, 40_000])
  shift.coarsen(1, count_mm)

  state = shift.deliver(:first_leads)
  reel = Answer(state, shift.setup, 1)
  given = [reel.length] + reel.flaws + unwound(state, shift.setup, 1)
  expect given.map(figure => figure.1) == [status, :certain, status, :certain, status]
  for index, true_m in [1_000, 210, 810, 190, 790] {
    expect (given[index].0 - 1000 * true_m).abs() <= if count_mm == 100 { 0 } else { 200 }
  }
}

// Gives a scanner longer counts, in all the readings that it has sent.
fn Shift.coarsen(edit self, scanner: Int, count_mm: Int) {
  var scanners = copy @setup.scanners
  scanners[scanner - 1].encoder.nm_per_count = 1_000_000 * count_mm
  @setup = Setup { ..@setup, scanners }
  for edit frame in @frames {
    if frame is :reading(id, reading) and id == scanner {
      count = 1_000_000 + (reading.count - 1_000_000) / u32(count_mm)
      frame = :reading(id, Reading { ..reading, count })
    }
  }
}

// ## Drawn lines

type Speed = Int where 5_000 <= it <= 29_000  // in millimeters a second
type CountLength = Int where 1 <= it <= 200   // in millimeters
type SizeError = Int where it.abs() <= 1_500  // in parts per million
type Tenths = Int where 1 <= it <= 60         // of a second

// It's away for 2 s and `away` more, and then back for `back`, over and over.
data Habit { away: Tenths, back: Tenths, restarts: Bool }

data DrawnWheel { count_mm: CountLength, phase: u8, error_ppm: SizeError?, habit: Habit? }

type DrawnWheels = List<DrawnWheel> where 2 <= it.size <= 3

// Three reels are wound in a minute, with a flaw about every 10 m.
fn drawn_run(speed: Speed, drawn: [DrawnWheel]) -> Run {
  wheels = List.filled_by(drawn.size, index => {
    DrawnWheel { count_mm, phase, error_ppm, habit } = drawn[index]
    Wheel {
      distance_m: [10, 50, 30][index],
      count_mm,
      zero_um: 1000 * count_mm * Int(phase) / 256,
      error_ppm: error_ppm else 0,
      starts_at: 10_000 * (Int(phase) % 10),
      dropouts: if habit is some(known) { known.dropouts() } else { [] },
    }
  })

  Run {
    mm_per_s: speed,
    wheels,
    flaws_um: List.filled_by(6 * speed / 1000, lane => 55 * meter + 9_876_543 * lane),
    turn_ups: [1, 40, 52, 61].map(seconds => seconds * second),
  }
}

fn Habit.dropouts(self) -> List<Dropout> {
  var dropouts = List<Dropout>()
  for tenth in @back..700 by 20 + @away + @back {
    since = tenth * second / 10
    dropouts.push(Dropout { since, until: since + (20 + @away) * second / 10, restarts: @restarts })
  }

  dropouts
}

test "what's called certain is within the tolerance, whoever drops out and however often" (
  speed: Speed,
  wheels: DrawnWheels,
) {
  _ = drawn_run(speed, wheels).check()
}

test "dropouts cast no doubt if one count is up to half the tolerance, and the other is fine" (
  speed: Speed,
  near: DrawnWheel,
  far: DrawnWheel,
  is_far_coarse: Bool,
  habit: Habit,
) {
  (coarse_mm, fine_mm) = (near.count_mm.ceil_div(2), far.count_mm.ceil_div(10))
  (near_mm, far_mm) = if is_far_coarse { (fine_mm, coarse_mm) } else { (coarse_mm, fine_mm) }
  var run = drawn_run(speed, [
    DrawnWheel { ..near, count_mm: near_mm, habit: Habit { ..habit, restarts: false } },
    DrawnWheel { ..far, count_mm: far_mm, habit: none },
  ])

  // If it began after the other's last reading, that much of the first dropout would be a guess.
  run.wheels[1].starts_at = 0
  expect run.check() == [:certain, :certain, :certain]
}

test "a run with no dropouts is certain with the coarsest encoders, whoever reports first" {
  (near_at, far_at) = each((0, 0), (0, 50_000), (50_000, 0), (250_000, 0))
  var run = coarse_run(dropouts: 0)
  run.wheels = [
    Wheel { distance_m: 10, count_mm: 200, starts_at: near_at },
    Wheel { distance_m: 50, count_mm: each(1, 200), starts_at: far_at },
  ]

  expect Answer(run.shift().deliver(:first_leads), run.setup(), 1).length.1 is :certain
}
