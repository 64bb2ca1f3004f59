// A made-up paper line that knows where its flaws really are. It speeds up, slows down and backs
// up at random, and the server is judged on the frames that its scanners would send.
import random
import ./lines { Line }
import ./queries
import ./scanners { Flaw, FlawKind, Reading }
import ./setup { Encoder, ScannerSetup, Setup }
import ./state { State }
import ./unwinding { Counted }

const tick_us = 10_000
const run_us = 150_000_000
const last_fault_us = 90_000_000
const max_clock_lead_us = 1_000
const spin_um = 60_000_000
const late_us = 20_000_000  // The server doesn't wait for a scanner that's this far behind.

type Fault = sheet_breaks | one_goes_silent | all_go_silent | wheel_stalls

// A crowded mill is worn too, and its flaws come in rows and clusters.
type Condition = ideal | worn | crowded

type Message = reading(Int, Reading) | turn_up(u32, Int)

data Watcher {
  setup: ScannerSetup,
  period_us: Int,
  delay_us: Int,  // how long its frames take to arrive
  zero_um: Int,   // the wheel has measured the sheet's travel plus this
  wheel_error_ppm: Int = 0,
  clock_lead_us: Int = 0,
  due: Int = 0,
  silent_until: Int = 0,
  stalled_until: Int = 0,
}

// Flaws take the kinds in turn, so a defect's kinds show which flaws it came from.
data TrueFlaw { position_um: Int, across_mm: u16, kind: FlawKind, seen_at: List<Int> = [] }

fn TrueFlaw.is_seen(self) -> Bool { not @seen_at.is_empty() }

data Mill {
  line: Line,
  condition: Condition,
  setup: Setup,
  rng: random.Rng,
  watchers: List<Watcher>,
  slip_limit_um: Int = 0,  // how much further out a slip that isn't marked may put a position
  now: Int = 0,
  wound_um: Int = 0,
  speed: Int,
  target_speed: Int,
  length_um: Int,  // from where flaws are made, just before the first scanner, to the reel
  next_flaw_um: Int,
  flaws: List<TrueFlaw> = [],
  cuts_um: List<Int> = [0],                            // where reel 1, reel 2 and so on start
  sent: List<(Int, Message)> = [(0, :turn_up(1, 0))],  // with the times that they arrive
}

fn Mill.new(line: Line, condition: Condition, seed: Int) -> Mill {
  setup = line.setup()
  var rng = random.new(seed)
  watchers = setup.scanners.map(scanner => Watcher {
    setup: scanner,
    period_us: tick_us * rng.between(10, 25),
    delay_us: if rng.chance(0.2) { late_us } else { rng.below(1_000_000) },
    zero_um: rng.below(1 << 30),
  })

  speed = setup.top_speed_mm_per_s / 2
  length_um = 1000 * (1_000 + (setup.scanners.map(scanner => scanner.distance_mm).max() else 0))
  var mill = Mill {
    line,
    condition,
    setup,
    rng,
    watchers,
    speed,
    target_speed: speed,
    length_um,
    next_flaw_um: length_um,
  }

  if condition is not :ideal { mill.wear() }
  mill
}

// Puts the wheels off their size and the clocks out of step, by as much as NOTES.md allows.
fn Mill.wear(edit self) {
  limit_ppm = min(1_000_000 * @tolerance_um() / @length_um, 10_000) / 2
  for edit watcher in @watchers {
    watcher.wheel_error_ppm = @rng.between(-limit_ppm, limit_ppm)
    watcher.clock_lead_us = @rng.below(max_clock_lead_us)
  }

  @sent = [(0, :turn_up(1, max_clock_lead_us))]
}

// How far out a position this far into a reel may be. No counts can show a wheel's true size.
fn Mill.slack_um(self, into_reel_um: Int) -> Int {
  worst_ppm = @watchers.map(watcher => watcher.wheel_error_ppm.abs()).max() else 0
  @tolerance_um() + @slip_limit_um + into_reel_um * worst_ppm / 1_000_000
}

fn Mill.tolerance_um(self) -> Int { 1000 * @setup.tolerance.along_mm }

fn Mill.tick(edit self) {
  @steer()
  travel_um = @speed * tick_us / 1000

  while @wound_um + @length_um >= @next_flaw_um { @make_flaws() }
  for index in 0..@watchers.size { @watch(index, travel_um) }
  @wound_um += travel_um
  @now += tick_us
}

fn Mill.make_flaws(edit self) {
  if @condition is not :crowded {
    @add_flaw(across_mm: @rng.below(3) * 1000)
    @next_flaw_um += @rng.between(1_000_000, 20_000_000)
    return
  }

  // A scanner may add up to 9 mm, so these lanes are as close as they can be and never match.
  for lane in 0..4 {
    if @rng.chance(0.5) {
      @add_flaw(across_mm: lane * (@setup.tolerance.across_mm + 10))
    }
  }

  @next_flaw_um += @rng.between(
    1_000,
    if @rng.chance(0.6) { 3 * @tolerance_um() } else { 60_000_000 },
  )
}

fn Mill.add_flaw(edit self, across_mm: Int) {
  @flaws.push(TrueFlaw {
    position_um: @next_flaw_um,
    across_mm: u16(across_mm),
    kind: @flaws.size % 64,
  })
}

fn Mill.steer(edit self) {
  on_reel_um = @wound_um - @cuts_um[@cuts_um.size - 1]
  top_speed = @setup.top_speed_mm_per_s
  if @rng.chance(0.001) {
    @target_speed = top_speed * [-15, -5, 0, 25, 100][@rng.below(5)] / 100
  }

  if on_reel_um < 10_000_000 { @target_speed = max(@target_speed, top_speed / 4) }
  speed_change = @line.acceleration_mm_per_s2 * tick_us / 1_000_000
  @speed += (@target_speed - @speed).clamp(-speed_change, speed_change)

  if @speed > 0 and on_reel_um > 20_000_000 and @rng.chance(0.0005) {
    @cuts_um.push(@wound_um)
    @sent.push((@now + @rng.below(500_000), :turn_up(u32(@cuts_um.size), @now)))
  }
}

// Sends a reading at the moment that a flaw passes the scanner, or else if one is due.
fn Mill.watch(edit self, index: Int, travel_um: Int) {
  edit watcher = @watchers[index]
  wheel_travel_um = if @now < watcher.stalled_until { 0 } else { travel_um }
  wheel_um = @wound_um + watcher.zero_um
  watcher.zero_um += wheel_travel_um - travel_um
  if @now < watcher.silent_until { return }

  from = @wound_um + 1000 * watcher.setup.distance_mm
  (low, high) = (min(from, from + travel_um), max(from, from + travel_um))
  var sightings = Map<Int, List<Flaw>>()  // by microseconds into the tick
  for edit flaw in @flaws {
    if not low < flaw.position_um <= high { continue }
    into_tick = min((flaw.position_um - from) * tick_us / travel_um, tick_us - 1)
    across_mm = flaw.across_mm + u16(@rng.below(10))
    sightings.get_or_insert(into_tick, []).push(Flaw { across_mm, kind: flaw.kind })
    flaw.seen_at.push(@now + into_tick + watcher.clock_lead_us)
  }

  if sightings.is_empty() and @now >= watcher.due { sightings[0] = [] }

  for into_tick, flaws in sightings {
    reading = Reading {
      time: @now + into_tick + watcher.clock_lead_us,
      count: watcher.count_at(wheel_um + wheel_travel_um * into_tick / tick_us),
      flaws,
    }

    @sent.push((reading.time + watcher.delay_us, :reading(watcher.setup.id, reading)))
    watcher.due = @now + watcher.period_us
  }
}

fn Watcher.count_at(self, wheel_um: Int) -> u32 {
  Encoder { nm_per_count, counter_bits } = @setup.encoder
  counts = (wheel_um * (1_000_000 + @wheel_error_ppm)).floor_div(1000 * nm_per_count)
  u32(counts.floor_mod(1 << counter_bits))
}

fn Mill.suffer(edit self, fault: Fault) {
  victim = @rng.below(@watchers.size)
  until = @now + @rng.between(500_000, 10_000_000)
  match fault {
    :sheet_breaks => @break_sheet()
    :one_goes_silent => @watchers[victim].silent_until = until
    :all_go_silent => for edit watcher in @watchers { watcher.silent_until = until + 2_000_000 }
    :wheel_stalls => {
      // If every wheel stalled, the frames would be just those of a line that had stopped.
      if @watchers.count(watcher => watcher.stalled_until <= @now) > 1 {
        @watchers[victim].stalled_until = until
      }
    }
  }
}

// The paper that's on its way is lost, and a wheel that has counts to spare spins free.
fn Mill.break_sheet(edit self) {
  wide = @watchers.filter(watcher => watcher.lap_um() > 2 * spin_um)
  spinner = wide[@rng.below(wide.size)]

  // If it spun in a silence of its own, its frames would be just those of a restart.
  if spinner.was_silent(@now) and not @watchers.all(watcher => watcher.was_silent(@now)) { return }

  @flaws.retain(flaw => flaw.position_um < @wound_um)
  for edit watcher in @watchers {
    if watcher.setup.id == spinner.setup.id { watcher.zero_um += spin_um }
  }
}

fn Watcher.lap_um(self) -> Int {
  (@setup.encoder.nm_per_count << @setup.encoder.counter_bits) / 1000
}

fn Watcher.was_silent(self, now: Int) -> Bool { now - tick_us < @silent_until }

fn Mill.run_until(edit self, time: Int) {
  while @now < time { @tick() }
}

// Runs the line, with the fault a third of the way through.
fn run(line: Line, seed: Int, fault: Fault?, condition: Condition) -> (Mill, State) {
  var mill = Mill(line, condition, seed)
  mill.run_until(run_us / 3)
  if fault is some(kind) { mill.suffer(kind) }
  mill.run_until(run_us)
  (mill, mill.deliver())
}

// Runs the line through bursts of faults, which often overlap.
fn run_bad_day(line: Line, seed: Int, condition: Condition) -> (Mill, State) {
  var mill = Mill(line, condition, seed)
  mill.run_until(10_000_000)
  while mill.now < last_fault_us {
    mill.suffer(Fault.all[mill.rng.below(Fault.all.size)])
    longest_wait_us = if mill.rng.chance(0.7) { 5_000_000 } else { 60_000_000 }
    mill.run_until(mill.now + mill.rng.between(300_000, longest_wait_us))
  }

  mill.run_until(run_us)
  (mill, mill.deliver())
}

// Gives a new server all that was sent.
fn Mill.deliver(self) -> State {
  var state = State()
  for (_, message) in @sent.sorted_by(sent => sent.0) {
    match message {
      // A late scanner's first reading is refused if its clock is behind the others.
      :reading(id, reading)
          if reading.time < min(state.track.start()?.time else 0, max_clock_lead_us) => {
        expect state.report(@setup, id, reading) fails :too_old
      }
      :reading(id, reading) => _ = state.report(@setup, id, reading)
      :turn_up(reel, time) => state.turn_up(@setup, reel, time)
    }
  }

  state
}

// A defect as it's listed, and the reel that it's listed on.
data Found { listed: queries.Listed, reel: queries.Summary }

fn all_defects(mill: Mill, state: State) -> List<Found> {
  var found = List<Found>()
  for number in 1..=state.reels.current() {
    reel = queries.summary(state, mill.setup, number)
    page = queries.defects_on(state, mill.setup, number, none)
    expect not page.has_more
    found.append(page.defects.map(listed => Found { listed, reel }))
  }

  found
}

fn Found.includes(self, flaw: TrueFlaw) -> Bool {
  (@listed.kinds & (u64(1) << flaw.kind)) != 0 and 0 <= Int(@listed.across_mm) - flaw.across_mm < 10
}

// This flaw, and any that are close enough for a scanner to take them for it.
fn Mill.cluster_of(self, flaw: TrueFlaw) -> List<TrueFlaw> {
  @flaws.filter(other => {
    other.across_mm == flaw.across_mm
      and (other.position_um - flaw.position_um).abs() <= 2 * @tolerance_um()
  })
}

// Whether a defect is where this flaw is. If it's certain, it has to be on the flaw's reel too.
fn Mill.is_at(self, defect: Found, flaw: TrueFlaw) -> Bool {
  Found { listed, reel } = defect
  into_reel_um = flaw.position_um - @cuts_um[reel.reel - 1]
  defect.includes(flaw)
    and (listed.position_um - into_reel_um).abs() <= @slack_um(into_reel_um)
    and (listed.status is not :certain or @reel_of(flaw) == reel.reel)
}

fn Mill.reel_of(self, flaw: TrueFlaw) -> Int {
  @cuts_um.count(cut_um => cut_um <= flaw.position_um)
}

fn Mill.is_near_a_cut(self, defect: Found) -> Bool {
  Found { listed, reel } = defect
  listed.position_um < @tolerance_um()
    or (reel.is_finished and reel.length_um - listed.position_um <= @tolerance_um())
}

fn expect_certain_answers_are_right(mill: Mill, state: State) {
  certain = all_defects(mill, state).filter(defect => defect.listed.status is :certain)
  for defect in certain { expect mill.flaws.any(flaw => mill.is_at(defect, flaw)) }

  // README.md says that a small slip in a reversal can list a flaw twice.
  listings = if mill.slip_limit_um > 0 { 2 } else { 1 }
  for flaw in mill.flaws {
    expect certain.count(defect => mill.is_at(defect, flaw))
      <= listings * mill.cluster_of(flaw).size
  }

  for reel in 1..state.reels.current() {
    summary = queries.summary(state, mill.setup, reel)
    true_length_um = mill.cuts_um[reel] - mill.cuts_um[reel - 1]
    if summary.status is :certain {
      expect (summary.length_um - true_length_um).abs() <= mill.slack_um(true_length_um)
    }

    expect_crew_reaches_certain_flaws(mill, state, summary)
  }
}

// The crew counts from the reel's outside, and then from each flaw that they could find on it.
fn expect_crew_reaches_certain_flaws(mill: Mill, state: State, reel: queries.Summary) {
  on_reel = mill.flaws.filter(flaw => mill.reel_of(flaw) == reel.reel)
  listing = unwinding.from_outside(state, mill.setup, reel.reel, none).defects
  mill.expect_reached(reel, on_reel, listing, from_um: mill.cuts_um[reel.reel], extra_um: 0)

  core_um = state.reels.reel(reel.reel).cut.position
  for Counted { defect: listed, .. } in listing {
    saved = state.defects.get((core_um + listed.position_um, listed.across_mm))
      else panic("a listed defect is saved")
    found = on_reel.first_where(flaw => {
      Found { listed, reel }.includes(flaw) and flaw.seen_at.has(saved.confirmed_at)
    }) else continue

    place = (listed.position_um, listed.across_mm)
    rest = unwinding.from_found(state, mill.setup, reel.reel, place, 0, none).defects
    mill.expect_reached(reel, on_reel, rest, found.position_um, extra_um: mill.tolerance_um())
  }
}

// The crew's counter is cleared at `from_um` on the sheet.
fn Mill.expect_reached(
  self,
  reel: queries.Summary,
  on_reel: [TrueFlaw],
  listing: [Counted],
  from_um: Int,
  extra_um: Int,
) {
  for Counted { distance_um, defect: listed } in listing {
    if listed.status is not :certain { continue }
    expect on_reel.filter(flaw => Found { listed, reel }.includes(flaw)).any(flaw => {
      counter_um = from_um - flaw.position_um
      (distance_um - counter_um).abs() <= @slack_um(counter_um) + extra_um
    })
  }
}

// The last few once found mistakes.
const seeds: List<Int> =
  List.filled_by(25, index => index) + [104, 127, 179, 309, 510, 514, 587, 767]

test "each flaw is listed once and with certainty, as long as some scanner reports on time" {
  set_time_limit(120s)
  fault: Fault? = each(none, some(Fault.one_goes_silent))
  (mill, state) = run(each(Line.all), seed: each(seeds), fault, each(Condition.all))
  expect_certain_answers_are_right(mill, state)

  defects = all_defects(mill, state)
  is_covered =
    mill.watchers.any(watcher => watcher.silent_until == 0 and watcher.delay_us < late_us)
  if not is_covered and fault is not none { return }

  expect defects.size <= mill.flaws.count(flaw => flaw.is_seen())
  for defect in defects {
    status = defect.listed.status
    expect if mill.is_near_a_cut(defect) {
      status is :unclear
    } else {
      status is :certain | :not_wound
    }

    expect mill.flaws.any(flaw => mill.is_at(defect, flaw))
  }

  // The last few meters may still be waiting for a scanner's next reading.
  for flaw in mill.flaws.filter(
    flaw => flaw.is_seen() and flaw.position_um < mill.wound_um + mill.length_um - 11_000_000
  ) {
    cluster = mill.cluster_of(flaw)
    listings = defects.count(
      defect => defect.includes(flaw) and cluster.any(other => mill.is_at(defect, other))
    )
    expect 1 <= listings <= cluster.size
  }
}

test "whatever goes wrong, what's called certain is right, and later reels are certain again" {
  set_time_limit(120s)
  fault = each(Fault.sheet_breaks, Fault.all_go_silent, Fault.wheel_stalls)
  (mill, state) = run(each(Line.all), seed: each(seeds), fault, each(Condition.all))
  expect_certain_answers_are_right(mill, state)

  for reel in 1..=state.reels.current() {
    summary = queries.summary(state, mill.setup, reel)
    if summary.started > run_us / 3 + 13_000_000 {
      // A bad guess can put a turn-up behind the one before it, which leaves that reel empty.
      is_misplaced = queries.summary(state, mill.setup, reel - 1).length_um == 0
      expect summary.status is :certain or (is_misplaced and summary.status is :unknown_start)
    }

    if fault is :sheet_breaks
        and summary.started < run_us / 3 - 500_000
        and summary.until > run_us / 3 {
      expect summary.status is :broke
    }
  }
}

// The leading wheel stalls for 156 mm, which with its size puts a flaw 228 mm out.
test "a slip that's too small to be marked puts a flaw out by at most one more tolerance" {
  (mill, state) = run(:fast, seed: 2032, Fault.wheel_stalls, :worn)
  expect_certain_answers_are_right(Mill { ..mill, slip_limit_um: mill.tolerance_um() }, state)

  // It's still a run that needs that limit.
  expect all_defects(mill, state).any(defect => {
    defect.listed.status is :certain and not mill.flaws.any(flaw => mill.is_at(defect, flaw))
  })
}

test "what's called certain is right, however faults pile up" {
  set_time_limit(120s)
  (mill, state) = run_bad_day(each(Line.all), seed: each(seeds), each(Condition.all))
  expect_certain_answers_are_right(mill, state)
}

test "what's called certain is right on the bad days that once found mistakes" {
  set_time_limit(120s)
  (line, seed) = each(
    (Line.fast, 72),
    (Line.fast, 442),
    (Line.lone, 137),
    (Line.fine, 290),
    (Line.defaults, 125),
    (Line.defaults, 371),
    (Line.defaults, 538),
    (Line.defaults, 678),
  )
  (mill, state) = run_bad_day(line, seed, :ideal)
  expect_certain_answers_are_right(mill, state)
}
