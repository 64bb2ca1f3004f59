// What a scanner's count shows when it comes back from a silence.
import ./answers { Answer }
import ./setup { Encoder, Setup }
import ./shift { Order, Shift, prompt_orders }
import ./state { State }
import ./statuses { Status }

// Scanner 2 goes silent at 10 s, and wheel 1 counts this speed for the next 3 s.
pub fn slip_in_silence(silent_ms: Int, speed: Int, turn_up_ms: Int) -> Shift {
  var shift = Shift()
  shift.run(10_000, 20, 20)
  shift.silence(2, silent_ms)
  shift.run(3_000, speed, 20)
  shift.run(turn_up_ms - shift.now, 20, 20)
  shift.finish()
  shift.see(1, [4_500, 49_500])
  shift
}

const good_reel = Answer {
  length: (2_000_000, :certain),
  flaws: [(100_000, :certain), (1_000_000, :certain)],
}

test "a slip while the other scanner is briefly silent is marked" {
  expect slip_in_silence(3_000, 15, 100_000).answers(each(prompt_orders))[0]
    == Answer { length: (1_985_000, :slipped), flaws: [(100_000, :certain), (985_000, :slipped)] }
}

test "a brief silence with no slip casts no doubt" {
  expect slip_in_silence(3_000, 20, 100_000).answers(each(prompt_orders))[0] == good_reel
}

test "an impossible count after a brief silence is a restart" {
  var shift = Shift()
  shift.run(10_000, 20, 20)
  shift.silence(2, 3_000)
  shift.wheels[1].count = -60_000  // so that it comes back with 0
  shift.run(90_000, 20, 20)
  shift.finish()
  shift.see(1, [4_500, 49_500])
  expect shift.answers(each(prompt_orders))[0] == good_reel
}

test "a count that doesn't fit is a slip after a silence of 60 s, and a restart after more" {
  (silent_ms, status) = each((60_000, Status.slipped), (60_100, Status.certain))
  expect slip_in_silence(silent_ms, 15, 300_000).answers(each(prompt_orders))[0]
    == Answer { length: (5_985_000, status), flaws: [(100_000, :certain), (985_000, status)] }
}

type BriefSilence = Int where 21 <= it <= 600  // in tenths of a second
type Speed = Int where -16 <= it <= 16         // in meters a second
type History = Int where 1 <= it <= 700        // in steps

// In meters a second. Over 2 s, it's more than wheels may differ by in the longest silence.
type Slip = Int where 3 <= it.abs() <= 14

test "a reel is slipped just when a wheel slipped, whoever is silent for up to 60 s" (
  silence: BriefSilence,
  speed: Speed,
  slip: Slip?,
  is_first_silent: Bool,
  is_first_slipping: Bool,
  has_small_counters: Bool,
  history: History?,
) {
  var shift = Shift()
  if history is some(steps) { shift.setup.history_steps = steps }
  if has_small_counters { shift.use_16_bits() }

  shift.run(50_000, 20, 20)
  shift.silence(if is_first_silent { 1 } else { 2 }, 100 * silence)
  wrong = speed + (slip else 0)
  if is_first_slipping { shift.run(2_000, wrong, speed) } else { shift.run(2_000, speed, wrong) }
  shift.run(100 * silence - 2_000, speed, speed)
  shift.finish()

  // A stop or a reversal is unclear in a silence that outlasts the history.
  status = shift.answers(each(Order.first_leads, Order.second_leads))[0].length.1
  expect (status is :slipped) == (slip is not none)
  if slip is none and (speed > 0 or history is none) { expect status is :certain }
}

test "a wheel that stalls through a long reversal is shown up by the scanner that comes back" {
  var shift = Shift()
  shift.run(50_000, 20, 20)
  shift.silence(2, 15_000)
  shift.run(15_000, 0, -10)
  shift.finish()
  expect shift.answers(each(prompt_orders))[0].length == (1_000_000, :slipped)
}

test "a slip in a brief silence is marked, however little history is kept" {
  var shift = slip_in_silence(60_000, 15, 300_000)
  shift.setup.history_steps = 1
  expect shift.answers(:first_leads)[0].flaws == [(100_000, :certain), (985_000, :slipped)]
}

test "a break in a brief silence isn't taken for a slip all through it" {
  var shift = Shift()
  shift.run(40_000, 20, 20)
  shift.silence(1, 20_000)
  shift.run(10_000, 20, 20)
  shift.break_sheet()
  shift.run(10_000, 0, 0)
  shift.finish()
  shift.see(1, [39_500])
  expect shift.answers(each(prompt_orders))[0]
    == Answer { length: (1_000_000, :broke), flaws: [(800_000, :certain)] }
}

// ## A scanner whose encoder is changed while it's away

const worn = Encoder { nm_per_count: 1_000_001, counter_bits: 32 }

// The server has this encoder for the scanner, from its first reading after `ms`.
fn Shift.deliver_changed(self, order: Order, scanner: Int, ms: Int, encoder: Encoder) -> State {
  var changed = copy self, scanners = copy @setup.scanners, state = State()
  scanners[scanner - 1].encoder = encoder
  changed.setup = Setup { ..@setup, scanners }

  frames = @frames_in(order)
  first = frames.find_where(frame => {
    frame is :reading(id, reading) and id == scanner and reading.time > 1000 * ms
  }) else panic("the scanner comes back")

  @send(edit state, frames[..first])
  changed.send(edit state, frames[first..])
  state
}

test "changing a scanner's length per count doesn't hide a stall while it was away" {
  (speed, mm, status) = each((0, 1_800_000, Status.unclear), (20, 2_000_000, Status.certain))
  var shift = Shift()
  shift.run(30_000, 20, 20)
  shift.silence(2, 30_000)
  shift.run(10_000, 20, 20)
  shift.run(10_000, speed, 20)
  shift.run(50_000, 20, 20)
  shift.finish()
  shift.see(1, [80_000])
  shift.see(2, [78_000])

  state = shift.deliver_changed(each(prompt_orders), 2, 55_000, worn)
  expect Answer(state, shift.setup, 1)
    == Answer { length: (mm, status), flaws: [(mm - 390_000, status)] }
}

test "changing an encoder doesn't hide a stall in a gap that's too short to be a silence" {
  var shift = Shift()
  shift.run(30_000, 20, 20)
  shift.silence(2, 2_000)
  shift.run(2_000, 0, 20)
  shift.run(10_000, 20, 20)
  shift.finish()
  state = shift.deliver_changed(each(prompt_orders), 2, 30_000, worn)
  expect Answer(state, shift.setup, 1).length == (800_000, :unclear)
}

test "changing an encoder while the line stands casts no doubt, if the scanner is never silent" {
  var shift = Shift()
  shift.run_until([(30_000, 20), (40_000, 0), (50_000, 20)])
  shift.finish()
  state = shift.deliver_changed(each(prompt_orders), 2, 35_000, worn)
  expect Answer(state, shift.setup, 1).length == (800_000, :certain)
}

type Tenths = Int where 1 <= it <= 300                   // of a second
type Stages = List<(Tenths, Speed?)> where it.size <= 4  // With no speed, the wheel stands.

test "a scanner whose encoder was changed casts just the doubt of one that restarted" (
  stages: Stages,
  is_first_away: Bool,
  is_narrowed: Bool,
  history: History?,
) {
  away = if is_first_away { 1 } else { 2 }
  var shift = Shift()
  if history is some(steps) { shift.setup.history_steps = steps }
  shift.run(20_000, 20, 20)
  shift.silence(away, 2_100 + 100 * stages.sum(stage => stage.0))
  for (tenths, speed) in stages { shift.run(100 * tenths, speed else 0, speed else 0) }

  var shifts = [copy shift, shift]
  shifts[0].wheels[away - 1].count += 1_000_000_000
  for edit version in shifts {
    version.run(5_000, 20, 20)
    version.finish()
    version.see(3 - away, [500, 15_000, 19_000])
  }

  order = each(Order.first_leads, Order.second_leads)
  encoder = if is_narrowed { Encoder { nm_per_count: 1_000_000, counter_bits: 31 } } else { worn }
  changed = shifts[1].deliver_changed(order, away, 20_000, encoder)
  (answer, restarted) = (Answer(changed, shifts[1].setup, 1), shifts[0].answers(order)[0])
  expect (answer.length.1, answer.flaws) == (restarted.length.1, restarted.flaws)
}
