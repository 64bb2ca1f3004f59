// Correcting the time of the newest turn-up. Lengths are in millimeters, and times in milliseconds.
import ./answers { Answer, Figure, figures, unwound }
import ./helpers { Bench, two_scanners }
import ./queries
import ./setup { Setup }
import ./shift { Frame, Order, Shift, prompt_orders }
import ./statuses { Status }
import ./unwinding

const flaws_ms: List<Int> = [4_500, 7_000, 49_500, 97_000, 104_500, 114_500]

// It runs for 200 s, and reel 2 is said to have been turned up at 100 s.
pub fn mistimed_shift() -> Shift {
  var shift = Shift()
  shift.run(100_000, 20, 20)
  shift.turn_up()
  shift.run(100_000, 20, 20)
  shift.see(1, flaws_ms)
  shift
}

// The reel and all its flaws have one status.
pub fn reel_of(length_m: Int, flaws_m: [Int], status: Status = :certain) -> Answer {
  Answer { length: (1000 * length_m, status), flaws: flaws_m.map(m => (1000 * m, status)) }
}

// What's right for that shift if reel 2 really began at 110 s.
pub const at_110: List<Answer> = [
  reel_of(2_200, [100, 150, 1_000, 1_950, 2_100]),
  reel_of(1_800, [100]),
]

// A server that has had all of a shift's frames.
fn Shift.bench(self, order: Order) -> Bench { Bench { setup: @setup, state: @deliver(order) } }

fn Bench.answers(self) -> List<Answer> { [1, 2].map(reel => @answer(u32(reel))) }

test "a turn-up can be moved later" {
  var bench = mistimed_shift().bench(each(Order.all))
  bench.turn_up(2, 110_000)
  expect bench.answers() == at_110
  expect queries.summary(bench.state, bench.setup, 2).started == 110_000_000

  expect unwound(bench.state, bench.setup, 1)
    == [100, 250, 1_200, 2_050, 2_100].map(m => (1000 * m, Status.certain))
}

test "a turn-up can be moved earlier" {
  var bench = mistimed_shift().bench(each(Order.all))
  bench.turn_up(2, 95_000)
  expect bench.answers() == [reel_of(1_900, [100, 150, 1_000]), reel_of(2_100, [50, 200, 400])]
  expect unwinding.from_found(
    bench.state,
    bench.setup,
    1,
    (1_950_000_000, 500),
    0,
    none,
  ) fails :unknown_defect
}

test "a turn-up can be corrected more than once" {
  var bench = mistimed_shift().bench(each(Order.all))
  for ms in [110_000, 102_500] { bench.turn_up(2, ms) }
  expect bench.answers() == [reel_of(2_050, [100, 150, 1_000, 1_950]), reel_of(1_950, [50, 250])]
}

test "a correction moves a turn-up by 60 s at most, from the time that it has now" {
  var bench = mistimed_shift().bench(:first_leads)
  for time in [160_000_001, 39_999_999] {
    expect bench.state.turn_up(bench.setup, 2, time) fails :reel_taken
  }

  bench.turn_up(2, 160_000)
  expect bench.answers()
    == [reel_of(3_200, [100, 150, 1_000, 1_950, 2_100, 2_300]), reel_of(800, [])]

  expect bench.turn_up(2, 99_999) fails :reel_taken
  for ms in [220_000, 160_001, 100_001, 40_001] { bench.turn_up(2, ms) }
}

test "a frame that's sent again doesn't undo a correction" {
  var bench = mistimed_shift().bench(:first_leads)
  for ms in [102_500, 110_000, 110_000] { bench.turn_up(2, ms) }
  for ms in [100_000, 102_500] { expect bench.turn_up(2, ms) fails :reel_taken }
  expect bench.answers() == at_110

  bench.state.turn_up(bench.setup, 2, 100_000_001)
  expect bench.answers()[0] == reel_of(2_000, [100, 150, 1_000, 1_950])
}

test "a turn-up time that one reel was corrected from is free for the next" {
  var bench = mistimed_shift().bench(:first_leads)
  for (reel, ms) in [(2, 95_000), (3, 101_000), (3, 100_000)] { bench.turn_up(u32(reel), ms) }
  expect bench.answers()[1] == reel_of(100, [50])
}

test "only the newest reel can be corrected, and it stays after the one before" {
  var bench = mistimed_shift().bench(each(Order.all))
  bench.turn_up(3, 130_000)
  expect bench.turn_up(2, 110_000) fails :reel_taken
  expect bench.turn_up(3, 100_000) fails :out_of_order
  bench.turn_up(3, 120_000)
  expect bench.answers() == [reel_of(2_000, [100, 150, 1_000, 1_950]), reel_of(400, [100, 300])]
}

test "the newest reel is the one with the latest turn-up, even if the readings haven't got there" {
  var bench = Bench {}
  bench.run(0, each(0, 1_000, 2_000, 3_000))
  bench.turn_up(9, 1_000)
  bench.turn_up(4, 2_000)
  expect bench.turn_up(9, 1_500) fails :reel_taken
  expect bench.turn_up(4, each(999, 1_000)) fails :out_of_order
  bench.turn_up(4, 1_001)
}

test "a later turn-up has to come after the corrected time" {
  ms = each(500, 1_500, 2_500)
  var bench = Bench {}
  bench.run(0, 2_000)
  bench.turn_up(2, 1_000)
  bench.turn_up(2, ms)
  expect bench.turn_up(3, ms) fails :out_of_order
  bench.turn_up(3, ms + 1)
}

test "a turn-up can be moved past the readings, and waits for them" {
  var shift = mistimed_shift()
  reached = shift.frames.find_where(
    frame => frame is :reading(_, reading) and reading.time > 105_000_000
  ) else panic("the shift runs for longer")
  rest = shift.frames.split_off(reached)

  var bench = shift.bench(:first_leads)
  bench.turn_up(2, 110_000)
  expect queries.summary(bench.state, bench.setup, 2) fails :not_reached
  expect queries.summary(bench.state, bench.setup, none).reel == 1
  expect unwinding.from_outside(bench.state, bench.setup, 1, none) fails :still_winding

  shift.send(edit bench.state, rest)
  expect bench.answers() == at_110
}

test "a doubt goes to the reel that the corrected time puts it on" {
  var shift = Shift()
  shift.run(100_000, 20, 20)
  shift.turn_up()
  shift.run(6_000, 20, 20)
  for scanner in [1, 2] { shift.silence(scanner, 3_000) }
  shift.run(94_000, 20, 20)
  shift.see(1, flaws_ms)

  var bench = shift.bench(each(prompt_orders))
  bench.turn_up(2, 110_000)
  flaws = at_110[0].flaws[..4] + [(2_100_000, Status.unclear)]
  expect bench.answers() == [Answer { length: (2_200_000, :unclear), flaws }, at_110[1]]
}

test "a reel is unclear if the counts back up past its corrected start" {
  var shift = Shift()
  for (ms, speed) in [(60_000, 20), (1_000, -20), (39_000, 20)] { shift.run(ms, speed, speed) }
  shift.turn_up()
  shift.run(100_000, 20, 20)
  shift.see(1, flaws_ms)

  var bench = shift.bench(each(Order.all))
  bench.turn_up(2, 59_500)
  expect bench.answers()[1] == reel_of(2_770, [720, 870, 1_070], :unclear)
}

test "a reel is unclear if the counts backed up past its start in the time that it gains" {
  var shift = Shift()
  shift.run(1_000, 20, 20)
  shift.turn_up()
  shift.run(1_000, 20, 20)
  shift.run(3_000, -20, -20)
  shift.run(56_000, 20, 20)

  // With the short history, only the corrected time is still in it.
  shift.setup.history_steps = each(1, 500_000)
  var bench = shift.bench(each(Order.first_leads, Order.second_leads))
  expect bench.answers()[0] == reel_of(20, [])
  bench.turn_up(2, 61_000)
  expect bench.answers()[0] == reel_of(1_100, [], :unclear)
}

test "a turn-up can't be moved to before the oldest point that's remembered" {
  var bench = Bench { setup: Setup { ..two_scanners, history_steps: 10 } }
  bench.turn_up(1, 2_000)
  bench.run(0, 5_000)
  expect bench.turn_up(1, 3_999) fails :too_old
  bench.turn_up(1, 4_000)
  expect bench.answer(1) == reel_of(10, [])
}

// ## Against a server that was told the right time

// The same frames for two servers, but one is first told the wrong time for reel 2.
data Twins { corrected: Bench, right: Bench }

// The shift has reel 2's wrong turn-up. Its corrections arrive this many frames after that.
fn Shift.twins(self, order: Order, times_ms: [Int], delay: Int = 1_000_000) -> Twins {
  frames = @frames_in(order)
  wrong = frames.find_where(frame => frame is :turn_up(2, _)) else panic("reel 2 is turned up")
  later = min(wrong + 1 + delay, frames.size)
  corrections = times_ms.map(ms => Frame.turn_up(2, 1000 * ms))

  var twins = Twins { corrected: Bench { setup: @setup }, right: Bench { setup: @setup } }
  @send(edit twins.corrected.state, frames[..later] + corrections + frames[later..])
  @send(edit twins.right.state, frames[..wrong] + corrections.last_items(1) + frames[wrong + 1..])

  // Reel 2 has to be finished for UNWIND and FOUND.
  twins.corrected.turn_up(3, @now)
  twins.right.turn_up(3, @now)
  twins
}

fn Bench.all_figures(self) -> List<Figure> {
  var all = List<Figure>()
  for reel in u32(0)..=@state.reels.current() { all.append(figures(@state, @setup, reel)) }
  all
}

fn Twins.expect_none_milder(self) {
  (corrected, right) = (@corrected.all_figures(), @right.all_figures())
  expect corrected.map(figure => figure.um) == right.map(figure => figure.um)
  for index, figure in corrected { expect figure.status.code >= right[index].status.code }
}

fn Twins.expect_same(self) { expect @corrected.all_figures() == @right.all_figures() }

// Reel 2 is said to have begun at 5 s, and from 6 s to 8 s the counts back up past that.
fn overrun_shift(speed_2: Int) -> Shift {
  var shift = Shift()
  shift.run(5_000, 20, 20)
  shift.turn_up()
  shift.run(1_000, 20, 20)
  shift.run(2_000, -20, speed_2)
  shift.run(12_000, 20, 20)
  shift.see(1, [4_300, 4_400, 4_500, 4_600, 12_000])
  shift
}

test "a doubt that only the wrong start raised is lifted" {
  twins = overrun_shift(speed_2: -20).twins(each(Order.all), [11_000])
  expect twins.corrected.answers() == [reel_of(140, [96, 98, 100, 102]), reel_of(180, [30])]
}

test "a doubt that the wrong start raised stays if its step is in doubt for another reason" {
  twins = overrun_shift(speed_2: 0).twins(each(prompt_orders), [11_000])
  expect twins.right.answers()[0].length == (140_000, :slipped)
  expect twins.corrected.answers()[0].length == (140_000, :unclear)
  twins.expect_none_milder()
}

// If the step stayed in doubt, it would turn the first flaw's `unclear` into `unknown start`.
test "a turn-up can be corrected into the step that backed up past the wrong start" {
  var shift = Shift()
  shift.run(5_000, 20, 20)
  shift.turn_up()
  shift.run(100, -21, -21)
  shift.run(6_000, 20, 20)
  shift.see(1, [4_400])
  twins = shift.twins(each(Order.all), [5_099])
  expect twins.corrected.answers()[1].flaws == [(79, :unclear)]
  twins.expect_same()
}

test "backing up past the wrong start doesn't change how another scanner takes over" {
  var shift = Shift()
  shift.wheels[1].period_ms = 700
  shift.run(5_000, 20, 20)
  shift.turn_up()
  shift.run(100, -20, -20)
  shift.silence(1, 10_000)
  shift.run(6_000, 20, 20)
  twins = shift.twins(:first_leads, [7_000])
  expect twins.corrected.answers()[0] == reel_of(136, [])
  twins.expect_same()
}

test "a break in the step that backs up past the start loses as much, whichever is known first" {
  var shift = Shift()
  shift.run(5_000, 20, 20)
  shift.wheels[1].count += 500_000
  shift.run(100, -20, -20)
  shift.run(1_000, 20, 20)
  shift.turn_up()
  shift.run(6_000, 20, 20)
  shift.see(1, [4_200, 4_300])
  twins = shift.twins(:second_is_late, [5_040, 5_050].last_items(each(1, 2)))
  expect twins.right.answers()[0].flaws == [(94_000, :certain), (96_000, :broke)]
  twins.expect_same()
}

type Tenths = Int where 1 <= it <= 15   // of a second
type Speed = Int where -25 <= it <= 25  // in meters a second
type Thousandths = Int where 1 <= it <= 1_000

type Event =
  | runs(Tenths, Speed)
  | slips(Tenths, Speed, Speed)
  | breaks(is_first_jumping: Bool)
  | goes_silent(is_first: Bool, Tenths)
  | reports_every(is_first: Bool, Tenths)

type Events = List<Event> where it.size <= 6

fn Shift.undergo(edit self, event: Event) {
  match event {
    :runs(tenths, speed) => @run(100 * tenths, speed, speed)
    :slips(tenths, speed_1, speed_2) => @run(100 * tenths, speed_1, speed_2)
    :breaks(is_first_jumping) => @break_sheet(if is_first_jumping { 1 } else { 2 })
    :goes_silent(is_first, tenths) => @silence(if is_first { 1 } else { 2 }, 300 * tenths)
    :reports_every(is_first, tenths) =>
      @wheels[if is_first { 0 } else { 1 }].period_ms = 100 * tenths
  }
}

test "whatever the sheet does, corrections give what the right time would have, and none milder" (
  before: Events,
  after: Events,
  attempt: Thousandths?,
  right: Thousandths,
  order: Order,
  delay: u8,
) {
  var shift = Shift()
  shift.run(1_000, 20, 20)
  for event in before { shift.undergo(event) }
  shift.turn_up()
  var times_ms: List<Int> = [shift.now]
  for event in after { shift.undergo(event) }

  // Each correction is to that share of the time so far.
  for share in [attempt else right, right] { times_ms.push_unique(shift.now * share / 1_000) }
  if times_ms.size == 1 { return }
  shift.run(10_000, 20, 20)
  shift.see(
    1,
    List.filled_by(60, index => 300 * (index + 1)).filter(ms => shift.has_reported(1, ms)),
  )

  twins = shift.twins(order, times_ms[1..], delay)
  twins.expect_none_milder()
  if (before + after).all(event => event is :runs(_, _)) { twins.expect_same() }
}
