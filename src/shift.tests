// A shift on a line with two scanners, told as what each wheel does. Its frames can then be given
// to a server in several orders. Times are in milliseconds, and lengths in millimeters.
import ./answers { Answer }
import ./scanners { Flaw, Reading }
import ./setup { Encoder, ScannerSetup, Setup }
import ./state { State }

const encoder = Encoder { nm_per_count: 1_000_000, counter_bits: 32 }

const default_setup = Setup {
  top_speed_mm_per_s: 30_000,
  scanners: [
    ScannerSetup { id: 1, distance_mm: 10_000, encoder },
    ScannerSetup { id: 2, distance_mm: 50_000, encoder },
  ],
}

pub type Frame = reading(Int, Reading) | turn_up(u32, Int)

pub data Wheel { count: Int = 1_000_000, period_ms: Int = 100, silent_until: Int = 0 }

pub data Shift {
  setup: Setup = default_setup,
  now: Int = 0,
  reel: u32 = 0,
  wheels: List<Wheel> = [Wheel {}, Wheel {}],
  frames: List<Frame> = [],
}

// Reel 1 is turned up at once.
pub fn Shift.new() -> Shift {
  var shift = Shift {}
  shift.turn_up()
  shift.report()
  shift
}

pub fn Shift.use_16_bits(edit self) {
  small = Encoder { ..encoder, counter_bits: 16 }
  @setup.scanners = @setup.scanners.map(scanner => ScannerSetup { ..scanner, encoder: small })
}

pub fn Shift.turn_up(edit self) { @turn_up_at(1000 * @now) }

// This time is in microseconds.
pub fn Shift.turn_up_at(edit self, time: Int) {
  @reel += 1
  @frames.push(:turn_up(@reel, time))
}

fn Shift.report(edit self) {
  for index in 0..@wheels.size {
    edit wheel = @wheels[index]
    if @now < wheel.silent_until { continue }
    wheel.silent_until = @now + wheel.period_ms

    reading = Reading { time: 1000 * @now, count: u32.wrap(wheel.count) }
    @frames.push(:reading(index + 1, reading))
  }
}

// Runs wheels 1 and 2 at these speeds, in meters a second.
pub fn Shift.run(edit self, ms: Int, speed_1: Int, speed_2: Int) {
  for _ in 0..ms / 100 {
    @now += 100
    @wheels[0].count += 100 * speed_1
    @wheels[1].count += 100 * speed_2
    @report()
  }
}

// Runs both wheels at each speed in turn, until the time that goes with it.
pub fn Shift.run_until(edit self, stages: [(Int, Int)]) {
  for (until_ms, speed) in stages { @run(until_ms - @now, speed, speed) }
}

// Adds a flaw to each of the readings that the scanner has sent at these times.
pub fn Shift.see(edit self, scanner: Int, times_ms: [Int], across_mm: u16 = 500) {
  for ms in times_ms {
    index = @find_reading(scanner, ms) else panic("the scanner reported then")
    :reading(_, reading) = @frames[index] else panic("it's a reading")
    flaws = reading.flaws + [Flaw { across_mm, kind: 0 }]
    @frames[index] = :reading(scanner, Reading { ..reading, flaws })
  }
}

pub fn Shift.has_reported(self, scanner: Int, ms: Int) -> Bool {
  @find_reading(scanner, ms) is not none
}

fn Shift.find_reading(self, scanner: Int, ms: Int) -> Size? {
  @frames.find_last_where(frame => {
    frame is :reading(id, reading) and id == scanner and reading.time == 1000 * ms
  })
}

// For 100 ms, one count stands and the other jumps.
pub fn Shift.break_sheet(edit self, jumper: Int = 2) {
  @wheels[jumper - 1].count += 500_000
  @run(100, 0, 0)
}

// The scanner's next reading comes this long after the one that it has just sent.
pub fn Shift.silence(edit self, scanner: Int, ms: Int) {
  @wheels[scanner - 1].silent_until = @now + ms
}

// Starts the next reel, and runs it for long enough that no scanner is waited for.
pub fn Shift.finish(edit self) {
  @turn_up()
  @run(6_000, 20, 20)
}

// Whoever is late sends nothing after the first moment, until all the other frames have arrived.
pub type Order = first_leads | second_leads | first_is_late | second_is_late | winder_is_late

pub const prompt_orders: List<Order> = [:first_leads, :second_leads, :winder_is_late]

pub fn Shift.frames_in(self, order: Order) -> List<Frame> {
  @frames.sorted_by(frame => {
    (sender, time) = match frame {
      :reading(id, reading) => (id, Int(reading.time))
      :turn_up(_, time) => (0, time)
    }

    is_late = (order, sender) is (:winder_is_late, 0) | (:first_is_late, 1) | (:second_is_late, 2)
    (is_late and time > 0, time, if order is :second_leads { -sender } else { sender })
  })
}

pub fn Shift.send(self, edit state: State, frames: [Frame]) {
  for frame in frames {
    match frame {
      :reading(id, reading) => {
        count = u32(Int(reading.count) % @setup.scanners[id - 1].encoder.lap())
        _ = state.report(@setup, id, Reading { ..reading, count })
      }
      :turn_up(reel, time) => state.turn_up(@setup, reel, time)
    }
  }
}

// A new server's state, once it has all the frames.
pub fn Shift.deliver(self, order: Order) -> State {
  var state = State()
  @send(edit state, @frames_in(order))
  state
}

// What that server says of reel 1, reel 2 and so on.
pub fn Shift.answers(self, order: Order) -> List<Answer> {
  state = @deliver(order)
  List.filled_by(Int(@reel), index => Answer(state, @setup, u32(index + 1)))
}
