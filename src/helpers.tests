// A line with two scanners, for tests that call a State directly. Times are in milliseconds, and
// lengths in millimeters.
import ./answers { Answer }
import ./scanners { Flaw, Reading, Verdict }
import ./setup { Encoder, ScannerSetup, Setup }
import ./state { State }

pub const near = 1  // 10 m from the reel, with a 16-bit counter
pub const far = 2   // 50 m from the reel, with a 32-bit counter

pub const two_scanners = Setup {
  top_speed_mm_per_s: 30_000,
  scanners: [
    ScannerSetup {
      id: near,
      distance_mm: 10_000,
      encoder: Encoder { nm_per_count: 1_000_000, counter_bits: 16 },
    },
    ScannerSetup {
      id: far,
      distance_mm: 50_000,
      encoder: Encoder { nm_per_count: 500_000, counter_bits: 32 },
    },
  ],
}

pub data Bench {
  setup: Setup = two_scanners,
  state: State = State(),
  flaws: List<(Int, u16)> = [],  // how far along the sheet each is, and how far across
}

// Reports that a scanner's wheel has measured `mm` in all. The two counters start far apart.
pub fn Bench.read(edit self, scanner: Int, ms: Int, mm: Int, flaws_across: [u16] = []) -> Verdict {
  count = if scanner == near { u32(u16.wrap(60_000 + mm)) } else { u32.wrap(2 * mm - 9_000) }
  flaws = flaws_across.map(across_mm => Flaw { across_mm, kind: 0 })
  @state.report(@setup, scanner, Reading { time: ms * 1000, count, flaws })
}

// Reports as `read` does, along with any of the bench's flaws that are under the scanner.
pub fn Bench.scan(edit self, scanner: Int, ms: Int, mm: Int) {
  under = mm + if scanner == near { 10_000 } else { 50_000 }
  _ = @read(scanner, ms, mm, @flaws.filter(flaw => flaw.0 == under).map(flaw => flaw.1))
}

pub fn Bench.read_both(edit self, ms: Int, mm: Int) {
  for scanner in [near, far] { @scan(scanner, ms, mm) }
}

// Runs the line at 10 m/s from zero, with both scanners reporting every 100 ms of this span.
pub fn Bench.run(edit self, from_ms: Int, to_ms: Int) {
  for ms in from_ms..=to_ms by 100 { @read_both(ms, 10 * ms) }
}

pub fn Bench.turn_up(edit self, reel: u32, ms: Int) { @state.turn_up(@setup, reel, ms * 1000) }

pub fn Bench.answer(self, reel: u32) -> Answer { Answer(@state, @setup, reel) }
