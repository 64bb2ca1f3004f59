// The lines that the made-up mill runs.
import ./setup { Encoder, ScannerSetup, Setup, Tolerance }

// Each acceleration is near the most that README.md allows for its setup.
pub table Line | acceleration_mm_per_s2: Int {
  fast         | 2_000
  defaults     | 300  // It gives only the settings that it has to.
  lone         | 300  // It has one scanner.
  fine         | 1_000  // Its tolerance is tight, two scanners are side by side, and one is at the reel.
}

pub fn Line.setup(self) -> Setup {
  match self {
    :fast => Setup {
      top_speed_mm_per_s: 20_000,
      max_silence_ms: 800,
      scanners: [
        scanner(0, 4_000, 700_001, 14),
        scanner(1, 25_000, 123_457, 20),
        scanner(2, 60_000, 1_000_000, 32),
      ],
    }
    :defaults => Setup {
      top_speed_mm_per_s: 8_000,
      scanners: [scanner(1, 10_000, 1_000_000, 16), scanner(2, 50_000, 500_000, 32)],
    }
    :lone => Setup { top_speed_mm_per_s: 8_000, scanners: [scanner(63, 15_000, 2_500_000, 16)] }
    :fine => Setup {
      top_speed_mm_per_s: 10_000,
      max_silence_ms: 500,
      tolerance: Tolerance { along_mm: 50, across_mm: 10 },
      scanners: [
        scanner(3, 30_000, 10_000, 24),
        scanner(40, 12_000, 999_999, 13),
        scanner(7, 12_000, 31_416, 32),
        scanner(21, 0, 250_000, 16),
      ],
    }
  }
}

fn scanner(id: Int, distance_mm: Int, nm_per_count: Int, counter_bits: Int) -> ScannerSetup {
  ScannerSetup { id, distance_mm, encoder: Encoder { nm_per_count, counter_bits } }
}
