// What the operator says about the line. README.md explains each setting.
import json { Json }
import ./units { ScannerId }

pub type Speed = Int where 1 <= it <= 100_000
pub type CountLength = Int where 1 <= it <= 1_000_000_000
pub type CounterBits = Int where 1 <= it <= 32
pub type Silence = Int where 1 <= it <= 600_000
pub type StepCount = Int where 1 <= it <= 100_000_000
pub type ToleranceLength = Int where 1 <= it <= 100_000
pub type Distance = Int where 0 <= it <= 100_000_000

pub data Encoder is Json { nm_per_count: CountLength, counter_bits: CounterBits }

pub data ScannerSetup is Json { id: ScannerId, distance_mm: Distance, encoder: Encoder }

pub type ScannerSetups = List<ScannerSetup>
  where not it.is_empty() and has_distinct_ids(it), "must list one or more, each with its own id"

// Sightings that are this close, both along the sheet and across it, are of the same flaw.
pub data Tolerance is Json { along_mm: ToleranceLength = 200, across_mm: ToleranceLength = 20 }

pub data Setup is Json {
  top_speed_mm_per_s: Speed,
  scanners: ScannerSetups,
  tolerance: Tolerance = Tolerance {},
  max_silence_ms: Silence = 2_000,
  history_steps: StepCount = 500_000,
} where can_measure(scanners, tolerance), "no encoder's count may be longer than tolerance.along_mm"

// A position can be out by up to a count.
fn can_measure(scanners: [ScannerSetup], tolerance: Tolerance) -> Bool {
  scanners.all(scanner => scanner.encoder.nm_per_count <= 1_000_000 * tolerance.along_mm)
}

fn has_distinct_ids(scanners: [ScannerSetup]) -> Bool {
  Set.of(scanners.map(scanner => scanner.id)).size == scanners.size
}

pub fn Setup.scanner(self, id: Int) -> ScannerSetup? {
  @scanners.first_where(scanner => scanner.id == id)
}

// The longest time between two readings, in microseconds, over which the sheet can be measured.
pub fn Setup.max_silence(self) -> Int { @max_silence_ms * 1000 }

// How far ahead of the reel a sighting can be, and still match a defect.
pub fn Setup.span_um(self) -> Int {
  claim every scanner in @scanners { result >= 1000 * (scanner.distance_mm + @tolerance.along_mm) }
  claim any scanner in @scanners { result == 1000 * (scanner.distance_mm + @tolerance.along_mm) }

  furthest = @scanners.map(scanner => scanner.distance_um()).max() else panic("there's a scanner")
  furthest + @tolerance.along_um()
}

pub fn ScannerSetup.distance_um(self) -> Int { @distance_mm * 1000 }

pub fn Tolerance.along_um(self) -> Int { @along_mm * 1000 }

// How many counts the counter goes through before it rolls over.
pub fn Encoder.lap(self) -> Int { 1 << @counter_bits }
