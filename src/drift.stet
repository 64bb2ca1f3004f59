// Checks each scanner's wheel against the track. A wheel that slips, or stops because the sheet has
// broken, gives counts that look fine by themselves.
import server/store
import ./setup { Setup }
import ./units { ScannerId }

// How far each wheel has got ahead of the track, in micrometers, beyond what's allowed for its
// size.
pub type Drifts { by_scanner: store.Table<ScannerId, Int> = store.Table() }

pub Drifts is store.Tables

pub fn Drifts.new() -> Drifts { Drifts {} }

// Compares what a wheel measured in one step with the track's travel in the same time. Returns
// false once the differences add up to more than the tolerance, and then starts again.
pub fn Drifts.agrees(
  edit self,
  setup: Setup,
  scanner: ScannerId,
  wheel_um: Int,
  track_um: Int,
) -> Bool {
  total = (@by_scanner.get(scanner) else 0) + wheel_um - track_um
  drift = total.sign() * max(total.abs() - allowance(setup, track_um.abs()), 0)
  is_within = drift.abs() <= setup.tolerance.along_um()
  @by_scanner.put(scanner, if is_within { drift } else { 0 })
  is_within
}

// Wheels may differ by the tolerance over the length of the line, since flaws then still match, but
// never by more than 1%.
fn allowance(setup: Setup, travel_um: Int) -> Int {
  along = setup.tolerance.along_um()
  Int(i128(travel_um) * along / max(setup.span_um(), 100 * along))
}
