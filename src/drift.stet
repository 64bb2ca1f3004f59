// Checks each scanner's wheel against the track. A wheel that slips, or stops because the sheet has
// broken, gives counts that look fine by themselves.
import server/store
import ./setup { Setup }
import ./units { ScannerId }

// How far each wheel has got ahead of the track, in micrometers, beyond what's allowed for its
// size.
pub type Drifts { by_scanner: store.Table<ScannerId, Int> = store.Table() }

pub Drifts is store.Tables

pub fn Drifts.new() -> Drifts { Drifts {} }

spec fn Drifts.lead(self, scanner: ScannerId) -> Int { @by_scanner.row(scanner) else 0 }

pub fn Drifts.lead_um(self, scanner: ScannerId) -> Int { @by_scanner.get(scanner) else 0 }

// Compares what a wheel measured in one step with the track's travel in the same time. Returns
// false once the differences add up to more than the tolerance, and then starts again.
pub fn Drifts.agrees(
  edit self,
  setup: Setup,
  scanner: ScannerId,
  wheel_um: Int,
  track_um: Int,
) -> Bool {
  spec lead = (old self).lead(scanner) + wheel_um - track_um
  spec excess = max(max(lead, -lead) - allowance(setup, track_um.abs()), 0)
  claim result == (excess <= 1000 * setup.tolerance.along_mm)

  // The excess is carried over, so a slip is noticed however slowly it builds up.
  claim @lead(scanner) == if not result { 0 } else if lead < 0 { -excess } else { excess }
  claim every other: ScannerId { other == scanner or @lead(other) == (old self).lead(other) }

  total = @lead_um(scanner) + wheel_um - track_um
  drift = total.sign() * max(total.abs() - allowance(setup, track_um.abs()), 0)
  is_within = drift.abs() <= setup.tolerance.along_um()
  @by_scanner.put(scanner, if is_within { drift } else { 0 })
  is_within
}

// Wheels may differ by the tolerance over the length of the line, since flaws then still match, but
// never by more than 1%.
spec fn is_allowed(setup: Setup, travel_um: Int, difference_um: Int) -> Bool {
  difference_um * setup.span_um() <= travel_um * 1000 * setup.tolerance.along_mm
    and difference_um * 100 <= travel_um
}

fn allowance(setup: Setup, travel_um: Int) -> Int {
  require travel_um >= 0
  claim is_allowed(setup, travel_um, result) and not is_allowed(setup, travel_um, result + 1)

  along = setup.tolerance.along_um()
  Int(i128(travel_um) * along / max(setup.span_um(), 100 * along))
}
