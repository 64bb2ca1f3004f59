// The flaws on the sheet. Each is kept once, by its place on the paper, whichever scanners saw it
// and however many times it passed them.
import server/store
import ./scanners { Flaw }
import ./setup { Tolerance }
import ./units { Position, ScannerId, Time }

// Defects sort along the sheet, and then across it.
pub type Place = (Position, u16)

pub data Defect {
  position: Position,
  across_mm: u16,
  scanners: u64,    // a bit for each scanner that saw it
  kinds: u64,       // a bit for each kind that it was reported as
  last_seen: Time,  // at this position, or very near it
}

pub fn Defect.place(self) -> Place { (@position, @across_mm) }

pub type Defects { rows: store.Table<Place, Defect, store.OnDisk> = store.Table() }

pub Defects is store.Tables

pub fn Defects.new() -> Defects { Defects {} }

// Records the flaws that a scanner saw in the paper at `position`.
pub fn Defects.record(
  edit self,
  tolerance: Tolerance,
  scanner: ScannerId,
  time: Time,
  position: Position,
  flaws: [Flaw],
) {
  if flaws.is_empty() { return }

  along = tolerance.along_um()
  var nearby = @rows.all().from(position - along).through(position + along).values()
  for flaw in flaws {
    sighting = Defect {
      position,
      across_mm: flaw.across_mm,
      scanners: u64(1) << scanner,
      kinds: u64(1) << flaw.kind,
      last_seen: time,
    }

    defect = nearby[merge(edit nearby, sighting, tolerance)]
    @rows.put(defect.place(), defect)
  }
}

spec fn are_within(a: Defect, b: Defect, tolerance: Tolerance) -> Bool {
  -1000 * tolerance.along_mm <= a.position - b.position <= 1000 * tolerance.along_mm
    and -tolerance.across_mm <= a.across_mm - b.across_mm <= tolerance.across_mm
}

// Adds a sighting to the nearest defect that it matches, or else as a new one. Returns its index.
fn merge(edit defects: List<Defect>, sighting: Defect, tolerance: Tolerance) -> Size {
  // No sighting is lost.
  claim result < defects.size and are_within(defects[result], sighting, tolerance)

  // A flaw that's known already isn't listed again.
  spec is_known = any known in old defects { are_within(known, sighting, tolerance) }
  claim defects.size == (old defects).size + if is_known { 0 } else { 1 }

  // A defect never moves, so every scanner's sighting of it has the same position.
  claim every index in 0..(old defects).size {
    defects[index].position == (old defects)[index].position
      and defects[index].across_mm == (old defects)[index].across_mm
  }

  index = nearest_match(defects, sighting, tolerance) else {
    defects.push(sighting)
    return defects.size - 1
  }

  edit defect = defects[index]
  defect.scanners |= sighting.scanners
  defect.kinds |= sighting.kinds

  // A sighting only vouches for the position if it leaves half the tolerance for its own error.
  if 2 * separation_um(defect, sighting).0 <= tolerance.along_um() {
    defect.last_seen = max(defect.last_seen, sighting.last_seen)
  }

  index
}

fn nearest_match(defects: [Defect], sighting: Defect, tolerance: Tolerance) -> Size? {
  claim match result {
    some(index) => index < defects.size and are_within(defects[index], sighting, tolerance)
    none => every defect in defects { not are_within(defect, sighting, tolerance) }
  }

  // Defects that match come before those that don't.
  index = try defects.find_min_by(defect => {
    (along, across) = separation_um(defect, sighting)
    (not is_match(defect, sighting, tolerance), along + across)
  })

  if is_match(defects[index], sighting, tolerance) { index } else { none }
}

fn is_match(a: Defect, b: Defect, tolerance: Tolerance) -> Bool {
  (along, across) = separation_um(a, b)
  along <= tolerance.along_um() and across <= tolerance.across_mm * 1000
}

fn separation_um(a: Defect, b: Defect) -> (i128, i128) {
  ((i128(a.position) - b.position).abs(), (i128(a.across_mm) - b.across_mm).abs() * 1000)
}

// Returns the first `limit` defects in `from..until` that come after a place. None means no bound.
pub fn Defects.between(
  self,
  from: Position?,
  until: Position?,
  after: Place?,
  limit: Int,
) -> List<Defect> {
  var rows = @rows.all()
  if from is some(position) { rows = rows.from(position) }
  if until is some(position) { rows = rows.before(position) }
  if after is some(place) { rows = rows.after(place) }
  rows.limit(limit).values()
}
