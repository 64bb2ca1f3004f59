// The flaws on the sheet. Each is kept once, by its place on the paper, whichever scanners saw it
// and however many times it passed them.
import server/store
import ./rows { DefectRow }
import ./scanners { Flaw }
import ./scrap { Extent }
import ./setup { Tolerance }
import ./units { Position, ScannerId, Time }

// Defects sort along the sheet, and then across it.
pub type Place = (Position, u16)

pub data Defect {
  position: Position,
  across_mm: u16,
  scanners: u64,  // a bit for each scanner that saw it
  kinds: u64,     // a bit for each kind that it was reported as

  // When a sighting last confirmed its position, which is the time that doubts are counted from.
  confirmed_at: Time,

  // When it was last seen at all, which says whether its paper was thrown away. A defect that was
  // first saved without this never has it, and stays on the reel that holds its position.
  latest_sighting: Time?,
}

pub fn Defect.place(self) -> Place { (@position, @across_mm) }

pub type Defects { rows: store.Table<Place, DefectRow, store.OnDisk> = store.Table() }

pub Defects is store.Tables

pub fn Defects.new() -> Defects { Defects {} }

pub spec fn Defects.at(self, place: Place) -> Defect? { @rows.row(place)?.defect() }

pub fn Defects.get(self, place: Place) -> Defect? { @rows.get(place)?.defect() }

pub spec fn Defects.has(self, place: Place) -> Bool { @at(place) is not none }

pub spec fn Defects.is_valid(self) -> Bool {
  every place: Place {
    if @at(place) is some(defect) { defect.place() == place }
  }
}

spec fn is_close(a: Position, b: Position, tolerance: Tolerance) -> Bool {
  -500 * tolerance.along_mm <= a - b <= 500 * tolerance.along_mm
}

pub spec fn are_near(a: Place, b: Place, tolerance: Tolerance) -> Bool {
  -1000 * tolerance.along_mm <= a.0 - b.0 <= 1000 * tolerance.along_mm
    and -tolerance.across_mm <= a.1 - b.1 <= tolerance.across_mm
}

// Whether there's a defect within the tolerance of this spot.
pub spec fn Defects.covers(self, spot: Place, tolerance: Tolerance) -> Bool {
  any place: Place { @has(place) and are_near(place, spot, tolerance) }
}

// Whether each earlier defect is still in its place, and each new one has no other near it.
pub spec fn Defects.extends(self, earlier: Defects, tolerance: Tolerance) -> Bool {
  (every place: Place {
    if earlier.has(place) { @has(place) }
  })
    and every place: Place, other: Place {
      if @has(place) and @has(other) and place != other and are_near(place, other, tolerance) {
        earlier.has(place) and earlier.has(other)
      }
    }
}

// Whether each defect that's been added since `earlier` is just where one of these flaws was seen.
spec fn Defects.adds_only(self, earlier: Defects, position: Position, flaws: [Flaw]) -> Bool {
  every place: Place {
    if @has(place) and not earlier.has(place) {
      any flaw in flaws { place == (position, flaw.across_mm) }
    }
  }
}

// Whether a defect's `confirmed_at` is as it was, or else is from this sighting, which was close.
spec fn is_dated_fairly(
  defect: Defect,
  earlier: Defects,
  time: Time,
  position: Position,
  tolerance: Tolerance,
) -> Bool {
  earlier.at(defect.place())?.confirmed_at == defect.confirmed_at
    or (defect.confirmed_at == time and is_close(defect.position, position, tolerance))
}

// Records the flaws that a scanner saw in the paper at `position`. A defect that was confirmed
// before `precise_since` keeps that time, since rounding may have used up the tolerance since then.
pub fn Defects.record(
  edit self,
  tolerance: Tolerance,
  scanner: ScannerId,
  time: Time,
  position: Position,
  flaws: [Flaw],
  precise_since: Time,
) {
  spec was_valid = (old self).is_valid()
  claim if was_valid { @is_valid() }
  claim if was_valid { @extends(old self, tolerance) }
  claim if was_valid { @adds_only(old self, position, flaws) }
  claim if was_valid {
    every flaw in flaws { @covers((position, flaw.across_mm), tolerance) }
  }

  claim every place: Place {
    if was_valid and @at(place) is some(defect) {
      is_dated_fairly(defect, old self, time, position, tolerance)
    }
  }

  if flaws.is_empty() { return }

  along = tolerance.along_um()
  var nearby =
    @rows.all().from(position - along).through(position + along).values().map(row => row.defect())
  for done, flaw in flaws {
    invariant if was_valid { @is_valid() }
    invariant if was_valid {
      every defect in nearby { @has(defect.place()) }
    }

    invariant every place: Place {
      if was_valid and @has(place) and position - along <= place.0 <= position + along {
        any defect in nearby { defect.place() == place }
      }
    }

    invariant every earlier in flaws[..done] {
      any defect in nearby {
        are_near(defect.place(), (position, earlier.across_mm), tolerance)
      }
    }

    invariant if was_valid { @extends(old self, tolerance) }
    invariant if was_valid { @adds_only(old self, position, flaws) }
    invariant every defect in nearby {
      if was_valid { is_dated_fairly(defect, old self, time, position, tolerance) }
    }

    invariant every place: Place {
      if was_valid and @at(place) is some(defect) {
        is_dated_fairly(defect, old self, time, position, tolerance)
      }
    }

    sighting = Defect {
      position,
      across_mm: flaw.across_mm,
      scanners: u64(1) << scanner,
      kinds: u64(1) << flaw.kind,
      confirmed_at: time,
      latest_sighting: time,
    }

    defect = nearby[merge(edit nearby, sighting, tolerance, precise_since)]
    @rows.put(defect.place(), DefectRow(defect))
  }
}

spec fn are_within(a: Defect, b: Defect, tolerance: Tolerance) -> Bool {
  are_near(a.place(), b.place(), tolerance)
}

// A later `confirmed_at` can make a defect certain, so only a sighting within half the tolerance
// counts.
spec fn is_merged(
  known: Defect,
  sighting: Defect,
  tolerance: Tolerance,
  precise_since: Time,
  merged: Defect,
) -> Bool {
  merged.scanners == (known.scanners | sighting.scanners)
    and merged.kinds == (known.kinds | sighting.kinds)
    and merged.confirmed_at
      == if is_close(known.position, sighting.position, tolerance)
          and known.confirmed_at >= precise_since {
            max(known.confirmed_at, sighting.confirmed_at)
          } else {
            known.confirmed_at
          }
}

// Adds a sighting to the nearest defect that it matches, or else as a new one. Returns its index.
fn merge(
  edit defects: List<Defect>,
  sighting: Defect,
  tolerance: Tolerance,
  precise_since: Time,
) -> Size {
  // No sighting is lost.
  claim result < defects.size and are_within(defects[result], sighting, tolerance)

  // A flaw that's known already isn't listed again.
  spec is_known = any known in old defects { are_within(known, sighting, tolerance) }
  claim defects.size == (old defects).size + if is_known { 0 } else { 1 }

  // A defect never moves, so every scanner's sighting of it has the same position.
  claim every index in 0..(old defects).size {
    defects[index].position == (old defects)[index].position
      and defects[index].across_mm == (old defects)[index].across_mm
  }

  claim every index in 0..(old defects).size {
    index == result or defects[index] == (old defects)[index]
  }

  claim match (old defects).get(result) {
    some(known) => is_merged(known, sighting, tolerance, precise_since, defects[result])
    none => defects[result] == sighting
  }

  claim (result < (old defects).size) == is_known

  index = nearest_match(defects, sighting, tolerance) else {
    defects.push(sighting)
    return defects.size - 1
  }

  edit defect = defects[index]
  defect.scanners |= sighting.scanners
  defect.kinds |= sighting.kinds
  defect.latest_sighting = defect.latest_sighting.map(time => max(time, sighting.confirmed_at))

  // A sighting only confirms the position if it leaves half the tolerance for its own error.
  if 2 * separation_um(defect, sighting).0 <= tolerance.along_um()
      and defect.confirmed_at >= precise_since {
    defect.confirmed_at = max(defect.confirmed_at, sighting.confirmed_at)
  }

  index
}

fn nearest_match(defects: [Defect], sighting: Defect, tolerance: Tolerance) -> Size? {
  claim match result {
    some(index) => index < defects.size and are_within(defects[index], sighting, tolerance)
    none => every defect in defects { not are_within(defect, sighting, tolerance) }
  }

  // Defects that match come before those that don't.
  index = try defects.find_min_by(defect => {
    (along, across) = separation_um(defect, sighting)
    (not is_match(defect, sighting, tolerance), along + across)
  })

  if is_match(defects[index], sighting, tolerance) { index } else { none }
}

fn is_match(a: Defect, b: Defect, tolerance: Tolerance) -> Bool {
  (along, across) = separation_um(a, b)
  along <= tolerance.along_um() and across <= tolerance.across_mm * 1000
}

fn separation_um(a: Defect, b: Defect) -> (i128, i128) {
  ((i128(a.position) - b.position).abs(), (i128(a.across_mm) - b.across_mm).abs() * 1000)
}

// Which end of a reel a list starts from.
pub type Order = from_core | from_outside

pub spec fn Order.precedes(self, a: Place, b: Place) -> Bool {
  if self is :from_core { a < b } else { a > b }
}

spec fn Defects.is_within(self, place: Place, extent: Extent, after: Place?, order: Order) -> Bool {
  @at(place) is some(defect)
    and extent.has(defect)
    and if after is some(last) { order.precedes(last, place) }
}

// Returns the extent's first `limit` defects that come after a place.
pub fn Defects.within(
  self,
  extent: Extent,
  after: Place?,
  limit: Size,
  order: Order = :from_core,
) -> List<Defect> {
  claim result.size <= limit
  claim if @is_valid() {
    every defect in result {
      @at(defect.place()) == defect and @is_within(defect.place(), extent, after, order)
    }
  }

  claim if @is_valid() {
    every later in 0..result.size, index in 0..later {
      order.precedes(result[index].place(), result[later].place())
    }
  }

  // A defect is only left out if it comes after a full list.
  claim every place: Place {
    if @is_valid() and @is_within(place, extent, after, order) {
      (any defect in result { defect.place() == place })
        or (result.size == limit
          and every defect in result { order.precedes(defect.place(), place) })
    }
  }

  var rows = @rows.all()
  if extent.from is some(position) { rows = rows.from(position) }
  if extent.end() is some(position) { rows = rows.before(position) }
  rows = match order {
    :from_core => rows.after(after)
    :from_outside => rows.before(after).reversed()
  }

  var found = List<Defect>()
  for row in take rows {
    invariant found.size <= limit
    invariant if @is_valid() {
      every defect in found {
        @at(defect.place()) == defect and @is_within(defect.place(), extent, after, order)
      }
    }

    invariant if @is_valid() {
      every later in 0..found.size, index in 0..later {
        order.precedes(found[index].place(), found[later].place())
      }
    }

    invariant every place: Place {
      if @is_valid() and _rest.rows_left().has(place) {
        every defect in found { order.precedes(defect.place(), place) }
      }
    }

    invariant every place: Place {
      if @is_valid() and @is_within(place, extent, after, order) {
        _rest.rows_left().has(place) or any defect in found { defect.place() == place }
      }
    }

    if found.size == limit { break }
    saved = row.value().defect()
    if extent.has(saved) { found.push(saved) }
  }

  found
}

// Wheels can get this many tolerances apart between two scanners before a slip is noticed: one for
// their sizes, and two as a drift swings from one of its limits to the other.
const unnoticed_slip = 3

const no_limit = 1 << 56

// Whether another defect may be the same flaw, as other scanners saw it.
pub spec fn Defects.has_twin(self, defect: Defect, tolerance: Tolerance) -> Bool {
  any place: Place {
    @at(place) is some(other) and are_twins(defect, other, tolerance)
  }
}

spec fn are_twins(a: Defect, b: Defect, tolerance: Tolerance) -> Bool {
  (a.scanners & b.scanners) == 0
    and -3000 * tolerance.along_mm <= a.position - b.position <= 3000 * tolerance.along_mm
    and -tolerance.across_mm <= a.across_mm - b.across_mm <= tolerance.across_mm
}

// Returns whether each of these defects has a twin.
pub fn Defects.find_twins(self, page: [Defect], tolerance: Tolerance) -> List<Bool> {
  claim result.size == page.size
  claim if @is_valid() {
    every index, defect in page { result[index] == @has_twin(defect, tolerance) }
  }

  reach = unnoticed_slip * tolerance.along_um()
  first = page.min_by(defect => defect.position) else return []
  last = page.max_by(defect => defect.position) else return []
  extent = Extent { from: first.position - reach, to: last.position + reach + 1 }
  around = @within(extent, after: none, limit: no_limit)

  page.map(defect => has_twin_among(around, defect, tolerance))
}

spec fn is_in_order(defects: [Defect]) -> Bool {
  every a in 0..defects.size, b in a..defects.size { defects[a].position <= defects[b].position }
}

fn has_twin_among(sorted: [Defect], defect: Defect, tolerance: Tolerance) -> Bool {
  claim if is_in_order(sorted) {
    result == any other in sorted { are_twins(defect, other, tolerance) }
  }

  reach = unnoticed_slip * tolerance.along_um()
  (lowest, highest) = (defect.position - reach, defect.position + reach)
  from = sorted.partition_point(other => other.position < lowest)
  until = sorted.partition_point(other => other.position <= highest)

  sorted[from..until].any(other => {
    (other.scanners & defect.scanners) == 0
      and (Int(other.across_mm) - defect.across_mm).abs() <= tolerance.across_mm
  })
}
