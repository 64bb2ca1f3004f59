// Lists a finished reel's defects as the crew meets them, from the outside in.
import ./defects { Defect, Place }
import ./doubts { Status, worse }
import ./queries { Listed, page_size }
import ./reels { Cut, Reel, ReelNumber }
import ./refusal { Refusal }
import ./scrap
import ./setup { Setup, Tolerance }
import ./state { State }
import ./units { Position, Time }

// What the crew's counter will show at a defect. The defect's status is about that distance.
pub data Counted { distance_um: Int, defect: Listed }

pub data Page { defects: List<Counted>, has_more: Bool }

// What distances are measured from.
data Origin {
  time: Time,      // when the track measured it
  core_um: Int,    // what the crew's counter would show at the core
  status: Status,  // which no distance from it is better than
  found: Found? = none,
}

// The found defect is on the reel, and so is the paper before `surely_wound_to`.
data Found { defect: Defect, surely_wound_to: Position }

// `after` is the position and the distance across of the last defect on the page before.
pub fn from_outside(state: State, setup: Setup, number: ReelNumber, after: Place?) -> Page
    fails Refusal {
  (reel, end) = finished_reel(state, number)
  summary = queries.summary(state, setup, number)

  // Nobody measured a torn end.
  status: Status = if summary.status is :broke { :broke } else { :certain }
  page(
    state,
    setup,
    reel,
    end,
    Origin { time: end.time, core_um: summary.length_um, status },
    after,
  )
}

// The crew has found the defect at `place`, with their counter at `counter_mm`.
pub fn from_found(
  state: State,
  setup: Setup,
  number: ReelNumber,
  place: Place,
  counter_mm: u32,
  after: Place?,
) -> Page fails Refusal {
  (reel, end) = finished_reel(state, number)
  found = state.defects.get((reel.cut.position + place.0, place.1)) else fail Refusal.unknown_defect
  if not scrap.extent_of(state, reel).has(found) { fail Refusal.unknown_defect }

  var status = Status.certain
  if state.defects.find_twins([found], setup.tolerance)[0] { status = :slipped }
  if state.doubts.may_have_stalled_at(found.last_seen, setup.tolerance) { status = :unclear }

  // On a broken reel, all the paper that may not have been wound is `broke` already.
  is_broken = state.doubts.first_break(reel) is not none
  overstated_um = if is_broken { 0 } else { state.doubts.overstated_um(found.last_seen, end.time) }
  origin = Origin {
    time: found.last_seen,
    core_um: 1000 * Int(counter_mm) + place.0,
    status,
    found: Found { defect: found, surely_wound_to: end.position - overstated_um },
  }

  page(state, setup, reel, end, origin, min(after else place, place))
}

// Returns a reel, and the cut at its outside.
fn finished_reel(state: State, number: ReelNumber) -> (Reel, Cut) fails Refusal {
  reel = state.reels.reel(number)
  if reel.next is some(end) { return (reel, end) }
  if state.track.end() is none { fail Refusal.not_reached }
  fail Refusal.still_winding
}

fn page(state: State, setup: Setup, reel: Reel, end: Cut, origin: Origin, after: Place?) -> Page
    fails Refusal {
  var defects = state.defects.within(
    scrap.extent_of(state, reel),
    after: after.map(((position_um, across_mm)) => (reel.cut.position + position_um, across_mm)),
    limit: page_size + 1,
    order: :from_outside,
  )
  has_more = defects.size > page_size
  defects.truncate(page_size)

  Page { defects: count(state, setup, reel, end, origin, defects), has_more }
}

fn count(
  state: State,
  setup: Setup,
  reel: Reel,
  end: Cut,
  origin: Origin,
  defects: [Defect],
) -> List<Counted> fails Refusal {
  evidence = queries.evidence_on(state, reel)
  has_twin = state.defects.find_twins(defects, setup.tolerance)
  sightings = defects.map(defect => defect.last_seen)
  to_origin = state.doubts.worst_between(origin.time, sightings)
  to_start = state.doubts.worst_between(reel.cut.time, sightings)
  List.filled_by(defects.size, index => {
    defect = defects[index]
    var status = worse(origin.status, to_origin[index])
    status = worse(status, status_at_cuts(reel.cut, end, defect, setup.tolerance))
    if has_twin[index] { status = worse(status, :slipped) }
    if evidence.status_of(defect, setup.tolerance) is :broke { status = :broke }

    // Only the travel since it was seen says that it missed the reel before.
    if defect.last_seen < reel.cut.time { status = worse(status, to_start[index]) }
    if origin.found is some(found) and found.may_be_cut_from(defect, setup.tolerance) {
      status = worse(status, :unclear)
    }

    listed = Listed(reel, defect, status)
    Counted { distance_um: origin.core_um - listed.position_um, defect: listed }
  })
}

// A defect isn't certain if it may be on another reel, even with all its travel measured.
fn status_at_cuts(start: Cut, end: Cut, defect: Defect, tolerance: Tolerance) -> Status {
  is_near_start = start.reel != 0 and defect.position - tolerance.along_um() < start.position
  is_near_end = defect.position + tolerance.along_um() >= end.position

  // Paper that has been cut off can't pass a scanner again.
  if is_near_start or is_near_end or defect.last_seen > end.time { return :unclear }
  if start.reel == 0 { :unknown_start } else { :certain }
}

// Whether a defect that follows the found one may really be just outside it, and on the next reel.
fn Found.may_be_cut_from(self, other: Defect, tolerance: Tolerance) -> Bool {
  is_beside = (other.position, other.last_seen) == (@defect.position, @defect.last_seen)
  not is_beside
    and other.position + 2 * tolerance.along_um() > @defect.position
    and other.position + tolerance.along_um() >= @surely_wound_to
}
