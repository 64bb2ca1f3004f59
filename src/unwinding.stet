// Lists a finished reel's defects as the crew meets them, from the outside in.
import ./breaks
import ./defects { Defect, Place }
import ./pages { Marked, Page }
import ./queries { Listed }
import ./reels { Cut, Reel, ReelNumber }
import ./refusal { Refusal }
import ./scrap
import ./setup { Setup, Tolerance }
import ./state { State }
import ./statuses { Status, worse }
import ./suspects
import ./travel
import ./units { Position, Time }

// What the crew's counter will show at a defect. The defect's status is about that distance.
pub data Counted { distance_um: Int, defect: Listed }

// What distances are measured from.
data Origin {
  time: Time,      // when the track measured it
  core_um: Int,    // what the crew's counter would show at the core
  status: Status,  // which no distance from it is better than
  found: Found? = none,
}

// The found defect is on the reel, and so is the paper before `surely_wound_to`.
data Found { defect: Defect, surely_wound_to: Position }

// Whether it's a page of just the defects that DEFECTS lists, in reverse order.
spec fn lists(page: Page<Counted>, state: State, reel: Reel, after: Place?) -> Bool {
  (every item in page.defects {
    item.saved(state, reel) is some(defect)
      and scrap.belongs_to(state, defect, reel.cut.reel)
      and item.defect.is_of(reel, defect)
      and if after is some(last) { item.defect.place() < last }
  })
    and (every later in 0..page.defects.size, index in 0..later {
      page.defects[index].defect.place() > page.defects[later].defect.place()
    })
    and (if page.has_more { page.defects.size == 1_000 } else { page.defects.size <= 1_000 })
    and every place: Place {
      if state.defects.at(place) is some(defect)
          and scrap.belongs_to(state, defect, reel.cut.reel) {
        (after is some(last) and place >= (reel.cut.position + last.0, last.1))
          or (any item in page.defects { item.defect.is_at(reel, place) })
          or (page.has_more and every item in page.defects {
            (reel.cut.position + item.defect.position_um, item.defect.across_mm) > place
          })
      }
    }
}

spec fn Counted.saved(self, state: State, reel: Reel) -> Defect? {
  state.defects.at((reel.cut.position + @defect.position_um, @defect.across_mm))
}

// Whether only a doubt about the sheet's travel could put a defect elsewhere, or on another reel.
spec fn is_surely_on(state: State, setup: Setup, reel: Reel, defect: Defect) -> Bool {
  margin = 1000 * setup.tolerance.along_mm
  reel.cut.reel != 0
    and reel.next is some(end)
    and reel.cut.position + margin <= defect.position < end.position - margin
    and defect.confirmed_at <= end.time
    and not state.defects.has_twin(defect, setup.tolerance)
    and not suspects.is_suspect(state, setup.tolerance, reel, defect)
}

// Whether its status admits to every doubt since `time`, and to any about which reel it's on.
spec fn Counted.is_honest(self, state: State, setup: Setup, reel: Reel, time: Time) -> Bool {
  @saved(state, reel) is some(defect)
    and @defect.status.code >= travel.worst_over(state.doubts, time, defect.confirmed_at).code
    and if @defect.status is :certain {
      is_surely_on(state, setup, reel, defect)
        and (defect.confirmed_at >= reel.cut.time
          or travel.worst_over(state.doubts, reel.cut.time, defect.confirmed_at) is :certain)
    }
}

// Whether a defect that's surely on the reel has just the worst doubt on the way to its end.
spec fn Counted.ignores_earlier_doubts(self, state: State, setup: Setup, reel: Reel) -> Bool {
  if @saved(state, reel) is some(defect)
      and reel.next is some(end)
      and is_surely_on(state, setup, reel, defect) {
    @defect.status == travel.worst_over(state.doubts, end.time, defect.confirmed_at)
  }
}

// `after` is the position and the distance across of the last defect on the page before.
pub fn from_outside(state: State, setup: Setup, number: ReelNumber, after: Place?) -> Page<Counted>
    fails Refusal {
  claim succeeds == (state.reels.reel(number) returns asked and asked.next is not none)
  claim if state.is_valid() and succeeds and state.reels.reel(number) returns asked {
    lists(result, state, asked, after)
  }

  claim if state.is_valid()
      and succeeds
      and state.reels.reel(number) returns asked
      and asked.next is some(next) {
    every item in result.defects {
      item.is_honest(state, setup, asked, next.time)
        and if breaks.has_broken(state.doubts, asked) {
          item.defect.status is :broke
        } else {
          item.distance_um == max(next.position - asked.cut.position, 0) - item.defect.position_um
            and item.ignores_earlier_doubts(state, setup, asked)
        }
    }
  }

  (reel, end) = finished_reel(state, number)
  summary = queries.summary(state, setup, number)

  // Nobody measured a torn end.
  status: Status = if summary.status is :broke { :broke } else { :certain }
  origin = Origin { time: end.time, core_um: summary.length_um, status }
  page_from(state, setup, reel, end, origin, after)
}

// The crew has found the defect at `place`, with their counter at `counter_mm`.
pub fn from_found(
  state: State,
  setup: Setup,
  number: ReelNumber,
  place: Place,
  counter_mm: u32,
  after: Place?,
) -> Page<Counted> fails Refusal {
  claim if state.is_valid() and state.reels.reel(number) returns asked {
    succeeds
      == (asked.next is not none
        and state.defects.at((asked.cut.position + place.0, place.1)) is some(named)
        and scrap.belongs_to(state, named, number))
  }

  claim if state.is_valid() and succeeds and state.reels.reel(number) returns asked {
    lists(result, state, asked, if after is some(last) and last < place { last } else { place })
  }

  claim if state.is_valid()
      and succeeds
      and state.reels.reel(number) returns asked
      and state.defects.at((asked.cut.position + place.0, place.1)) is some(named) {
    every item in result.defects {
      item.distance_um == 1000 * counter_mm + place.0 - item.defect.position_um
        and item.is_honest(state, setup, asked, named.confirmed_at)
        and if state.defects.has_twin(named, setup.tolerance) { item.defect.status is not :certain }
    }
  }

  (reel, end) = finished_reel(state, number)
  found = state.defects.get((reel.cut.position + place.0, place.1)) else fail Refusal.unknown_defect
  if not scrap.extent_of(state, reel).has(found) { fail Refusal.unknown_defect }

  var status = Status.certain
  if state.defects.find_twins([found], setup.tolerance)[0] { status = :slipped }
  if travel.may_have_stalled_at(state.doubts, found.confirmed_at, setup.tolerance) {
    status = :unclear
  }

  // On a broken reel, all the paper that may not have been wound is `broke` already.
  is_broken = breaks.first(state.doubts, reel, :shown) is not none
  overstated_um = if is_broken {
    0
  } else {
    travel.overstated_um(state.doubts, found.confirmed_at, end.time)
  }

  origin = Origin {
    time: found.confirmed_at,
    core_um: 1000 * Int(counter_mm) + place.0,
    status,
    found: Found { defect: found, surely_wound_to: end.position - overstated_um },
  }

  page_from(state, setup, reel, end, origin, min(after else place, place))
}

// Returns a reel, and the cut at its outside.
fn finished_reel(state: State, number: ReelNumber) -> (Reel, Cut) fails Refusal {
  reel = state.reels.reel(number)
  if reel.next is some(end) { return (reel, end) }
  if state.track.end() is none { fail Refusal.not_reached }
  fail Refusal.still_winding
}

spec fn Counted.is_from(self, state: State, setup: Setup, reel: Reel, origin: Origin) -> Bool {
  @distance_um == origin.core_um - @defect.position_um
    and @defect.status.code >= origin.status.code
    and @is_honest(state, setup, reel, origin.time)
    and if origin.time == reel.next?.time
        and origin.status is :certain
        and origin.found is none
        and not breaks.has_broken(state.doubts, reel) {
          @ignores_earlier_doubts(state, setup, reel)
        }
}

fn page_from(
  state: State,
  setup: Setup,
  reel: Reel,
  end: Cut,
  origin: Origin,
  after: Place?,
) -> Page<Counted> fails Refusal {
  spec is_finished = scrap.is_saved(state, reel) and reel.next == end
  claim if reel.next == end { succeeds }
  claim if is_finished and succeeds { lists(result, state, reel, after) }
  claim if is_finished and succeeds {
    every item in result.defects { item.is_from(state, setup, reel, origin) }
  }

  page = pages.fetch(state, setup, reel, :from_outside, after)
  Page { defects: measure(state, setup, reel, end, origin, page.defects), has_more: page.has_more }
}

// Gives each defect its distance from the origin, and the status of that distance.
fn measure(
  state: State,
  setup: Setup,
  reel: Reel,
  end: Cut,
  origin: Origin,
  marked: [Marked],
) -> List<Counted> fails Refusal {
  claim if reel.next == end { succeeds }
  claim if succeeds { result.size == marked.size }
  claim if succeeds {
    every index, item in result { item.defect.is_of(reel, marked[index].defect) }
  }

  claim if scrap.is_saved(state, reel) and reel.next == end and succeeds {
    every index, item in result {
      if marked[index].is_right(state, setup, reel) { item.is_from(state, setup, reel, origin) }
    }
  }

  evidence = queries.evidence_on(state, reel)
  sightings = marked.map(item => item.defect.confirmed_at)
  to_origin = travel.worst_between(state.doubts, origin.time, sightings)
  to_start = travel.worst_between(state.doubts, reel.cut.time, sightings)
  List.filled_by(marked.size, index => {
    defect = marked[index].defect
    var status = worse(marked[index].status, origin.status)
    status = worse(status, to_origin[index])
    status = worse(status, status_at_cuts(reel.cut, end, defect, setup.tolerance))
    if evidence.status_of(defect, setup.tolerance) is :broke { status = :broke }

    // Only the travel since it was seen says that it missed the reel before.
    if defect.confirmed_at < reel.cut.time { status = worse(status, to_start[index]) }
    if origin.found is some(found) and found.may_be_cut_from(defect, setup.tolerance) {
      status = worse(status, :unclear)
    }

    listed = Listed(reel, defect, status)
    Counted { distance_um: origin.core_um - listed.position_um, defect: listed }
  })
}

// A defect isn't certain if it may be on another reel, even with all its travel measured.
fn status_at_cuts(start: Cut, end: Cut, defect: Defect, tolerance: Tolerance) -> Status {
  is_near_start = start.reel != 0 and defect.position - tolerance.along_um() < start.position
  is_near_end = defect.position + tolerance.along_um() >= end.position

  // Paper that has been cut off can't pass a scanner again.
  if is_near_start or is_near_end or defect.confirmed_at > end.time { return :unclear }
  if start.reel == 0 { :unknown_start } else { :certain }
}

// Whether a defect that follows the found one may really be just outside it, and on the next reel.
fn Found.may_be_cut_from(self, other: Defect, tolerance: Tolerance) -> Bool {
  is_beside = (other.position, other.confirmed_at) == (@defect.position, @defect.confirmed_at)
  not is_beside
    and other.position + 2 * tolerance.along_um() > @defect.position
    and other.position + tolerance.along_um() >= @surely_wound_to
}
