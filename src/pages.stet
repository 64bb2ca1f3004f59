// Fetches a page of a reel's defects, for DEFECTS, UNWIND and FOUND alike.
import ./defects { Defect, Order, Place }
import ./reels { Reel }
import ./scrap
import ./setup { Setup, Tolerance }
import ./state { State }
import ./statuses { Status }
import ./suspects

const page_size = 1_000

pub data Page<T> { defects: List<T>, has_more: Bool }

// No list gives the defect a better status than this, wherever it measures from.
pub data Marked { defect: Defect, status: Status }

// Whether it's a saved defect, and is marked just if it has a twin or is a suspect.
pub spec fn Marked.is_right(self, state: State, setup: Setup, reel: Reel) -> Bool {
  is_in_doubt = state.defects.has_twin(@defect, setup.tolerance)
    or suspects.is_suspect(state, setup.tolerance, reel, @defect)
  state.defects.at(@defect.place()) == @defect and (@status is not :certain) == is_in_doubt
}

// `after` is the position on the reel, and the distance across, of the last defect on the page
// before.
pub fn fetch(state: State, setup: Setup, reel: Reel, order: Order, after: Place?) -> Page<Marked> {
  spec is_saved = scrap.is_saved(state, reel)
  claim if result.has_more { result.defects.size == 1_000 } else { result.defects.size <= 1_000 }
  claim if is_saved {
    every item in result.defects {
      item.is_right(state, setup, reel) and is_to_come(state, reel, order, after, item.defect)
    }
  }

  claim if is_saved {
    every later in 0..result.defects.size, index in 0..later {
      order.precedes(result.defects[index].defect.place(), result.defects[later].defect.place())
    }
  }

  // A defect is only left out if it comes after a full page.
  claim every place: Place {
    if is_saved
        and state.defects.at(place) is some(defect)
        and is_to_come(state, reel, order, after, defect) {
      (any item in result.defects { item.defect.place() == place })
        or (result.has_more
          and every item in result.defects { order.precedes(item.defect.place(), place) })
    }
  }

  var found = state.defects.within(
    scrap.extent_of(state, reel),
    after: after.map(((position_um, across_mm)) => (reel.cut.position + position_um, across_mm)),
    limit: page_size + 1,
    order,
  )
  has_more = found.size > page_size
  found.truncate(page_size)

  Page { defects: mark(state, setup.tolerance, reel, found), has_more }
}

// Whether the defect is on this reel, and wasn't on an earlier page.
pub spec fn is_to_come(
  state: State,
  reel: Reel,
  order: Order,
  after: Place?,
  defect: Defect,
) -> Bool {
  scrap.belongs_to(state, defect, reel.cut.reel)
    and if after is some(last) {
      order.precedes((reel.cut.position + last.0, last.1), defect.place())
    }
}

fn mark(state: State, tolerance: Tolerance, reel: Reel, found: [Defect]) -> List<Marked> {
  has_twin = state.defects.find_twins(found, tolerance)
  is_suspect = suspects.find(state, tolerance, reel, found)
  List.filled_by(found.size, index => {
    var status = Status.certain
    if has_twin[index] { status = :slipped }
    if is_suspect[index] { status = :unclear }
    Marked { defect: found[index], status }
  })
}
