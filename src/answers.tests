// How tests read a State's answers about a reel.
import ./pages { Page }
import ./queries { Listed }
import ./setup { Setup }
import ./state { State }
import ./statuses { Status }
import ./unwinding { Counted }

// A reel's length and status, and each defect's position and status, in millimeters.
pub data Answer { length: (Int, Status), flaws: List<(Int, Status)> }

pub fn Answer.new(state: State, setup: Setup, reel: u32) -> Answer {
  summary = queries.summary(state, setup, reel)
  page = queries.defects_on(state, setup, reel, none)
  Answer {
    length: (summary.length_um / 1000, summary.status),
    flaws: page.defects.map(defect => (defect.position_um / 1000, defect.status)),
  }
}

// Each defect's distance in millimeters, and its status, on a page of UNWIND or FOUND.
pub fn distances(page: Page<Counted>) -> List<(Int, Status)> {
  page.defects.map(item => (item.distance_um / 1000, item.defect.status))
}

pub fn unwound(state: State, setup: Setup, reel: u32) -> List<(Int, Status)> {
  distances(unwinding.from_outside(state, setup, reel, none))
}

// What a figure is of. In FOUND, the crew's counter is cleared at the found flaw.
pub type Measure =
  | length
  | from_core(flaw: Listed)
  | from_outside(flaw: Listed)
  | from_found(found: Listed, flaw: Listed)

pub data Figure { measure: Measure, um: Int, status: Status }

pub fn Figure.flaw(self) -> Listed? {
  match @measure {
    :length => none
    :from_core(flaw) | :from_outside(flaw) | :from_found(_, flaw) => flaw
  }
}

// Each length, position and distance that REEL, DEFECTS, UNWIND and FOUND give for a reel. The crew
// finds this many of its outermost flaws, or all of them.
pub fn figures(state: State, setup: Setup, reel: u32, finds: Size? = none) -> List<Figure> {
  summary = queries.summary(state, setup, reel)
  flaws = queries.defects_on(state, setup, reel, none).defects
  var all: List<Figure> = [
    Figure { measure: :length, um: summary.length_um, status: summary.status },
  ]

  for flaw in flaws {
    all.push(Figure { measure: :from_core(flaw), um: flaw.position_um, status: flaw.status })
  }

  if not summary.is_finished { return all }

  for item in unwinding.from_outside(state, setup, reel, none).defects {
    flaw = item.defect
    all.push(Figure { measure: :from_outside(flaw), um: item.distance_um, status: flaw.status })
  }

  for found in flaws.last_items(finds else flaws.size) {
    place = (found.position_um, found.across_mm)
    for item in unwinding.from_found(state, setup, reel, place, 0, none).defects {
      flaw = item.defect
      all.push(Figure {
        measure: :from_found(found, flaw),
        um: item.distance_um,
        status: flaw.status,
      })
    }
  }

  all
}
