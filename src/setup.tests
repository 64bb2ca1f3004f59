import json
import ./queries
import ./scanners { Flaw, Reading }
import ./state { State }

type Millimeters = Int where 1 <= it <= 1_000

test "with any setup that's accepted, a certain flaw is within the tolerance" (
  count_mm: Millimeters,
  along_mm: Millimeters,
  cut_mm: Millimeters,
  flaw_mm: Millimeters,
) {
  encoder = "\{\"nm_per_count\": {1_000_000 * count_mm}, \"counter_bits\": 32}"
  file = """
    \{
      "top_speed_mm_per_s": 2000,
      "tolerance": \{"along_mm": {along_mm}},
      "scanners": [\{"id": 0, "distance_mm": 0, "encoder": {encoder}}]
    }
    """
  line = json.decode<Setup>(file) catch _ {
    expect count_mm > along_mm
    return
  }

  // The sheet moves a millimeter each millisecond.
  var state = State()
  state.turn_up(line, 1, 1000 * cut_mm)
  for mm in [0, cut_mm, 1_500, 3_000, 3_000 + flaw_mm, 4_500, 6_000, 7_500] {
    flaws: List<Flaw> = if mm == 3_000 + flaw_mm { [Flaw { across_mm: 1, kind: 0 }] } else { [] }
    _ = state.report(line, 0, Reading { time: 1000 * mm, count: u32(mm / count_mm), flaws })
  }

  listed = queries.defects_on(state, line, 1, none).defects[0]
  expect listed.status is :certain
  expect (listed.position_um / 1000 - (3_000 + flaw_mm - cut_mm)).abs() <= along_mm
}
