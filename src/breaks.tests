// What's left on a reel, whatever the crew does between a break and the next turn-up.
import ./doubts { Status }
import ./shift { Answer, Order, Shift }

const flaws_mm: List<Int> = [100_000, 1_000_000, 1_950_000, 1_980_000]

// It has wound 2,000 m, with those flaws.
fn full_reel() -> Shift {
  var line = Shift([4_500, 49_500, 97_000, 98_500])
  line.run(100_000, 20, 20)
  line
}

// The sheet breaks, and then the wheels run for each time at each pair of speeds.
pub fn after_break(stages: [(Int, Int, Int)]) -> Shift {
  var line = full_reel()
  line.break_sheet()
  for (ms, speed_1, speed_2) in stages { line.run(ms, speed_1, speed_2) }
  line.finish()
  line
}

// Only the first so many of its flaws are certain.
fn broken_reel(length_m: Int, certain: Int) -> Answer {
  Answer {
    length: (1000 * length_m, :broke),
    flaws: List.filled_by(flaws_mm.size, index => {
      (flaws_mm[index], if index < certain { Status.certain } else { Status.broke })
    }),
  }
}

test "paper that's unwound after a break stays off the reel when the wheels run forward again" {
  line = after_break([(30_000, -1, -1), (10_000, 20, 20)])
  expect line.answers(each(Order.all))[0] == broken_reel(1_970, certain: 3)
}
