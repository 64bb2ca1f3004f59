// What a scanner's count shows when it comes back from a silence.
import ./doubts { Status }
import ./shift { Answer, Shift, prompt_orders }

// Scanner 2 goes silent at 10 s, and wheel 1 counts this speed for the next 3 s.
pub fn slip_in_silence(silent_ms: Int, speed: Int, turn_up_ms: Int) -> Shift {
  var line = Shift([4_500, 49_500])
  line.run(10_000, 20, 20)
  line.silence(2, silent_ms)
  line.run(3_000, speed, 20)
  line.run(turn_up_ms - line.now, 20, 20)
  line.finish()
  line
}

const good_reel = Answer {
  length: (2_000_000, :certain),
  flaws: [(100_000, :certain), (1_000_000, :certain)],
}

test "a slip while the other scanner is briefly silent is marked" {
  expect slip_in_silence(3_000, 15, 100_000).answers(each(prompt_orders))[0]
    == Answer { length: (1_985_000, :slipped), flaws: [(100_000, :certain), (985_000, :slipped)] }
}

test "a brief silence with no slip casts no doubt" {
  expect slip_in_silence(3_000, 20, 100_000).answers(each(prompt_orders))[0] == good_reel
}

test "an impossible count after a brief silence is a restart" {
  var line = Shift([4_500, 49_500])
  line.run(10_000, 20, 20)
  line.silence(2, 3_000)
  line.wheels[1].count = -60_000  // so that it comes back with 0
  line.run(90_000, 20, 20)
  line.finish()
  expect line.answers(each(prompt_orders))[0] == good_reel
}

test "a count that doesn't fit is a slip after a silence of 60 s, and a restart after more" {
  (silent_ms, status) = each((60_000, Status.slipped), (60_100, Status.certain))
  expect slip_in_silence(silent_ms, 15, 300_000).answers(each(prompt_orders))[0]
    == Answer { length: (5_985_000, status), flaws: [(100_000, :certain), (985_000, status)] }
}
