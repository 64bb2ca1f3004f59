// Turns each of a scanner's readings into a step: how far the sheet has moved since the last one.
import ./counter { Change, Reach }
import ./setup { CountLength, Encoder, Setup }
import ./units { Time }

// A wrong guess that went further back would mix new paper up with reels that are finished.
const max_guessed_reversal_um = 100_000_000

// After a silence of up to this many microseconds, a count that's possible has to fit the track.
pub const max_brief_silence = 60_000_000

pub const max_flaws = 256

pub type FlawKind = Int where 0 <= it <= 63
pub data Flaw { across_mm: u16, kind: FlawKind }
pub type Flaws = List<Flaw> where it.size <= max_flaws

// The flaws are those that were under the scanner when the counter showed `count`.
pub data Reading { time: Time, count: u32, flaws: Flaws = [] }

// What the server made of a reading, and the code that the scanner is sent.
pub table Verdict | code: u8 | is_measured: Bool {
  first           | 0        | false  // There's no earlier count to compare it with.
  forward         | 1        | true  // The sheet moved forward, or stood still.
  rollover        | 2        | true  // It moved forward, and the counter rolled over.
  backward        | 3        | true  // It moved backward, perhaps through the counter's zero.
  broke           | 4        | false  // No movement explains the jump.
  unclear         | 5        | false  // Several movements do, or the scanner was silent for too long.
}

// Unless the verdict is a measured one, `travel_um` is a guess.
pub data Step { since: Time, until: Time, travel_um: Int, verdict: Verdict }

// A scanner that comes back from a silence with an impossible count may only have been restarted.
pub fn Step.is_silence(self, setup: Setup) -> Bool { @until - @since > setup.max_silence() }

// After a long one, so may a scanner with any count that doesn't fit the track.
pub fn Step.is_long_silence(self, setup: Setup) -> Bool {
  claim result == (@until - @since > max(60_000_000, 1000 * setup.max_silence_ms))

  @is_silence(setup) and @until - @since > max_brief_silence
}

pub fn Step.is_sudden_break(self, setup: Setup) -> Bool {
  @verdict is :broke and not @is_silence(setup)
}

// Whether a backward movement within the top speed would explain a count that's possible.
pub fn Step.may_be_backward(self, setup: Setup, encoder: Encoder) -> Bool {
  if @verdict.is_measured { return @verdict is :backward }
  beyond_reach = encoder.lap() - reach(setup, encoder, @until - @since)
  @travel_um < 0 or (i128(@travel_um) + 1) * 1000 > beyond_reach * encoder.nm_per_count
}

pub fn Step.without_wild_guess(self) -> Step {
  is_wild = @verdict is :unclear and @travel_um < -max_guessed_reversal_um
  if is_wild { Step { ..self, travel_um: 0 } } else { self }
}

// A guess may be out by any number of laps. Returns the travel that's nearest to `expected_um`.
pub fn Step.travel_nearest(self, encoder: Encoder, expected_um: Int) -> Int {
  lap_nm = i128(encoder.lap()) * encoder.nm_per_count
  excess_nm = (i128(@travel_um) - expected_um) * 1000
  expected_um + Int(((excess_nm + lap_nm / 2).floor_mod(lap_nm) - lap_nm / 2) / 1000)
}

// The part of a micrometer that's left over from a step, and is carried into the next.
type Carry = Int where 0 <= it < 1000

pub data Scanner {
  encoder: Encoder,
  last: Reading,
  step: Step,  // the one that ended at `last`
  carry_nm: Carry = 0,
  counts_per_s: Int = 0,  // in the latest step that was measured
}

pub fn Scanner.new(encoder: Encoder, reading: Reading) -> Scanner {
  step = Step { since: 0, until: reading.time, travel_um: 0, verdict: :first }
  Scanner { encoder, last: reading, step }
}

// The margins that NOTES.md gives: 2% more time than passed, 5 ms and one count. Both sides are in
// nanometers, since a millimeter a second is a nanometer a microsecond.
spec fn is_in_reach(setup: Setup, encoder: Encoder, elapsed: Int, counts: Int) -> Bool {
  (max(counts, -counts) - 1) * encoder.nm_per_count
    <= (elapsed * 102 / 100 + 5_000) * setup.top_speed_mm_per_s
}

// The sheet's movement up to a reading, if it took the counter through zero `laps` times.
spec fn Scanner.counts_to(self, reading: Reading, laps: Int) -> Int {
  reading.count + laps * @encoder.lap() - @last.count
}

spec fn Scanner.could_reach(self, setup: Setup, reading: Reading, laps: Int) -> Bool {
  is_in_reach(setup, @encoder, reading.time - @last.time, @counts_to(reading, laps))
}

pub fn Scanner.advance(edit self, setup: Setup, reading: Reading) {
  require reading.time > @last.time

  // Suppose that the sheet kept to its top speed, and took the counter through zero `laps` times.
  // Then it isn't called a break, and if it's called measured, the verdict and length are right.
  claim every laps: Int {
    spec moved_nm =
      (reading.count + laps * @encoder.lap() - old @last.count) * @encoder.nm_per_count
    spec furthest_nm = setup.top_speed_mm_per_s * (reading.time - old @last.time)
    if -furthest_nm <= moved_nm <= furthest_nm {
      @step.verdict is not :broke
        and if @step.verdict.is_measured {
          @step.travel_um * 1000 + @carry_nm == moved_nm + old @carry_nm
            and (@step.verdict is :backward) == (moved_nm < 0)
            and (@step.verdict is :rollover) == (laps > 0)
        }
    }
  }

  // It's a break just when nothing within the margins explains it. It's measured just when one
  // movement does, with no silence. The two shortest movements are always among these three.
  spec explanations = [-1, 0, 1].count(laps => (old self).could_reach(setup, reading, laps))
  claim (@step.verdict is :broke) == (explanations == 0)
  claim @step.verdict.is_measured
    == (explanations == 1 and reading.time - old @last.time <= 1000 * setup.max_silence_ms)

  // Steps join up, so no time is measured twice or left out.
  claim @step.since == old @last.time and @step.until == reading.time and @last == reading
  claim @step.verdict is not :first

  elapsed = reading.time - @last.time
  change = Change {
    lap: @encoder.lap(),
    before: @last.count,
    after: reading.count,
    reach: reach(setup, @encoder, elapsed),
  }

  prove every laps in [-1, 0, 1] {
    @could_reach(setup, reading, laps)
      == (-change.reach <= @counts_to(reading, laps) <= change.reach)
  }

  prove (change.meaning() is :moved(_)) == (explanations == 1)

  verdict = judge(change, is_after_silence: elapsed > setup.max_silence())
  counts: i128 = match change.meaning() {
    :moved(only) => only
    :ambiguous => change.likeliest(@expected_counts(elapsed))
    :impossible => 0
  }

  if verdict is not :unclear { @counts_per_s = Int(counts * 1_000_000 / elapsed) }

  travel_um = to_micrometers(counts, @encoder.nm_per_count, edit @carry_nm)
  @step = Step { since: @last.time, until: reading.time, travel_um, verdict }
  @last = reading
}

// Whether it could have missed a stall by this time: it's been silent, or at its last speed the
// sheet has moved by more than the tolerance.
pub fn Scanner.has_been_away(self, setup: Setup, time: Time) -> Bool {
  elapsed = time - @last.time
  elapsed > setup.max_silence()
    or @expected_counts(elapsed).abs() * @encoder.nm_per_count > 1000 * setup.tolerance.along_um()
}

fn Scanner.expected_counts(self, elapsed: Int) -> i128 { i128(@counts_per_s) * elapsed / 1_000_000 }

// The margins are for a wheel that's a little off its size, a time that's stamped a little late,
// and a count that was about to tick.
fn reach(setup: Setup, encoder: Encoder, elapsed: Time) -> Reach {
  claim result * encoder.nm_per_count >= setup.top_speed_mm_per_s * elapsed
  claim is_in_reach(setup, encoder, elapsed, result)
    and not is_in_reach(setup, encoder, elapsed, result + 1)

  allowed_time = i128(elapsed) + elapsed / 50 + 5_000
  allowed_time * setup.top_speed_mm_per_s / encoder.nm_per_count + 1
}

// After a silence, even a change with just one explanation is unclear. The sheet could have broken
// and been threaded again meanwhile, and nothing says where it was at the times in between.
fn judge(change: Change, is_after_silence: Bool) -> Verdict {
  claim (result is :broke) == (change.meaning() is :impossible)
  claim result.is_measured == (change.meaning() is :moved(_) and not is_after_silence)

  match change.meaning() {
    :impossible => :broke
    :ambiguous => :unclear
    :moved(_) if is_after_silence => :unclear
    :moved(counts) if counts < 0 => :backward
    :moved(_) => if change.after < change.before { :rollover } else { :forward }
  }
}

fn to_micrometers(counts: i128, nm_per_count: CountLength, edit carry_nm: Carry) -> Int {
  // Rounding neither adds nor loses length, so going back and forth can't build up an error.
  claim result * 1000 + carry_nm == counts * nm_per_count + old carry_nm

  total_nm = counts * nm_per_count + carry_nm
  carry_nm = Int(total_nm.floor_mod(1000))
  Int(total_nm.floor_div(1000))
}
