// Decides which steps of the track are in doubt, and why.
import ./backlog { Entry }
import ./doubts { Cause, Doubts, broken, unmeasured }
import ./drift { Drifts }
import ./reels { Reels }
import ./scanners { Step }
import ./setup { Encoder, Setup }
import ./track { Point, Track }
import ./units { Position, Time }

spec fn only_grew(doubts: Doubts, earlier: Doubts) -> Bool {
  if earlier.is_valid() { doubts.is_valid() and doubts.extends(earlier) }
}

// ## As a step goes on the track

// If the sheet broke in this step, returns the time of the latest reading that shows it.
pub fn break_shown_at(setup: Setup, step: Step, reached: [Entry], candidates: [Entry]) -> Time? {
  claim if step.is_sudden_break(setup) { result is not none }

  var breaks = reached.map(entry => entry.step).filter(other => other.is_sudden_break(setup))
  if not step.verdict.is_measured {
    steps = [step] + candidates.map(entry => entry.step)
    breaks.append(steps.filter(other => other.verdict is :broke))
  }

  breaks.map(other => other.until).max()
}

// The track has been taken from `from` to `to` by a step that wasn't measured, or in which the
// sheet broke.
pub fn check_guess_or_break(
  edit doubts: Doubts,
  setup: Setup,
  step: Step,
  from: Point,
  to: Point,
  shown_at: Time?,
  gap_um: Int,
) {
  claim only_grew(doubts, old doubts)

  is_guess = not step.verdict.is_measured and not step.is_sudden_break(setup)
  if is_guess { doubts.add(unmeasured(setup, from, to, :guess)) }
  if shown_at is some(time) { doubts.add(broken(from, to, time, gap_um)) }
}

// ## As each scanner's step is compared with the track

// Marks the track wherever a scanner's own step casts doubt on it. `at_reel` is where the track was
// at the step's end. Returns the wheel's travel if it fits the track.
pub fn check_scanner(
  edit doubts: Doubts,
  edit drifts: Drifts,
  setup: Setup,
  track: Track,
  entry: Entry,
  encoder: Encoder,
  at_reel: Position,
) -> Int? {
  claim only_grew(doubts, old doubts)

  Step { since, until, verdict, .. } = entry.step
  match verdict {
    :first => if entry.away_since is some(time) {
      doubt_stops(edit doubts, setup, track, time, until)
    }
    :broke if entry.step.is_sudden_break(setup) =>
      track.each_step(since, until, (from, to) => doubts.add(broken(from, to, until)))
    :broke => {
      track.each_step(since, until, (from, to) => {
        if is_silence_of_all(setup, from, to) { doubts.add(broken(from, to, until)) }
      })

      // The prover can do without this, but only by a long search.
      prove only_grew(doubts, old doubts)
      doubt_stops(edit doubts, setup, track, since, until)
    }
    :forward | :rollover | :backward | :unclear =>
      return check_wheel(edit doubts, edit drifts, setup, track, entry, encoder, at_reel)
  }

  none
}

// In a step of the track that's this long, nothing shows that the sheet ran on.
fn is_silence_of_all(setup: Setup, from: Point, to: Point) -> Bool {
  to.time - from.time > setup.max_silence()
}

// Compares a count that's possible with the track's travel in the same time.
fn check_wheel(
  edit doubts: Doubts,
  edit drifts: Drifts,
  setup: Setup,
  track: Track,
  entry: Entry,
  encoder: Encoder,
  at_reel: Position,
) -> Int? {
  claim only_grew(doubts, old doubts)

  Step { since, until, verdict, .. } = entry.step
  earlier = track.position_at(since) else {  // It has been forgotten.
    if verdict is :unclear { doubt_stops(edit doubts, setup, track, since, until) }
    return none
  }

  // After a long silence, a count isn't believed across a break or a long reversal.
  may_have_restarted = entry.step.is_long_silence(setup)
  (step, track_um) = if may_have_restarted {
    (entry.step.without_wild_guess(), at_reel - earlier)
  } else {
    (entry.step, at_reel - earlier - doubts.gaps_um(since, until))
  }

  wheel_um = if verdict.is_measured {
    step.travel_um
  } else {
    step.travel_nearest(encoder, track_um)
  }

  lag_um = max(track_um - wheel_um - drifts.lead_um(entry.scanner), 0)
  if drifts.agrees(setup, entry.scanner, wheel_um, track_um) {
    // A silence that outlasts the history can show a slip, but doesn't vouch for a stop.
    if verdict is :unclear and track.has_forgotten(since) {
      doubt_stops(edit doubts, setup, track, since, until)
    }

    return wheel_um
  }

  if may_have_restarted {
    doubt_silences(edit doubts, setup, track, since, until)
    doubt_stops(edit doubts, setup, track, since, until)
  } else {
    is_backward = step.may_be_backward(setup, encoder) or track.backs_up(since, until)
    doubt_slip(edit doubts, setup, track, step, if is_backward { none } else { lag_um })
  }

  none
}

// A wheel has disagreed with the track all through its step. Its lag is shared among the track's.
fn doubt_slip(edit doubts: Doubts, setup: Setup, track: Track, step: Step, lag_um: Int?) {
  claim only_grew(doubts, old doubts)

  Step { since, until, .. } = step
  var left_um = lag_um
  track.each_step(since, until, (from, to) => {
    // In a silence, the jump at a break can be a count that's possible.
    hides_break = is_silence_of_all(setup, from, to)
      or (step.is_silence(setup) and to.position <= from.position)

    var cause = Cause.slip(none)
    if left_um is some(left) {
      share = if to.time < until { min(left, to.position - from.position) } else { left }
      cause = :slip(share)
      left_um = left - share
    }

    doubts.add(unmeasured(setup, from, to, cause, hides_break: hides_break))
  })
}

// A count doesn't fit the track, so the sheet may have broken while every scanner was silent.
fn doubt_silences(edit doubts: Doubts, setup: Setup, track: Track, since: Time, until: Time) {
  claim only_grew(doubts, old doubts)

  track.each_step(since, until, (from, to) => {
    if is_silence_of_all(setup, from, to) {
      doubts.add(unmeasured(setup, from, to, :guess, hides_break: true))
    }
  })
}

// A scanner has come back with a count that doesn't fit the track, or can't be compared with it.
// That leaves room for a break or a stalled wheel, and either would have looked like a stop.
fn doubt_stops(edit doubts: Doubts, setup: Setup, track: Track, since: Time, until: Time) {
  claim only_grew(doubts, old doubts)

  // A stop can last for hours, so only the steps on either side of its two ends are marked.
  for stop in track.stops(since, until, slack_um: setup.tolerance.along_um()) {
    invariant only_grew(doubts, old doubts)

    for edge in [stop.from.time, stop.until] {
      track.each_step(max(edge - 1, 0), min(edge + 1, units.max_time), (from, to) => {
        stopped_for = max(stop.until - to.time, 0)
        doubts.add(unmeasured(setup, from, to, :guess, stopped_for, hides_break: true))
      })
    }
  }
}

// ## As the track is divided into reels

// A reel can't give back more paper than it holds. So where the track backs up past a cut, either
// the counts are wrong or the sheet has come off the core.
pub fn check_overruns(edit doubts: Doubts, setup: Setup, track: Track, reels: Reels, since: Time) {
  claim only_grew(doubts, old doubts)

  track.each_step(since, units.max_time, (from, to) => {
    if to.position >= from.position { return }
    cut = reels.cut_before(to.time)
    if cut.is_known and to.position < cut.position - setup.tolerance.along_um() <= from.position {
      doubts.add(unmeasured(setup, from, to, :overrun(reels.newest())))
    }
  })
}
