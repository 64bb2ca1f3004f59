// All that the server saves, and the changes that requests make to it. checks.stet decides which
// steps are in doubt.
import server/saved_state
import server/store
import ./backlog { Backlog, Entry }
import ./checks
import ./defects { Defects }
import ./doubts { Doubts }
import ./drift { Drifts }
import ./handovers { Handovers, Leader }
import ./reels { ReelNumber, Reels }
import ./refusal { Refusal }
import ./reversals { Reversals }
import ./scanners { Reading, Scanner, Step, Verdict }
import ./setup { Encoder, Setup }
import ./track { Point, Track }
import ./units { Position, ScannerId, Time }

pub type State {
  scanners: store.Table<ScannerId, Scanner> = store.Table(),
  backlog: Backlog = Backlog(),
  drifts: Drifts = Drifts(),
  handovers: Handovers = Handovers(),
  pub readonly track: Track = Track(),
  pub readonly reels: Reels = Reels(),
  pub readonly defects: Defects = Defects(),
  pub readonly doubts: Doubts = Doubts(),
  pub readonly reversals: Reversals = Reversals(),
}

pub State is store.Tables

pub State is saved_state.Stored {
  fn rules(before: State, after: State, edit tx: saved_state.Tx) {
    is_in_order = after.scanners.all_changes(before.scanners, (_, was, now) => {
      now is some(scanner) and scanner.last.time >= (was?.last.time else 0)
    })

    kept_order = tx.keeps_rule("a scanner's time never goes back", is_in_order)
    proved require kept_order

    if not tx.skips_proof {
      proved require if before.is_valid() { after.is_valid() }
    }
  }
}

pub const database = saved_state.Database<State>.new()

pub fn State.new() -> State { State {} }

// What the claims about the saved state take for granted. Every change keeps it true.
pub spec fn State.is_valid(self) -> Bool {
  @reels.is_valid() and @defects.is_valid() and @doubts.is_valid() and @reversals.is_valid()
}

pub proof fn new_state_is_valid() { claim State {}.is_valid() }

// No defect or doubt has been lost since `earlier`, and no defect has been added near another.
spec fn State.extends(self, earlier: State, setup: Setup) -> Bool {
  @is_valid()
    and @defects.extends(earlier.defects, setup.tolerance)
    and @doubts.extends(earlier.doubts)
}

// Whether each of the entry's flaws has a defect, at its scanner's distance ahead of `at_reel`.
spec fn State.has_recorded(self, setup: Setup, entry: Entry, at_reel: Position) -> Bool {
  every flaw in entry.flaws {
    @defects.covers((at_reel + entry.distance_um, flaw.across_mm), setup.tolerance)
  }
}

spec fn State.has_placed(self, setup: Setup, entry: Entry) -> Bool {
  any at_reel: Position {
    @track.passes(entry.step.until, at_reel) and @has_recorded(setup, entry, at_reel)
  }
}

// The track has only grown, and each entry that has left the backlog has been placed on it.
spec fn State.carries_on_from(self, earlier: State, setup: Setup) -> Bool {
  @track.extends(earlier.track) and every entry: Entry {
    if earlier.backlog.has(entry) or earlier.has_placed(setup, entry) {
      @backlog.has(entry) or @has_placed(setup, entry)
    }
  }
}

// Unlike `has_placed`, this stays true once the track has forgotten the entry's time.
spec fn State.has_kept(self, setup: Setup, entry: Entry) -> Bool {
  @backlog.has(entry) or any at_reel: Position { @has_recorded(setup, entry, at_reel) }
}

spec fn State.has_heard(self, id: Int, time: Time) -> Bool {
  0 <= id <= 63 and @scanners.row(id) is some(scanner) and scanner.last.time >= time
}

// Takes in a scanner's reading. Its latest one may be sent again, which changes nothing.
pub fn State.report(edit self, setup: Setup, id: Int, reading: Reading) -> Verdict fails Refusal {
  claim if fails or (old self).has_heard(id, reading.time) { identical(self, old self) }
  claim if succeeds { @has_heard(id, reading.time) }
  claim every other: ScannerId {
    if (old @scanners).row(other) is some(known) { @has_heard(other, known.last.time) }
  }

  claim if (old self).is_valid() { @extends(old self, setup) }

  // The flaws of a new reading are kept, and so are those of all the earlier ones.
  claim if (old self).is_valid() and succeeds and not (old self).has_heard(id, reading.time) {
    any added: Entry {
      added.flaws == reading.flaws
        and added.step.until == reading.time
        and (setup.scanner(id) is some(listed) and added.distance_um == 1000 * listed.distance_mm)
        and @has_kept(setup, added)
    }
  }

  claim every earlier: Entry {
    if (old self).is_valid() and (old self).has_kept(setup, earlier) { @has_kept(setup, earlier) }
  }

  // A reading is only refused for the reasons that README.md gives.
  claim if setup.scanner(id) is some(listed)
      and reading.count < listed.encoder.lap()
      and not (old self).has_heard(id, reading.time)
      and reading.time >= ((old @track).start()?.time else 0) {
    succeeds
  }

  scanner_setup = setup.scanner(id) else fail Refusal.unknown_scanner
  if reading.count >= scanner_setup.encoder.lap() { fail Refusal.count_too_large }

  var scanner = Scanner(scanner_setup.encoder, reading), away_since: Time? = none
  if @scanners.get(scanner_setup.id) is some(known) {
    if reading == known.last { return known.step.verdict }
    if reading.time <= known.last.time { fail Refusal.out_of_order }

    // If the operator has changed the encoder, its old count means nothing.
    if known.encoder == scanner.encoder {
      scanner = known
      scanner.advance(setup, reading)
    } else if known.has_been_away(setup, reading.time) {
      away_since = known.last.time
    }
  }

  if @track.start() is some(start) and reading.time < start.time { fail Refusal.too_old }

  @scanners.put(scanner_setup.id, scanner)
  entry = Entry {
    scanner: scanner_setup.id,
    distance_um: scanner_setup.distance_um(),
    step: scanner.step,
    flaws: reading.flaws,
    away_since,
  }

  known_until = @track.end()?.time else 0
  @backlog.add(entry)
  @catch_up(setup)
  @reels.place_cuts(@track)
  checks.check_overruns(edit @doubts, setup, @track, @reels, since: known_until)
  @reversals.follow(@track, slack_um: setup.tolerance.along_um())
  @track.forget_old_points(keep: setup.history_steps + 1)
  scanner.step.verdict
}

pub fn State.turn_up(edit self, setup: Setup, reel: ReelNumber, time: Time) fails Refusal {
  claim if (old self).is_valid() and not (old @reels).has(reel) { @extends(old self, setup) }
  claim if (old self).is_valid() {
    @is_valid() and @doubts.extends_but_overruns(old @doubts, reel)
  }

  claim if fails or (old @reels).has_turn_up(reel, time) { identical(self, old self) }
  claim if (old self).is_valid() and (old @reels).has_accepted(reel, time) {
    identical(self, old self)
  }

  claim if (old self).is_valid() { @reels.keeps_all_but(old @reels, reel) }
  claim if (old self).is_valid() { succeeds == (old @reels).allows(@track, reel, time) }
  claim identical(self, State { ..old self, reels: @reels, doubts: @doubts })
  claim succeeds == @reels.has_turn_up(reel, time)

  is_correction = @reels.has(reel)
  since = @reels.turn_up(@track, reel, time) else return
  if is_correction { @doubts.lift_overruns(reel, since) }

  // A wrong time can be up to 60 s before the history, where the track still has its spare points.
  checks.check_overruns(edit @doubts, setup, @track, @reels, since)
}

// Takes the track as far as the scanners' readings allow, and places what it has reached.
fn State.catch_up(edit self, setup: Setup) {
  claim identical(@scanners, old @scanners)
  claim if (old self).is_valid() { @extends(old self, setup) }
  claim if (old self).is_valid() { @carries_on_from(old self, setup) }

  if @track.end() is none { @track.begin(@backlog.first_time(setup) else return) }
  late = @backlog.take_through(@track_end().time)
  @place_all(setup, late)

  horizon = @backlog.horizon(setup) else panic("a scanner has reported")
  loop {
    // The prover can do without these, but only by a long search.
    invariant if (old self).is_valid() { @extends(old self, setup) }
    invariant if (old self).is_valid() { @carries_on_from(old self, setup) }

    candidates = @backlog.next_entries(@track_end().time)
    chosen = backlog.choose(candidates) else break
    if chosen.step.until > horizon { break }
    @follow(setup, @leader_of(chosen), chosen.step.without_wild_guess(), candidates)
  }
}

fn State.track_end(self) -> Point { @track.end() else panic("the track has begun") }

fn State.encoder_of(self, entry: Entry) -> Encoder {
  @scanners.get(entry.scanner)?.encoder else panic("the scanner has reported")
}

fn State.leader_of(self, entry: Entry) -> Leader {
  count_um = @encoder_of(entry).nm_per_count.ceil_div(1000)
  Leader { scanner: entry.scanner, distance_um: entry.distance_um, count_um }
}

// Extends the track by the leader's step, which was chosen from the candidates.
fn State.follow(edit self, setup: Setup, leader: Leader, step: Step, candidates: [Entry]) {
  claim identical(@scanners, old @scanners)
  claim if (old self).is_valid() { @extends(old self, setup) }
  claim if (old self).is_valid() { @carries_on_from(old self, setup) }

  // A guess is always marked. Otherwise, while one scanner leads, the track moves just as it does.
  claim if (old self).is_valid() and not step.verdict.is_measured {
    @doubts.at(step.until) is some(doubt) and not doubt.is_overrun()
  }

  claim every last: Point {
    if (old self).is_valid()
        and (old @track).ends_at(last)
        and last.time == step.since
        and ((old @handovers).leader else leader).scanner == leader.scanner {
      @doubts.at(step.until) is not none or @track.ends_after(last, step, 0)
    }
  }

  // A guess allows for a reversal at top speed all through it, even if the sheet broke as well.
  claim every last: Point {
    if (old self).is_valid()
        and (old @track).ends_at(last)
        and (old @doubts).at(step.until) is none
        and not (step.verdict.is_measured or step.is_sudden_break(setup)) {
      @doubts.at(step.until) is some(doubt)
        and doubt.overstated_um >= (step.until - last.time) * setup.top_speed_mm_per_s / 1000
    }
  }

  start = @track_end()
  reached = @backlog.take_through(step.until)
  shown_at = checks.break_shown_at(setup, step, reached, candidates)
  has_broken = shown_at is not none

  if step.verdict.is_measured and not has_broken {
    @follow_measured(setup, leader, step)
  } else {
    @handovers.start_again()

    // The track skips the paper that was on its way to the reel at a break. So that paper's defects
    // are never matched with the new sheet's, and don't land on the next reel.
    gap_um = if has_broken { setup.span_um() } else { 0 }
    @track.extend(step, gap_um)
    checks.check_guess_or_break(edit @doubts, setup, step, start, @track_end(), shown_at, gap_um)
  }

  @place_all(setup, reached)
}

fn State.follow_measured(edit self, setup: Setup, leader: Leader, step: Step) {
  claim identical(self, State { ..old self, track: @track, doubts: @doubts, handovers: @handovers })
  claim if (old self).is_valid() { @extends(old self, setup) }
  claim @track.extends(old @track)
  claim every last: Point {
    if (old @track).ends_at(last)
        and last.time == step.since
        and ((old @handovers).leader else leader).scanner == leader.scanner {
      @track.ends_after(last, step, 0)
    }
  }

  start = @track_end()
  joint = @handovers.lead(setup, @track, @doubts, leader, step)
  @track.extend(step, joint.shift_um)
  if joint.is_unclear {
    @doubts.add(doubts.unmeasured(setup, start, @track_end(), :guess))
  }
}

fn State.place_all(edit self, setup: Setup, entries: [Entry]) {
  claim identical(self, State {
    ..old self,
    defects: @defects,
    doubts: @doubts,
    drifts: @drifts,
    handovers: @handovers,
  })

  claim if (old self).is_valid() { @extends(old self, setup) }
  claim if (old self).is_valid() {
    every entry in entries { @has_placed(setup, entry) }
  }

  for done, entry in entries {
    invariant if (old self).is_valid() { @extends(old self, setup) }
    invariant if (old self).is_valid() {
      every earlier in entries[..done] { @has_placed(setup, earlier) }
    }

    @place(setup, entry)
  }
}

fn State.place(edit self, setup: Setup, entry: Entry) {
  claim identical(self, State {
    ..old self,
    defects: @defects,
    doubts: @doubts,
    drifts: @drifts,
    handovers: @handovers,
  })

  claim if (old self).is_valid() { @has_placed(setup, entry) }
  claim if (old self).is_valid() { @extends(old self, setup) }

  time = entry.step.until
  at_reel = @track.position_at(time) else panic("the track covers an entry that it has reached")
  fitting_um = checks.check_scanner(
    edit @doubts,
    edit @drifts,
    setup,
    @track,
    entry,
    @encoder_of(entry),
    at_reel,
  )
  if fitting_um is some(wheel_um) { @handovers.reckon(entry.scanner, entry.step, wheel_um) }

  // The paper under the scanner is that much further along the sheet than the paper at the reel.
  @defects.record(
    setup.tolerance,
    entry.scanner,
    time,
    at_reel + entry.distance_um,
    entry.flaws,
    @handovers.precise_since,
  )
}
