// All that the server saves, and the changes that requests make to it.
import server/saved_state
import server/store
import ./backlog { Backlog, Entry }
import ./defects { Defects }
import ./reels { ReelNumber, Reels }
import ./refusal { Refusal }
import ./scanners { Reading, Scanner, Verdict }
import ./setup { Setup }
import ./track { Track }
import ./units { ScannerId, Time }

pub type State {
  scanners: store.Table<ScannerId, Scanner> = store.Table(),
  backlog: Backlog = Backlog(),
  pub readonly track: Track = Track(),
  pub readonly reels: Reels = Reels(),
  pub readonly defects: Defects = Defects(),
}

pub State is store.Tables

pub State is saved_state.Stored {
  fn rules(before: State, after: State, edit tx: saved_state.Tx) {
    is_in_order = after.scanners.all_changes(before.scanners, (_, was, now) => {
      now is some(scanner) and scanner.last.time >= (was?.last.time else 0)
    })

    tx.guard_rule("a scanner's time never goes back", is_in_order)
  }
}

pub const database = saved_state.Database<State>.new()

pub fn State.new() -> State { State {} }

// Takes in a scanner's reading. Its latest one may be sent again, which changes nothing.
pub fn State.report(edit self, setup: Setup, id: Int, reading: Reading) -> Verdict fails Refusal {
  scanner_setup = setup.scanner(id) else fail Refusal.unknown_scanner
  if reading.count >= scanner_setup.encoder.lap() { fail Refusal.count_too_large }

  var scanner = Scanner(scanner_setup.encoder, reading)
  if @scanners.get(scanner_setup.id) is some(known) {
    if reading == known.last { return known.step.verdict }
    if reading.time <= known.last.time { fail Refusal.out_of_order }

    // If the operator has changed the encoder, its old count means nothing.
    if known.encoder == scanner.encoder {
      scanner = known
      scanner.advance(setup, reading)
    }
  }

  if @track.start() is some(start) and reading.time < start.time { fail Refusal.too_old }

  @scanners.put(scanner_setup.id, scanner)
  @backlog.add(Entry {
    scanner: scanner_setup.id,
    distance_um: scanner_setup.distance_um(),
    step: scanner.step,
    flaws: reading.flaws,
  })

  @catch_up(setup)
  scanner.step.verdict
}

pub fn State.turn_up(edit self, reel: ReelNumber, time: Time) fails Refusal {
  @reels.turn_up(@track, reel, time)
}

// Takes the track as far as the scanners' readings allow, and places what it has reached.
fn State.catch_up(edit self, setup: Setup) {
  if @track.end() is none { @track.begin(@backlog.first_time(setup) else return) }
  end = @extend_track(setup)
  for entry in @backlog.take_through(end) { @place(setup, entry) }
  @reels.place_cuts(@track)
  @track.forget_old_points(keep: setup.history_steps + 1)
}

fn State.place(edit self, setup: Setup, entry: Entry) {
  time = entry.step.until
  at_reel = @track.position_at(time) else panic("the track covers an entry that it has reached")

  // The paper under the scanner is that much further along the sheet than the paper at the reel.
  @defects.record(setup.tolerance, entry.scanner, time, at_reel + entry.distance_um, entry.flaws)
}

// Returns the time of the track's new end.
fn State.extend_track(edit self, setup: Setup) -> Time {
  horizon = @backlog.horizon(setup) else panic("a scanner has reported")
  var end = @track.end()?.time else panic("the track has begun")
  while backlog.choose(@backlog.next_entries(end)) is some(entry) and entry.step.until <= horizon {
    @track.extend(entry.step)
    end = entry.step.until
  }

  end
}
