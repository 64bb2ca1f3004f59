// All that the server saves, and the changes that requests make to it.
import server/saved_state
import server/store
import ./refusal { Refusal }
import ./scanners { Reading, Scanner, Verdict }
import ./setup { Setup }
import ./units { ScannerId }

pub type State { scanners: store.Table<ScannerId, Scanner> = store.Table() }

pub State is store.Tables

pub State is saved_state.Stored {
  fn rules(before: State, after: State, edit tx: saved_state.Tx) {
    is_in_order = after.scanners.all_changes(before.scanners, (_, was, now) => {
      now is some(scanner) and scanner.last.time >= (was?.last.time else 0)
    })

    tx.guard_rule("a scanner's time never goes back", is_in_order)
  }
}

pub const database = saved_state.Database<State>.new()

pub fn State.new() -> State { State {} }

// Takes in a scanner's reading. Its latest one may be sent again, which changes nothing.
pub fn State.report(edit self, setup: Setup, id: Int, reading: Reading) -> Verdict fails Refusal {
  scanner_setup = setup.scanner(id) else fail Refusal.unknown_scanner
  if reading.count >= scanner_setup.encoder.lap() { fail Refusal.count_too_large }

  var scanner = Scanner(scanner_setup.encoder, reading)
  if @scanners.get(scanner_setup.id) is some(known) {
    if reading == known.last { return known.step.verdict }
    if reading.time <= known.last.time { fail Refusal.out_of_order }

    // If the operator has changed the encoder, its old count means nothing.
    if known.encoder == scanner.encoder {
      scanner = known
      scanner.advance(setup, reading)
    }
  }

  @scanners.put(scanner_setup.id, scanner)
  scanner.step.verdict
}
