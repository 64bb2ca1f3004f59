// Handles one connection. Each request gets one reply, and a write gets it only once it's on disk.
import error
import net
import server/listener
import server/marks
import server/rules
import server/store
import ./protocol { Request }
import ./queries
import ./refusal { Refusal }
import ./setup { Setup }
import ./state { database, State }
import ./units { Time }
import ./unwinding

// Times never go back, so one frame from a clock that's set years ahead would shut out the rest.
const max_clock_lead = 5s

pub const options: listener.Options = listener.Options {
  idle_timeout: 10m,
  request_read_timeout: 30s,
  shutdown_timeout: 4s,
  memory_per_connection: 256 << 10,  // for a page of defects, or the largest frame
}

pub fn handle_connection(edit connection: listener.Connection, setup: Setup) {
  loop {
    connection.mark_idle()  // A shutdown doesn't wait for a connection that is between requests.

    // After a malformed frame, there's no telling where the next one starts.
    request =
      read_request(edit connection) else return connection.send(protocol.refusal_reply(:malformed))

    reply = respond(request, setup) catch e {
      match e {
        Refusal(refusal) => protocol.refusal_reply(refusal)
        // If the frames behind this one were saved, it would be too late to send it again.
        error.Error(failure) => {
          Log.line("the store failed: {failure}")
          return connection.send(protocol.refusal_reply(:unavailable))
        }
      }
    }

    connection.send(reply)
  }
}

pub fn send_goodbye(socket: net.Conn, reason: listener.EndReason) {
  match reason {
    :full => _ = Net.write(socket, protocol.refusal_reply(:unavailable))
    :draining | :idle | :too_long | :stopped(_) | :closed | :aborted => {}
  }
}

fn read_request(edit connection: listener.Connection) -> Request? {
  header = try protocol.parse_header(connection.read_exact(protocol.header_size))
  protocol.parse_request(header.kind, connection.read_exact(header.body_size))
}

fn respond(request: Request, setup: Setup) -> List<u8> {
  match request {
    :reading(scanner, reading) => {
      if is_in_future(reading.time) { fail Refusal.in_the_future }
      change(state => protocol.reading_reply(state.report(setup, scanner, reading)))
    }
    :turn_up(reel, time) => {
      is_too_soon = is_in_future(time)
      change(state => {
        // A reel that can't be corrected to this time is refused for that, whatever the clock says.
        if is_too_soon and not state.reels.is_taken(reel, time) { fail Refusal.in_the_future }
        state.turn_up(setup, reel, time)
        protocol.turn_up_reply()
      })
    }
    :reel(number) => read(state => protocol.reel_reply(queries.summary(state, setup, number)))
    :defects(reel, after) =>
      read(state => protocol.defects_reply(queries.defects_on(state, setup, reel, after)))
    :unwind(reel, after) =>
      read(state => protocol.unwind_reply(unwinding.from_outside(state, setup, reel, after)))
    :found(reel, place, counter_mm, after) => read(state => {
      protocol.found_reply(unwinding.from_found(state, setup, reel, place, counter_mm, after))
    })
  }
}

fn is_in_future(time: Time) -> Bool { time > (Clock.now() + max_clock_lead).micros() }

fn read(answer: pure fn(State) -> List<u8> fails Refusal allowing marks.Rows) -> List<u8> {
  store.read_state(database.state(), state => answer(state))
}

type Outcome = replied(List<u8>) | refused(Refusal)

// Returns the reply that `apply` makes, once its edits are on disk. If it fails, they're discarded.
fn change(apply: pure fn(edit State) -> List<u8> fails Refusal allowing marks.Rows) -> List<u8> {
  // database.change can't pass on a failure of our own type.
  outcome = database.change(rules.no_caller(), (state, tx) => {
    Outcome.replied(apply(edit state)) catch refusal {
      tx.rollback()
      Outcome.refused(refusal)
    }
  })

  match outcome {
    :replied(reply) => reply
    :refused(refusal) => fail refusal
  }
}
