// How far a position can be trusted.

// The code is what the client is sent. If several statuses apply, the highest is given.
pub table Status | code: u8 {
  certain        | 0
  not_wound      | 1  // It hasn't got to the reel yet, so a turn-up could still put it on the next.
  unknown_start  | 2  // Where the reel starts isn't known.
  slipped        | 3  // Two scanners' wheels disagree about the sheet's travel.
  unclear        | 4  // Some travel had to be guessed, or it's too near a cut to say which reel.
  broke          | 5  // It's past a break, and may never have been wound.
}

// The statuses that a doubt can give.
pub type Severity = Status where it is :slipped | :unclear | :broke

pub fn worse(a: Status, b: Status) -> Status {
  if a.code >= b.code { a } else { b }
}
