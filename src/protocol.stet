// Turns frames into requests, and replies into frames. README.md has the layout.
import cursor { Cursor }
import ./refusal { Refusal }
import ./scanners { Reading, Verdict }
import ./units { Time }

// No protocol that a browser speaks begins with this byte.
const magic: u8 = 0xA5

pub const header_size = 4

table Kind | request: u8 | reply: u8 {
  reading  | 0x01        | 0x81
}

const refusal_type: u8 = 0xFF

pub data Header { kind: Kind, body_size: u16 }

pub type Request = | reading(scanner: u8, reading: Reading)

// ## Requests

pub fn parse_header(bytes: [u8]) -> Header? {
  claim never panics

  [first, code, _, _] = bytes else return none
  if first != magic { return none }
  Header {
    kind: try Kind.all.first_where(kind => kind.request == code),
    body_size: try bytes.be16(2),
  }
}

pub fn parse_request(kind: Kind, body: [u8]) -> Request? {
  claim never panics

  var fields = cursor.new(body)
  request = read_request(kind, edit fields) catch _ { return none }
  if fields.is_at_end() { request } else { none }
}

fn read_request(kind: Kind, edit fields: Cursor) -> Request {
  match kind {
    :reading => {
      scanner = fields.u8()
      :reading(scanner, Reading { time: read_time(edit fields), count: fields.be32() })
    }
  }
}

fn read_time(edit fields: Cursor) -> Time {
  Time.of(Int.of(fields.be64()) else fail Refusal.malformed) else fail Refusal.malformed
}

// ## Replies

fn frame(code: u8, body: [u8]) -> List<u8> {
  concat([[magic, code], u16(body.size).be_bytes(), body])
}

pub fn refusal_reply(refusal: Refusal) -> List<u8> { frame(refusal_type, [refusal.code]) }

pub fn reading_reply(verdict: Verdict) -> List<u8> { frame(Kind.reading.reply, [verdict.code]) }
