// Turns frames into requests, and replies into frames. README.md has the layout.
import cursor { Cursor }
import ./defects { Place }
import ./pages { Page }
import ./queries { Listed, Summary }
import ./reels { ReelNumber }
import ./refusal { Refusal }
import ./scanners { Flaw, FlawKind, Flaws, Reading, Verdict }
import ./units { Time }
import ./unwinding { Counted }

// No protocol that a browser speaks begins with this byte.
const magic: u8 = 0xA5

pub const header_size = 4

table Kind | request: u8 | reply: u8 {
  reading  | 0x01        | 0x81
  turn_up  | 0x02        | 0x82
  reel     | 0x03        | 0x83
  defects  | 0x04        | 0x84
  unwind   | 0x05        | 0x85
  found    | 0x06        | 0x86
}

// This is further than the sheet can go at any speed before times run out.
const max_position_um = 1 << 61

const refusal_type: u8 = 0xFF

pub data Header { kind: Kind, body_size: u16 }

pub type Request =
  | reading(scanner: u8, reading: Reading)
  | turn_up(reel: ReelNumber, time: Time)
  | reel(ReelNumber?)
  | defects(reel: ReelNumber, after: Place?)
  | unwind(reel: ReelNumber, after: Place?)
  | found(reel: ReelNumber, place: Place, counter_mm: u32, after: Place?)

// ## Requests

pub fn parse_header(bytes: [u8]) -> Header? {
  claim never panics

  [first, code, _, _] = bytes else return none
  if first != magic { return none }
  Header {
    kind: try Kind.all.first_where(kind => kind.request == code),
    body_size: try bytes.be16(2),
  }
}

pub fn parse_request(kind: Kind, body: [u8]) -> Request? {
  claim never panics

  var fields = cursor.new(body)
  request = read_request(kind, edit fields) catch _ { return none }
  if fields.is_at_end() { request } else { none }
}

fn read_request(kind: Kind, edit fields: Cursor) -> Request {
  match kind {
    :reading => {
      scanner = fields.u8()
      time = read_time(edit fields)
      :reading(scanner, Reading { time, count: fields.be32(), flaws: read_flaws(edit fields) })
    }
    :turn_up => :turn_up(fields.be32(), read_time(edit fields))
    :reel => :reel(if fields.is_at_end() { none } else { fields.be32() })
    :defects => :defects(fields.be32(), read_after(edit fields))
    :unwind => :unwind(fields.be32(), read_after(edit fields))
    :found => :found(fields.be32(), read_place(edit fields), fields.be32(), read_after(edit fields))
  }
}

fn read_time(edit fields: Cursor) -> Time {
  Time.of(Int.of(fields.be64()) else fail Refusal.malformed) else fail Refusal.malformed
}

fn read_flaws(edit fields: Cursor) -> Flaws {
  var flaws = List<Flaw>()
  while not fields.is_at_end() and flaws.size < scanners.max_flaws {
    across_mm = fields.be16()
    flaws.push(Flaw { across_mm, kind: FlawKind.of(fields.u8()) else fail Refusal.malformed })
  }

  flaws
}

fn read_place(edit fields: Cursor) -> Place {
  position_um = Int.wrap(fields.be64())
  if not -max_position_um <= position_um <= max_position_um { fail Refusal.malformed }
  (position_um, fields.be16())
}

// A request for a later page ends with the last defect on the page before.
fn read_after(edit fields: Cursor) -> Place? {
  if fields.is_at_end() { none } else { read_place(edit fields) }
}

// ## Replies

fn frame(code: u8, body: [u8]) -> List<u8> {
  concat([[magic, code], u16(body.size).be_bytes(), body])
}

pub fn refusal_reply(refusal: Refusal) -> List<u8> { frame(refusal_type, [refusal.code]) }

pub fn reading_reply(verdict: Verdict) -> List<u8> { frame(Kind.reading.reply, [verdict.code]) }

pub fn turn_up_reply() -> List<u8> { frame(Kind.turn_up.reply, []) }

pub fn reel_reply(summary: Summary) -> List<u8> {
  var body = List<u8>()
  body.put_be32(summary.reel)
  body.put_be32(summary.previous)
  body.put_be64(u64(summary.started))
  body.put_be64(u64(summary.until))
  body.put_be64(u64(summary.length_um))
  body.push(if summary.is_finished { 1 } else { 0 })
  body.push(summary.status.code)
  frame(Kind.reel.reply, body)
}

pub fn defects_reply(page: Page<Listed>) -> List<u8> {
  var body: List<u8> = [if page.has_more { 1 } else { 0 }]
  for defect in page.defects { put_defect(edit body, defect) }
  frame(Kind.defects.reply, body)
}

pub fn unwind_reply(page: Page<Counted>) -> List<u8> {
  frame(Kind.unwind.reply, distances_body(page))
}

pub fn found_reply(page: Page<Counted>) -> List<u8> {
  frame(Kind.found.reply, distances_body(page))
}

fn distances_body(page: Page<Counted>) -> List<u8> {
  var body: List<u8> = [if page.has_more { 1 } else { 0 }]
  for counted in page.defects {
    body.put_be64(u64.wrap(counted.distance_um))
    put_defect(edit body, counted.defect)
  }

  body
}

fn put_defect(edit body: List<u8>, defect: Listed) {
  body.put_be64(u64.wrap(defect.position_um))
  body.put_be16(defect.across_mm)
  body.put_be64(defect.scanners)
  body.put_be64(defect.kinds)
  body.push(defect.status.code)
}
