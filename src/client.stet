// A client's side of the protocol, for the tests and the scripts. It's written from README.md, and
// shares nothing with the server.
import cursor

pub fn frame(code: u8, body: [u8]) -> List<u8> {
  concat([[0xA5, code], u16(body.size).be_bytes(), body])
}

pub fn refusal(code: u8) -> List<u8> { frame(0xFF, [code]) }

// Each flaw is its distance across the sheet, and its kind.
pub fn reading(scanner: u8, time: Int, count: Int, flaws: [(u16, u8)] = []) -> List<u8> {
  var body = concat([[scanner], u64(time).be_bytes(), u32(count).be_bytes()])
  for (across_mm, kind) in flaws {
    body.put_be16(across_mm)
    body.push(kind)
  }

  frame(0x01, body)
}

pub fn turn_up(reel: u32, time: Int) -> List<u8> {
  frame(0x02, concat([reel.be_bytes(), u64(time).be_bytes()]))
}

pub fn ask_reel(reel: u32?) -> List<u8> {
  if reel is some(number) { frame(0x03, number.be_bytes()) } else { frame(0x03, []) }
}

pub data Reel {
  number: u32,
  previous: u32,
  started: u64,
  until: u64,
  length_um: u64,
  finished: u8,
  status: u8,
}

fn body_of(reply: [u8], code: u8) -> [u8] {
  if reply.size < 4 or reply != frame(code, reply[4..]) { panic("that isn't the reply expected") }
  reply[4..]
}

pub fn parse_reel(reply: [u8]) -> Reel {
  var fields = cursor.new(body_of(reply, 0x83))
  Reel {
    number: fields.be32(),
    previous: fields.be32(),
    started: fields.be64(),
    until: fields.be64(),
    length_um: fields.be64(),
    finished: fields.u8(),
    status: fields.u8(),
  }
}

pub data Defect { position_um: Int, across_mm: u16, scanners: u64, kinds: u64, status: u8 }

pub data Page { defects: List<Defect>, has_more: Bool }

fn place_of(defect: Defect?) -> List<u8> {
  named = defect else return []
  concat([u64.wrap(named.position_um).be_bytes(), named.across_mm.be_bytes()])
}

pub fn ask_defects(reel: u32, after: Defect? = none) -> List<u8> {
  frame(0x04, concat([reel.be_bytes(), place_of(after)]))
}

fn read_defect(edit fields: cursor.Cursor) -> Defect {
  Defect {
    position_um: Int.wrap(fields.be64()),
    across_mm: fields.be16(),
    scanners: fields.be64(),
    kinds: fields.be64(),
    status: fields.u8(),
  }
}

pub fn parse_defects(reply: [u8]) -> Page {
  var fields = cursor.new(body_of(reply, 0x84)), defects = List<Defect>()
  has_more = fields.u8() == 1
  while not fields.is_at_end() { defects.push(read_defect(edit fields)) }
  Page { defects, has_more }
}

pub fn ask_unwind(reel: u32, after: Defect? = none) -> List<u8> {
  frame(0x05, concat([reel.be_bytes(), place_of(after)]))
}

pub fn ask_found(reel: u32, found: Defect, counter_mm: u32, after: Defect? = none) -> List<u8> {
  frame(0x06, concat([reel.be_bytes(), place_of(found), counter_mm.be_bytes(), place_of(after)]))
}

pub data Counted { distance_um: Int, defect: Defect }

pub data CountedPage { defects: List<Counted>, has_more: Bool }

pub fn parse_unwind(reply: [u8]) -> CountedPage { parse_counted(body_of(reply, 0x85)) }

pub fn parse_found(reply: [u8]) -> CountedPage { parse_counted(body_of(reply, 0x86)) }

fn parse_counted(body: [u8]) -> CountedPage {
  var fields = cursor.new(body), defects = List<Counted>()
  has_more = fields.u8() == 1
  while not fields.is_at_end() {
    defects.push(Counted { distance_um: Int.wrap(fields.be64()), defect: read_defect(edit fields) })
  }

  CountedPage { defects, has_more }
}
