// A client's side of the protocol, for the tests and the scripts. It's written from README.md, and
// shares nothing with the server.

pub fn frame(code: u8, body: [u8]) -> List<u8> {
  concat([[0xA5, code], u16(body.size).be_bytes(), body])
}

pub fn refusal(code: u8) -> List<u8> { frame(0xFF, [code]) }

pub fn reading(scanner: u8, time: Int, count: Int) -> List<u8> {
  frame(0x01, concat([[scanner], u64(time).be_bytes(), u32(count).be_bytes()]))
}
