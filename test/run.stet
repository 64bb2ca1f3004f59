// Runs the built server on real sockets and a real disk, with as many scanners and as many flaws in
// a frame as it allows. It starts in an empty folder, with the program's path in PROGRAM and a free
// port in PORT.
import exec
import io
import net
import settings
import tasks
import /src/client

// The scanners are 2 m apart, and the sheet moves that far between readings. So each of them sees
// the flaws at one of its readings.
const scanner_count = 64
const spacing_mm = 2_000
const period_us = 100_000
const reading_count = 200

// At each of these distances into the reel, there's a row of 256 flaws across the sheet.
const rows_mm: List<Int> = List.filled_by(12, row => 130_000 + 10_000 * row)

const row_of_flaws: List<(u16, u8)> =
  List.filled_by(256, index => (u16(30 * index), u8(index % 64)))

fn setup_file() -> Text {
  encoder = `{"nm_per_count": 1000000, "counter_bits": 16}`
  scanners = List.filled_by(scanner_count, id => {
    "\{\"id\": {id}, \"distance_mm\": {spacing_mm * id}, \"encoder\": {encoder}}"
  })

  "\{\"top_speed_mm_per_s\": 30000, \"scanners\": [{scanners.join(", ")}]}"
}

fn start_server(port: net.Port) -> exec.Child {
  program = Env.get("PROGRAM") else panic("PROGRAM isn't set")
  command = exec.any_program(program, ["--listen", "127.0.0.1:{port}", "--setup", "line.json"])
  :started(server) = exec.start(command, exec.Start { output: :pipe, error: :inherit })
    else panic("the server didn't start")
  if Exec.stream(server, :output)?.next() is none { panic("the server didn't start") }
  server
}

fn ask(socket: net.Conn, request: [u8]) -> List<u8> {
  socket.add(request)
  var reply = List<u8>()
  while not (reply.be16(2) is some(size) and reply.size >= 4 + Int(size)) {
    reply.extend(socket.next() else panic("the server hung up"))
  }

  reply
}

fn scan(port: net.Port, id: Int) {
  socket = net.connect("127.0.0.1", port)
  for step in 0..reading_count {
    is_at_row = rows_mm.has(spacing_mm * (step + id))
    count = (1_000 * id + spacing_mm * step) % 65_536
    request =
      client.reading(u8(id), period_us * step, count, if is_at_row { row_of_flaws } else { [] })
    if ask(socket, request).get(1) != 0x81 { panic("a reading was refused") }
  }
}

fn check_reel(port: net.Port) {
  socket = net.connect("127.0.0.1", port)
  reel = client.parse_reel(ask(socket, client.ask_reel(1)))
  if reel.length_um != 1000 * spacing_mm * (reading_count - 1) { panic("the length is wrong") }

  var defects = List<client.Defect>()
  loop {
    page = client.parse_defects(ask(socket, client.ask_defects(1, after: defects.last())))
    defects.append(page.defects)
    if not page.has_more { break }
  }

  expected = rows_mm.flat_map(mm => row_of_flaws.map(((across_mm, kind)) => client.Defect {
    position_um: 1000 * mm,
    across_mm,
    scanners: u64.max_value(),
    kinds: u64(1) << kind,
    status: 0,
  }))

  if defects != expected { panic("the defects are wrong") }
  check_unwinding(socket, Int(reel.length_um), expected.reversed())
}

fn check_unwinding(socket: net.Conn, length_um: Int, defects: [client.Defect]) {
  expected =
    defects.map(defect => client.Counted { distance_um: length_um - defect.position_um, defect })
  unwound = all_pages(after => client.parse_unwind(ask(socket, client.ask_unwind(1, after))))
  if unwound != expected { panic("the distances from the outside are wrong") }

  counter_mm = u32(expected[0].distance_um / 1000)
  rest = all_pages(after => {
    client.parse_found(ask(socket, client.ask_found(1, defects[0], counter_mm, after)))
  })

  if rest != expected[1..] { panic("the distances from the first flaw are wrong") }
}

fn all_pages<E>(fetch: fn(client.Defect?) -> client.CountedPage fails E) -> List<client.Counted> {
  var defects = List<client.Counted>()
  loop {
    page = fetch(defects.last()?.defect)
    defects.append(page.defects)
    if not page.has_more { return defects }
  }
}

fn main() {
  port = settings.port("PORT") else panic("PORT isn't set")
  io.save("line.json", setup_file())

  first = start_server(port)
  _ = ask(net.connect("127.0.0.1", port), client.turn_up(1, 0))
  _ = tasks.map_index(scanner_count, id => scan(port, id))

  // The turn-up's first time puts most of the flaws on reel 2, until it's corrected.
  for step in [70, reading_count - 1] {
    reply = ask(net.connect("127.0.0.1", port), client.turn_up(2, period_us * step))
    if reply != client.frame(0x82, []) { panic("a turn-up was refused") }
  }

  check_reel(port)
  _ = exec.stop(first, :kill, 10s)

  second = start_server(port)
  check_reel(port)
  if exec.stop(second, :term, 10s) is not :exited(0) { panic("the server didn't stop cleanly") }
}
