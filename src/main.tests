// These tests run the real main on a simulated network, disk and clock.
import json
import tasks
import server/scenarios { checkpoint, power_loss, send_sigterm, set_disk_fault, start, write_bytes }
import ./answers { Answer, unwound }
import ./breaks
import ./corrections { at_110, mistimed_shift }
import ./handovers
import ./refusal as refusals
import ./shift { Shift }
import ./silences
import ./statuses { Status }
import ./suspects
import ./unwinding
import ./client { ask_defects, ask_found, ask_reel, ask_unwind, frame, reading, refusal, turn_up }

with scenarios

const setup_file = `
  {
    "top_speed_mm_per_s": 30000,
    "scanners": [
      {"id": 1, "distance_mm": 10000, "encoder": {"nm_per_count": 1000000, "counter_bits": 16}},
      {"id": 2, "distance_mm": 50000, "encoder": {"nm_per_count": 500000, "counter_bits": 32}}
    ]
  }
  `

fn with_server(scenario: fn()) { with_server_for(setup_file, scenario) }

fn with_server_for(setup: Str, scenario: fn()) {
  scenarios.run(
    main,
    settings: ["--listen", "127.0.0.1:8090", "--setup", "line.json"],
    files: [("line.json", setup)],
    scenario,
  )
}

// Sends bytes on the named connection, which stays open, and returns all that comes back.
fn send(connection: Str, bytes: [u8]) -> List<u8> { write_bytes(connection, bytes, 10s).bytes() }

const first: List<u8> = frame(0x81, [0])
const forward: List<u8> = frame(0x81, [1])

test "a reading is saved, and only the latest can be sent again" {
  with_server(() => {
    expect send("a", reading(1, 1_000, 5)) == first
    expect send("a", reading(1, 2_000, 6)) == forward

    power_loss()
    start([])
    expect send("b", reading(1, 2_000, 6)) == forward
    expect send("b", reading(1, 2_000, 7)) == refusal(4)
    expect send("b", reading(1, 1_000, 5)) == refusal(4)
    expect send("b", reading(2, 1_000, 5)) == first
  })
}

test "a scanner is told what its count was taken to mean" {
  with_server(() => {
    for (ms, count, verdict) in [
      (0, 63_000, 0),
      (100, 65_000, 1),
      (200, 1_000, 2),
      (300, 900, 3),
      (400, 30_000, 4),
      (9_000, 30_000, 5),
    ] {
      expect send("a", reading(1, ms * 1000, count)) == frame(0x81, [u8(verdict)])
    }
  })
}

test "statuses and refusals have the codes that README.md gives" {
  statuses: List<Status> = [:certain, :not_wound, :unknown_start, :slipped, :unclear, :broke]
  expect statuses.map(status => status.code) == [0, 1, 2, 3, 4, 5]
  expect refusals.Refusal.all.map(reason => reason.code) == [1, 2, 3, 4, 5, 6, 7, 8, 9, 10, 11, 12]
}

test "a reading that can't be right is refused, and the connection stays open" {
  with_server(() => {
    expect send("a", reading(3, 1_000, 5)) == refusal(2)
    expect send("a", reading(255, 1_000, 5)) == refusal(2)
    expect send("a", reading(1, 1_000, 65_536)) == refusal(3)
    expect send("a", reading(1, (Clock.now() + 1m).micros(), 5)) == refusal(5)
    expect send("a", reading(1, 1_000, 65_535)) == first
  })
}

test "a client can ask for a reel, or for the one that's being wound" {
  with_server(() => {
    expect send("winder", ask_reel(none)) == refusal(10)
    expect send("winder", turn_up(41, 1_000_000)) == frame(0x82, [])
    for ms in 1_000..=1_200 by 100 {
      _ = send("a", reading(1, ms * 1000, 10 * ms) + reading(2, ms * 1000, 20 * ms))
    }

    expect send("winder", turn_up(42, 1_150_000)) == frame(0x82, [])
    expect client.parse_reel(send("office", ask_reel(41))) == client.Reel {
      number: 41,
      previous: 0,
      started: 1_000_000,
      until: 1_150_000,
      length_um: 1_500_000,
      finished: 1,
      status: 0,
    }

    current = client.parse_reel(send("office", ask_reel(none)))
    expect (current.number, current.previous, current.finished) == (42, 41, 0)
    expect send("office", ask_reel(43)) == refusal(9)
    expect send("winder", turn_up(41, 1_160_000)) == refusal(8)
    expect send("winder", turn_up(43, (Clock.now() + 1m).micros())) == refusal(5)
  })
}

test "two scanners' reports of a flaw come back as one defect, after a power failure" {
  with_server(() => {
    _ = send("winder", turn_up(41, 0))
    for second in 0..=4 {
      time = second * 1_000_000
      _ = send(
        "near",
        reading(1, time, 10_000 * second, if second == 4 { [(1_205, 63)] } else { [] }),
      )
      _ = send(
        "far",
        reading(2, time, 20_000 * second, if second == 0 { [(1_200, 2)] } else { [] }),
      )
    }

    power_loss()
    start([])
    defect = client.Defect {
      position_um: 50_000_000,
      across_mm: 1_200,
      scanners: 0b110,
      kinds: 0x8000_0000_0000_0004,
      status: 1,
    }

    expect client.parse_defects(send("office", ask_defects(41)))
      == client.Page { defects: [defect], has_more: false }
    expect send("office", ask_defects(41, after: defect)) == frame(0x84, [0])
    expect send("office", ask_defects(42)) == refusal(9)
  })
}

test "frames may be split anywhere, or sent together" {
  with_server(() => {
    frames = reading(1, 1_000, 5) + reading(1, 2_000, 6)
    expect send("a", frames[..3]) == []
    expect send("a", frames[3..9]) == []
    expect send("a", frames[9..]) == first + forward
  })
}

test "a malformed frame closes the connection, and the frames behind it aren't run" {
  with_server(() => {
    for index, bad in [
      copy "junk".bytes,
      frame(0x7E, []),
      frame(0x01, [1, 2, 3]),
      frame(0x01, List.filled(14, u8(0))),
      reading(1, (1 << 53) + 1, 0),
      reading(1, 1_000, 0, [(0, 64)]),
      reading(1, 1_000, 0, List.filled(257, (u16(0), u8(0)))),
      frame(0x04, [0, 0, 0, 0, 0x7F, 0, 0, 0, 0, 0, 0, 0, 0, 0]),
      frame(0x05, []),
      frame(0x05, List.filled(13, u8(0))),
      ask_unwind(1, after: flaw_at(1 << 62)),
      frame(0x06, List.filled(14, u8(0))),
      frame(0x06, List.filled(29, u8(0))),
      ask_found(1, flaw_at(1 << 62), 0),
    ] {
      reply = write_bytes("stranger-{index}", bad + reading(1, 9_000, 0), 1s)
      expect reply.bytes() == refusal(1)
      expect reply.is_closed()
    }

    expect send("a", reading(1, 1_000, 5)) == first
  })
}

test "a reading that can't be saved closes the connection, and can be sent again" {
  with_server(() => {
    set_disk_fault(:full)
    reply = write_bytes("a", reading(1, 1_000, 5) + reading(1, 2_000, 6), 10s)
    expect reply.bytes() == refusal(6)
    expect reply.is_closed()

    set_disk_fault(:ok)
    expect send("b", reading(1, 1_000, 5)) == first
  })
}

test "the server doesn't start with a setup that can't be right" {
  (right, wrong) = each(
    (`"id": 2`, `"id": 1`),
    (`"counter_bits": 32`, `"counter_bits": 33`),
    (`"nm_per_count": 500000`, `"nm_per_count": 0`),
    (`"nm_per_count": 500000`, `"nm_per_count": 1000000000`),  // a count is over the tolerance
    (`"distance_mm": 10000`, `"distance_mm": -1`),
    (`"scanners"`, `"misspelled": 1, "scanners"`),
  )
  bad_file = setup_file.replace(right, wrong)
  scenarios.run(main, autostart: false, files: [("line.json", bad_file)], () => {
    expect scenarios.run_command("--listen 127.0.0.1:8090 --setup line.json").exit_code == 2
  })
}

// Each defect's millimeters into the reel, and its scanners.
fn listing(reel: u32) -> List<(Int, u64)> {
  page = client.parse_defects(send("office", ask_defects(reel)))
  page.defects.map(defect => (defect.position_um / 1000, defect.scanners))
}

// The line runs at 20 m/s. Scanner 2 sees a flaw at once, and scanner 1 sees it two seconds later.
fn reading_at(scanner: u8, second: Int) -> List<u8> {
  flaws: List<(u16, u8)> = if second == 4 - 2 * Int(scanner) { [(700, 0)] } else { [] }
  reading(scanner, second * 1_000_000, 20_000 * second * scanner, flaws)
}

test "scanners and the winder can all send at once, in any order" {
  with_server(() => {
    _ = simulate(only: [], () => tasks.map_index(3, id => {
      if id == 0 { return send("winder", turn_up(1, 0) + turn_up(2, 2_000_000)) }
      send("scanner-{id}", [0, 1, 2, 3].flat_map(second => reading_at(u8(id), second)))
    }))

    expect listing(1) == []
    expect listing(2) == [(10_000, 0b110)]
  })
}

test "frames that are refused or sent again leave no trace in the answers" {
  with_server(() => {
    future = (Clock.now() + 24h).micros()
    _ = send("line", turn_up(1, 0))
    for second in 0..=3 {
      readings = reading_at(1, second) + reading_at(2, second)
      replies = send("line", readings)
      expect send("again", readings + turn_up(1, 0)) == replies + frame(0x82, [])

      time = second * 1_000_000
      for (request, code) in [
        (reading(3, time + 1, 0, [(9, 0)]), 2),
        (reading(1, time + 1, 65_536, [(9, 0)]), 3),
        (reading(1, time, 0, [(9, 0)]), 4),
        (reading(1, future, 0, [(9, 0)]), 5),
        (turn_up(2, 0), 4),
        (turn_up(2, future), 5),
        (turn_up(1, time + 60_000_001), 8),
      ] {
        expect send("again", request) == refusal(u8(code))
      }
    }

    expect listing(1) == [(50_000, 0b110)]
    reel = client.parse_reel(send("office", ask_reel(none)))
    expect (reel.number, reel.length_um, reel.status) == (1, 60_000_000, 0)
    expect send("office", ask_reel(2)) == refusal(9)
  })
}

test "of two winders that give one number to turn-ups over 60 s apart, just one succeeds" {
  with_server(() => {
    replies = simulate(only: [], () => tasks.map_index(2, i => {
      send("winder-{i}", turn_up(7, 60_000_001 * i))
    }))

    expect replies.sorted() == [frame(0x82, []), refusal(8)]
  })
}

// This runs many times, with a crash, a power loss or a failed disk at each write and sync in turn.
test "whatever fails, an acknowledged flaw is kept, and one that's sent again is listed once" {
  set_time_limit(120s)
  with_server(() => {
    _ = send("setup", turn_up(1, 0) + reading_at(1, 0))
    reply = simulate(() => send("before", reading_at(2, 0)))
    if reply != first { expect send("after", reading_at(2, 0)) == first }

    power_loss()
    start([])
    expect listing(1) == [(50_000, 0b100)]
    for second in 1..=3 {
      _ = send("later", reading_at(1, second) + reading_at(2, second))
    }

    expect listing(1) == [(50_000, 0b110)]
    expect client.parse_reel(send("office", ask_reel(1))).length_um == 60_000_000
  })
}

test "a flaw that's waiting for another scanner survives a shutdown" {
  with_server(() => {
    _ = send("before", turn_up(1, 0) + reading_at(2, 0))
    since = checkpoint()
    send_sigterm()
    expect since.exit_codes() == [0]

    start([])
    _ = send("after", reading_at(1, 0))
    expect listing(1) == [(50_000, 0b100)]
  })
}

fn answer(connection: Str, number: u32) -> Answer {
  reel = client.parse_reel(send(connection, ask_reel(number)))
  page = client.parse_defects(send(connection, ask_defects(number)))
  Answer {
    length: (Int(reel.length_um) / 1000, Status.all[reel.status]),
    flaws: page.defects.map(defect => (defect.position_um / 1000, Status.all[defect.status])),
  }
}

fn frames_of(shift: Shift) -> List<List<u8>> {
  shift.frames_in(:second_leads).map(sent => match sent {
    :reading(id, seen) => reading(
      u8(id),
      seen.time,
      seen.count,
      seen.flaws.map(flaw => (flaw.across_mm, u8(flaw.kind))),
    )
    :turn_up(reel, time) => turn_up(reel, time)
  })
}

test "power failures change no answer about a silence, a handover or a broken reel" {
  set_time_limit(120s)
  shift = match each(0..8) {
    0 => silences.slip_in_silence(3_000, 15, 100_000)
    1 => breaks.after_break([(30_000, -1, -1), (10_000, 20, 20)])
    2 => handovers.coarse_shift()
    3 => suspects.pulled_back(turn_ups_ms: [80_000, 110_000])
    4 => suspects.stop_in_silence(3_000, gain: 500_000)
    5 => breaks.break_at_turn_up(50_020_000)
    6 => suspects.stop_in_silence(3_000, gain: 500_000, turn_up_ms: 90_000)
    else => breaks.after_break([(10_000, -10, -10), (60_000, 0, 20)])
  }

  with_server_for(json.encode(shift.setup), () => {
    // The power fails every 11.5 s, which is in the silence and in what follows the break.
    for index, batch in frames_of(shift).chunks(230) {
      _ = send("line-{index}", batch.flat_map(bytes => bytes))
      power_loss()
      start([])
    }

    state = shift.deliver(:first_leads)
    for reel in 1..=shift.reel {
      expect answer("office", reel) == Answer(state, shift.setup, reel)
    }

    for reel in 1..shift.reel {
      page = client.parse_unwind(send("crew", ask_unwind(reel)))
      expect page.defects.map(item => (item.distance_um / 1000, Status.all[item.defect.status]))
        == unwound(state, shift.setup, reel)
    }
  })
}

// ## Unwinding

// Only a defect's place is sent in a request.
fn flaw_at(position_um: Int, across_mm: u16 = 500) -> client.Defect {
  client.Defect { position_um, across_mm, scanners: 0b10, kinds: 1, status: 0 }
}

// Each flaw is its meters on the crew's counter and from the core, and its status.
fn last_page(flaws: [(Int, Int, Status)]) -> client.CountedPage {
  defects = flaws.map(((distance_m, position_m, status)) => client.Counted {
    distance_um: 1_000_000 * distance_m,
    defect: client.Defect { ..flaw_at(1_000_000 * position_m), status: status.code },
  })

  client.CountedPage { defects, has_more: false }
}

fn after_restart(shift: Shift, scenario: fn()) {
  with_server_for(json.encode(shift.setup), () => {
    for batch in frames_of(shift).chunks(230) { _ = send("line", batch.flat_map(bytes => bytes)) }
    power_loss()
    start([])
    scenario()
  })
}

test "the crew gets a reel's flaws from the outside, and no refusal closes their connection" {
  set_time_limit(120s)
  after_restart(unwinding.slipped_shift(has_silence: true), () => {
    found = flaw_at(985_000_000)
    _ = send("winder", turn_up(3, 200_000_000))
    for (reel, code) in [(99, 9), (3, 10), (2, 11)] {
      expect send("crew", ask_unwind(u32(reel))) == refusal(u8(code))
      expect send("crew", ask_found(u32(reel), found, 0)) == refusal(u8(code))
    }

    expect send("crew", ask_found(1, flaw_at(985_000_000, 501), 0)) == refusal(12)

    outer: List<(Int, Int, Status)> = [(50, 1_935, :certain), (1_000, 985, :unclear)]
    inner: List<(Int, Int, Status)> = [(1_835, 150, :unclear), (1_885, 100, :unclear)]
    expect client.parse_unwind(send("crew", ask_unwind(1))) == last_page(outer + inner)
    expect client.parse_unwind(send("crew", ask_unwind(1, after: found))) == last_page(inner)

    expect client.parse_found(send("crew", ask_found(1, found, 1_000_000)))
      == last_page([(1_835, 150, :slipped), (1_885, 100, :slipped)])
    expect client.parse_found(send("crew", ask_found(1, found, 7_000, flaw_at(150_000_000))))
      == last_page([(892, 100, :slipped)])
    expect send("crew", ask_found(1, flaw_at(100_000_000), u32.max_value())) == frame(0x86, [0])
  })
}

test "the crew can work through a broken reel, with distances that may be negative" {
  set_time_limit(120s)
  after_restart(unwinding.broken_shift(), () => {
    expect client.parse_unwind(send("crew", ask_unwind(1)))
      == last_page([1_980, 1_950, 1_000, 150, 100].map(m => (1_970 - m, m, Status.broke)))
    expect client.parse_found(send("crew", ask_found(1, flaw_at(1_950_000_000), 35_000)))
      == last_page([(985, 1_000, :certain), (1_835, 150, :certain), (1_885, 100, :certain)])
  })
}

// ## Corrections

const accepted: List<u8> = frame(0x82, [])

test "a correction outlasts a power failure, and the frame that it corrected being sent again" {
  set_time_limit(120s)
  after_restart(mistimed_shift(), () => {
    expect send("operator", turn_up(2, 160_000_001)) == refusal(8)
    expect send("operator", turn_up(2, 110_000_000)) == accepted

    power_loss()
    start([])
    expect send("winder", turn_up(2, 100_000_000)) == refusal(8)
    expect send("winder", turn_up(2, 110_000_000)) == accepted
    expect [answer("office", 1), answer("office", 2)] == at_110
  })
}

test "a correction that's in the future is refused with 5, unless it couldn't be made anyway" {
  with_server(() => {
    now = Clock.now().micros()
    _ = send("winder", turn_up(1, now - 1_000_000) + turn_up(2, now))
    expect send("winder", turn_up(2, now + 60_000_000)) == refusal(5)
    expect send("winder", turn_up(2, now + 60_000_001)) == refusal(8)
    expect send("winder", turn_up(1, now + 50_000_000)) == refusal(8)
    expect send("winder", turn_up(2, now + 4_000_000)) == accepted
  })
}

fn start_of(reel: u32) -> u64 { client.parse_reel(send("office", ask_reel(reel))).started }

// This runs many times, with a crash, a power loss or a failed disk at each write and sync in turn.
test "whatever fails, an acknowledged correction is kept, and none is half made" {
  set_time_limit(120s)
  with_server(() => {
    readings = [0, 1, 2, 3].flat_map(second => reading_at(1, second) + reading_at(2, second))
    _ = send("setup", turn_up(1, 0) + turn_up(2, 2_000_000) + readings)
    reply = simulate(() => send("operator", turn_up(2, 2_750_000)))

    power_loss()
    start([])
    is_kept = reply == accepted or start_of(2) != 2_000_000
    expect (start_of(2), listing(1), listing(2))
      == if is_kept {
        (2_750_000, [(50_000, 0b110)], [])
      } else {
        (2_000_000, [], [(10_000, 0b110)])
      }

    expect send("winder", turn_up(2, 2_000_000)) == if is_kept { refusal(8) } else { accepted }
  })
}

test "of a correction and a turn-up that would come before it, just one succeeds" {
  with_server(() => {
    readings = [0, 1, 2, 3].flat_map(second => reading_at(1, second) + reading_at(2, second))
    _ = send("setup", turn_up(1, 0) + readings)
    requests = [turn_up(1, 2_000_000), turn_up(2, 1_000_000)]
    replies = simulate(only: [], () => tasks.map_index(2, i => send("winder-{i}", requests[i])))
    expect replies == if start_of(1) == 0 { [refusal(8), accepted] } else { [accepted, refusal(4)] }
  })
}
