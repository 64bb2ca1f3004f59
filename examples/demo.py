"""Plays the two scanners of line.json against a new server: python3 demo.py PORT"""
import socket
import struct
import sys

STATUSES = ["certain", "not wound", "unknown start", "slipped", "unclear", "broke"]
FLAWS = {60_000: 800, 95_000: 1200, 120_000: 300, 190_000: 2500}  # mm along the sheet: mm across it

server = socket.create_connection(("127.0.0.1", int(sys.argv[1]))).makefile("rwb")


def ask(kind, body):
    server.write(struct.pack(">BBH", 0xA5, kind, len(body)) + body)
    server.flush()
    _, reply_kind, size = struct.unpack(">BBH", server.read(4))
    reply = server.read(size)
    if reply_kind == 0xFF:
        sys.exit(f"refused with code {reply[0]}")
    return reply


def report(scanner, time, count, paper_mm):
    flaw = struct.pack(">HB", FLAWS[paper_mm], 0) if paper_mm in FLAWS else b""
    ask(0x01, struct.pack(">BQI", scanner, time, count) + flaw)


def show_distances(page):
    flaws = list(struct.iter_unpack(">qqHQQB", page[1:]))
    for distance, _, across, _, _, status in flaws:
        print(f"  counter at {distance / 1e6} m, {across} mm across, {STATUSES[status]}")
    return flaws


# The sheet runs 50 m, backs up 10 m, and runs on to 160 m. Scanner 1's counter rolls over twice.
meters = [*range(0, 50), *range(50, 40, -1), *range(40, 161)]
ask(0x02, struct.pack(">IQ", 7, 0))
for step, meter in enumerate(meters):
    time, mm = 100_000 * step, 1000 * meter
    report(1, time, mm % 65_536, mm + 10_000)
    report(2, time, 2 * mm, mm + 50_000)
    if meter == 100:
        ask(0x02, struct.pack(">IQ", 8, time))

# The sheet breaks, and scanner 2's counter is cleared.
report(1, time + 100_000, mm % 65_536, None)
report(2, time + 100_000, 0, None)

for reel in (7, 8):
    *_, length, _, status = struct.unpack(">IIQQQBB", ask(0x03, struct.pack(">I", reel)))
    print(f"reel {reel}: {length / 1e6} m, {STATUSES[status]}")
    page = ask(0x04, struct.pack(">I", reel))
    for position, across, scanners, _, status in struct.iter_unpack(">qHQQB", page[1:]):
        seen_by = [scanner for scanner in range(64) if scanners >> scanner & 1]
        print(f"  {position / 1e6} m in, {across} mm across, seen by {seen_by}, {STATUSES[status]}")

print("unwinding reel 7:")
flaws = show_distances(ask(0x05, struct.pack(">I", 7)))

# The crew tore off an outer wrap before they cleared their counter, so the first flaw comes early.
_, position, across, *_ = flaws[0]
print("after finding the first flaw at 2.0 m:")
show_distances(ask(0x06, struct.pack(">IqHI", 7, position, across, 2_000)))
