# Reviews

## 2027-01-07, at b7c6588
Four bugs, all seen on the built server. None is in correcting a turn-up.

Unless a case says otherwise, it's on a new server with a top speed of 30 m/s and the default tolerances. Scanner 1 is 10 m from the reel and scanner 2 is 50 m, both with 1 mm a count and 32 bits. Both show 1,000,000 at second 0, when reel 1 is turned up, and report every 100 ms and at each flaw. Frames arrive in order of time, and flaws are 500 mm across. A *jump* is scanner 2's count gaining 500,000 from its reading at 50.1 s on.

### Bugs, worst first
**1. A flaw on paper that was thrown away after a break is `certain` on the next reel.**
- Input: both wheels run at 20 m/s until 50 s, and there's a jump. They stand until 55 s, unwind at 5 m/s until 75 s, stand until 80 s, and run at 20 m/s until 120 s. Reel 2 is turned up at 80 s, and reel 3 at 110 s. One flaw is 30 m short of the reel at the break. Scanner 2 reports it at 49 s, and again at 59 s as the tail is pulled back past it. Nothing sees it after that.
- Right: it's on reel 1 as `broke`, and reel 2 has no certain flaw. NOTES.md says that a flaw which wasn't wound stays on the broken reel, or lands on the next "never as certain". Rules 4 and 8 rule it out too. README.md's Limits tell the crew to unwind through the wheels.
- Seen: reel 1 lists it at 1,030 m as `broke`, and reel 2 lists it at **130 m as `certain`**. UNWIND sends the crew to 470 m on reel 2, as `certain`.
- If 50 m is threaded before the turn-up, it's `certain` at 80 m. If scanner 2's frames from 49.6 s to 57.9 s arrive after scanner 1's, it's `certain` at 130 m, and **reel 1 doesn't list it at all**.

**2. With a coarse encoder, dropouts put `certain` positions out by several times the tolerance.**
- Input: scanner 1 has 100 mm a count, which the setup accepts. The sheet runs at 13.33 m/s until 110 s, and each count is the true travel from 0, rounded down. Scanner 1 sends nothing between its readings at 1.5 s and 5.2 s, and likewise every 10 s, ten times in all. Scanner 2 misses nothing. Scanner 1 reports a flaw at 99 s, and reel 2 is turned up at 105 s.
- Right: the flaw is within 200 mm of 1,329.67 m, or isn't certain (rule 4). The reel is 1,399.65 m. No wheel slips or is off its size, and the clocks and speed are exact, so nothing in README.md's Limits applies.
- Seen: the flaw is `certain` at **1,328.81 m, 860 mm out**, and the reel is `certain` at 1,398.81 m. With 1 mm a count, both are exact. With 3 s dropouts at random times, three were enough for 290 mm at 200 mm a count, and thirty gave 210 mm at 50 mm a count.

**3. A scanner's restart makes a reel `unclear` for a stop that never happened.**
- Input: the sheet runs at a steady 20 m/s until 120 s, and reel 2 is turned up at 100 s. Both counts start at 9,000,000. Scanner 2 sends nothing between 20 s and 60 s, and comes back counting from 0. Scanner 1 reports flaws at 30.00002 s and 80 s. The first is 20 µs after a routine reading, so it has the same count.
- Right: the reel is 2,000 m, with flaws at 610 m and 1,610 m, all `certain`. By NOTES.md, a restart only casts doubt on a stop while the scanner was away.
- Seen: the reel and both flaws are **`unclear`**. With the first flaw at 30.0002 s, all are `certain`.

**4. Paper that's unwound after a break stays in the reel's length if the frames come late.**
- Input: as in bug 1 with no flaw, but only scanner 1's wheel counts the 100 m of unwinding, as when the tail doesn't reach scanner 2. From 53.1 s to 77.9 s, scanner 2's frames all arrive before scanner 1's, as they may after an outage. All are accepted.
- Right: reel 1 is 900 m (rule 8), as it is when the same frames arrive in order.
- Seen: it's **1,000 m**. It says `broke` either way.

### For the owner to decide
These look deliberate, and most are named in README.md or NOTES.md. Each was tried, and could hurt a user.
- **A jog after threading leaves a flaw off the new reel.** After a break, 100 m was threaded and the sheet backed up 5 m before the turn-up. A flaw 2.5 m into the new reel was listed only on the broken one. The new reel was `certain`, with no flaws.
- **A silence hides a slip.** Scanner 1 slipped 4 m while scanner 2 was silent for 59 s, and a flaw was `certain` and 4 m out. With both reporting, it was `slipped`. A 10 m slip in a silence of 61 s was `certain` too.
- **A break where no count jumps** looks like a stop. A flaw that was never wound was `certain`, as was the reel.
- **A stalled wheel merges flaws.** Three flaws, 60 m apart, passed both scanners while scanner 1's wheel stood for 10 s. They were listed as two, both `slipped`, with nothing to show that there were more.
- **Who reconnects first can decide whether a reel broke.** Scanner 2 restarted while both scanners' frames were held up for 26 s. With its frames first, an unbroken 2,000 m reel was 400 m and `broke` for good. In order of time, it was `certain`.
- **A reversal of over 100 m while all are silent is taken as no travel,** which neither README.md nor NOTES.md says. After 150 m, the paper was measured twice and a flaw was listed twice, as `unclear`. After a break, the 150 m stayed in the reel's length, though 90 m came off it.
- **A wrong clock or distance lists a flaw twice, both `certain`:** 2 m apart for 100 ms, and 1 m apart for a `distance_mm` that's 1 m out. Limits doesn't name the distance. A wheel that's 0.1% off put a `certain` flaw 1.8 m out.
- **Code 4 doesn't always mean "saved".** After one reading that's stamped 3 s ahead, a new reading with the right time and a flaw got 4.
- **A correction can't go back to an earlier time exactly.** 2 at 110 and then 2 at 100 gets 8, though the ticket allows it. This is the open question in NOTES.md.

### Tried, with nothing found
- 300 random runs against a model that knows where the flaws are. They had two or three scanners, 16 to 32 bits, up to 5 mm a count, changes of speed, reversals, silences, restarts, slips, jumps and late frames. On their finished reels, leaving out runs that backed up past a core, every `certain` answer that was checked was within its tolerance. That includes about 9,400 positions in DEFECTS.
- The same runs with wrong turn-ups that were then corrected, and a kill and a resend partway. All four queries matched a server that was told the right times, with no status milder. The edges at 60 s and codes 4 and 8 were right.
- Two scanners and the winder sending at once through 11 kills: all 289 flaws were listed once, in place. A second server on the same data folder is refused.
- 3,000 random frames, extreme page positions, 257 flaws, a half-closed connection, a clock that starts in 1970, and setups with mistakes.
- 64 scanners with full frames. Also an hour with a dead wheel and 359,000 defects, whose pages took 6 s in all for DEFECTS and 15 s for UNWIND.
