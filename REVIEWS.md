# Reviews
Bugs 1, 2, 5, 6, 7 and 8 have since been fixed, and the question on correcting back to an earlier time is settled. Bugs 3, 4 and 9 stand.

## 2027-01-07, at b7c6588
Four bugs, all seen on the built server. None is in correcting a turn-up.

Unless a case says otherwise, it's on a new server with a top speed of 30 m/s and the default tolerances. Scanner 1 is 10 m from the reel and scanner 2 is 50 m, both with 1 mm a count and 32 bits. Both show 1,000,000 at second 0, when reel 1 is turned up, and report every 100 ms and at each flaw. Frames arrive in order of time, and flaws are 500 mm across. A *jump* is scanner 2's count gaining 500,000 from its reading at 50.1 s on.

### Bugs, worst first
**1. A flaw on paper that was thrown away after a break is `certain` on the next reel.**
- Input: both wheels run at 20 m/s until 50 s, and there's a jump. They stand until 55 s, unwind at 5 m/s until 75 s, stand until 80 s, and run at 20 m/s until 120 s. Reel 2 is turned up at 80 s, and reel 3 at 110 s. One flaw is 30 m short of the reel at the break. Scanner 2 reports it at 49 s, and again at 59 s as the tail is pulled back past it. Nothing sees it after that.
- Right: it's on reel 1 as `broke`, and reel 2 has no certain flaw. NOTES.md says that a flaw which wasn't wound stays on the broken reel, or lands on the next "never as certain". Rules 4 and 8 rule it out too. README.md's Limits tell the crew to unwind through the wheels.
- Seen: reel 1 lists it at 1,030 m as `broke`, and reel 2 lists it at **130 m as `certain`**. UNWIND sends the crew to 470 m on reel 2, as `certain`.
- If 50 m is threaded before the turn-up, it's `certain` at 80 m. If scanner 2's frames from 49.6 s to 57.9 s arrive after scanner 1's, it's `certain` at 130 m, and **reel 1 doesn't list it at all**.

**2. With a coarse encoder, dropouts put `certain` positions out by several times the tolerance.**
- Input: scanner 1 has 100 mm a count, which the setup accepts. The sheet runs at 13.33 m/s until 110 s, and each count is the true travel from 0, rounded down. Scanner 1 sends nothing between its readings at 1.5 s and 5.2 s, and likewise every 10 s, ten times in all. Scanner 2 misses nothing. Scanner 1 reports a flaw at 99 s, and reel 2 is turned up at 105 s.
- Right: the flaw is within 200 mm of 1,329.67 m, or isn't certain (rule 4). The reel is 1,399.65 m. No wheel slips or is off its size, and the clocks and speed are exact, so nothing in README.md's Limits applies.
- Seen: the flaw is `certain` at **1,328.81 m, 860 mm out**, and the reel is `certain` at 1,398.81 m. With 1 mm a count, both are exact. With 3 s dropouts at random times, three were enough for 290 mm at 200 mm a count, and thirty gave 210 mm at 50 mm a count.

**3. A scanner's restart makes a reel `unclear` for a stop that never happened.**
- Input: the sheet runs at a steady 20 m/s until 120 s, and reel 2 is turned up at 100 s. Both counts start at 9,000,000. Scanner 2 sends nothing between 20 s and 60 s, and comes back counting from 0. Scanner 1 reports flaws at 30.00002 s and 80 s. The first is 20 µs after a routine reading, so it has the same count.
- Right: the reel is 2,000 m, with flaws at 610 m and 1,610 m, all `certain`. By NOTES.md, a restart only casts doubt on a stop while the scanner was away.
- Seen: the reel and both flaws are **`unclear`**. With the first flaw at 30.0002 s, all are `certain`.

**4. Paper that's unwound after a break stays in the reel's length if the frames come late.**
- Input: as in bug 1 with no flaw, but only scanner 1's wheel counts the 100 m of unwinding, as when the tail doesn't reach scanner 2. From 53.1 s to 77.9 s, scanner 2's frames all arrive before scanner 1's, as they may after an outage. All are accepted.
- Right: reel 1 is 900 m (rule 8), as it is when the same frames arrive in order.
- Seen: it's **1,000 m**. It says `broke` either way.

### For the owner to decide
These look deliberate, and most are named in README.md or NOTES.md. Each was tried, and could hurt a user.
- **A jog after threading leaves a flaw off the new reel.** After a break, 100 m was threaded and the sheet backed up 5 m before the turn-up. A flaw 2.5 m into the new reel was listed only on the broken one. The new reel was `certain`, with no flaws.
- **A silence hides a slip.** Scanner 1 slipped 4 m while scanner 2 was silent for 59 s, and a flaw was `certain` and 4 m out. With both reporting, it was `slipped`. A 10 m slip in a silence of 61 s was `certain` too.
- **A break where no count jumps** looks like a stop. A flaw that was never wound was `certain`, as was the reel.
- **A stalled wheel merges flaws.** Three flaws, 60 m apart, passed both scanners while scanner 1's wheel stood for 10 s. They were listed as two, both `slipped`, with nothing to show that there were more.
- **Who reconnects first can decide whether a reel broke.** Scanner 2 restarted while both scanners' frames were held up for 26 s. With its frames first, an unbroken 2,000 m reel was 400 m and `broke` for good. In order of time, it was `certain`.
- **A reversal of over 100 m while all are silent is taken as no travel,** which neither README.md nor NOTES.md says. After 150 m, the paper was measured twice and a flaw was listed twice, as `unclear`. After a break, the 150 m stayed in the reel's length, though 90 m came off it.
- **A wrong clock or distance lists a flaw twice, both `certain`:** 2 m apart for 100 ms, and 1 m apart for a `distance_mm` that's 1 m out. Limits doesn't name the distance. A wheel that's 0.1% off put a `certain` flaw 1.8 m out.
- **Code 4 doesn't always mean "saved".** After one reading that's stamped 3 s ahead, a new reading with the right time and a flaw got 4.
- **A correction can't go back to an earlier time exactly.** 2 at 110 and then 2 at 100 gets 8, though the ticket allows it. This is the open question in NOTES.md.

### Tried, with nothing found
- 300 random runs against a model that knows where the flaws are. They had two or three scanners, 16 to 32 bits, up to 5 mm a count, changes of speed, reversals, silences, restarts, slips, jumps and late frames. On their finished reels, leaving out runs that backed up past a core, every `certain` answer that was checked was within its tolerance. That includes about 9,400 positions in DEFECTS.
- The same runs with wrong turn-ups that were then corrected, and a kill and a resend partway. All four queries matched a server that was told the right times, with no status milder. The edges at 60 s and codes 4 and 8 were right.
- Two scanners and the winder sending at once through 11 kills: all 289 flaws were listed once, in place. A second server on the same data folder is refused.
- 3,000 random frames, extreme page positions, 257 flaws, a half-closed connection, a clock that starts in 1970, and setups with mistakes.
- 64 scanners with full frames. Also an hour with a dead wheel and 359,000 defects, whose pages took 6 s in all for DEFECTS and 15 s for UNWIND.

## 2027-01-07, a second review, at 5b652d7
Five more bugs, all seen on the built server. The code is the same as above, so those four stand, and these are numbered on from them. The cases have the same defaults and the same *jump*. Every frame was accepted.

### Bugs, worst first
**5. If a turn-up shares its step with a break, the new reel isn't `broke`, and paper that was never kept has `certain` flaws.**
- Input: both wheels run at 20 m/s until 50.1 s. Reel 2 is turned up at 50.02 s, and the sheet breaks just after it, with a jump. The wheels stand until 60 s, and run at 20 m/s until 120 s. Up to reel 3's turn-up at 75 s, that paper is only being threaded. Scanner 2 reports a flaw in it at 63 s, and scanner 1 at 65 s.
- Right: the flaw isn't certain in any list. The counts can't tell whether the sheet broke before or after the turn-up, so rules 3 and 11 apply.
- Seen: **UNWIND for reel 2 gives the flaw as `certain`**, at 190 m. REEL says 341.76 m and `unknown start`, for a reel that holds under 2 m. With the turn-up at 49.98 s, the reel is 0.4 m, and it and the flaw are `broke`.
- A silence makes the step longer. Both wheels run at 20 m/s until 60 s, stand until 70 s, unwind at 5 m/s until 90 s, stand until 95 s, and run at 20 m/s until 140 s. Both scanners send nothing between their readings at 48 s and 62 s, and scanner 2 comes back with the jump. Reels 2, 3 and 4 are turned up at 50 s, 95 s and 130 s. Scanner 1 reports a flaw at 82 s, in the paper that's unwound from reel 2 and thrown away. It's **`certain` at 50 m on reel 3**, against rules 4 and 8, and reel 2 doesn't list it. With reel 2 turned up at 47.9 s, it's `broke` on reel 2.

**6. If the scanner that jumps at a break is silent for 3 s, a flaw that was thrown away is `certain` on the next reel.**
- Input: both wheels run at 20 m/s until 50 s, when the sheet breaks. Scanner 2 sends nothing between its readings at 50 s and 53 s, and comes back with the jump. The wheels stand until 55 s, unwind at 5 m/s until 75 s, stand until 85 s, and run at 20 m/s until 130 s. Reel 2 is turned up at 85 s, and reel 3 at 120 s. One flaw was wound 950 m into reel 1. Scanner 2 reports it at 45 s and 75 s, and scanner 1 at 47 s and 67 s.
- Right: reel 2 has no certain flaw. NOTES.md takes this count for a restart, but marks the stop since it may have been a break. Which reel the flaw is on depends on that, so SPEC.md and rules 3, 4 and 8 have it uncertain.
- Seen: it's **`certain` at 50 m on reel 2**, and UNWIND sends the crew to 650 m, as `certain`. Reel 1 is 900 m and `unclear`, and lists nothing. Without the silence, the flaw is `broke` on reel 1, and reel 2 has none.

**7. A jog forward while a broken reel is unwound puts a thrown-away flaw on the next reel, as `certain`.** Unlike bug 1, this flaw had been wound.
- Input: both wheels run at 20 m/s until 50 s, and there's a jump. They unwind at 5 m/s from 55 s to 62 s, run forward at 5 m/s from 63 s to 65 s, and unwind at 5 m/s from 66 s to 81 s, standing in between. They run at 20 m/s from 85 s to 130 s. Reel 2 is turned up at 85 s, and reel 3 at 120 s. One flaw was wound 980 m into reel 1, and is reported each time it passes: by scanner 1 at 48.5, 61, 64 and 67 s, and by scanner 2 at 46.5 and 75 s.
- Right: it's `broke` on reel 1, which is 900 m, and reel 2 has no certain flaw (rules 4 and 8).
- Seen: reel 1 lists it as `broke`, and reel 2 lists it too, at **80 m as `certain`**. If the same 100 m is unwound in one go, reel 2 has none.

**8. Changing a scanner's `nm_per_count` hides a stall that happened while it was away.**
- Input: the sheet runs at 20 m/s until 120 s, and reel 2 is turned up at 100 s. Scanner 1's wheel stands from 40 s to 50 s. Scanner 2 sends nothing between its readings at 30 s and 60 s, and its count stays true. At 55 s, the server is restarted with scanner 2's `nm_per_count` at 1,000,001, as README.md advises when a wheel wears. Scanner 2 reports a flaw at 78 s, and scanner 1 at 80 s.
- Right: the reel is 2,000 m with the flaw at 1,610 m, or they aren't certain. README.md's Limits say that "a stall shows once another scanner is back". NOTES.md has the scanner start afresh, but even one that restarts casts doubt on a stop.
- Seen: the reel is 1,800 m and the flaw is at 1,410 m, **both `certain` and 200 m out**. With the setup unchanged, both are `slipped`. It's the same if scanner 2 is away for five minutes and comes back counting from 0, where an unchanged setup gives `unclear`.

**9. After a break, travel that two wheels didn't count is taken off the reel twice.**
- Input: there's also a scanner 3 at 30 m, whose wheel moves as scanner 2's does. All run at 20 m/s until 50 s, and there's a jump. All run forward at 5 m/s from 55 s to 75 s, and scanner 1's alone goes on until 85 s. All unwind at 5 m/s from 90 s to 114 s. They stand in between, and run at 20 m/s from reel 2's turn-up at 120 s until 130 s. Scanner 1 reports a flaw at 47 s.
- Right: reel 1 is 1,000 + 100 − 120 = 980 m. By NOTES.md, the 100 m that every wheel counted was wound, and the other 50 m wasn't. The flaw at 950 m is `certain`. That's the answer without scanner 3.
- Seen: it's **930 m**, and the flaw is `broke`.

### For the owner to decide
- **A wheel that counts backward spoils later reels too.** Scanner 1's did for 100 s on reel 2, while scanner 2's ran true. Both were true all through reel 3, which was 1,400 m. It came out as 0 m and `unknown start`, with no flaws, and its flaw was listed on reel 1, as `unclear`. Reels only get a length again once the lost travel has been made up.
- **A correction between two pages drops flaws from a list.** A client fetched the first page of 1,500 flaws, the winder moved that reel's start 10 s later, and the last page had 400 and not 500. README.md says to fetch lists again, but nothing in a page tells another client that it has to.
- **Scanners that differ across the sheet list a flaw twice, both `certain`.** At 500 mm and 525 mm across, one flaw was two. A sheet that wanders would do that, and Limits doesn't name it.

### Tried, with nothing found
- 1,000 random runs with odd setups: one to four scanners, 1 to 32 bits, extreme speeds, distances, tolerances and histories. They had jumps, late frames, silences of months, corrections, and kills followed by another setup. Nothing panicked. Each of 154,000 acknowledged flaws was listed just once, and UNWIND and FOUND listed the same ones as DEFECTS.
- 17 hours of readings, which is past the default history. Every reel was right, and the server stayed near 22 MB and restarted in 0.5 s. Lowering `history_steps` to 100 then changed none of the three reels that were asked for again.
- A scanner that came back after 14 hours of crawling with a coarse encoder. Its one reading marked 250,000 steps, in 3 s.
- Data that was saved by the versions at ffd47f5 and efb18bb, taken over before and after a break and its unwinding.
- Each file of the data folder cut short, emptied, removed or with a bit flipped. The server gave the same answers or refused to start. The exception is a journal that's cut short after a kill, which it logs and takes for a torn write. Also a data folder behind a link, and a disk with no room, which got code 6.
- Clean runs with both encoders at 50 to 200 mm a count, which stayed `certain`.
