# Reel Defect Position Aligner

A TCP server that turns defect reports from scanners along a paper line into positions on the finished reel. It allows for counter rollover, sheet breaks and reversals, and marks a position uncertain when the counts and timing don't settle it.

The server joins the scanners' counts into one *track* of the sheet's net travel over time. A flaw's place on the sheet is the track at the moment it was seen, plus that scanner's distance from the reel. A *turn-up*, when the sheet is cut over to a new reel, is placed on the same track. Only a turn-up starts a reel, and reel 0 holds whatever was wound before the first. NOTES.md has the rules that follow from this.

## Running it
Build it with `stet build`, and then:

    tmp/main --listen 127.0.0.1:7400 --setup examples/line.json --data data

In another terminal, `python3 examples/demo.py 7400` plays two scanners through rollovers, a reversal, a turn-up and a break, and then a crew that unwinds the first reel. It needs a new data folder, and prints:

    reel 7: 100.0 m, certain
      60.0 m in, 800 mm across, seen by [1, 2], certain
      95.0 m in, 1200 mm across, seen by [1, 2], certain
    reel 8: 60.0 m, broke
      20.0 m in, 300 mm across, seen by [1, 2], certain
      90.0 m in, 2500 mm across, seen by [2], broke
    unwinding reel 7:
      counter at 5.0 m, 1200 mm across, certain
      counter at 40.0 m, 800 mm across, certain
    after finding the first flaw at 2.0 m:
      counter at 37.0 m, 800 mm across, certain

There's no sign-in, so listen only on a network that you trust. The setup file is read at startup:

| Setting | Meaning |
|-|-|
| `top_speed_mm_per_s` | The line's top speed in either direction, up to 100 m/s |
| `scanners[].id` | 0 to 63 |
| `scanners[].distance_mm` | The length of sheet between the scanner and the reel |
| `scanners[].encoder.nm_per_count` | The length of finished paper for each count, up to `tolerance.along_mm`. Keep it within a third of that, or a scanner's dropout can make a reel `unclear` |
| `scanners[].encoder.counter_bits` | Up to 32. A wider counter sends its low 32 bits |
| `tolerance.along_mm`, `tolerance.across_mm` | Sightings this close are of one flaw. The defaults are 200 and 20 |
| `max_silence_ms` | The longest gap between a scanner's readings that's trusted, 2,000 by default. The speed is taken as steady in a gap, so keep acceleration × gap² / 8 under `along_mm` |
| `history_steps` | How many steps of the track are kept for frames that arrive late. The default of 500,000 is 14 hours at 10 a second |

## Limits
A `certain` answer can still be wrong, or a flaw be listed twice, in these ways. The figures are for the default tolerance, with the furthest scanner at 50 m.

| Cause | By how much | What to check |
|-|-|-|
| A wheel is off its size | 0.1% puts a flaw 1 m out after 1 km, on top of the tolerance | Set `nm_per_count` from a measured length, and again as wheels wear |
| A slip is too small to be marked | Each slip adds up to one more tolerance (200 mm), or two just after a slip the other way, plus the 0.4% that wheels may differ by over the paper that ran meanwhile. In a reversal, a flaw can be listed twice, that far apart | Keep wheels clean and pressed to the sheet, and take a faulty scanner out of the setup. Cut wider than the tolerance |
| A wheel slips with no other to check it: it's alone, all slip alike, or the others restart or are silent for over 60 s | All of the slip. A stall shows once another scanner is back, unless it's under 0.4% of the travel | Run two scanners or more. Wait until a silent one is back before using a list |
| A clock is out | The speed × the error: 100 ms at 10 m/s lists a flaw twice, 1 m apart | Keep the scanners and the winder within 1 ms |
| A TURN_UP is missing or mistimed | The whole reel, by the speed × the error | Compare the reel's start time with the winder's, and correct it before the next turn-up |
| No count jumps at a break, or a lone counter is cleared near zero | Lost paper is listed as wound, or later flaws are out by the count that was lost | See that each reel with a break says `broke` |
| The sheet backs up and breaks in one silence, and no count shows it | Flaws within top speed × the silence may be gone | Search by eye if the sheet broke while the scanners were off |
| After a break, paper comes off the reel uncounted, or all wheels first count paper that isn't wound | The reel is too long by that much, and those flaws are gone | Unwind through the wheels, before threading |
| The speed changes between readings | Acceleration × gap² / 8 | Report every 100 ms, and keep `max_silence_ms` short |

If a turn-up falls between the two readings that show a break, nobody can tell which came first, so both reels are `broke`. That can cost a good reel its list: the new one has a length of 0, and all its flaws are `broke`.

A flaw that's seen on both sides of a guess, a marked slip or a break may also be listed twice, as far apart as the track was out or skipped.

The crew's counter reaches a `certain` flaw within the tolerance of its distance in UNWIND, and within twice that in FOUND. These limits come on top:
- A wheel's size, a slip that isn't marked and a break that no count shows all apply, but only from the flaw's last sighting to the reel's end for UNWIND, and between the two flaws' last sightings for FOUND. So a FOUND clears what has built up.
- Clocks and changes of speed apply to both.
- A missing or mistimed TURN_UP puts UNWIND's distances out if it's the one that ends the reel. It changes none of FOUND's, but at either end it can put flaws on the wrong reel.
- The two limits on paper that's gone after a break put no `certain` distance out. UNWIND calls all of that reel `broke`, and the flaws under one that's found are still there.
- On a reel that's `unclear` or `slipped` after a stop that may have been a break, UNWIND can call a thrown-away flaw certain. That happens if the crew unwinds the reel and then threads new sheet before the turn-up.
- The server takes the crew's word. UNWIND needs a true counter that's cleared at the very outside, before any wraps are torn off. If FOUND names the wrong flaw, every distance is out by the gap between the two.

## The protocol
A frame is the byte `A5`, a type (u8), the size of its body (u16), and the body. Numbers are big-endian. A time is in microseconds since 1970, on a clock that all the scanners and the winder share, which the server doesn't check. Each request gets one reply, in order, and a write gets its reply once it's on disk.

| Request | Body | Reply | Body |
|-|-|-|-|
| `01` READING | scanner u8, time u64, count u32, and up to 256 of: mm across u16, kind u8 (0 to 63) | `81` | verdict u8 |
| `02` TURN_UP | new reel u32 (not 0), or the newest to correct it, time u64 | `82` | empty |
| `03` REEL | reel u32, or empty for the one being wound | `83` | reel u32, previous reel u32, start time u64, time measured up to u64, length in µm u64, finished u8, status u8 |
| `04` DEFECTS | reel u32, and for a later page the last defect's position i64 and mm across u16 | `84` | more pages u8, and up to 1,000 of: position in µm from the core i64, mm across u16, scanners u64, kinds u64, status u8 |
| `05` UNWIND | reel u32, and for a later page as in DEFECTS | `85` | more pages u8, and up to 1,000 of: distance in µm i64, and then a defect as in `84` |
| `06` FOUND | reel u32, a defect's position i64 and mm across u16, the crew's counter in mm u32, and for a later page as in DEFECTS | `86` | as in `85` |

A scanner sends a READING at the moment that it sees flaws, and otherwise about every 100 ms, even while the line is stopped. Its times have to increase. If a connection drops, it sends again all that wasn't acknowledged, in order, and code 4 then means that the reading was saved already. A defect's `scanners` and `kinds` have a bit for each scanner that saw it, and each kind that it was reported as.

| Verdict | The count |
|-|-|
| 0 first | has nothing to be compared with |
| 1 forward, 2 rollover, 3 backward | has just one explanation within the top speed |
| 4 broke | has none |
| 5 unclear | has several, or comes after a silence |

| Status | The position |
|-|-|
| 0 certain | was measured, and is on the reel |
| 1 not wound | was measured, but isn't on the reel by more than the tolerance yet, and may land on the next |
| 2 unknown start | is uncertain, because the reel's start wasn't measured |
| 3 slipped | is uncertain, because two scanners' wheels disagree, or other scanners put what may be the same flaw close by |
| 4 unclear | is uncertain, because some travel had to be guessed, was rounded too far or can't have happened, or it's within the tolerance of a turn-up and may be on the other reel, or it may have been thrown away from an earlier reel |
| 5 broke | is past a break or within the tolerance of one, and may never have been wound |

A refusal is type `FF`, with a code (u8). The connection is closed after 1 and 6.

| Code | Meaning | Code | Meaning |
|-|-|-|-|
| 1 | The frame is malformed | 7 | The time is before the track's start |
| 2 | There's no such scanner | 8 | The reel's number is taken, and it can't be corrected to that time |
| 3 | The count doesn't fit the counter | 9 | There's no such reel |
| 4 | Something as late was saved already | 10 | The readings haven't reached that reel |
| 5 | The time is over 5 s in the future | 11 | The reel is still being wound |
| 6 | The server is full or its store failed. A write may have been saved | 12 | DEFECTS lists nothing on that reel at just that position and mm across |

### Correcting a turn-up
If a turn-up missed, or the button was pressed late, send TURN_UP again with the same reel and the right time. REEL, DEFECTS, UNWIND and FOUND then answer for that reel and the one before as if that time had been given in the first place, so fetch their lists again. A step that backed up past the wrong start may stay in doubt, as NOTES.md says. The next turn-up has to come after the corrected time.

The time may be earlier or later, and may be corrected more than once. If it's past the readings, the reel before is being wound again until they get there.

| What can't be corrected | Code |
|-|-|
| Any reel but the newest, which is the one with the latest turn-up, even if the readings haven't reached it | 8 |
| A time that's over 60 s from the one that the reel has now | 8 |
| Back to just a time that the reel had before. That may be an old frame that's sent again, so add 1 µs | 8 |
| A time that isn't later than the turn-up of the reel before | 4 |
| A time that's over 5 s in the future, or older than the `history_steps` that are kept | 5, 7 |

A reel's number can't be changed, and a turn-up can't be taken back.

### Unwinding a reel
The crew meets a reel's last flaw first. UNWIND and FOUND list a finished reel's flaws in that order, each with a *distance*, which is what the crew's counter will show there. The status is about that distance, so it can differ from the one in DEFECTS. Neither request saves anything, and late frames change them as they do DEFECTS.

| | UNWIND | FOUND |
|-|-|-|
| Lists | all that DEFECTS does, in reverse order | those that follow the flaw that the crew has found |
| Distance | the length that REEL gives, less the position. It may be negative | the counter, plus the found flaw's position, less the defect's |
| Status | the worst doubt from the flaw's last sighting to the reel's end | the worst doubt between the two flaws' last sightings |
| On a reel that's `broke` | all are `broke`, since nobody measured the torn end | the good paper can still be `certain` |

In both, the highest of these codes is given too:
- A flaw that DEFECTS calls `broke` stays so.
- A flaw that may be on another reel, or thrown away from one, is never certain, and within the tolerance of either turn-up it's `unclear`. Nothing on reel 0 is certain. NOTES.md has the rarer cases.
- A defect that other scanners put close by is `slipped`. If the found flaw is such a one, all after it are.

## What's proved, and what's tested
A *step* is the travel between two readings, a *cut* is a turn-up's place on the track, and a *doubt* is a saved mark on a step that can't be trusted. Readings wait in a *backlog* until the track reaches them.

The proofs are about the track and what's saved. That these match the real sheet is only tested, and REVIEWS.md has cases where they don't. The proofs don't rule out a request failing, and take the store's word for what its tables do. They rely on the saved reels, defects, doubts and reversals being well formed, which is proved of a new server and of every change to it.

**One position for a flaw**
- The track gives a moment just one position, and growing never changes that. A flaw that leaves the backlog has a defect within the tolerance of that position plus its scanner's distance.
- Recording a sighting adds a defect only where it was seen. No defect is added within the tolerance of another, or moved, or removed.
- A measured step's length is just what its counts say, with no rounding that builds up. While one scanner does the measuring, a step that isn't in doubt moves the track by just its length. So backing up takes off what passing again puts on.
- That two sightings of a flaw come out close enough to match is only tested. So are getting each step from its scanner to the track, and forgetting old steps.

**Rollovers, reversals and breaks**
- If the sheet keeps to its top speed and the counter follows it, a count is never called a break. If it's called forward, rollover or backward, that's what happened.
- A count is a break just when no movement within the margins in NOTES.md explains it. It's measured just when one does, and the gap was at most `max_silence_ms`. Otherwise it's unclear. That the scanner is sent this verdict is only tested.
- A guess that goes on the track is always saved as a doubt, which allows for a reversal at top speed unless the count was a sudden jump.
- A doubt is never removed, given a milder cause, or made to cover less paper. The exception is that a correction may lift one that was only for backing up past a reel's start, but never a guess, a slip or a break.
- A wheel is said to disagree with the track just when its differences, beyond what's allowed for its size, add up to more than the tolerance.
- Which steps are put in doubt when another scanner jumps, disagrees or comes back from a silence, or when a reel backs up past its start, is only tested. That doubts don't overlap is checked as each is added.

**What's called certain**
- A defect that DEFECTS calls certain is listed on a reel whose start was measured, and at least the tolerance from either cut. No saved doubt falls between that start and its last sighting. By the track, it was already wound during each of that reel's doubts. No defect nearby was seen only by other scanners.
- Only a sighting within half the tolerance counts as a defect's last. That none counts across an unclear handover is only tested.
- A finished reel's length is only certain if it runs between two measured cuts, with no saved doubt between them.
- A reel is `broke` just when a saved break overlaps it, and either began or was shown after its turn-up. That a break is saved with the time of the right reading is only tested.
- That a certain flaw really is on that reel, and within the tolerance, is only tested. Limits, above, and REVIEWS.md have the cases that can go unnoticed.
- Also only tested: that enough was wound to make up for all the reversals that a reel's doubts may hide, that a good run's answers come out certain, and the length of a reel that's broken or unfinished.

**Nothing lost, and one reel for each flaw**
- A flaw only leaves the backlog once it has a defect at its place on the track, and no defect is ever removed. Flaws that pass while the track is stalled can share one defect.
- Each position is on just one reel, and placing a cut moves no other.
- Every saved defect belongs to just one reel: the first that threw its paper away after a break, or else the one that holds its position. A reel's pages list just the defects that belong to it, once each and in order.
- Which paper counts as thrown away is worked out from the saved reversals, and that it's the right paper is only tested.
- That reversals don't overlap is checked as each is added.
- That each accepted flaw gets into the backlog, that the backlog empties, and that a write survives a crash, are only tested.

**Brief silences, unwinding, threading and changed encoders**
- These are only tested, with drawn cases and late frames. All but the changed encoders are also tested with power failures.

**Flaws that may have been thrown away**
- DEFECTS, UNWIND and FOUND never call a flaw certain if an earlier reel has a saved reversal of more than the tolerance, which ended after a break or a doubt that may hide one, and nothing has seen the flaw since then or that reel's end, whichever came first.
- No later reading clears the mark that a doubt may hide a break.
- Which doubts may hide a break, when a flaw was last seen, and that the saved reversals add up the sheet's backing in several goes, are only tested.

**Dropouts**
- The shift that takes the track back toward a wheel's own count is 0 except at a handover, and is at most half of the two counts together, rounded up.
- That the track is given this shift, that it keeps a certain answer within the tolerance, and that a handover is unclear when it can't, are only tested. The drawn lines have counts of up to the tolerance, wheels that are off their size, and restarts.

**Listing from the outside**
- UNWIND answers just for a finished reel, and FOUND just for a defect that belongs to one. UNWIND's pages list the same defects as DEFECTS, once each and in reverse order. FOUND's list just those after the found flaw, whatever page is asked for.
- The distances follow the table above. UNWIND's on a broken reel are only tested.
- No status is milder than the worst saved doubt over the travel that the table names, and on a broken reel UNWIND says `broke` of every flaw.
- A certain flaw isn't on reel 0, is at least the tolerance from either cut, was last seen by the reel's end, and has no defect nearby that only other scanners saw. On an unbroken reel, unless it may have been thrown away from an earlier one, UNWIND gives such a flaw just the worst doubt since its last sighting, so an earlier one never counts.
- If a certain flaw was last seen before its reel's turn-up, no saved doubt falls between the two. If only other scanners saw a defect near the found flaw, nothing after it is certain.
- That the crew's counter really reaches a certain flaw is only tested. So are that FOUND's answers come out certain, that a flaw which DEFECTS calls `broke` stays so, FOUND's other rules in NOTES.md, which status a flaw gets near a cut or another defect, and the refusals' codes.

**Correcting a turn-up**
- A turn-up is accepted just when it's the one that the reel has, or the rules above allow it. The checks that it isn't in the future or older than the history are only tested, as is which code a refusal gets.
- A correction gives the reel its new time, and a start that's called measured is where the track was at that time. It changes no other reel's turn-up or cut, no part of the track, and no defect's place on the sheet.
- A turn-up that was ever accepted changes nothing if it's sent again, so it can't undo a correction.
- That the answers then match those of a server that was told the right time, with no status milder, is only tested, on drawn shifts with reversals, slips, breaks, silences and late frames. So is that a correction survives a crash.

**Frames that change nothing**
- A reading or a turn-up leaves the saved state as it was if it was accepted before, or is refused with code 2, 3, 4, 7 or 8. A new reading gets none of those codes if its scanner is in the setup, its count fits and it isn't before the track's start.
- No change sets a scanner's time back.
- No bytes can crash the frame parser.
- The frames' layout, and refusals with codes 1, 5 and 6, are only tested.

A made-up mill that knows where its flaws are tests that the parts add up. It runs four setups, including the defaults, with wheels that are off their size, clocks that differ, and flaws in rows and clusters. They go through rollovers, reversals and late frames, and through breaks, silences and stalled wheels, both singly and in bursts. Its crew counts to each certain flaw, from the outside and from the other flaws. One run with a small slip is held to the limit above. Other tests cut the power and fail the disk at each write, and run the built server with 64 scanners and full frames.
