# Reel Defect Position Aligner

A paper mill winds one continuous sheet onto reels, and scanners along the line watch that sheet for flaws. This TCP server takes the scanners' reports, and works out which reel each flaw landed on and how far in, so that a crew can find it and cut it out. When the reports don't settle a position, the server says that it's uncertain.

## How it works
Each scanner has an *encoder*, a wheel that runs on the sheet and counts its travel. Several times a second, a scanner sends a *reading*, which has the time, the count and any flaws that are under it. The travel between two readings is a *step*. The winder sends a *turn-up* at the moment that the sheet is cut over to a new reel. Only a turn-up starts a reel, and reel 0 holds whatever was wound before the first.

The server joins the steps into one *track* of the sheet's net travel over time. It uses the scanner nearest the reel, and makes a *handover* to another while that one can't measure. A flaw's place on the sheet is where the track was when it was seen, plus the scanner's distance from the reel. A turn-up's place on the track is a *cut*.

Sightings that are within a set distance of each other, the *tolerance*, are saved as one *defect*. A sighting also *confirms* a defect if it's within half the tolerance of it.

The server tells these events apart by the counts and their timing:
- In a *rollover*, a counter passes its highest value and starts again from zero.
- In a *reversal*, the sheet backs up, and the same paper later passes again.
- In a *break*, the sheet tears, which shows as a jump in a count that the sheet couldn't have made. The crew may then unwind some of the reel and throw that paper away, before they *thread* new sheet through the line.
- In a *slip*, one wheel disagrees with the others. A wheel that stands while the sheet moves has *stalled*.
- In a *silence*, a scanner sends nothing for longer than is allowed. If no scanner can measure a step, its length is a *guess*.

The server saves a *doubt* for each step that it can't trust. From the doubts, it gives every length and position a *status*, which is `certain` or says why it isn't. NOTES.md has the exact rules.

## Running it
From this folder, build the server and start it on the example line:

    stet build
    tmp/main --listen 127.0.0.1:7400 --setup examples/line.json --data data

It saves everything in the folder `data`, which it creates. Once it prints `listening on 127.0.0.1:7400`, run the demo in another terminal:

    python3 examples/demo.py 7400

The demo plays two scanners through rollovers, a reversal, a turn-up and a break. It then asks what's on each reel, and what a crew's length counter will show at each flaw as they unwind the first. It prints:

    reel 7: 100.0 m, certain
      60.0 m in, 800 mm across, seen by [1, 2], certain
      95.0 m in, 1200 mm across, seen by [1, 2], certain
    reel 8: 60.0 m, broke
      20.0 m in, 300 mm across, seen by [1, 2], certain
      90.0 m in, 2500 mm across, seen by [2], broke
    unwinding reel 7:
      counter at 5.0 m, 1200 mm across, certain
      counter at 40.0 m, 800 mm across, certain
    after finding the first flaw at 2.0 m:
      counter at 37.0 m, 800 mm across, certain

To run the demo again, stop the server with Ctrl-C and remove `data` first. The server has no sign-in, so have it listen only on a network that you trust.

### Describing your line
The server reads the JSON file that `--setup` names when it starts. examples/line.json is a small one.

| Setting | Meaning |
|-|-|
| `top_speed_mm_per_s` | The line's top speed in either direction, up to 100 m/s |
| `scanners[].id` | The number that the scanner sends, from 0 to 63 |
| `scanners[].distance_mm` | The length of sheet between the scanner and the reel |
| `scanners[].encoder.nm_per_count` | The length of finished paper for each count. The server refuses one that's over `tolerance.along_mm`. Keep it within a third of that, or a handover can make a reel uncertain |
| `scanners[].encoder.counter_bits` | The counter's size, up to 32 bits. A wider counter sends its low 32 bits |
| `tolerance.along_mm`, `tolerance.across_mm` | The tolerance along the sheet and across it. The defaults are 200 and 20 |
| `max_silence_ms` | The longest gap between a scanner's readings that isn't a silence, 2,000 by default. The speed is taken as steady in a gap, so keep acceleration × gap² / 8 under `along_mm` |
| `history_steps` | How many steps of the track are kept for readings and turn-ups that arrive late. The default of 500,000 is 14 hours at 10 a second |

## The protocol
Each request and each reply is a *frame*: the byte `A5`, a type (u8), the size of its body (u16), and the body. Numbers are big-endian. A time is in microseconds since 1970, on a clock that all the scanners and the winder must share, which the server doesn't check. Each request gets one reply, in order, and a write gets its reply once it's on disk.

READING and TURN_UP report what happened. REEL gives a reel's length, and DEFECTS lists its defects from the core outward. UNWIND and FOUND list them from the outside, for the crew.

| Request | Body | Reply | Body |
|-|-|-|-|
| `01` READING | scanner u8, time u64, count u32, and up to 256 of: mm across u16, kind u8 (0 to 63) | `81` | verdict u8 |
| `02` TURN_UP | new reel u32 (not 0), or the newest to correct it, time u64 | `82` | empty |
| `03` REEL | reel u32, or empty for the one being wound | `83` | reel u32, previous reel u32, start time u64, time measured up to u64, length in µm u64, finished u8, status u8 |
| `04` DEFECTS | reel u32, and for a later page the last defect's position i64 and mm across u16 | `84` | more pages u8, and up to 1,000 of: position in µm from the core i64, mm across u16, scanners u64, kinds u64, status u8 |
| `05` UNWIND | reel u32, and for a later page as in DEFECTS | `85` | more pages u8, and up to 1,000 of: distance in µm i64, and then a defect as in `84` |
| `06` FOUND | reel u32, a defect's position i64 and mm across u16, the crew's counter in mm u32, and for a later page as in DEFECTS | `86` | as in `85` |

A scanner sends a READING at the moment that it sees flaws, and otherwise about every 100 ms, even while the line is stopped. Its times have to increase. A defect's `scanners` and `kinds` have a bit for each scanner that saw it, and for each kind that it was reported as.

The reply to a READING is a *verdict* on its count:

| Verdict | Meaning |
|-|-|
| 0 first | There's no earlier count to compare it with |
| 1 forward, 2 rollover, 3 backward | Just one movement within the top speed explains it, so the step is *measured* |
| 4 broke | No movement explains it |
| 5 unclear | Several movements explain it, or it comes after a silence |

If several statuses apply to a position, the one with the highest code is given:

| Status | Meaning |
|-|-|
| 0 certain | It was measured, and is on the reel |
| 1 not wound | It was measured, but isn't on the reel by more than the tolerance yet, and may land on the next |
| 2 unknown start | The reel's start wasn't measured |
| 3 slipped | Two wheels disagree, or other scanners put what may be the same flaw close by |
| 4 unclear | Some travel was guessed, was rounded too far or can't have happened. Or the flaw is within the tolerance of a cut, or may have been thrown away from an earlier reel |
| 5 broke | It's past a break or within the tolerance of one, and may never have been wound |

A refusal is a frame of type `FF`, with a code (u8). The server closes the connection after codes 1 and 6. When a connection drops, a scanner sends again all that wasn't acknowledged, in order, and code 4 then means that the reading was saved already, with one exception under Limits.

| Code | Meaning | Code | Meaning |
|-|-|-|-|
| 1 | The frame is malformed | 7 | The time is before the track's start |
| 2 | There's no such scanner | 8 | The reel's number is taken, and it can't be corrected to that time |
| 3 | The count doesn't fit the counter | 9 | There's no such reel |
| 4 | Something as late was saved already | 10 | The readings haven't reached that reel |
| 5 | The time is over 5 s in the future | 11 | The reel is still being wound |
| 6 | The server is full or its store failed. A write may have been saved | 12 | DEFECTS lists nothing on that reel at just that position and mm across |

### Correcting a turn-up
If a turn-up missed, or the button was pressed late, send TURN_UP again with the same reel and the right time. The server then answers for that reel and the one before as if that time had been given in the first place, so fetch their lists again. A step that backed up past the wrong start may stay in doubt, if it has another reason to be. The next turn-up has to come after the corrected time.

The time may be earlier or later, and may be corrected more than once. If it's past the readings, the reel before is being wound again until they get there.

| What can't be corrected | Code |
|-|-|
| Any reel but the newest, which is the one with the latest turn-up, even if the readings haven't reached it | 8 |
| A time that's over 60 s from the one that the reel has now | 8 |
| Back to just a time that the reel had before. That may be an old frame that's sent again, so add 1 µs | 8 |
| A time that isn't later than the turn-up of the reel before | 4 |
| A time that's over 5 s in the future, or older than the `history_steps` that are kept | 5, 7 |

A reel's number can't be changed, and a turn-up can't be taken back.

### Unwinding a reel
The crew meets a reel's last flaw first, and has a counter that shows how much they've unwound. UNWIND lists a finished reel's flaws in that order, each with a *distance*, which is what the counter will show there. Once the crew has found a flaw, FOUND lists the rest, measured from that one. The status is about the distance, so it can differ from the one in DEFECTS. Neither request saves anything, and late frames change them as they do DEFECTS.

| | UNWIND | FOUND |
|-|-|-|
| It lists | all that DEFECTS does, in reverse order | the flaws that follow the found one |
| The distance is | the length that REEL gives, less the position, which may be negative | the counter, plus the found flaw's position, less this one's |
| The status is | the worst doubt from when the flaw was last confirmed to the reel's end | the worst doubt between the times that the two flaws were last confirmed |
| On a reel that's `broke` | all are `broke`, since nobody measured the torn end | the good paper can still be `certain` |

These rules apply to both as well, and NOTES.md has the rarer ones:
- A flaw that DEFECTS calls `broke` stays so.
- A flaw that may be on another reel, or thrown away from an earlier one, is never certain, and within the tolerance of either cut it's `unclear`. Nothing on reel 0 is certain.
- A defect that other scanners put close by is `slipped`. If the found flaw is such a one, all after it are.

## Limits
The figures here are for the default tolerance, with the furthest scanner at 50 m.

### A certain position can be wrong
- **A wheel may be off its size.** An error of 0.1% puts a flaw 1 m out after 1 km, on top of the tolerance. Set `nm_per_count` from a measured length, and again as wheels wear.
- **A slip may be too small to be marked.** Each one adds up to one more tolerance (200 mm), or two just after a slip the other way, plus the 0.4% that wheels may differ by over the paper that ran meanwhile. In a reversal, it can list a flaw twice, that far apart. Keep wheels clean and pressed to the sheet, take a faulty scanner out of the setup, and cut wider than the tolerance.
- **A slip goes unnoticed if no other wheel can check it.** That's so with one scanner, if all slip alike, or if the others restart or are silent for over 60 s. A stall shows once another scanner is back, unless it's under 0.4% of the travel. Run two scanners or more, and wait until a silent one is back before you use a list.
- **A turn-up may be missing or mistimed.** The whole reel is then out by the speed × the error. Compare the reel's start time with the winder's, and correct it before the next turn-up.
- **A break is missed if no count jumps.** Lost paper is then listed as wound, so see that each reel with a break says `broke`. If a lone scanner's counter is cleared near zero, later flaws are out by the count that was lost.
- **The sheet may back up and break in one silence.** If no count shows it, flaws within top speed × the silence may be gone, so search by eye.
- **After a break, paper may come off the reel uncounted,** or all wheels may first count paper that isn't wound. The reel is too long by that much, and those flaws are gone. Unwind through the wheels, before threading.
- **The speed may change between readings.** That puts a position out by acceleration × gap² / 8. Report every 100 ms, and keep `max_silence_ms` short.

### A flaw can be listed twice, or left out
- A clock that's out lists a flaw twice, 1 m apart for 100 ms at 10 m/s, so keep the scanners and the winder within 1 ms. So does a wrong `distance_mm`, or scanners that differ across the sheet by more than the tolerance. Both listings can be `certain`.
- A flaw that's seen on both sides of a guess, a marked slip or a break may be listed twice, as far apart as the track was out or skipped.
- Flaws that pass while the measuring wheel is stalled can be merged into one defect.
- If the sheet is jogged backward after threading and before the turn-up, a flaw on the new reel can be listed only on the broken one.
- A correction between two pages can drop flaws from a list, and nothing in the pages shows it.
- Code 4 doesn't mean that a reading was saved if an earlier one was stamped ahead. The scanner's readings are refused until its clock passes that time, and their flaws are lost.

### A reel's length or status can be wrong
- If a turn-up falls between the two readings that show a break, nobody can tell which came first, so both reels are `broke`. That can cost a good reel its list, since the new one has a length of 0 and all its flaws are `broke`.
- A broken reel can be too long if frames come late. With three scanners it can be too short, because travel that two wheels didn't count is taken off twice.
- If a scanner restarts while all the scanners' frames are held up, who reconnects first can decide whether the reel is `broke`.
- Two readings with one count, microseconds apart, can pass for a stop. If another scanner restarts or has its encoder changed around then, a good reel is `unclear`.
- A reversal of over 100 m while all the scanners are silent is taken as no travel. The reel is then too long, and isn't `certain`.
- A wheel that counts backward while it does the measuring spoils later reels too. They're empty, with their flaws on earlier reels, until the lost travel has been made up.

### Distances have limits of their own
The crew's counter reaches a `certain` flaw within the tolerance of its distance in UNWIND, and within twice that in FOUND, except in these ways:
- A wheel's size, an unmarked slip and a missed break apply only over the travel that the status is about. So a FOUND clears what has built up. Clocks and changes of speed apply to both requests.
- A missing or mistimed turn-up puts UNWIND's distances out if it's the one that ends the reel. It changes none of FOUND's, but at either end it can put flaws on the wrong reel.
- Paper that's gone after a break puts no `certain` distance out. UNWIND calls all of that reel `broke`, and the flaws under one that's found are still there.
- A stop may have been a break, if a scanner that was silent through it comes back with a count that doesn't fit. On a reel that's `unclear` or `slipped` after such a stop, UNWIND can call a thrown-away flaw certain. That happens if the crew unwinds the reel and then threads before the turn-up.
- The server takes the crew's word. UNWIND needs a true counter that's cleared at the very outside, before any wraps are torn off. If FOUND names the wrong flaw, every distance is out by the gap between the two.

## What's proved, and what's only tested
What's *proved* holds for every input, and `stet prove --thorough` checks it. What's *only tested* has held on the cases that `stet test --thorough --scripts` tries.

The proofs are about the track and what's saved. That these match the real sheet is only tested, and Limits has the cases where they don't. The proofs don't rule out a request failing, and they trust the library that stores the data. They rely on the saved reels, defects, doubts and reversals being well formed, which is proved of a new server and of every change to it.

### Each flaw has one position
It's proved that:
- The track gives a moment just one position, and growing never changes that.
- A reading waits until the track reaches its time, and then stops waiting only once each of its flaws has a defect within the tolerance of its place.
- A defect is only added where a flaw was seen. None is added within the tolerance of another, or moved, or removed.
- A measured step's length is just what its counts say, with no rounding that builds up. While one scanner does the measuring, a step that isn't in doubt moves the track by just its length. So backing up takes off what passing again puts on.
- The part of a handover that undoes rounding moves the track by at most half of the two wheels' counts together, rounded up, and doesn't move it at any other time.

It's only tested that two sightings of a flaw come out close enough to match, that each step gets from its scanner to the track, and that old steps are forgotten safely. It's also only tested that handovers keep a certain answer within the tolerance, and are `unclear` when they can't.

### Rollovers, reversals and breaks are told apart
It's proved that:
- If the sheet keeps to its top speed and the counter follows it, a count is never called a break. If it's called forward, rollover or backward, that's what happened.
- A count is a break just when no movement at up to top speed explains it, allowing 2% more time, 5 ms and one count. It's measured just when one movement does and there was no silence. Otherwise it's unclear.
- A guess that goes on the track is always saved as a doubt. The doubt allows for a reversal at top speed, unless the count was a sudden jump.
- A doubt is never removed, made milder or made to cover less paper. The exception is that a correction may lift one that was only for backing up past a reel's start.
- A wheel is said to disagree with the track just when its differences, beyond what's allowed for its size, add up to more than the tolerance.

It's only tested that the scanner is sent its verdict. So is which steps are put in doubt when another scanner jumps, slips, comes back from a silence or has its encoder changed, and when a reel backs up past its start. That saved doubts don't overlap, and that saved reversals don't, is checked as each is added.

### What's called certain has no doubt on it
It's proved that:
- A defect that DEFECTS calls certain is on a reel whose start was measured, and is at least the tolerance from either cut. No doubt falls between that start and when it was last confirmed. By the track, it was already wound during each of that reel's doubts. No defect nearby was seen only by other scanners.
- Only a sighting within half the tolerance confirms a defect.
- A finished reel's length is only certain if it runs between two measured cuts, with no doubt between them.
- A reel is `broke` just when a saved break overlaps it, and either began or was shown after its turn-up.

It's only tested that a certain flaw really is on that reel and within the tolerance, and that a good run's answers come out certain. It's also only tested that no sighting confirms a defect across an unclear handover, that enough was wound to make up for all the reversals that a reel's doubts may hide, and that a break is saved with the time of the right reading. The length of a broken or unfinished reel is only tested too, as is what unwinding and threading do to it.

### Each flaw is listed on one reel
It's proved that:
- Each position is on just one reel, and placing a cut moves no other.
- Every saved defect belongs to just one reel: the first that threw its paper away after a break, or else the one that holds its position. The pages of DEFECTS list just the defects that belong to the reel, once each and in order.
- No list calls a flaw certain if an earlier reel backed up by more than the tolerance after a break, or after a doubt that may hide one, and nothing has seen the flaw since that reversal or that reel ended, whichever came first.
- No later reading clears the mark that a doubt may hide a break.

These go by the saved reversals and doubts. It's only tested that those pick out the paper that was really thrown away, that a reversal in several goes is added up, that the right doubts are marked as hiding a break, and that a defect has the time of its latest sighting. It's also only tested that every accepted flaw is placed in the end, and that a write survives a crash.

### The crew gets the same flaws from the outside
It's proved that:
- UNWIND answers just for a finished reel, and FOUND just for a defect that belongs to one. UNWIND's pages list the same defects as DEFECTS, once each and in reverse order. FOUND's list just those after the found flaw, whatever page is asked for.
- The distances are those under Unwinding a reel, apart from UNWIND's on a broken reel. No status is milder than the worst doubt over the travel that's named there, and on a broken reel UNWIND says `broke` of every flaw.
- A certain flaw isn't on reel 0, is at least the tolerance from either cut, was last confirmed by the reel's end, and has no defect nearby that only other scanners saw. On an unbroken reel, UNWIND gives such a flaw just the worst doubt since it was last confirmed, unless it may have been thrown away from an earlier reel.
- If a certain flaw was last confirmed before its reel's turn-up, no doubt falls between the two. If only other scanners saw a defect near the found flaw, nothing after it is certain.

It's only tested that the crew's counter really reaches a certain flaw, that FOUND's answers come out certain, and that a flaw which DEFECTS calls `broke` stays so. So are UNWIND's distances on a broken reel, which status a flaw gets near a cut or another defect, and the refusals' codes. FOUND's doubts about a wheel that may have stalled, and about a flaw so close to the found one that it may be on the next reel, are only tested too.

### A correction moves just one turn-up
It's proved that:
- A turn-up is accepted just when the reel already has it, or it's a new reel's and later than all the others, or it's a correction that's allowed above.
- A correction gives the reel its new time, and a start that's called measured is where the track was at that time. It changes no other reel's turn-up or cut, no part of the track, and no defect's place on the sheet.
- A turn-up that was ever accepted changes nothing if it's sent again, so it can't undo a correction.

The checks that a turn-up isn't in the future or older than the kept steps are only tested, as is which code a refusal gets. It's also only tested that the answers then match those of a server that was told the right time, with no status milder, and that a correction survives a crash.

### A bad or repeated frame changes nothing
It's proved that:
- A reading or a turn-up leaves the saved data as it was if it was accepted before, or is refused with code 2, 3, 4, 7 or 8. A new reading gets none of those codes if its scanner is in the setup, its count fits and it isn't before the track's start.
- No change sets a scanner's time back.
- No bytes can crash the code that parses a frame.

The frames' layout, and refusals with codes 1, 5 and 6, are only tested.

### How the rest is tested
The main tests run a made-up mill that knows where its flaws really are. It has four setups, with wheels that are off their size, clocks that differ, and flaws in rows and clusters. They go through rollovers, reversals, late frames, breaks, silences and stalled wheels, both singly and in bursts. Its crew counts to each certain flaw, from the outside and from the other flaws.

Other tests make up random cases of slips, silences, handovers, changed encoders, unwinding, threading and corrections. Others cut the power and fail the disk at each write, or run the built server with 64 scanners and full frames.
