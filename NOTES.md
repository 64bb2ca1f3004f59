# Notes

## Open questions
There are none.

## Rules that must always hold
1. A flaw that two scanners see is listed once, at one position.
2. Paper that backs up and passes again adds no length and no defects.
3. A rollover, a reversal and a break are never taken for one another. If the counts and timing don't settle it, the positions that depend on it are marked uncertain.
4. A flaw that's called certain is on that reel, and within the tolerance of its position, however often scanners drop out and come back. The crew's counter reaches it within the tolerance of its distance in UNWIND, and within twice that in FOUND. README.md's Limits has the exceptions, such as a wheel's error in size and a slip that's too small to be marked.
5. A flaw or a correction that was acknowledged is never lost, even if the power fails.
6. A frame that's refused, or sent again, changes nothing.
7. Each flaw is listed on just one reel. UNWIND lists every flaw that DEFECTS does, once, and FOUND lists every one after the found flaw, once.
8. A scanner's absence hides no slip that would be marked with every scanner reporting, if it was silent for up to 60 s and comes back with a possible count that doesn't fit the track. Nor does a change of its encoder settings make certain a stop that a restart would have put in doubt.
9. Paper that's unwound after a break never counts toward that reel's length again, and no flaw on it is certain. On a later reel, neither is any flaw that nothing has seen since the unwinding, even if that only followed a stop that may have been a break. But threading changes neither the broken reel's length nor the status of a flaw that was certain, as long as every scanner reports and no wheel jumps or counts backward.
10. A doubt that was over before a flaw was first seen never makes it uncertain in UNWIND, on a reel that hasn't broken and surely holds it.
11. After a turn-up is corrected, both reels' lengths and positions are those that the right time would have given, and no status is milder.

## Other rules
README.md explains the terms. The statuses here are those of REEL and DEFECTS, except in the last section.

### Readings and defects
- A reading shows in answers once every scanner has reported on that moment. A scanner that's more than twice `max_silence_ms` behind isn't waited for, and nor is any once 10,000 readings and flaws are waiting.
- A late frame can change an answer, even for a finished reel: a turn-up moves defects to the new reel, and a reading can add a defect or a doubt.
- A defect keeps the position of the first sighting that's placed. Flaws of any kinds within the tolerance of it are that defect.
- Defects and reels are kept for good, and a new setup moves none of them.

### Reels
- Reel numbers needn't increase, but turn-ups have to come in order of time.
- A time that a reel can't be corrected to is refused with 8, even if it's in the future or too old as well. A refused time isn't remembered, so it's taken once another correction has brought it within reach.
- A finished reel that's no longer than twice the tolerance is unclear.
- All of a reel is unclear if its counts back up past its start by more than the tolerance. Correcting that start lifts the doubt, unless the step is in doubt for another reason too, or was saved by a version that had no corrections.

### Handovers
- Lengths are as the wheel nearest the reel measures them. Another scanner takes over while that one is silent or its counts are unclear. When a scanner takes over again, the track goes back toward its own count, by up to half of the two wheels' counts together, so that rounding doesn't add up.
- A handover is unclear if rounding could still put a length out by more than the tolerance. That's always so if either count is over half the tolerance, and may be if the two add up to over two thirds of it. Each restart can add a count as well, until the next guess, break or unclear handover. A flaw that was placed before an unclear handover keeps that doubt, even if it's seen again. The nearest scanner taking over as the track begins is never unclear.

### Slips, silences and guesses
- Wheels may differ by the tolerance over the line's length, and by 1% at most. Once they differ by the tolerance beyond that, the rest of the reel is slipped. A smaller slip can still list a flaw twice, so two defects with no scanner in common are both slipped if they're within three times the tolerance along the sheet, and within it across.
- A scanner that returns from a silence of up to 60 s with a possible count that doesn't fit the track has slipped, all through that silence.
- If another scanner measured meanwhile, one that returns with an impossible count, or after a longer silence with one that doesn't fit, is taken to have restarted. One whose encoder settings change starts afresh too. Either way, any stop since its last reading is unclear, even after a break. The exception is a change of settings in a gap that's no silence, and in which the scanner's last speed would have moved the sheet by no more than the tolerance.
- If no scanner can measure a stretch, its length is guessed from the speed before it, and the rest of the reel is unclear. A flaw that's listed on both sides of a guess is certain at most once.
- Paper that was wound before a guess or a slip is certain only when enough has been wound since to make up for a reversal at top speed all through it. That has to come before the reel's next break or guess, and after a break no winding makes up for it. If the sheet is found to have broken in a guess, all that could have been unwound in it is `broke` for good.

### Breaks
- A break is a jump in any one scanner's count that the sheet couldn't have made, even in 2% more time than passed at top speed, plus 5 ms and one count. After a silence, it's only a break if all the scanners were silent together for over `max_silence_ms`. The sheet isn't taken to back up during a sudden jump.
- A turn-up breaks both reels only if it's strictly between the two readings that show the break. For a break in a silence, it has to be while every scanner was silent, since the others show what the sheet did for the rest of it.
- A broken reel ends at the break, or at the furthest that it's unwound before the next turn-up. Until then, travel that every wheel counts is taken as wound, and travel that one didn't count isn't. Wheels that only stand or run forward cast no doubt on earlier paper, unless their disagreement could also mean a reversal, or runs from before the break.
- Flaws that weren't wound yet, were unwound again or are seen before the next reel's paper stay listed on the broken reel, as `broke`, at positions past its end. Some can land on the next reel instead, never as certain, if the break is reported late, follows a reversal, shares its step with the turn-up, or is followed by unwinding. An unwound flaw that one in the new sheet happens to match is listed on the new reel alone.
- For rule 9's later reels, a reel is unwound whenever the sheet backs up by more than the tolerance between the break and the next turn-up, in one go or several. Running forward by more than the tolerance starts that sum again. A flaw that was last seen by the end of the last such unwinding may be listed on either reel, and on a later one it's `unclear` at best.
- A stop may have been a break if it's in doubt because of how a silent scanner came back: restarted, with another encoder, with a slip, or too late to be checked. So may a silence of every scanner that a wheel disagrees with, and any `unclear` step that was saved before the server recorded this.

### UNWIND and FOUND
- On reel 0, both give `unknown start` at best. A flaw that was last confirmed after its reel ended is unclear in both.
- FOUND takes the crew's word that the found flaw is on the reel, so a later doubt doesn't put those under it on the next. But if it could put one within twice the tolerance of the found flaw there, that one is unclear, unless the two were seen side by side.
- A flaw that was last confirmed before its reel's turn-up may be on the reel before. So FOUND also counts the doubts between that sighting and the turn-up.
- If the found flaw was last confirmed between two guesses or breaks, and the track gained no more than twice the tolerance between them, a wheel may have stalled. All that FOUND lists is then unclear.
