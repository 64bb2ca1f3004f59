# Notes

## Open questions
- **Should a stop that may have been a break also put its own reel's UNWIND in doubt?** Rule 15 is about later reels. If the crew unwinds and then threads before the turn-up, a flaw that was last seen in between can be on the `unclear` reel, and UNWIND calls it certain. Marking it would go against rule 12 after every harmless restart in a stop, so it isn't marked.

## Rules that must always hold
1. A flaw that two scanners see is listed once, at one position.
2. Paper that backs up and passes again adds no length and no defects.
3. A rollover, a reversal and a break are never taken for one another. If the counts and timing don't settle it, the positions that depend on it are marked uncertain.
4. A position that isn't marked uncertain is on the right reel, and within the tolerance of where the flaw is. The tolerance is on top of a wheel's error in size, and of a slip too small to be marked.
5. A flaw whose frame was acknowledged is never lost, even if the power fails, and it's listed on just one reel.
6. A frame that's refused, or sent again, changes nothing.
7. A slip that would be marked with every scanner reporting is never called certain because one was silent for up to 60 s, if its count on return is possible and doesn't fit the track.
8. Paper unwound after a break never counts toward that reel's length again, and no flaw on it is certain.
9. Threading after a break, with every scanner reporting and no wheel jumping or counting backward, changes neither the reel's length nor the status of a flaw that was certain.
10. UNWIND lists every flaw that DEFECTS does, once. FOUND lists every one after the found flaw, once.
11. A flaw that UNWIND or FOUND calls certain is on that reel. Within README.md's limits, the crew's counter reaches it within the tolerance of its distance, or twice that after FOUND.
12. A doubt that was over before a flaw was first seen never makes it uncertain in UNWIND, on a reel that hasn't broken and surely holds it.
13. After a turn-up is corrected, both reels' lengths and positions are those that the right time would have given, and no status is milder.
14. An acknowledged correction is never lost, even if the power fails.
15. After a break, or a stop that may have been one, a flaw that nothing has seen since the reel was unwound is never certain on a later reel.
16. A change of encoder settings never makes certain a stop that a restart would have put in doubt.
17. Scanners that drop out and come back never put a certain flaw beyond the tolerance, within README.md's limits.

## Other rules
- Only a TURN_UP starts a reel. The scanners and the winder share a clock, which isn't checked.
- A break is a jump that the sheet couldn't have made. It isn't taken to back up and break in one silence unless a count shows it.
- A setup with an encoder coarser than the tolerance is refused.
- A count may imply 2% more time than passed at top speed, plus 5 ms and one count, before it's a break.
- Lengths are as the wheel nearest the reel measures them. Another scanner takes over while that one is silent or its counts are unclear.
- When a scanner takes over again, the track goes back toward its own count, by up to half of the two wheels' counts together. So rounding doesn't add up, however often that happens.
- A handover is unclear if rounding could still put a length out by more than the tolerance. That's always so if either count is over half the tolerance, and may be if the two add up to over two thirds of it. Each restart can add a count as well, until the next guess, break or unclear handover. A flaw that was placed before an unclear handover keeps that doubt, even if it's seen again. The nearest scanner taking over as the track begins is never unclear.
- A reading shows in answers once every scanner has reported on that moment. A scanner that's more than twice `max_silence_ms` behind isn't waited for, and nor is any once 10,000 readings and flaws are waiting.
- A late frame can change an answer, even for a finished reel: a turn-up moves defects to the new reel, its correction moves them either way, and a reading can add a defect or a doubt.
- A defect keeps the position of the first sighting that's placed. Flaws of any kinds within the tolerance of it are that defect.
- Reel 0 holds whatever was wound before the first turn-up, and nothing on it is certain. Reel numbers needn't increase, but can't be used twice. Turn-ups come in order of time, and can't be taken back.
- The newest reel's turn-up can be moved by up to 60 s at a time, but has to stay after the one before. Any other new time for a reel, or one that it had before, is refused with 8, even if it's in the future or too old as well. A time that was refused isn't remembered, so it's taken once another correction has brought it within reach.
- A correction lifts a doubt that was only raised because the counts backed up past the wrong start. It stays if that step is in doubt for another reason too, or if it was saved by a version that had no corrections.
- One scanner's impossible jump is a break for the whole line. The reel's length stops there. Flaws that weren't wound yet, or are seen before the next reel's paper, stay listed on that reel as `broke`, at positions past its end. Some can land on the next reel instead, never as certain, if the break is reported late, follows a reversal, shares its step with the turn-up, or is followed by unwinding.
- A turn-up strictly between the two readings that show a break breaks both reels, and the new one's length is 0. For a break in a silence, that's only while every scanner was silent, since the others show what the sheet did for the rest of it.
- A scanner that returns from a silence of up to 60 s with a possible count that doesn't fit the track has slipped, all through that silence. One whose count is impossible, or doesn't fit after a longer silence, is taken to have restarted, if another measured meanwhile. But any stop in that time is unclear, even after a break, and an impossible count is a break if all were silent together for over `max_silence_ms`.
- A broken reel ends at the furthest that it's unwound before the next turn-up. Travel that every wheel counts is taken as wound, and travel that one didn't count isn't. Flaws on the unwound paper stay listed on that reel, at the same positions, as `broke`. But one that a flaw in the new sheet happens to match is listed on the new reel alone, by rule 5.
- For rule 15, the reel is unwound whenever the sheet backs up by more than the tolerance between the break and the next turn-up, in one go or several. Running forward by more than the tolerance starts that sum again. A flaw that was last seen by the end of the last such unwinding may be listed on either reel, and on a later one it's `unclear` at best.
- A stop may have been a break if it's in doubt because of how a silent scanner came back: restarted, with another encoder, with a slip, or too late to be checked. So may a silence of every scanner that a wheel disagrees with, and any `unclear` step that a version without rule 15 saved. That doesn't make the reel `broke`, or change its length.
- Between a break and the next turn-up, wheels that only stand or run forward cast no doubt on earlier paper. By rules 3 and 4, a disagreement still does if its count could also mean a reversal, or runs from before the break.
- A finished reel that's no longer than twice the tolerance is unclear. So is all of a reel whose counts back up past its start by more than the tolerance.
- If no scanner can measure a stretch, its length is guessed from the speed before it, and the rest of the reel is unclear. A flaw that's seen on both sides of a guess may be listed twice, but at most once as certain.
- Paper that was wound before a guess or a slip is certain only when enough has been wound since to make up for a reversal at top speed all through it. That has to come before the reel's next break or guess, and after a break no winding makes up for it. If the sheet is found to have broken in a guess, all that could have been unwound in it is `broke` for good. The sheet isn't taken to back up during a sudden jump.
- Wheels may differ by the tolerance over the line's length, and by 1% at most. Once they differ by the tolerance beyond that, the rest of the reel is marked as slipped. Take a faulty scanner out of the setup to stop that.
- A smaller slip can still list a flaw twice. So two defects with no scanner in common are both marked as slipped, if they're within three times the tolerance along the sheet and within it across.
- A scanner starts afresh if its encoder's settings change, and any stop since its last reading is unclear. The exception is a gap that's no silence, and in which its last speed would have moved the sheet by no more than the tolerance. Saved positions stay as they are when the setup changes.
- Defects and reels are kept for good.
- The statuses above are those of REEL and DEFECTS. UNWIND and FOUND go by the same doubts, as README.md says. On reel 0 they give `unknown start` at best. A flaw that was last seen after the reel ended is unclear in both.
- FOUND takes the crew's word that the found flaw is on the reel, so a later doubt doesn't put those under it on the next. But if it could put one within twice the tolerance of the found flaw there, that one is unclear, unless the two were seen side by side.
- A flaw that was last seen before its reel's turn-up may be on the reel before. So FOUND also counts the doubts between that sighting and the turn-up.
- If the found flaw was last seen between two guesses or breaks, and the track gained no more than twice the tolerance between them, a wheel may have stalled. All that FOUND lists is then unclear.
