# Notes

## Open questions
- **What starts a reel?** SPEC.md doesn't say, and counts alone can't show it. So the winder or the operator sends a TURN_UP frame, with the mill's number for the reel and the time that the sheet was cut over to it. A break doesn't start a reel by itself, since the counts don't show how much paper is thrown away while the sheet is threaded again.
- **Do the scanners share a clock?** Each encoder has its own zero, so only time can relate one scanner's count to another's. Frames carry the scanner's time, and the clocks are taken to agree to about a millisecond. That isn't checked: with one clock 100 ms out at 10 m/s, a flaw is listed twice, 1 m apart, and both are certain.
- **What does a break look like to an encoder?** It's taken to be a jump that the sheet couldn't have made at top speed in either direction, as when the wheel spins free or the counter is cleared. A wheel that just stops looks like a stopped line, unless another scanner's keeps turning. And if a lone counter is cleared when it's near zero, that looks like a short reversal or a rollover.
- **Whose meters is rule 4 in?** No counts can show a wheel's true size, so a wheel that's 0.1% off puts a flaw 1 m out after 1 km. The tolerance is taken to be on top of that error.
- **Should a smaller slip be noticed?** A wheel can lose the tolerance, on top of what's allowed for its size, before the reel is marked. Certain positions are then out by that much, which stretches rule 4: a stall of 156 mm, on a wheel that's 0.13% large, puts a flaw 228 mm out. If it happens in a reversal a flaw can be listed twice, both certain. A tighter limit would mark good reels too, so it's left as it is.
- **Should a scanner that returns with a count that doesn't fit put its whole silence in doubt?** It's taken to have restarted, so a wheel that slipped meanwhile without stopping isn't noticed: 15 m lost in a silence of 3 s is still certain. After a long silence even a stall can pass for a difference in size, as 20 m does in 10 minutes at 10 m/s. Doubting it would mark every reel that was wound while a scanner was off for repair.
- **Can the sheet back up and then break, all in one silence?** It's taken not to, unless a count shows the break. Otherwise, flaws on the paper that was unwound and lost can be called certain. Allowing for that would make the paper before every silence uncertain for good: 300 m for 10 s at 30 m/s.
- **Is paper that's unwound after a break wound on again?** It's taken to be, so its flaws are certain again once the counts have made up the length. If it's cut off and thrown away, they're certain but gone.
- **Can the reel unwind while the wheels disagree after a break?** It's taken that it can, at top speed. So if one wheel stands and another turns for a minute, the 1,800 m before the break are `broke` too, at a top speed of 30 m/s. That's safe, but it may be what most breaks look like.

## Rules that must always hold
1. A flaw that two scanners see is listed once, at one position.
2. Paper that backs up and passes again adds no length and no defects.
3. A rollover, a reversal and a break are never taken for one another. If the counts and timing don't settle it, the positions that depend on it are marked uncertain.
4. A position that isn't marked uncertain is on the right reel, and within the tolerance of where the flaw is.
5. A flaw whose frame was acknowledged is never lost, even if the power fails, and it's listed on just one reel.
6. A frame that's refused, or sent again, changes nothing.

## Other rules
- A count may imply 2% more time than passed at top speed, plus 5 ms and one count, before it's a break.
- Lengths are as the wheel nearest the reel measures them. Another scanner takes over while that one is silent or its counts are unclear.
- A reading shows in answers once every scanner has reported on that moment. A scanner that's more than twice `max_silence_ms` behind isn't waited for, and nor is any once 10,000 readings and flaws are waiting.
- A late frame can change an answer, even for a finished reel: a turn-up moves defects to the new reel, and a reading can add a defect or a doubt.
- A defect keeps the position of the first sighting that's placed. Flaws of any kinds within the tolerance of it are that defect.
- Reel 0 holds whatever was wound before the first turn-up, and nothing on it is certain. Reel numbers needn't increase, but can't be used twice. Turn-ups come in order of time, and can't be taken back.
- One scanner's impossible jump is a break for the whole line. The reel's length stops there. Flaws that weren't wound yet, or are seen before the next reel's paper, stay listed on that reel as `broke`, at positions past its end. Some can land on the next reel instead, never as certain, if the break is reported late, follows a reversal, or shares its step with the turn-up.
- A scanner that returns from a silence with a count that's impossible, or doesn't fit the track, is taken to have restarted, if another measured meanwhile. But any stop in that time is unclear, and an impossible count is a break if all were silent together for over `max_silence_ms`.
- A finished reel that's no longer than twice the tolerance is unclear. So is all of a reel whose counts back up past its start by more than the tolerance.
- If no scanner can measure a stretch, its length is guessed from the speed before it, and the rest of the reel is unclear. A flaw that's seen on both sides of a guess may be listed twice, but at most once as certain.
- Paper that was wound before a guess or a slip is certain only when enough has been wound since to make up for a reversal at top speed all through it. That has to come before the reel's next break or guess. If the sheet is found to have broken in a guess, all that could have been unwound in it is `broke` for good. The sheet isn't taken to back up during a sudden jump.
- Wheels may differ by the tolerance over the line's length, and by 1% at most. Once they differ by the tolerance beyond that, the rest of the reel is marked as slipped. Take a faulty scanner out of the setup to stop that.
- A smaller slip can still list a flaw twice. So two defects with no scanner in common are both marked as slipped, if they're within three times the tolerance along the sheet and within it across.
- A scanner starts afresh if its encoder's settings change. Saved positions stay as they are when the setup changes.
- Defects and reels are kept for good.
