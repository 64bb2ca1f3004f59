# Notes

## Open questions
- **What starts a reel?** SPEC.md doesn't say, and counts alone can't show it. So the winder or the operator sends a TURN_UP frame, with the mill's number for the reel and the time that the sheet was cut over to it. A break doesn't start a reel by itself, since the counts don't show how much paper is thrown away while the sheet is threaded again.
- **Do the scanners share a clock?** Each encoder has its own zero, so only time can relate one scanner's count to another's. Frames carry the scanner's time, and the clocks are taken to agree to about a millisecond.
- **What does a break look like to an encoder?** It's taken to be a jump that the sheet couldn't have made at top speed in either direction, as when the wheel spins free or the counter is cleared. A wheel that just stops looks like a stopped line, unless another scanner's keeps turning.

## Rules that must always hold
1. A flaw that two scanners see is listed once, at one position.
2. Paper that backs up and passes again adds no length and no defects.
3. A rollover, a reversal and a break are never taken for one another. If the counts and timing don't settle it, the positions that depend on it are marked uncertain.
4. A position that isn't marked uncertain is on the right reel, and within the tolerance of where the flaw is.
5. A flaw whose frame was acknowledged is never lost, even if the power fails, and it's listed on just one reel.
6. A frame that's refused, or sent again, changes nothing.
