# Notes

## Open questions
None.

## Rules that must always hold
1. The combination that I'm shown keeps to each carrier's bound and to the highest order, and lands within its own window of its spur. A window is the tolerance plus each carrier's drift times its absolute coefficient.
2. No allowed combination of lower order fits too, and a tie always goes by the order in which I listed the carriers, whichever is closer or has the narrower window.
3. A spur is called unexplained only if no allowed combination fits it. So if every carrier is really within its drift, a spur within the tolerance of where an allowed product really lands is never called unexplained.
4. The order, offset, window and formula that I read are those of the combination that was found, with my own name for each carrier.
5. Every reported spur is a local maximum above my floor, and every such peak is reported once. It has its own line, unless `--skirt` puts it in one line's count of ripples. That count is all that `--skirt` changes on a line.
6. A malformed sweep file is refused with a reason. It never crashes the tool or gives half a report.
7. Each refusal that's about one carrier gives its name as the report would, or as I typed it if the name itself is wrong.
8. If my tolerance is less than half a bin, rounded down to whole hertz, one line on standard error warns me that true products may be missed. It never changes the report or the exit code, and a run that's refused gives only its refusal.

## Other rules
Peaks and levels:
- An end bin is a peak when it's above its only neighbor. A flat stretch with a higher bin beside it isn't a peak.
- Only a peak can make another a ripple. The bins on a tone's slope can't.
- Levels are in dB. A level is compared with the floor in full precision, and printed to two decimals. A half rounds away from zero, so -80.125 is -80.13.
- An infinite level is an ordinary one. Two infinite levels tie, and so do 0 and -0.

Combinations:
- With drift, a combination whose stated frequency is below 0 Hz may fit, and then its offset is more than the spur's frequency.
- The warning about the tolerance comes after the search, just before the report, so a report that can't be written has it too.

Sweep files:
- Bytes after the last level make a file malformed, as does a frequency above 10^15 kHz. A sweep may have no bins.
- The sweep may come through a pipe. A file that isn't a sweep, or has the wrong size, is refused without being loaded. A NaN is only found once the whole sweep is in memory.

Options:
- All options are checked before the sweep is read. A drift or a bound for a name that no carrier has is refused.
- A bound or a highest order is an integer from 0 to 10^18, and a carrier is at least 1 Hz.
- If the tolerance, the floor, `-m`, `--max-order` or `--skirt` is given twice, the last one counts, and the earlier value isn't checked. Two drifts or two bounds for one carrier are refused, even if they're equal.
- Carriers, the tolerance, the skirt and drifts in kHz are whole hertz, up to 10^15 kHz. A finer value is refused, and never rounded. All of these numbers, and a ppm or a percentage, may be spelled as `1.5000` or `15e-1` too.
- A carrier's name is an ASCII letter and then letters, digits or underscores. Two carriers may have the same frequency.
- A drift is rounded up before any coefficient multiplies it. It must then be less than its carrier's frequency, even if that carrier's bound is 0.
- A refusal of the total of 10^15 kHz names the carrier that adds the most to it. `--max-order` doesn't relax that limit.
