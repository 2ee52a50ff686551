# Notes

## Open questions
None.

## Rules that must always hold
1. The combination that I'm shown lands within its own window of its spur, and that's the window that's printed. A window is the tolerance plus each carrier's drift times its absolute coefficient.
2. No allowed combination of lower order fits too, and a tie always goes by the order in which I listed the carriers, whichever is closer or has the narrower window.
3. The combination that I'm shown is allowed: it keeps to each carrier's bound, and to the highest order.
4. A spur is called unexplained only if no allowed combination fits it. So if every carrier is really within its drift, a spur within the tolerance of where an allowed product really lands is never called unexplained.
5. Every reported spur is a local maximum above my floor, and every such peak is reported once: on its own line or, with `--skirt`, in one line's count of ripples.
6. A malformed sweep file is refused with a reason. It never crashes the tool or gives half a report.
7. The order, offset and formula that I read are those of the combination that was found, with my own name for each carrier.
8. Without `--skirt`, every peak has its own line, and the report has no column `ripples`.
9. Apart from its count, a line says just what it would have said without `--skirt`.
10. Each refusal that's about one carrier gives its name as the report would, or as I typed it if the name itself is wrong.
11. If my tolerance is less than half a bin, rounded down to whole hertz, one line on standard error warns me that true products may be missed. It never changes the report or the exit code, and a run that's refused gives only its refusal.

## Other rules
- The first or last bin is a peak when it's above its only neighbor.
- Neighboring bins that tie at the top of a peak are one spur, at the middle bin, or the lower of two middle ones. A flat stretch with a higher bin beside it isn't a peak.
- A spur's frequency is its bin's. It isn't interpolated between bins.
- A peak is a ripple even if the only stronger peak near it is a ripple too. Both are then counted on the same line. Only peaks count as stronger, and not the bins on a tone's slope.
- The levels 0 and -0 are the same level, as are two infinite ones, so the lower in frequency is the stronger.
- A combination that's exactly its window away fits.
- The combination with no carriers counts. It has order 0 and lands on 0 Hz, so a spur that's within the tolerance of 0 Hz is explained as `DC`.
- A combination's frequency and offset come from the carriers as stated. With drift, one whose stated frequency is below 0 Hz may fit, and then its offset is more than the spur's frequency.
- A search never gives up, however long it takes, and says nothing while it runs. The warning about the tolerance comes after it, just before the report, so a report that can't be written has it too.
- Levels are in dB. A level is compared with the floor in full precision, and printed to two decimals. A half rounds away from zero, so -80.125 is -80.13.
- An infinite level is an ordinary one. A NaN makes the whole file malformed, as do bytes after the last level. A sweep may have no bins.
- The sweep may come through a pipe. A file that isn't a sweep, or has the wrong size, is refused without being loaded. A NaN is only found once the whole sweep is in memory.
- If the tolerance, the floor, `-m`, `--max-order` or `--skirt` is given twice, the last one counts, and the earlier value isn't checked. Two drifts or two bounds for one carrier are refused, even if they're equal.
- A drift in ppm or percent is rounded up to whole hertz before any coefficient multiplies it. It must then be less than its carrier's frequency, even if that carrier's bound is 0.
- A drift or a bound for a name that no carrier has is refused. All options are checked before the sweep is read.
- A refusal of the total of 10^15 kHz names the carrier that adds the most to it.
- The report has the column `window kHz` exactly if some drift was given, even a drift of 0.
- Carriers, the tolerance, the skirt and drifts in kHz are whole hertz. A finer value is refused, and never rounded, as is a ppm or a percentage that needs a fourth decimal. All of these numbers may be spelled as `1.5000` or `15e-1` too.
- A carrier's name is an ASCII letter and then letters, digits or underscores. No two carriers may have the same name, but they may have the same frequency.
- So that sums are exact in 64 bits, no frequency may be above 10^15 kHz, and nor may the total of each carrier's bound times the sum of its frequency and its drift. `--max-order` doesn't relax that.
- There may be at most 1,000 carriers, since the search recurses once for each.
