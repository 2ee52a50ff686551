# Notes

## Open questions
- **What are the recorder's exact bytes?** SPEC.md names the fields but not their layout, and there's no sample file. The layout in README.md is our own, and it has the start and the bin width in whole hertz. If a recorder already exists, src/sweep.stet has to be matched to it.
- **Is the first or last bin a peak when it's above its only neighbor?** We say yes, since a missed spur costs more than an extra line. It may be only the skirt of something outside the sweep.
- **Does the combination with no carriers count?** We say yes. It has order 0 and lands on 0 Hz, so a spur that's within the tolerance of 0 Hz is explained as `DC`.
- **May a carrier be called `DC` or `unexplained`?** We say no, since its spurs would read as having no carrier or no explanation. A DC-DC converter's clock needs another name, such as `DCDC`.
- **Should a long search give up?** We say no, since SPEC.md asks for the lowest order, and "unexplained" has to mean that nothing fits. So the hard searches under Speed in README.md print nothing until they're done. A limit on the order or the time would end them, but the report would need a third answer, such as "gave up".
- **Are levels always in dB?** We say yes, and print two decimals. A sweep in volts or watts is searched correctly, but a level below 0.005 is shown as 0.00. The alternative is to print significant digits.

## Rules that must always hold
1. The combination that I'm shown lands within my tolerance of its spur.
2. No combination of lower order fits too, and a tie always goes the same way.
3. No coefficient is larger than the bound that I gave.
4. A spur is called unexplained only if no combination within the bound fits it.
5. Every reported spur is a local maximum above my floor, and every such peak is reported once.
6. A malformed sweep file is refused with a reason. It never crashes the tool or gives half a report.
7. The order, offset and formula that I read are those of the combination that was found, with my own name for each carrier.

## Other rules
- Neighboring bins that tie at the top of a peak are one spur, at the middle bin, or the lower of two middle ones. A flat stretch with a higher bin beside it isn't a peak.
- A spur's frequency is its bin's. It isn't interpolated between bins.
- A combination that's exactly the tolerance away fits.
- A level is compared with the floor in full precision, and printed to two decimals, which suits dB. A half rounds away from zero, so -80.125 is -80.13.
- An infinite level is an ordinary one. A NaN makes the whole file malformed, as do bytes after the last level. A sweep may have no bins.
- The sweep may come through a pipe. A file that isn't a sweep, or has the wrong size, is refused without being loaded. A NaN is only found once the whole sweep is in memory.
- If the tolerance, floor or bound is given twice, the last one counts.
- Carriers and the tolerance are whole hertz. A finer value is refused, and never rounded.
- A carrier's name is an ASCII letter and then letters, digits or underscores. No two carriers may have the same name, but they may have the same frequency.
- So that sums are exact in 64 bits, no frequency may be above 10^15 kHz, and nor may the carriers' sum times the largest coefficient.
- There may be at most 1,000 carriers, since the search recurses once for each.
