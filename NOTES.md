# Notes

## Open questions
- **What are the recorder's exact bytes?** SPEC.md names the fields but not their layout, and there's no sample file. The layout in README.md is our own, and it has the start and the bin width in whole hertz. If a recorder already exists, src/sweep.stet has to be matched to it.
- **Is the first or last bin a peak when it's above its only neighbor?** We say yes, since a missed spur costs more than an extra line. It may be only the skirt of something outside the sweep.
- **Does the combination with no carriers count?** We say yes. It has order 0 and lands on 0 Hz, so a spur that's within the tolerance of 0 Hz is explained as `DC`.

## Rules that must always hold
1. The combination that I'm shown lands within my tolerance of its spur.
2. No combination of lower order fits too, and a tie always goes the same way.
3. No coefficient is larger than the bound that I gave.
4. A spur is called unexplained only if no combination within the bound fits it.
5. Every reported spur is a local maximum above my floor, and every such peak is reported once.
6. A malformed sweep file is refused with a reason. It never crashes the tool or gives half a report.

## Other rules
