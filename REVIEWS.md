# Reviews

## 2027-01-07, of 8d83eb7
I found no wrong report and no panic. There are two bugs: one search is far too slow, and some refusals don't name their carrier.

Below, `spurs` is the built program, and `demo.swp` is what `python3 demo/record.py demo.swp` writes. Times are for four cores.

### Bug 1: a search takes minutes or seconds, depending on where one carrier is listed
Seven carriers are on multiples of 50 kHz, and the eighth is 50 Hz mains hum. The sweep has 136 spurs.

    BOX="-c RF=915000 -c LO=844550 -c REF=26000 -c DCDC=2150 -c USB=48000 -c ETH=25000 -c WIFI=2437000"
    spurs demo.swp -t 5 -f -100 -m 50 $BOX -c MAINS=0.05    # 4 min 45 s
    spurs demo.swp -t 5 -f -100 -m 50 -c MAINS=0.05 $BOX    # 3 s
    spurs demo.swp -t 5 -f -100 -m 50 $BOX                  # 0.1 s

- **Right:** the first should take seconds too. The first two give every spur the same order, and leave the same 100 unexplained. README.md says that a few carriers that don't share the reference "may be listed anywhere among them". The end is where a user would add one, and moving it changes who wins a tie.
- **Seen:** nearly five minutes with no output, and then the report. With `-m 30` it's 38 s against 1 s.
- It happens with five carriers and drift too. `-t 5 -f -100 -m 100 -d IF=2ppm -d MAINS=1% -c DCDC=2150 -c IF=10700 -c CPU=1200000 -c WIFI=2437000 -c MAINS=0.05` takes 9 s, and 0.1 s with MAINS first.
- README.md admits a like case at a bound of 1,000, with six carriers on whole MHz and then a 32.768 kHz clock. On 200 spurs I stopped that after 60 s. With the clock first, it took 0.1 s.

### Bug 2 (minor): a wrong bound or frequency is refused without its carrier's name
    spurs demo.swp -t 10 -f -95 -m 5 -c RF=915000 -c LO=844550 -c REF=26000 -b REF=2 -b LO=1.5
    spurs demo.swp -t 10 -f -95 -m 5 -c RF=915000 -c LO=844550 -c REF=26000 -c CLK=32.7681

- **Right:** the messages name LO and CLK, since NOTES.md says "Each refusal that's about one carrier gives its name". A malformed drift's message does. The ticket for bounds didn't ask for a name here, so the owner may prefer to narrow the note.
- **Seen:** exit code 2, rightly, with `--bound has to be an integer` and `--carrier must be KHZ or NAME=KHZ, above 0 with at most 3 decimals, as in LO=32.768`. The only name in the second is that of a carrier that's fine.

### For the owner to decide
README.md or NOTES.md names each of these, so I don't count them as bugs.
1. **Is a ripple of a ripple counted where you want it?** This is the open question in NOTES.md. Take peaks of -10, -40, -50, -60 and -70 dB, 20 kHz apart. `--skirt 20` gives one line with 4 ripples, though only one is within 20 kHz of it. The last is 80 kHz from any line, and nothing in the report shows that.
2. **Should an end bin be able to hide a real spur?** An end bin may be only the slope of a tone outside the sweep, but it counts as a stronger peak. With levels of -40, -110, -60, -110 and -110 dB, every 10 kHz from 25,980 kHz, `-c REF=26000 -t 3 -f -95 -m 3 --skirt 20` gives one unexplained line at 25,980 kHz, and REF is only its ripple.
3. **Should a long search say that it's still going?** Twelve unrelated carriers with `-t 0 -m 10` and 200 spurs had printed nothing when I stopped them after 60 s. A user can't tell that from a hang.
4. **Should the report itself warn of drift without `--max-order`?** Only the help and README.md do. With README.md's three carriers at 20 ppm and `-t 10 -f -95 -m 50`, the demo's FM station at 98,700 kHz is explained as `9*LO - 8*RF - 7*REF`.

### What I tried
- 4,000 random reports, byte for byte against a brute-force version of my own. They mixed skirts, drifts, bounds and a highest order with ties, flat tops, end bins, infinite levels and skirts a hertz either side of a peak. All agreed, as did every half-precision level from the lowest finite one up.
- About 120 odd or wrong option values, 1,000 and 1,001 carriers, and frequencies, tolerances and skirts of 10^15 kHz.
- Files that were empty, cut short, doubled, linked, oddly named, or rewritten or replaced during the run. Also slow, cut and endless pipes, a report piped back in, and a full or closed output.
- A sweep of 1.1 billion bins (4 s), and a million bins with 331,000 peaks and skirts from 0 to 10^15 kHz (each under 0.5 s).
- 1,851 random sets of 2 to 10 usual clocks and oscillators, for time. Thirteen took over 6 s, and each of those had the mains as a carrier (bug 1).

## 2027-01-07, a second review, of 9a8a769
The code is as it was above, so I looked where that review didn't. I found no wrong report and no panic, and one more search that's far too slow. `spurs` and `demo.swp` are as above.

### Bug 3: a few dozen carriers on one channel plan take minutes, even for 8 spurs
The carriers are television channels, 6 MHz apart from 55.25 MHz, so all are multiples of 250 kHz. Unlike bug 1, none is off the common spacing.

    tv() { seq -f '-c %.0f' 55250 6000 $((49250 + 6000 * $1)); }
    spurs demo.swp -t 5 -f -95 -m 3 $(tv 40)                  # 0.2 s
    spurs demo.swp -t 5 -f -95 -m 3 $(tv 50)                  # stopped after 6 min 40 s
    spurs demo.swp -t 5 -f -100 -m 3 --max-order 7 $(tv 80)   # 3 min 40 s

- **Right:** seconds. In the second run, 26,000 kHz is `2*f50 - f1 - 3*f2 - 2*f3 - 3*f4 - f5`, 78,000 kHz is `f50 - f37`, and the other six are off the spacing, so they're unexplained. A short program of my own, trying orders up to 16, finds that in 0.2 s, and all of the third run's answers in 0.1 s. README.md warns that the worst case is exponential, but it allows 1,000 carriers, says that those that share a reference keep the tables small, and offers `--max-order` as the way out.
- **Seen:** the second run had printed nothing when I stopped it. The third gave the right report.
- Forty channels take 37 s with `-m 5`. With 80 channels and `--max-order 5`, a drift of 5 ppm on each turns 1.5 s into 37 s.

### More on bug 1
It needs neither the mains nor the last place. On the demo, `-t 5 -f -100 -m 1000 -c 125000 -c 32.768 -c 156250` takes 6 s, and 0.2 s with the clock last. So moving the odd carrier away from the end isn't always a cure.

### For the owner to decide
These follow on from the four above.

5. **Should a tolerance below half a bin be refused, or warned of?** Only README.md says to allow half a bin, and the report doesn't show the bin width. Take the demo with its start changed to 1,004 kHz, so that each tone is 4 kHz from its 10 kHz bin, and README.md's three carriers. `-t 3 -f -95 -m 5` calls all seven true products unexplained. With `-m 50 -c RTC=32.768`, the 26 MHz reference is explained as `13*LO + REF + 26*RTC - 12*RF`. `-t 5` gets all seven right.
6. **Should a flat top of any width be a spur?** Keep the demo's first 20,480 bytes and fill the rest with zeros, as a recorder might leave a file that it sized first and never finished. README.md's command exits with 0, lacks the last two spurs, and shows the 98 MHz of zeros as the strongest spur, unexplained, at 152,140 kHz and 0.00 dB. A sweep with one level throughout, above the floor, likewise has a spur at its middle.
7. **Should the report itself warn of a high order without drift too?** Question 4 is only about drift, as are the warnings in the help and README.md. Add `-m 10 -c DCDC=2150` to README.md's first command, and the FM station is explained as `5*RF + 3*DCDC - 5*LO - 10*REF`, with an offset of 0.000.

### What I tried
- 300 random sweeps with 13 to 60 carriers on a channel plan, with and without drift, against a search of my own. All 30,000 answers agreed, ties included. Earlier comparisons had 12 carriers at most.
- 20,000 random spellings of a tolerance, against exact fractions. None was misread. The only good ones that were refused had an exponent of four digits or more, or were a zero with an exponent.
- About 1,000 random searches for time: channel plans, combs, up to four clocks with bounds up to a million, and mixed bounds. Of those, 28 took over 6 s, and 22 of them had 30 carriers or more. Three crystals at 2.5 ppm with `-m 10000` took 27 s on the demo. I also tried 1,000 carriers with drift, and carriers with a bound of 0 in each place.
- SIGINT, SIGTERM and SIGHUP in mid-search, a reader that waits 70 s, a terminal with the run stopped and resumed, four runs appending to one file, one core, a 64 KB stack and no environment.
- A sweep as /dev/stdin from a file, a pipe or a deleted file, which all work, and from a socket, which is refused with a reason.
- Memory for 100 million bins, from a file and from a pipe, and for 331,000 spurs. It's within what README.md says.
