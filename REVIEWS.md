# Reviews

## 2027-01-07, of 8d83eb7
I found no wrong report and no panic. There are two bugs: one search is far too slow, and some refusals don't name their carrier.

Below, `spurs` is the built program, and `demo.swp` is what `python3 demo/record.py demo.swp` writes. Times are for four cores.

### Bug 1: a search takes minutes or seconds, depending on where one carrier is listed
Seven carriers are on multiples of 50 kHz, and the eighth is 50 Hz mains hum. The sweep has 136 spurs.

    BOX="-c RF=915000 -c LO=844550 -c REF=26000 -c DCDC=2150 -c USB=48000 -c ETH=25000 -c WIFI=2437000"
    spurs demo.swp -t 5 -f -100 -m 50 $BOX -c MAINS=0.05    # 4 min 45 s
    spurs demo.swp -t 5 -f -100 -m 50 -c MAINS=0.05 $BOX    # 3 s
    spurs demo.swp -t 5 -f -100 -m 50 $BOX                  # 0.1 s

- **Right:** the first should take seconds too. The first two give every spur the same order, and leave the same 100 unexplained. README.md says that a few carriers that don't share the reference "may be listed anywhere among them". The end is where a user would add one, and moving it changes who wins a tie.
- **Seen:** nearly five minutes with no output, and then the report. With `-m 30` it's 38 s against 1 s.
- It happens with five carriers and drift too. `-t 5 -f -100 -m 100 -d IF=2ppm -d MAINS=1% -c DCDC=2150 -c IF=10700 -c CPU=1200000 -c WIFI=2437000 -c MAINS=0.05` takes 9 s, and 0.1 s with MAINS first.
- README.md admits a like case at a bound of 1,000, with six carriers on whole MHz and then a 32.768 kHz clock. On 200 spurs I stopped that after 60 s. With the clock first, it took 0.1 s.

### Bug 2 (minor): a wrong bound or frequency is refused without its carrier's name
    spurs demo.swp -t 10 -f -95 -m 5 -c RF=915000 -c LO=844550 -c REF=26000 -b REF=2 -b LO=1.5
    spurs demo.swp -t 10 -f -95 -m 5 -c RF=915000 -c LO=844550 -c REF=26000 -c CLK=32.7681

- **Right:** the messages name LO and CLK, since NOTES.md says "Each refusal that's about one carrier gives its name". A malformed drift's message does. The ticket for bounds didn't ask for a name here, so the owner may prefer to narrow the note.
- **Seen:** exit code 2, rightly, with `--bound has to be an integer` and `--carrier must be KHZ or NAME=KHZ, above 0 with at most 3 decimals, as in LO=32.768`. The only name in the second is that of a carrier that's fine.

### For the owner to decide
README.md or NOTES.md names each of these, so I don't count them as bugs.
1. **Is a ripple of a ripple counted where you want it?** This is the open question in NOTES.md. Take peaks of -10, -40, -50, -60 and -70 dB, 20 kHz apart. `--skirt 20` gives one line with 4 ripples, though only one is within 20 kHz of it. The last is 80 kHz from any line, and nothing in the report shows that.
2. **Should an end bin be able to hide a real spur?** An end bin may be only the slope of a tone outside the sweep, but it counts as a stronger peak. With levels of -40, -110, -60, -110 and -110 dB, every 10 kHz from 25,980 kHz, `-c REF=26000 -t 3 -f -95 -m 3 --skirt 20` gives one unexplained line at 25,980 kHz, and REF is only its ripple.
3. **Should a long search say that it's still going?** Twelve unrelated carriers with `-t 0 -m 10` and 200 spurs had printed nothing when I stopped them after 60 s. A user can't tell that from a hang.
4. **Should the report itself warn of drift without `--max-order`?** Only the help and README.md do. With README.md's three carriers at 20 ppm and `-t 10 -f -95 -m 50`, the demo's FM station at 98,700 kHz is explained as `9*LO - 8*RF - 7*REF`.

### What I tried
- 4,000 random reports, byte for byte against a brute-force version of my own. They mixed skirts, drifts, bounds and a highest order with ties, flat tops, end bins, infinite levels and skirts a hertz either side of a peak. All agreed, as did every half-precision level from the lowest finite one up.
- About 120 odd or wrong option values, 1,000 and 1,001 carriers, and frequencies, tolerances and skirts of 10^15 kHz.
- Files that were empty, cut short, doubled, linked, oddly named, or rewritten or replaced during the run. Also slow, cut and endless pipes, a report piped back in, and a full or closed output.
- A sweep of 1.1 billion bins (4 s), and a million bins with 331,000 peaks and skirts from 0 to 10^15 kHz (each under 0.5 s).
- 1,851 random sets of 2 to 10 usual clocks and oscillators, for time. Thirteen took over 6 s, and each of those had the mains as a carrier (bug 1).
