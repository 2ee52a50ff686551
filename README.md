# spurs

A spur is an unwanted peak in a receiver's output. Most spurs are sums and differences of the oscillators, clocks and other carriers inside the box. This program reads a recorded sweep, finds each peak above the noise floor, and tells you the simplest combination of your carriers that lands on it. If none does, it says that the spur is unexplained.

## Explaining a sweep
Run these from the top of the project. They build the program, make up a sweep of a receiver, and explain it.

    stet build -o tmp/spurs
    python3 demo/record.py tmp/receiver.swp
    tmp/spurs tmp/receiver.swp -c RF=915000 -c LO=844550 -c REF=26000 -t 10 -f -95 -m 5

Each `-c` gives a carrier in kHz. `-t 10` lets a combination be up to 10 kHz from its spur, `-f -95` puts the floor at -95 dB, and `-m 5` allows up to five times each carrier. The program prints:

      spur kHz   level  order  offset kHz  combination
     26000.000  -62.03      1       0.000  REF
     44450.000  -77.19      3       0.000  RF - LO - REF
     70450.000  -11.60      2       0.000  RF - LO
     78000.000  -70.63      3       0.000  3*REF
     96450.000  -76.75      3       0.000  RF + REF - LO
     98700.000  -80.94      -           -  unexplained
    114900.000  -85.06      5       0.000  2*RF - 2*LO - REF
    140900.000  -47.03      4       0.000  2*RF - 2*LO

The **order** is the sum of the coefficients without their signs, and you're shown the combination with the lowest one. The **offset** is the spur's frequency minus the combination's. The spur at 98,700 kHz is an FM station that leaks in, so it's rightly unexplained.

## What's proved, and what's only tested
These are proved for every input:
- **The combination fits.** It lands within the tolerance of its spur, widened by any drift, and keeps to your bounds and your highest order.
- **It's the simplest.** No allowed combination of lower order fits, and ties go by a fixed rule. The search always ends, with the answer that trying every combination would give.
- **No explanation is missed.** A spur is unexplained only if no allowed combination fits. If each carrier is really within its drift, a spur within the tolerance of where an allowed combination really lands is always explained.
- **The spurs are the peaks.** Each is a local maximum above your floor. Every such peak is reported once, on its own line or, with `--skirt`, in the right line's count. That count is all that `--skirt` changes on a line.
- **The report says what was found.** Each cell has the right value for its heading, and a formula has each carrier's own name, coefficient and sign.
- **Your file and options are the ones that are used.** A run is refused only if the file is unreadable or malformed, or an option is wrong. No file can crash the decoder, and none of the search's sums can overflow.
- **The exit code and the warning are right.** After a search, the code is 0 only if the whole report was written. The program tries to warn you exactly if it has a report and your tolerance is less than half a bin.

These are only tested:
- Splitting the command line into options, refusing a malformed one, and turning digits into numbers. The proofs start from the options as they were read.
- Turning a 16-bit level into dB, and rounding it to two decimals.
- Lining the cells up in columns.
- The words of each refusal and of the warning, and that the report still comes if the warning can't be written.
- Time and memory, including that 1,000 carriers fit on the stack.
- That the command as a whole never crashes.

The tests also compare 1,500 whole reports, byte for byte, with those of an independent version in test/reference.py.

## Options
The first four are required.

| Option | Meaning |
|-|-|
| `-c`, `--carrier` | A carrier in kHz, as `LO=844550` or just `32.768`. Give one for each carrier. |
| `-t`, `--tolerance` | How far a combination may be from its spur before any drift, in kHz. |
| `-f`, `--floor` | The noise floor, in the sweep's own unit. A peak has to be above it. |
| `-m`, `--max-coefficient` | The largest multiple of any one carrier, added or subtracted. This is its **bound**. |
| `-b`, `--bound` | One carrier's own bound, as `REF=30`, which may be higher or lower than `-m`. A bound of 0 leaves the carrier out. |
| `-d`, `--drift` | How far one carrier may be from its stated frequency, as `DCDC=43` in kHz, `LO=20ppm` or `DCDC=2%`. |
| `--max-order` | The highest order of any combination, even a plain harmonic. |
| `--skirt` | How near a peak has to be to a stronger one, in kHz, to be counted on that one's line. |

A carrier that has no name is called by its place, so the second is `f2`, in the report and in `-b` and `-d`. No two carriers may have the same name, and `DC` and `unexplained` can't be names.

There may be up to 1,000 carriers. Each one's bound times the sum of its frequency and its drift may add up to at most 10^15 kHz.

## Reading a report
**A high order is suspect, even without drift.** There are so many combinations of high order that one of them may land on a spur by chance. Add `-m 10 -c DCDC=2150` to the first command, and the FM station gets a formula of order 23, with an offset of 0. Give `--max-order` the highest order that you'd believe.

     98700.000  -80.94     23       0.000  5*RF + 3*DCDC - 5*LO - 10*REF

**A tie goes by the order of your list.** Of two combinations of the same order, the one with the larger signed coefficient for the first carrier wins, then for the second, and so on. That holds even if the other is closer.

**A flat top of any width is one spur.** It's reported at its middle bin, or the lower of two middle ones. So if a recorder leaves the end of a file as zeros, that whole stretch can show as one strong spur at 0 dB.

**Allow a tolerance of at least half a bin.** A spur is reported at its bin's frequency, and the real tone may be up to half a bin from that. If your tolerance is less, rounded down to whole hertz, you get the same report and this line on standard error:

    spurs: warning: true products may be missed, since the tolerance is less than half a bin, which is 5.000 kHz

A spur that's within the tolerance of 0 Hz needs no carriers. It's explained as `DC`, with order 0.

## Drift
A real carrier is never exactly on its stated frequency, and each multiple of it multiplies the error. `-d` says how far off a carrier may be, either way. The number may have three decimals. It's rounded up to whole hertz, and must be less than the carrier.

A combination's **window** is the tolerance plus each carrier's drift times its absolute coefficient. The combination fits if the spur is no further than that from its frequency, which still comes from the carriers as stated. If you give any drift, even 0, the report shows the windows. Add these to the first command:

    -d RF=20ppm -d LO=20ppm -d REF=20ppm --max-order 5

The report then has rows such as these:

      spur kHz   level  order  offset kHz  window kHz  combination
     26000.000  -62.03      1       0.000      10.520  REF
     98700.000  -80.94      -           -           -  unexplained
    114900.000  -85.06      5       0.000      80.902  2*RF - 2*LO - REF

**Drift without `--max-order` finds a formula for almost anything,** since the high orders have the widest windows.

## Skirts
Noise on a strong tone's skirt makes many little peaks. With `--skirt KHZ`, a peak that's no further than KHZ from a stronger one is a **ripple**. It gets no line, and is counted on the line of the strongest peak within KHZ of it. If that peak is a ripple too, both are counted on the same line, which may then be further away than KHZ.

Stronger means a higher level, in full precision, or the lower frequency at the same level. A flat top's distance is measured from its middle. If you give `--skirt`, even as 0, the report has the column `ripples`.

**A real signal that close to a stronger tone is counted as a ripple too,** even if it has a formula. So keep KHZ as small as the skirts allow. Adding `--skirt 3000` to the first command hides the FM station in its neighbor's count:

      spur kHz   level  ripples  order  offset kHz  combination
     78000.000  -70.63        0      3       0.000  3*REF
     96450.000  -76.75        1      3       0.000  RF + REF - LO
    114900.000  -85.06        0      5       0.000  2*RF - 2*LO - REF

**An end bin can be the stronger peak that makes a real spur a ripple.** The first and last bins can be peaks, even if they're only the slope of a tone outside the sweep. If a line at either end has ripples, run again without `--skirt` to see them.

## Exit codes
| Code | Meaning |
|-:|-|
| 0 | The report was written, even if some spurs are unexplained. |
| 1 | The sweep is unreadable or malformed. |
| 2 | An option is wrong. If that's about one carrier, the message names it. |
| 3 | The report couldn't be written. |
| 102 | Memory ran out. |

## Sweep files
Every number is little-endian. Bin i, counting from 0, is at start + i × width.

| Bytes | Field |
|-|-|
| 4 | `SWP1` |
| 8 | The start frequency in Hz, unsigned |
| 8 | The bin width in Hz, unsigned and at least 1 |
| 4 | The number of bins, unsigned |
| 2 for each bin | Its level, as an IEEE 754 half-precision float that isn't a NaN |

## Speed
Most searches take under a second. The search skips coefficients that can't work, and looks the last carriers up in tables that all the spurs share. It's quickest when the carriers are multiples of a common **spacing**, such as whole MHz. A carrier that isn't is called **odd**.

These times are for four cores, with a tolerance of 3 kHz.

| Bins | Spurs | Carriers | Bound | Time |
|-:|-:|-|-:|-:|
| 1 million | 200 | 8 unrelated | 10 | 0.3 s |
| 1 million | 200 | 12 on whole MHz | 10 | 0.2 s |
| 1 million | 200 | those 12, and then 2 that aren't | 10 | 0.3 s |
| 1 million | 200 | 6 on whole MHz | 1,000,000 | 0.6 s |
| 1 million | 200 | 6 on whole MHz, and then a 32.768 kHz clock | 1,000 | 0.6 s |
| 1 million | 200 | 8 unrelated at 20 ppm, with or without `--max-order 7` | 10 | 0.3 s |
| 1 million | 200 | 12 on whole MHz at 1, 5 or 20 ppm | 10 | 0.7 s |
| 1 million | 200 | 6 on whole MHz at 1 ppm | 1,000 | 1.2 s |
| 1 million | 290,000 | 8 unrelated at 20 ppm | 10 | 1.3 s |
| 1 million | 290,000 | 1 at 20%, and then 5 clocks | 10 | 13 s |
| 1 million | 290,000 | 6 unrelated | 7 | 1 s |
| 1 million | 290,000 | 8 unrelated | 10 | 40 s |
| 100 million | 1,000 | 6 unrelated | 7 | 0.7 s |

These are for the demo's 136 spurs above -100 dB, with a tolerance of 5 kHz.

| Carriers | Bound | Time |
|-|-:|-:|
| 7 on multiples of 50 kHz, with 50 Hz mains anywhere among them | 50 | 0.3 s |
| 125,000 and 156,250 kHz, with a 32.768 kHz clock anywhere among them | 1,000 | 0.3 s |
| 50, 80 or 200 television channels, 6,000 kHz apart | 3 | 0.3 s |
| 50 channels at 5 ppm, with `--max-order 7` | 3 | 0.4 s |

Ripples aren't searched for, so with `--skirt 10` the 40 s above becomes 7 s. Finding them is quick, however wide the skirt is.

The program needs 6 bytes of memory for each bin, and up to about 250 MB for the tables. Each spur takes about 300 bytes, or 500 with `--skirt`. A floor that's below the noise makes a spur of about every third bin.

### What's still slow
A search never gives up, and says nothing while it runs. In the worst case, its time grows exponentially with the number of carriers. `--max-order` keeps it from trying the high orders, and `-b` does that for one carrier.

It's slow where the tables can't hold enough carriers, and the spurs need high orders or are only just missed. Unless it gives a time, each example below had printed nothing after 20 s. All but the first are on the demo's 136 spurs.
- **Many unrelated carriers are slow.** An example is twelve, with a bound of 10, a tolerance of 0 and 200 spurs.
- **So are dozens of carriers that drift,** such as fifty television channels at 5 ppm, with a bound of 3.
- **So are hundreds of channels, or dozens that are far above their spacing.** Examples are 400 television channels, and 50 that are 12.5 kHz apart from 446,006.25 kHz, both with a bound of 3.
- **So are more than three odd carriers among dozens of others,** such as fifty television channels, the mains and three odd crystals, with a bound of 3.
- **So are odd carriers that spurs need hundreds or thousands of multiples of.** Here it can matter where they're listed. With a bound of 1,000, the seven clocks in test/odd_carrier.py take about 11 s if 50 and 60 Hz mains are listed after them, and under 1 s if those come first.

## Finding your way in the code
- src/mixing.stet defines the right answer for a spur, so read it first.
- src/main.stet is the command. src/setup.stet checks the carriers, src/survey.stet finds and explains the spurs, and src/report.stet lays them out.
- src/exhaustive.stet is the plain search, and src/search.stet is the quick one. That asks src/tail.stet what it may skip, and src/table_choice.stet explains which tables are built.
- The tests in src/main.tests and src/command/ run the whole command on a simulated machine. The scripts in test/ run the built program.

Check a change with `stet prove --thorough`, and then `stet test --thorough --scripts`. NOTES.md has the rules that must always hold, and the finer ones that this page leaves out.
