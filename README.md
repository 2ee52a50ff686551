# spurs

Finds the spurs in a recorded sweep, and explains each as the lowest-order integer combination of known carriers that lands within a tolerance, widened by any drift, or reports it as unexplained.

    stet build -o tmp/spurs
    python3 demo/record.py tmp/receiver.swp
    tmp/spurs tmp/receiver.swp -c RF=915000 -c LO=844550 -c REF=26000 -t 10 -f -95 -m 5

That makes up a sweep of a receiver, and prints:

      spur kHz   level  order  offset kHz  combination
     26000.000  -62.03      1       0.000  REF
     44450.000  -77.19      3       0.000  RF - LO - REF
     70450.000  -11.60      2       0.000  RF - LO
     78000.000  -70.63      3       0.000  3*REF
     96450.000  -76.75      3       0.000  RF + REF - LO
     98700.000  -80.94      -           -  unexplained
    114900.000  -85.06      5       0.000  2*RF - 2*LO - REF
    140900.000  -47.03      4       0.000  2*RF - 2*LO

| Option | Meaning |
|-|-|
| `-c`, `--carrier` | A carrier in kHz, as `LO=844550` or just `32.768`. Give one for each carrier. Those without names are f1, f2 and so on. `DC` and `unexplained` can't be names |
| `-t`, `--tolerance` | How far a combination may be from its spur before any drift, in kHz. Allow at least half a bin, or you're warned |
| `-f`, `--floor` | The noise floor, in the sweep's own unit. A peak has to be above it |
| `-m`, `--max-coefficient` | The largest multiple of any one carrier, added or subtracted |
| `-b`, `--bound` | One carrier's own largest multiple, as `REF=30`, in place of `-m`, whether higher or lower. 0 leaves it out of every formula. `-m` is still required |
| `-d`, `--drift` | How far one carrier may be from its stated frequency, either way, as `DCDC=43` in kHz, `LO=20ppm` or `DCDC=2%`. The number may have three decimals. It's rounded up to whole hertz, and must be less than the carrier. Without it, a carrier doesn't drift |
| `--max-order` | The highest order of any combination, even a plain harmonic |
| `--skirt` | Gives a tone and its skirt one line. A peak within this many kHz of a stronger one is only counted. It takes the values that `-t` does |

A bound or a drift names its carrier as the report does, so an unnamed second one is `f2`, and each carrier may have one of each. Each carrier's bound times the sum of its frequency and its drift may add up to at most 10^15 kHz.

The order is the sum of the coefficients' absolute values, and the offset is the spur minus the combination. A tie in order goes to the combination with the larger signed coefficient for the first carrier, then for the second, and so on, even if another is closer or has a narrower window.

It exits with 0 after a report, even one with unexplained spurs, with 1 if the sweep is unreadable or malformed, with 2 for a wrong option, with 3 if the report couldn't be written, and with 102 if memory ran out. A refusal that's about one carrier names it as the report would, or shows it as you typed it if the name itself is wrong.

A tone may be up to half a bin from the bin that it's recorded in. So if the tolerance is less than half the bin width, rounded down to whole hertz, one line goes to standard error. The report and the exit code are the same.

    spurs: warning: true products may be missed, since the tolerance is less than half a bin, which is 5.000 kHz

## Drift
A combination's **window** is the tolerance plus, for each carrier, its absolute coefficient times its drift. It fits if the spur is no further than that from its frequency. That frequency and the offset still come from the carriers as stated. If any drift is given, even 0, the report shows the windows. Add these to the command above:

    -d RF=20ppm -d LO=20ppm -d REF=20ppm --max-order 5

The report then has rows such as these:

      spur kHz   level  order  offset kHz  window kHz  combination
     26000.000  -62.03      1       0.000      10.520  REF
     98700.000  -80.94      -           -           -  unexplained
    114900.000  -85.06      5       0.000      80.902  2*RF - 2*LO - REF

**Drift without a highest order finds a formula for almost anything.** High orders have many combinations, and the widest windows, so one of them is likely to cover even an outside signal. Give `--max-order` the highest order that you'd believe.

## Skirts
Noise on a strong tone's skirt makes many little peaks. With `--skirt KHZ`, a peak that's no further than KHZ from a stronger peak is a **ripple**. It gets no line, whatever formula it would have had, and is counted on the line of the strongest peak within KHZ of it. If that peak is a ripple too, both are counted on the same line, so a count may take in peaks that are further off than KHZ.

Stronger means a higher level, in full precision, or the lower frequency at the same level. Distances are between the frequencies that the report gives, so a flat top's is from its middle. If `--skirt` is given, even as 0, the report has the column `ripples`. It changes nothing else on a line, and no tolerance or window.

**A real sideband that close to a stronger tone is counted as a ripple too.** So is any other real signal, so keep KHZ as small as the skirts allow. Adding `--skirt 3000` to the first command above hides the outside signal at 98,700 kHz in its neighbor's count:

      spur kHz   level  ripples  order  offset kHz  combination
     78000.000  -70.63        0      3       0.000  3*REF
     96450.000  -76.75        1      3       0.000  RF + REF - LO
    114900.000  -85.06        0      5       0.000  2*RF - 2*LO - REF

## Sweep files
Every number is little-endian. Bin i, counting from 0, is at start + i × width.

| Bytes | Field |
|-|-|
| 4 | `SWP1` |
| 8 | The start frequency in Hz, unsigned |
| 8 | The bin width in Hz, unsigned and at least 1 |
| 4 | The number of bins, unsigned |
| 2 for each bin | Its level, as an IEEE 754 half-precision float that isn't a NaN |

## What's proved
**The search**
- Each spur's combination lands within its own window, and is allowed: it keeps to every carrier's bound, and to the highest order.
- No allowed combination of lower order fits too, and a tie goes as described above.
- A spur is unexplained only if no allowed combination fits.
- If every carrier is really within its drift, even between whole hertz, a spur within the tolerance of where an allowed product really lands is never unexplained.
- The search's shortcuts never change an answer: it finds what trying every combination would.
- A search always ends, though it may take very long (see Speed). None of its sums overflows, even at the limits of 10^15 kHz.

**The sweep**
- Every spur is a local maximum above the floor. Every such peak that isn't a ripple is listed once, in order, with its bin's frequency and level. The first and last bins can be peaks. A flat top is listed at its middle bin, or the lower of two.
- Any whole-hertz frequency from the first bin to the last is within half a bin, rounded down, of some bin.
- No file can crash the decoder. It accepts exactly the well-formed files, and returns the start, width and levels that they store.
- If a file doesn't change while it's read, the decoder gets all of its bytes, unless a read fails or the file is malformed.

**Skirts**
- A peak has a line exactly if no stronger peak is within the skirt of it. Each ripple is counted with the strongest peak within the skirt of it. If that's a ripple too, their line may be further away than the skirt.
- No peak goes missing or is counted twice: the lines and their counts add up to the number of peaks.
- Without `--skirt`, or with 0, every peak has its own line.
- Apart from its count, a line has the frequency, level and combination that it has without `--skirt`.

**The report**
- Each spur has one row, with its frequency, and either its combination's order, offset and formula or the word "unexplained". The combination's window is there too exactly if a drift was given, and the count of ripples exactly if `--skirt` was. The offset is never beyond that window, or beyond the tolerance if nothing drifts.
- A formula shows each carrier's coefficient, with the right sign. A carrier goes by the name that it was given, or else by its place, as in f2. No name can be taken for another, or for `DC` or `unexplained`.

**The command**

These start from the options as they were read. Reading them is mostly only tested, as the next section says.
- A carrier is accepted exactly if it's KHZ or NAME=KHZ, with a valid name and a frequency in whole hertz, from 0.001 to 10^15 kHz.
- A drift is accepted exactly if it's 0 or more, in kHz, `ppm` or `%` to three decimals at most, and is less than its carrier once it's rounded up to whole hertz. That rounding is exact.
- Nothing but one report goes to standard output. It's for the file, carriers, tolerance, floor, highest order and skirt that were given. Each carrier has the bound and the drift that were given for its name, or else `-m` and no drift.
- These give exit code 2, before the sweep is read: a wrong carrier, a repeated or reserved name, a bound or a drift that's repeated or names no carrier, a bound that isn't an integer from 0 to 10^18, a wrong drift, more than 1,000 carriers, and a total above 10^15 kHz.
- An unreadable or malformed sweep gives exit code 1 and no report.
- A run that has a report tries once to write the warning exactly if the tolerance is less than half the file's bin width, rounded down. A refused run doesn't.
- Nothing else is refused. The exit code is 0 only if the whole report was written, and it's 3 if writing it failed.

### Where the proofs stop
These are only tested:
- **Reading the command line.** That's splitting it into options, taking the last of a repeated one, refusing a malformed one, and turning the digits of any number into its value. The one spelling that's proved is a carrier with exactly three decimals, such as `32.768`. `915000` is only tested.
- **Levels.** That's the value in dB of each of the 65,536 half-precision patterns, and rounding it to two decimals.
- **The table's layout.** What's proved of the report is what each cell holds. Putting the cells into lines and columns is only tested.
- **Error messages,** and the names in them. So are the warning's words, and that the report still comes if the warning can't be written.
- **Time and memory,** including that no skirt is slow, that 1,000 carriers fit on the stack, and that reading stops soon after the size that a header calls for.
- **That the whole command never crashes.** That's proved only of parts, such as the decoder and the search.

test/reference.py compares 1,500 whole reports, byte for byte, with an independent version. They have up to 12 carriers, with and without names, bounds up to 5,000, and frequencies and tolerances up to 10^15 kHz. About half of them draw drifts, carriers' own bounds and a highest order, and 500 have a skirt.

## Speed
The search skips any coefficient that leaves the other carriers more than they can reach, or something that's off their common spacing, and looks the last carriers up in tables that all the spurs share. Where those run out of room, rougher tables hold the carriers that are on a common spacing, and leave out up to three that aren't, wherever they're listed. These times are for four cores, with a tolerance of 3 kHz.

| Bins | Spurs | Carriers | Bound | Time |
|-:|-:|-|-:|-:|
| 1 million | 200 | 8 unrelated | 10 | 0.3 s |
| 1 million | 200 | 12 on whole MHz | 10 | 0.2 s |
| 1 million | 200 | those 12, and then 2 that aren't | 10 | 0.3 s |
| 1 million | 200 | 6 on whole MHz | 1,000,000 | 0.6 s |
| 1 million | 200 | 6 on whole MHz, and then a 32.768 kHz clock | 1,000 | 0.6 s |
| 1 million | 200 | 8 unrelated at 20 ppm, with or without `--max-order 7` | 10 | 0.3 s |
| 1 million | 200 | 12 on whole MHz at 1, 5 or 20 ppm | 10 | 0.7 s |
| 1 million | 200 | 6 on whole MHz at 1 ppm | 1,000 | 1.2 s |
| 1 million | 290,000 | 8 unrelated at 20 ppm | 10 | 1.3 s |
| 1 million | 290,000 | 1 at 20%, and then 5 clocks | 10 | 13 s |
| 1 million | 290,000 | 6 unrelated | 7 | 1 s |
| 1 million | 290,000 | 8 unrelated | 10 | 40 s |
| 100 million | 1,000 | 6 unrelated | 7 | 0.7 s |

These are for the demo's 136 spurs above -100 dB, with a tolerance of 5 kHz.

| Carriers | Bound | Time |
|-|-:|-:|
| 7 on multiples of 50 kHz, with 50 Hz mains anywhere among them | 50 | 0.3 s |
| 125,000 and 156,250 kHz, with a 32.768 kHz clock anywhere among them | 1,000 | 0.3 s |
| 50, 80 or 200 television channels, 6,000 kHz apart | 3 | 0.3 s |
| 50 channels at 5 ppm, with `--max-order 7` | 3 | 0.4 s |

Finding the ripples takes a few passes over the peaks, however wide the skirt is, and they aren't searched for. With `--skirt 10`, the 40 s above becomes 7 s.

It needs 6 bytes of memory for each bin, about 300 for each spur, or 500 with `--skirt`, and up to about 250 MB for the tables. A floor that's below the noise makes a spur of about every third bin.

### What's still slow
The worst case is exponential in the number of carriers. A search is slow where the tables can't hold enough carriers, and the spurs need high orders or are only just missed. Unless it gives a time, each example had printed nothing after 20 s. All but the first are on the demo's 136 spurs.
- **Many unrelated carriers.** Twelve, with a bound of 10, a tolerance of 0 and 200 spurs.
- **Many carriers that drift,** since the rougher tables only know the most that they could drift. Fifty television channels at 5 ppm, with a bound of 3.
- **Hundreds of channels, or dozens that are far above their spacing,** since there's then only room for low orders. 400 television channels, or 50 that are 12.5 kHz apart from 446,006.25 kHz, with a bound of 3.
- **More than three carriers that are off the others' spacing,** among dozens that are on it. Fifty television channels, the mains and three odd crystals, with a bound of 3.
- **Odd carriers that spurs need hundreds or thousands of multiples of,** because their bounds are high. Here it can still matter where they're listed. Seven clocks with both 50 and 60 Hz mains take 7 s with a bound of 1,000, and eight with 50 Hz take 9 s with a bound of 10,000.

A search never gives up, and says nothing while it runs. `--max-order` keeps it from trying the high orders, and `-b` does that for one carrier.
