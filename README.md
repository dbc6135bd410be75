# carriers

This command helps an analyst choose how to combine the signals of a navigation satellite, so that their cycles are easier to count.

A receiver measures the phase of each signal to a few millimetres, but it can't tell how many whole cycles lie between it and the satellite. That unknown whole number is the signal's *cycle count*. To *fix* a count is to round an estimate of it to the nearest whole number, and to treat it as known from then on. That's only safe if the estimate's error is well under half a cycle. The error comes from the signal's noise, from doubt about the *range* to the satellite, and from doubt about a *delay* in the atmosphere, which varies as 1/f² with the frequency f.

A *combination* adds whole multiples of the signals' phases, so it has a whole cycle count of its own. It may have a far longer wavelength, or cancel the delay, but it usually has more noise. The command lists the combinations that make the best tradeoffs, and recommends a set of them from which the original cycle counts can be recovered.

## Running it
Build it with `stet release -o out/carriers`. Give each signal as `MHZ:NOISE`, with the noise as a standard deviation in cycles (`1575.42:0.01`) or in millimetres (`1575.42:2mm`).

In the report, N1, N2 and so on stand for the signals and their cycle counts, in the order that you gave them. C1, C2 and so on stand for the *members* of the recommended set, and their counts. A combination is shown by its *coefficients*, which are its multiples of each signal, so 0, 1, -1 means N2 - N3. Here is the report for the GPS signals L1, L2 and L5:

    $ out/carriers 1575.42:0.01 1227.60:0.01 1176.45:0.01 --limit 24
    Signals (delays are for each metre that N1 is delayed)
          frequency  wavelength   noise  noise     delay   delay
                MHz           m  cycles     mm  cycles/m     m/m
      N1    1575.42      0.1903  0.0100   1.90    5.2550  1.0000
      N2     1227.6      0.2442  0.0100   2.44    6.7440  1.6469
      N3    1176.45      0.2548  0.0100   2.55    7.0372  1.7933

    Best tradeoffs with coefficients from -24 to 24
      N1  N2   N3  wavelength   noise    noise     delay      delay
                            m  cycles       mm  cycles/m        m/m
      -6   1    7     29.3052  0.0927  2717.65   24.4740   717.2159
       4  -8    3     29.3052  0.0943  2764.65  -11.8200  -346.3884
      -1   8   -7     29.3052  0.1068  3128.94   -0.5636   -16.5159
       3   0   -4     14.6526  0.0500   732.63  -12.3836  -181.4522
      -3   1    3      9.7684  0.0436   425.80   12.0904   118.1039
       1  -7    6      7.3263  0.0927   679.41    0.2704     1.9808
       0   1   -1      5.8610  0.0141    82.89   -0.2932    -1.7186
       1  -6    5      3.2561  0.0787   256.39   -0.0228    -0.0744
       0   0    1      0.2548  0.0100     2.55    7.0372     1.7933
       0   1    0      0.2442  0.0100     2.44    6.7440     1.6469
       1   0    0      0.1903  0.0100     1.90    5.2550     1.0000
       0  24  -23      0.1247  0.3324    41.45         0          0  delay-free
       4  -1   -2      0.1102  0.0458     5.05    0.2018     0.0222
       4   0   -3      0.1081  0.0500     5.41   -0.0914    -0.0099
      12  -1   -8      0.0363  0.1446     5.24    0.0190    6.9e-04
      13  -7   -3      0.0359  0.1507     5.40   -0.0038   -1.4e-04

    Recommended set, for a range known to 0.5 m and a delay known to 0.1 m
          N1  N2  N3  wavelength   noise    noise     delay      delay   error
                               m  cycles       mm  cycles/m        m/m  cycles
      C1   0   1  -1      5.8610  0.0141    82.89   -0.2932    -1.7186  0.0913
      C2   1  -7   6      7.3263  0.0927   679.41    0.2704     1.9808  0.1183
      C3   4  -8   3     29.3052  0.0943  2764.65  -11.8200  -346.3884  1.1859

    Original cycle counts
      N1 = 27*C1 + 5*C2 - C3
      N2 = 21*C1 + 4*C2 - C3
      N3 = 20*C1 + 4*C2 - C3

C1 and C2 have errors of about a tenth of a cycle, so their counts can be fixed. C3's error is over a cycle, so it needs a better figure for the delay first. Once all three are fixed, the formulas at the end give the original counts.

| Option | Default | Meaning |
|-|-|-|
| `-l`, `--limit N` | 10 | Coefficients run from -N to N |
| `--range-error METRES` | 0.5 | How well the range is known. It only affects the set and the cascade |
| `--delay-error METRES` | 0.1 | How well the first signal's delay is known. It only affects the set and the cascade |
| `--cascade` | off | Picks a set whose counts are fixed one after another |
| `--success PERCENT` | 99.9 | The chance that makes a count safe, above 0 and below 100, as `99.9` or `99.9%`. It needs `--cascade` |
| `--first K1,K2,...` | none | Begins the cascade with this combination. It may be given up to once for each signal, and needs `--cascade` |

It exits with 2 for a mistake on the command line, and with 3 if it can't write its output.

## Reading the output
Phases are combined in cycles. In these formulas, k is a coefficient, f is a frequency, σ is a noise level in cycles and c is the speed of light.

| Column | Value |
|-|-|
| wavelength | c / Σ k·f |
| noise, cycles | √Σ (k·σ)², which times the wavelength is the noise in mm |
| delay, cycles/m | (f₁² / c) Σ k/f, which times the wavelength is the delay in m/m |
| error, cycles | The noise, the range error and the delay error, in cycles, added in squares |

One combination *beats* another if its wavelength is no shorter, its noise and the size of its delay in cycles are no larger, and it's better in at least one. So L1 - L2 isn't listed above: L2 - L5 beats it. Combinations that tie on all three don't beat each other, so they're all listed. Combinations whose frequencies add up to zero have no wavelength and take no part, even as delay-free ones. A combination and its negative count as one, and the one with the positive frequency is shown.

Without `--cascade`, the set is made of listed combinations, and its largest error is as small as they allow. It's shown in order of error. If the listed combinations hold no set that converts back, original signals fill it up, marked `beaten, but completes the set`.

## Planning a cascade
A *cascade* fixes the counts one after another, and each count that's fixed sharpens the range and the delay for the next. Reach for `--cascade` when the recommended set has an error that's too large to round, or when you want to know which counts are safe to fix, and in what order. For these three signals, the set's largest error is 2.63 cycles. The dots stand for the first two tables.

    $ out/carriers 1575.42:2mm 1227.60:2mm 1207.14:2mm --delay-error 0.01
    ...
    Recommended set, for a range known to 0.5 m and a delay known to 0.01 m
          N1  N2  N3  wavelength   noise   noise     delay    delay   error
                               m  cycles      mm  cycles/m      m/m  cycles
      C1   0   1  -1     14.6526  0.0115  168.30   -0.1143  -1.6749  0.0360
      C2   0   0   1      0.2483  0.0081    2.00    6.8583   1.7032  2.0145
      C3   1   0   0      0.1903  0.0105    2.00    5.2550   1.0000  2.6281

    Original cycle counts
      N1 = C3
      N2 = C1 + C2
      N3 = C2

A cascade may use any combination within the limit, even a beaten one. Here that brings the set's largest error down to 0.19 cycles, before any count is fixed. The set is now shown in the order of fixing, and a last table has a row for each step.

    $ out/carriers 1575.42:2mm 1227.60:2mm 1207.14:2mm --delay-error 0.01 --cascade
    ...
    Recommended set, for a range known to 0.5 m and a delay known to 0.01 m
          N1   N2  N3  wavelength   noise    noise     delay     delay   error
                                m  cycles       mm  cycles/m       m/m  cycles
      C1   0    1  -1     14.6526  0.0115   168.30   -0.1143   -1.6749  0.0360
      C2  -3   -4   8     14.6526  0.0789  1155.41   12.1252  177.6655  0.1486  beaten, but completes the set
      C3   4  -10   5      4.8842  0.1005   490.75  -12.1281  -59.2363  0.1878  beaten, but completes the set

    Original cycle counts
      N1 = 60*C1 + 5*C2 + 4*C3
      N2 = 47*C1 + 4*C2 + 3*C3
      N3 = 46*C1 + 4*C2 + 3*C3

    Cascade, with each count fixed before the next
           error   chance   so far   range   delay
          cycles        %        %       m       m
      C1  0.0360  99.9999  99.9999  0.1602  0.0100  safe
      C2  0.1485  99.9242  99.9242  0.1299  0.0057  safe
      C3  0.1649  99.7566  99.6810  0.0051  0.0034
    Safe at 99.9%: 2 of 3.

| Column | Value |
|-|-|
| error | The *step error*: the standard deviation of the member's error, given those of all earlier members |
| chance | The chance that a normal error of that size is under half a cycle either way |
| so far | The product of the chances up to and including this one. The row is `safe` if that, unrounded, reaches `--success` |
| range, delay | The standard deviations of their errors, once this member and the earlier ones are fixed |

Chances are rounded down, and never show more than 99.9999. The exit code is 0 however few counts are safe. For a range or a delay that you don't know, enter 1000000.

Each member that you don't name has the least step error of all the combinations within the limit, listed or beaten, with which the set can still be completed within it. A listed combination wins a tie, then the least error alone, and then the greater coefficient of N1, of N2, and so on. Errors are compared exactly. Any member that's beaten is marked as above.

### Starting from your own combinations
`--first` names a member by its coefficients, in the order of the signals. This plans for a GPS receiver that fixes L2 - L5 and then L1 - L2:

    $ out/carriers 1575.42:0.01 1227.60:0.01 1176.45:0.01 --cascade --first 0,1,-1 --first 1,-1,0

The named combinations come first, in your order, even if they're beaten or another has a smaller step error. They get the same figures and notes as any member, and the rest are chosen as above. One with a negative frequency is shown as its negative, so `-1,1,0` becomes 1, -1, 0.

The set still has to convert back and stay within the limit. So the command exits with 2, and prints no report, if:
- A value isn't whole numbers with commas between them. That's reported ahead of any mistake in a signal, since the shell splits `--first 1, -1, 0` into what look like signals.
- A value hasn't one number for each signal, or there are more values than signals.
- A combination has a coefficient beyond the limit (however many digits it has), has no wavelength, or is named twice.
- No set that has the named combinations converts back to whole counts. That's so of `2,-2,0`, and of `1,-1,0` with `1,1,0`.
- Only a combination beyond the limit could complete the set. A larger `--limit` mends that.

## Speed
With real signals in any order, three at a limit of 1,000, four at 100 or five at 20 take a few seconds at most. Five at 100 take from half a minute to many minutes, and eight take minutes at the default limit. The time climbs steeply with the limit and with each further signal, and is worse for frequencies that share no large factor.

A cascade takes longer. Three real signals at a limit of 100, four at 20 or five at 10 take two seconds at most, whichever members you name, and six at 10 take about ten. Its time grows as the limit does for two signals, as its square for three, and so on. The exception is a cascade with an absurd `--range-error` or `--delay-error`, above 1e50 or below 1e-50 but not 0. At 1e308 m it can be 30 times slower, so five signals at 10 take about ten seconds.

The command warns on standard error before a search that's large enough that it may be long, which for a cascade is sooner. Any other search gets the same warning if it's still going after five seconds, as those with absurd errors may be.

## How far you can trust it
Some of what the command does is *proved*, which means that the compiler has checked it for every possible input. Above all, it's proved that no listed combination is beaten and no unbeaten one is missed, that one called delay-free cancels the delay exactly, and that the recommended set converts back to the original whole counts.

Other things are only *tested*, on chosen and random inputs. They include every printed wavelength, noise, delay, error and chance, and so whether a count is really safe to fix. They also include putting the results into the printed text, the messages and the speed. The tests compare the figures with a separate, slow calculation that tries every combination. The sections below give the exact promises and their limits.

### What's proved
These hold for any signals and any limit, with exact arithmetic. A combination here is one that has a wavelength.

**The input**
- Each frequency and noise level is read exactly as it was typed, or refused. A well-formed signal whose numbers can be held exactly is read.
- Those are the signals that are analysed, and noise in millimetres is converted to cycles without rounding.
- A named combination is read as malformed just when it isn't one whole number for each signal, and otherwise as beyond the limit just when a coefficient is, however many digits it has. Which mistake is reported first, and in what words, is only tested.

**The tradeoffs**
- No listed combination is beaten by another within the limit, whether noise and delay are compared in cycles or in metres.
- Every combination within the limit is listed, or is beaten in cycles by one that is. One that only wins in metres isn't listed. A combination and its negative count as one.
- Every listed one is within the limit and has a wavelength, and the longest wavelengths come first.
- The table has a row for each, with its coefficients, and with the note `delay-free` just when Σ k/f is exactly zero.
- The line `No combination within this limit is delay-free.` is chosen just when that's true of every combination within the limit, listed or not.

**The set, with or without `--cascade`**
- It has one member for each signal. Each is within the limit and has a wavelength.
- The factors in its formulas give back the original cycle counts, whatever those are, and in whichever order the members are shown.
- A member's notes say `beaten` just when something within the limit beats it in cycles, and `delay-free` just when it is.

**The set without `--cascade`**
- Each member is a listed combination or an original signal.
- If the listed combinations alone hold a set that converts back, then no member is beaten, and no such set has a smaller largest error.
- Swapping members for other listed combinations or original signals doesn't help. If the set still converts back, the worst that came in is no better than the worst that went out. A listed combination counts as better than a beaten signal, and otherwise a smaller error is better.

**The cascade**
- Without `--first`, there's always one. With it, there's one just when some set within the limit converts back and begins with the named combinations.
- It begins with the named combinations, in their order, each as it was typed or as its negative.
- Naming the members that it would have begun with anyway gives the same members in the same order. That the rest of the report is the same is only tested.
- Each member after the named ones has the least step error of all that still allow a set, with ties settled as above. Working out the signals' errors, and how they vary together, from the figures that you entered is only tested.
- Steps count as safe until the chance so far falls short of `--success`. Only that counting is proved. Working out the chances, comparing them with `--success` and marking the rows `safe` are only tested.

The search and both ways of choosing a set come to an end. How soon isn't proved.

### Where the proofs stop
- They start from the arguments after the options have been split off, and end at the tradeoffs' rows, the `beaten` and `delay-free` notes and the formulas' factors. Putting those together into the printed text is only tested.
- Each stage is proved for what it's given. That every stage gets your limit, errors and percentage, and the tradeoffs and set from the stages before it, is partly proved and otherwise only tested.
- They say nothing about the printed wavelengths, noise, delays, errors and chances, which are floats. Without `--cascade`, the set is chosen by those unproved errors.
- They cover runs that don't stop on a run-time check, and they rely on the claims of Stet's libraries for decimals and big integers.

### What's checked at run time
Indexes and sums in fixed-width integers are checked as the program runs, where they aren't proved. So is each conversion of an exact measure to a float. A cascade also checks a few facts of its algebra on every run, such as that no variance it divides by is zero, and that each member it finds fits the set. A failed check stops it with exit code 101 before any of the report is printed. No input is known that makes one fail.

### What's only tested
- The printed report is compared with a model. A test draws up to four signals, with real and extreme frequencies and noise in both units, runs the command and reads its output back. It compares every row, figure, note and formula, their order and the choice of set with a separate model, which tries every combination in exact fractions (src/model.tests, src/printed.tests). The drawn limits go up to 24 for two signals, 5 for three and 2 for four.
- The same test checks that no combination is listed twice.
- The printed cascade is tested in the same way, with errors from 0 to a million metres. Its model takes step errors from determinants and chances from Simpson's rule (src/cascade_model.tests). That covers the order of the members, every figure, the `safe` notes and the last line. It's run with named members too, with those that have to be refused, and with those that would have been chosen anyway.
- Reading `--success` is tested by examples and drawn values. Chances that come very close to it or to 100% are tested by examples.
- The column titles and layout, the options and their defaults, the messages and the exit codes are tested by examples (src/command/).
- test/run.sh checks that large searches finish in practice.
- Other scripts check that the quick sizes take under ten seconds, with drawn signals in several orders (test/orders.sh) and drawn members (test/named.sh), and that slower runs warn in time (test/silence.sh). Set `SEED` or `ROUNDS` to draw other cases, or more.

Without `--cascade`, the set is only compared with sets of listed combinations and original signals. One that used other beaten combinations could have smaller errors.

NOTES.md has the choices that were made where the spec is silent.
