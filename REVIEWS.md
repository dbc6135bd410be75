# Reviews

## 2027-01-09, at 17f29d2
One new bug, which is about speed. No wrong answer or panic was seen. The review below kept to small limits and to `--first`, so this one tried large limits and more signals. The code hasn't changed since, so that review's bug is still open.

### Bug: three real signals can take minutes in one order, and a second in another
    carriers 2492.028:2mm 1602:2mm 1246:2mm --limit 1000

These are NavIC's S band and GLONASS L1 and L2, from the highest frequency down.

**Right answer:** the report, in seconds. README.md says that three real signals at a limit of 1,000 "take a few seconds at most", and that the command warns before a search that may be long. Entered as `1602:2mm 1246:2mm 2492.028:2mm`, the same signals give the same 26 tradeoffs in 1 s.

**What it did:** it printed nothing, and no warning, for 1 min 31 s. The tradeoffs were then right: they match those of a separate program that tries all 8 billion combinations, in 29 s.

It doesn't need the S band. Three GLONASS signals (L2OC, and L2 channels 5 and 0) took 2 min 25 s, also with no warning and the right list. With the last two swapped, they take 0.6 s:

    carriers 1248.06:2mm 1248.1875:2mm 1246:2mm --limit 1000

Those times are the release build's, and tmp/main is a little slower. Such input is uncommon. Of the 364 ways to pick three of 14 real frequencies, each in one order, only the first case took over 5 s. Of 26 runs that began with two GLONASS signals about 0.12 MHz apart, 5 took over ten seconds. The first case takes 2 s at limit 400.

### For the owner to decide
1. **Should `--success 99.9%` be read, or get a clearer message?** The report itself writes `Safe at 99.9%`. Typing that is refused with `--success has to be above 0 and below 100`, which it is.

### What else was tried
- 4,000 random runs with two to eight signals, half of them cascades, at limits up to 20,000 for two, 300 for three and 40 for four. A new model in exact fractions checked the tradeoffs' and the members' figures and notes, the formulas and the chances. For two and three signals it also checked the choice of set without `--cascade`, which rests on floats. Nothing differed. Reordering the signals after the first changed neither the tradeoffs nor a cascade's figures.
- About 2,800 timed cascades without `--first`, at the three quick sizes and just below the warning, with noise up to 10,000 times as large on one signal as on another. The quick sizes took 0.7 s at most, and the others 4 s.
- About 40,000 timed runs with four to six signals at small limits, to make choosing the set slow. None took over 0.2 s. Five real signals at 20 took 1 s at most, and two at limits up to 2.5 million took 9 s. Four at 100 took up to 16 s, but with a warning.
- Options that were repeated, joined by `=`, misspelt, left without a value or put among the signals, and a closed or full standard error.

## 2027-01-08, at 884aca3
One bug, which is about speed. No wrong answer or panic was seen.

### Bug: `--first` can make a ten-second size take minutes, with no warning
    carriers 1191.795:0.005 1227.60:3mm 1246:3mm 2492.028:0.02 1246.4375:1mm --cascade \
      --range-error 1000000 --first 10,8,9,0,-10 --first 9,-8,9,0,10 --first 10,10,-8,0,9

**Right answer:** the report, in under ten seconds. These are five real signals at limit 10, for which the cascade's ticket (561f92b) sets that time, and the `--first` ticket says that those sizes "still do". Without `--first` it takes 0.6 s, and a separate Python script finds the last two members in 5 s.

**What it did:** it printed nothing, and no warning, for 5 min 34 s. The members were then right: C4 = -10, 10, 10, -1, -4 and C5 = -6, 5, 8, -1, 10.

It happens with equal noise and the default errors too. This had printed nothing when it was stopped after 7 minutes:

    carriers 1246:2mm 1202.025:2mm 1207.14:2mm 1191.795:2mm 2492.028:2mm --cascade \
      --first -9,10,-10,-9,0 --first -10,-10,9,-10,0 --first 10,9,10,-10,0

Such input is rare. It was built to try the dead ends that README.md mentions, from three members near the limit that all leave out the same signal. In one batch of 4,692 such runs, 6 took over ten seconds. Every slow case had the S-band signal, 2492.028 MHz.

### For the owner to decide
GPS here is `1575.42:0.01 1227.60:0.01 1176.45:0.01`.
1. **Should an order that can't become a set get its chances?** For L1 and L2, the wide lane and then the narrow lane (`--first 1,-1 --first 1,1`) is refused. So is the wide lane and then the delay-free `77,-60`, at limit 80. Receivers use those combinations, and the analyst gets no figures. This is open in NOTES.md.
2. **Should a named member be allowed beyond the limit?** For GPS, `--first 0,24,-23` is refused at the default limit, with a clear message. This is open in NOTES.md too.
3. **Should the report say when beaten combinations make a far better set?** `1575.42:2mm 1227.60:2mm 1207.14:2mm --delay-error 0.01` recommends a set whose largest error is 2.63 cycles. The set from `--cascade` has none above 0.2, even with no count fixed first. This follows the settled rules, but nothing in the report hints at it.
4. **Should the report say that tradeoffs are compared in cycles?** It shows metres too. For GPS, nothing within the limit beats L1 - L2 in metres, yet it isn't listed, and `--first 1,-1,0` marks it `beaten`. The rule is settled, but only README.md and NOTES.md give it.
5. **Should `--first 1, -1, 0`, with spaces and no quotes, get a message that names `--first`?** It exits with 2, but the shell splits it, so the message is `"-1,": expected MHZ:NOISE`.

### What else was tried
- About 12,900 random runs, against a new brute-force model in exact fractions, with no difference. They had one to five signals at small limits, real, equal and far-apart frequencies, both noise units, errors from 0 to a million metres, and named members. The tradeoffs, the set, the formulas, their figures and notes, the chances and 2,400 refusals were compared. In 7,900 cascades, naming the chosen members by their negatives left the report the same.
- Odd text for `--first`, `--success`, the errors and the signals: empty, signed, huge, tiny and not UTF-8, and a percentage just either side of a chance.
- 2,263 runs at the three quick sizes, with lanes, single signals or random members named. None took over 0.6 s. Repeated and closely spaced frequencies, six signals and larger limits kept to README.md's times.
