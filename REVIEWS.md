# Reviews

## 2027-01-08, at 884aca3
One bug, which is about speed. No wrong answer or panic was seen.

### Bug: `--first` can make a ten-second size take minutes, with no warning
    carriers 1191.795:0.005 1227.60:3mm 1246:3mm 2492.028:0.02 1246.4375:1mm --cascade \
      --range-error 1000000 --first 10,8,9,0,-10 --first 9,-8,9,0,10 --first 10,10,-8,0,9

**Right answer:** the report, in under ten seconds. These are five real signals at limit 10, for which the cascade's ticket (561f92b) sets that time, and the `--first` ticket says that those sizes "still do". Without `--first` it takes 0.6 s, and a separate Python script finds the last two members in 5 s.

**What it did:** it printed nothing, and no warning, for 5 min 34 s. The members were then right: C4 = -10, 10, 10, -1, -4 and C5 = -6, 5, 8, -1, 10.

It happens with equal noise and the default errors too. This had printed nothing when it was stopped after 7 minutes:

    carriers 1246:2mm 1202.025:2mm 1207.14:2mm 1191.795:2mm 2492.028:2mm --cascade \
      --first -9,10,-10,-9,0 --first -10,-10,9,-10,0 --first 10,9,10,-10,0

Such input is rare. It was built to try the dead ends that README.md mentions, from three members near the limit that all leave out the same signal. In one batch of 4,692 such runs, 6 took over ten seconds. Every slow case had the S-band signal, 2492.028 MHz.

### For the owner to decide
GPS here is `1575.42:0.01 1227.60:0.01 1176.45:0.01`.
1. **Should an order that can't become a set get its chances?** For L1 and L2, the wide lane and then the narrow lane (`--first 1,-1 --first 1,1`) is refused. So is the wide lane and then the delay-free `77,-60`, at limit 80. Receivers use those combinations, and the analyst gets no figures. This is open in NOTES.md.
2. **Should a named member be allowed beyond the limit?** For GPS, `--first 0,24,-23` is refused at the default limit, with a clear message. This is open in NOTES.md too.
3. **Should the report say when beaten combinations make a far better set?** `1575.42:2mm 1227.60:2mm 1207.14:2mm --delay-error 0.01` recommends a set whose largest error is 2.63 cycles. The set from `--cascade` has none above 0.2, even with no count fixed first. This follows the settled rules, but nothing in the report hints at it.
4. **Should the report say that tradeoffs are compared in cycles?** It shows metres too. For GPS, nothing within the limit beats L1 - L2 in metres, yet it isn't listed, and `--first 1,-1,0` marks it `beaten`. The rule is settled, but only README.md and NOTES.md give it.
5. **Should `--first 1, -1, 0`, with spaces and no quotes, get a message that names `--first`?** It exits with 2, but the shell splits it, so the message is `"-1,": expected MHZ:NOISE`.

### What else was tried
- About 12,900 random runs, against a new brute-force model in exact fractions, with no difference. They had one to five signals at small limits, real, equal and far-apart frequencies, both noise units, errors from 0 to a million metres, and named members. The tradeoffs, the set, the formulas, their figures and notes, the chances and 2,400 refusals were compared. In 7,900 cascades, naming the chosen members by their negatives left the report the same.
- Odd text for `--first`, `--success`, the errors and the signals: empty, signed, huge, tiny and not UTF-8, and a percentage just either side of a chance.
- 2,263 runs at the three quick sizes, with lanes, single signals or random members named. None took over 0.6 s. Repeated and closely spaced frequencies, six signals and larger limits kept to README.md's times.
