# Notes

## Open questions about the spec
- **Are noise and delay compared in cycles or in metres?** The spec doesn't say. Its aim is to count cycles, so they're compared in cycles, and printed in both. Whatever is unbeaten in cycles is unbeaten in metres too, so the list is right on either reading. But it leaves out combinations that only win in metres, such as most narrow lanes. With GPS L1, L2 and L5 at 2 mm and a limit of 80, the only delay-free one that's listed has 33 mm of noise, though 77*N1 - 60*N2 has 6 mm.
- **Does a combination whose frequencies add up to zero count?** It has no wavelength and measures no distance, so it's neither listed nor a rival to those that are. Nor does it count as delay-free: with two signals of one frequency, N1 - N2 cancels the delay, and the report still says that no combination is delay-free.
- **Which set is the one to recommend?** Many convert back. Every count is needed to convert back, so the command takes the set of listed combinations whose largest expected error in cycles is the least. That takes two figures that the spec doesn't name, so they're options with defaults.
- **May the set hold a combination that's beaten?** The best tradeoffs don't always contain a set that converts back. Converting back comes first: original signals then fill it up, and are marked as beaten. They're never used just to lower the error, so a set can have a larger error than the signals have uncombined. For `2492.028:3mm 1602.5625:1.5mm 1561.098:3mm --range-error 0.01 --delay-error 0.005`, the largest is 0.22 cycles, and a beaten signal would bring it down to 0.10.

## Rules that must always hold
1. A combination that's called delay-free cancels the delay exactly, however small a leftover would be.
2. No listed combination is beaten on wavelength, noise and delay together by another within the limit.
3. No tradeoff is missed: every combination within the limit is listed, or beaten by one that is.
4. A recommended set always converts back to whole cycle counts, and to the original ones.
5. Nothing that's listed or recommended has a coefficient beyond the limit, or lacks a wavelength.
6. The frequencies and noise levels that I enter are used exactly or refused, and never rounded.
7. If the listed combinations hold a set that converts back, the recommended one has no beaten member, and no larger an error than that set's largest.

## Other rules
- A combination and its negative are the same one. The one with the positive frequency is shown.
- Combinations that tie on all three measures don't beat each other, so all of them are listed.
- Two signals may have the same frequency, and one signal alone is accepted.
- The signals' noise is taken to be independent.
- Between sets with the same worst member, the next worst decides, and so on. Of two combinations with equal errors, the one that's listed first counts as better.
- An error too large for a float, as with `--delay-error 1e308`, is printed as `inf`. Such errors count as equal.
