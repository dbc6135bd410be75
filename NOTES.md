# Notes

## Open questions about the spec
- **Are noise and delay compared in cycles or in metres?** The spec doesn't say. Its aim is to count cycles, so they're compared in cycles, and printed in both. Whatever is unbeaten in cycles is unbeaten in metres too, so the list is right on either reading. But it leaves out combinations that only win in metres, such as most narrow lanes.
- **Does a combination whose frequencies add up to zero count?** It has no wavelength and measures no distance, so it's neither listed nor a rival to those that are. Nor does it count as delay-free: with two signals of one frequency, N1 - N2 cancels the delay, and the report still says that no combination is delay-free.
- **Which set is the one to recommend?** Many convert back. The command prefers listed combinations, and among them those with the least expected error in cycles. That takes two figures that the spec doesn't name, so they're options with defaults.
- **May the set hold a combination that's beaten?** The best tradeoffs don't always contain a set that converts back. Converting back comes first: an original signal stays in the set if no tradeoff can take its place, and is marked as beaten.

## Rules that must always hold
1. A combination that's called delay-free cancels the delay exactly, however small a leftover would be.
2. No listed combination is beaten on wavelength, noise and delay together by another within the limit.
3. No tradeoff is missed: every combination within the limit is listed, or beaten by one that is.
4. A recommended set always converts back to whole cycle counts, and to the original ones.
5. Nothing that's listed or recommended has a coefficient beyond the limit, or lacks a wavelength.
6. The frequencies and noise levels that I enter are used exactly or refused, and never rounded.

## Other rules
- A combination and its negative are the same one. The one with the positive frequency is shown.
- Combinations that tie on all three measures don't beat each other, so all of them are listed.
- Two signals may have the same frequency, and one signal alone is accepted.
- The signals' noise is taken to be independent.
- The set is improved one exchange at a time, until no single exchange helps. One helps if it puts a listed combination in place of a beaten signal, or of a member with a greater error. So it may not be the best of all sets, and now and then it keeps a beaten signal that a different set would avoid.
- An error too large for a float, as with `--delay-error 1e308`, is printed as `inf`. Such errors count as equal.
