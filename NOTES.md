# Notes

## Open questions about the spec
None.

## Rules that must always hold
1. A combination that's called delay-free cancels the delay exactly, however small a leftover would be.
2. No listed combination is beaten on wavelength, noise and delay together by another within the limit.
3. No tradeoff is missed: every combination within the limit is listed, or beaten by one that is.
4. A recommended set always converts back to whole cycle counts, and to the original ones. That includes a cascade's.
5. Nothing that's listed or recommended has a coefficient beyond the limit, or lacks a wavelength.
6. The frequencies and noise levels that I enter are used exactly or refused, and never rounded.
7. Without `--cascade`, if the listed combinations hold a set that converts back, the recommended one has no beaten member, and no larger an error than that set's largest.
8. A count is never called safe unless it and all before it together reach the chance that I asked for.
9. At no step of a cascade, after the members that I named, would another combination have a smaller step error, and still allow a set that keeps rules 4 and 5.
10. Any cascade that's printed begins with the combinations that I named, in my order.
11. Naming the members that the command would have begun with anyway changes nothing in the report.
12. With real signals, at the sizes that README.md calls quick, I never wait ten seconds without a report, a refusal or a warning, whatever the order of the signals and whichever members I name.
13. A refusal's message says something that's really wrong with what I typed. It exits with 2, and prints no report.

## Other rules
- A combination and its negative are the same one. The one with the positive frequency is shown, and it's that one's coefficients that settle a tie.
- Noise and delay are compared in cycles, so a combination that only wins in metres isn't listed.
- A combination whose frequencies add up to zero doesn't count as delay-free, even in the line that says there are none.
- Combinations that tie on all three measures don't beat each other, so all of them are listed.
- Two signals may have the same frequency, and one signal alone is accepted.
- The signals' noise, the range error and the delay error are independent and normal. All signals share the last two.
- Without `--cascade`, sets are ranked by their largest error, then by the next largest, and so on. Of two combinations with equal errors, the one that's listed first counts as better.
- Without `--cascade`, a beaten signal is only used to complete a set, and never to lower its error.
- With `--cascade`, any combination within the limit may be a member. Equal step errors are settled by being listed, then by the least error alone, and then by the greater coefficient of N1, of N2, and so on.
- If no set that keeps rules 4 and 5 begins with the named combinations, that's a command-line mistake. None of them is dropped, moved or divided down, and the limit isn't raised.
- A coefficient in `--first` is digits with an optional sign, so `+1` is read, and `1.0` or a space is refused.
- A value of `--first` with the wrong number of coefficients is reported after any bad signal, and ahead of a coefficient that's beyond the limit.
- The report says nothing about comparing in cycles, or about `--cascade` finding a better set. README.md does.
- A cascade takes the range and delay errors to be exactly the decimals that the set's heading shows. Those are the entered ones, up to 15 digits.
- `--success` is read exactly, however many digits it has. A chance that's too close to it for floats to tell isn't called safe.
- An error too large for a float, as with `--delay-error 1e308`, is printed as `inf`. Without `--cascade`, such errors count as equal.
- Seven or more signals needn't be quick.
