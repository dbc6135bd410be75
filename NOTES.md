# Notes

## Rules that must always hold
1. A combination that's called delay-free cancels the delay exactly, however small a leftover would be.
2. No listed combination is beaten on wavelength, noise and delay together by another within the limit, and none is missed: every combination within the limit is listed, or beaten by one that is.
3. A recommended set always converts back to whole cycle counts, and to the original ones. That includes a cascade's.
4. Nothing that's listed or recommended has a coefficient beyond the limit, or lacks a wavelength.
5. The frequencies and noise levels that I enter are used exactly or refused, and never rounded.
6. Without `--cascade`, if the listed combinations hold a set that converts back, the recommended one has no beaten member, and no larger an error than that set's largest.
7. A count is never called safe unless it and all before it together reach the chance that I asked for.
8. At no step of a cascade, after the members that I named, would another combination have a smaller step error, and still allow a set that keeps rules 3 and 4.
9. Any cascade that's printed begins with the combinations that I named, in my order, with none dropped or divided down. If it would have begun with those anyway, naming them changes nothing in the report.
10. With real signals, at the sizes that README.md calls quick, I never wait ten seconds without a report, a refusal or a warning, whatever the order of the signals and whichever members I name. Seven or more signals needn't be quick.
11. A refusal's message says something that's really wrong with what I typed. It exits with 2, and prints no report.

## Other rules
- Two signals may have the same frequency, and one signal alone is accepted.
- Of a combination and its negative, it's the coefficients of the one with the positive frequency that settle a tie.
- The signals' noise, the range error and the delay error are independent and normal. All signals share the last two.
- Without `--cascade`, sets with the same largest error are ranked by the next largest, and so on, but a beaten signal is never taken just to lower an error. Of two combinations with equal errors, the one that's listed first counts as better.
- An error too large for a float, as with `--delay-error 1e308`, is printed as `inf`. Without `--cascade`, such errors count as equal.
- A cascade takes the range and delay errors to be exactly the decimals that the set's heading shows. Those are the entered ones, up to 15 digits.
- `--success` is read exactly, however many digits it has. A chance that's too close to it for floats to tell isn't called safe.
- A coefficient in `--first` is digits with an optional sign, so `+1` is read, and `1.0` or a space is refused.
- A value of `--first` with the wrong number of coefficients is reported after any bad signal, and ahead of a coefficient that's beyond the limit.
