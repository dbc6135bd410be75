#!/bin/sh
# Runs the built program, $PROGRAM, on large inputs, and checks its exit codes.
set -eu
. "$(dirname "$0")/program.sh"

expect_line() {
  tr -s ' ' < out | grep -qE -- "$1" || fail "expected '$1' in: $(cat out)"
}

# With the largest limit, GPS has a delay-free combination of the longest possible wavelength.
expect_exit 0 1575.42:0.01 1227.60:0.01 1176.45:0.01 --limit 1000000000
expect_line '^ 0 24 -23 0.1247 .* delay-free$'
expect_line ' 29.3052 .* 0 0 delay-free$'

# Galileo's five signals.
expect_exit 0 1575.42:2mm 1176.45:2mm 1207.14:2mm 1278.75:2mm 1191.795:1mm --limit 30
expect_line '^ 0 2 -3 1 0 29.3052 '
expect_line '^ N5 = '

# These frequencies share no factor, so their exact delays need far more than 128 bits.
expect_exit 0 1575.420001:2mm 1176.450007:2mm 1207.140013:2mm 1268.520029:2mm 1191.795101:2mm \
  1561.098011:2mm --limit 5
expect_line '^No combination within this limit is delay-free'

# Most choices among these signals' tradeoffs don't convert back, and there are too many to try.
expect_exit 0 1526.599858:0.01 1021.449458:0.005 1316.908658:0.005 1686.443793:0.02 \
  1560.009299:0.01 1240.398465:0.02 1467.849903:0.005 1687.269643:0.02 1306.749385:0.02 \
  1352.380525:0.01 1231.828334:0.01 1240.933187:0.02 1452.996610:0.01 \
  --limit 1 --range-error 0.01 --delay-error 0
expect_line '^ N13 = '

# The ends of every range.
expect_exit 0 9e12:9e9 0.000001:0.000001mm --limit 1000 --range-error 1e308 --delay-error 1e308
expect_line '^ N2 = '

# A cascade at the sizes that have to be quick, with the range and the delay known or not.
for unknowns in '' '--range-error 0 --delay-error 1000000' \
  '--range-error 1000000 --delay-error 1000000'; do
  for search in '--limit 100' '1278.75:2mm --limit 20' '1278.75:2mm 1191.795:1mm --limit 10'; do
    expect_exit 0 1575.42:2mm 1176.45:2mm 1207.14:2mm $search $unknowns --cascade
    expect_line '^Safe at 99.9%: '
    [ ! -s err ] || fail "$search: $(cat err)"
  done
done

# A cascade at those sizes, from named members that are as large as they can be.
for search in '--limit 100 --first 100,-99,100' \
  '1278.75:2mm --limit 20 --first 19,19,20,-20 --first 19,-20,-19,-19' \
  '1278.75:2mm 1191.795:1mm --limit 10 --first 10,10,9,10,-9'; do
  expect_exit 0 1575.42:2mm 1176.45:2mm 1207.14:2mm $search --cascade
  expect_line '^Safe at 99.9%: '
done

# After these, the best next members are dead ends.
expect_exit 0 1176.45:1mm 1191.795:0.05 1561.098:2mm 1278.75:2mm 1268.52:2mm --cascade \
  --range-error 0 --delay-error 0 \
  --first 0,-9,-9,10,-10 --first 0,-9,10,-10,-10 --first 0,-9,-10,-9,9
expect_line '^ C1 0 9 9 -10 10 '

# Nothing within the limit completes these.
expect_exit 2 1575.42:2mm 1176.45:2mm 1207.14:2mm 1278.75:2mm --limit 20 --cascade \
  --first 19,19,20,-20 --first 19,-20,-19,-19 --first 18,-18,19,18
grep -q 'larger --limit' err || fail "expected a dead end: $(cat err)"

# With every member named there's nothing to search for, even at the largest limit.
expect_exit 0 1575.42:0.01 1227.60:0.01 --limit 1000000000 --cascade \
  --first 1000000000,-999999999 --first -999999999,999999998
expect_line '^ C2 999999999 -999999998 '

# A larger cascade is announced, and still done.
expect_exit 0 1575.42:0.01 1227.60:0.01 1176.45:0.01 --limit 400 --cascade
expect_line '^Safe at 99.9%: 2 of 3'
grep -q 'may take very long' err || fail "expected a warning"

# A cascade at the ends of every range.
expect_exit 0 9e12:9e9 0.000001:0.000001mm --limit 1000 --range-error 1e308 --delay-error 1e308 \
  --cascade
expect_line '^Safe at 99.9%: 0 of 2'

expect_exit 2 1575.42
expect_exit 0 --help
expect_line '^usage: carriers'

if [ -w /dev/full ]; then
  output=/dev/full
  expect_exit 3 1575.42:2mm
fi
