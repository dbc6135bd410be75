#!/bin/sh
# A run that's slow for its size says so within ten seconds.
set -eu
. "$(dirname "$0")/timed.sh"

# Within ten seconds, the program has to print its report or a warning. It's stopped at the warning.
expect_no_silence() {
  : > err
  start "$@"
  until [ -s err ] || ! kill -0 $! 2> /dev/null; do sleep 0.1; done
  kill $! 2> /dev/null || true
  wait $! 2> /dev/null || true
  grep -q '^Safe at\|may take very long' out err || fail "$*: no report or warning: $(cat err)"
}

# Errors with hundreds of digits make every exact number long.
expect_no_silence 1246:2mm 1202.025:2mm 1207.14:2mm 1191.795:2mm 2492.028:2mm --limit 12 --cascade \
  --range-error 1e308 --delay-error 1e-308

# Each size is a count of signals, and the largest limit at which a cascade isn't announced at once.
for _ in $(seq "$rounds"); do
  for size in '3 353' '4 39' '5 12' '6 6'; do
    draw_signals "${size% *}" "$bands $glonass_l1 $glonass_l2" '0.000001mm 2mm 0.01 1000000'
    pick 1e-308 1e308 1e308
    range=$picked
    pick 1e-308 0.1 1e308
    expect_no_silence $signals --limit "${size#* }" --cascade --range-error "$range" \
      --delay-error "$picked"
  done
done
