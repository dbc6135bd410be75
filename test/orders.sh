#!/bin/sh
# At the sizes that README.md calls quick, real signals get their report in any order.
set -eu
. "$(dirname "$0")/timed.sh"

# Each signal takes a turn at coming first.
expect_quick_in_turn() {
  limit=$1
  shift
  for first in "$@"; do
    expect_exit 0 "$@" --limit "$limit"
    shift
    set -- "$@" "$first"
  done
}

# Frequencies that are close together are the hardest, and have the most tradeoffs.
for _ in $(seq "$rounds"); do
  for frequencies in "$bands 1602 1246" "$glonass_l1" "$glonass_l2"; do
    for noises in 2mm '0.1mm 1mm 3mm 0.005 0.05'; do
      draw_signals 3 "$frequencies" "$noises"
      set -- $signals
      expect_quick_in_turn 1000 "$1" "$2" "$3"
      expect_quick_in_turn 1000 "$3" "$2" "$1"
    done
  done

  draw_signals 4 "$bands $glonass_l1 $glonass_l2" '1mm 2mm 0.01'
  expect_quick_in_turn 100 $signals
  draw_signals 5 "$bands $glonass_l1 $glonass_l2" '1mm 2mm 0.01'
  expect_quick_in_turn 20 $signals
done

# Large coefficients of the quiet signals rule out the most here, so a limit of 16 is far slower.
expect_exit 0 1800:20000 2000:140000 800:150000 1200:0.002 2800:14000 1400:0.005 2300:0.02 \
  --limit 32
