#!/bin/sh
# At the sizes that README.md calls quick, a cascade is planned whichever members are named.
set -eu
. "$(dirname "$0")/timed.sh"

noises='1mm 2mm 3mm 0.005 0.02'

# draw_members LIMIT SIGNS... sets $first, with a member for each list of signs. Their coefficients
# are at the limit or next to it.
draw_members() {
  limit=$1
  shift
  first=
  for signs in "$@"; do
    row=
    for sign in $signs; do
      pick "$limit" $((limit - 1))
      row="$row,$((sign * picked))"
    done

    first="$first --first ${row#,}"
  done
}

# draw_until PATTERN LIMIT SIGNS... draws members until the output for $signals matches.
draw_until() {
  pattern=$1
  shift
  for _ in $(seq 1000); do
    draw_members "$@"
    run $signals --limit "$limit" --cascade $errors $first
    if grep -q "$pattern" out err; then return; fi
    grep -q '^Safe at\|^carriers: --first' out err || fail "$signals$first: $(cat err)"
  done

  fail "$signals: no members led to '$pattern'"
}

draw_errors() {
  pick 0 0.5 1000000
  errors="--range-error $picked"
  pick 0 0.1 1000000
  errors="$errors --delay-error $picked"
}

# Large members at right angles leave the fewest ways to complete a set.
for _ in $(seq $((rounds * 6))); do
  draw_errors
  draw_signals 3 "$bands $glonass_l1 $glonass_l2" "$noises"
  draw_until '^Safe at' 100 '1 -1 1'
  draw_signals 4 "$bands $glonass_l1 $glonass_l2" "$noises"
  draw_until '^Safe at' 20 '1 1 1 1' '1 -1 1 -1'
  draw_signals 5 "$bands $glonass_l1 $glonass_l2" "$noises"
  draw_until '^Safe at' 10 '1 1 1 1 1' '1 -1 1 1 -1' '1 1 -1 1 -1'
done

# The most dead ends come from members that four signals can't complete, when a fifth is added
# that's far from those.
for _ in $(seq $((rounds * 24))); do
  draw_errors
  draw_signals 4 "1176.45 1191.795 1207.14 1227.60 1268.52 $glonass_l2" "$noises"
  draw_until 'larger --limit' 10 '1 1 1 1' '1 -1 1 -1' '1 1 -1 -1'
  pick 1575.42 1602 2492.028 2492.028
  zero_first=$(echo "$first" | sed 's/first /&0,/g')
  expect_exit 0 "$picked:2mm" $signals --cascade $errors $zero_first
  zero_last=$(echo "$first" | sed 's/first [^ ]*/&,0/g')
  expect_exit 0 $signals "$picked:2mm" --cascade $errors $zero_last
done
