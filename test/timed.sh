# Helpers for the scripts that time the built program, $PROGRAM, on drawn cases. The draws are the
# same each time. To try others, or more of them, set SEED or ROUNDS.
. "$(dirname "$0")/program.sh"

time_limit=10
seed=${SEED:-1}
rounds=${ROUNDS:-1}

bands='1575.42 1227.60 1176.45 1207.14 1278.75 1191.795 1561.098 1268.52 1202.025 2492.028'
glonass_l1='1598.0625 1598.625 1599.1875 1599.75 1600.3125 1600.875 1600.995 1601.4375 1602
  1602.5625 1603.125 1603.6875 1604.25 1604.8125 1605.375'
glonass_l2='1242.9375 1243.375 1243.8125 1244.25 1244.6875 1245.125 1245.5625 1246 1246.4375
  1246.875 1247.3125 1247.75 1248.06 1248.1875 1248.625'

# Sets $picked to one of the arguments.
pick() {
  seed=$(((seed * 1103515245 + 12345) % 2147483648))
  shift $((seed / 65536 % $#))
  picked=$1
}

# draw_signals COUNT FREQUENCIES NOISES sets $signals.
draw_signals() {
  signals=
  for _ in $(seq "$1"); do
    pick $2
    signals="$signals $picked"
    pick $3
    signals="$signals:$picked"
  done
}
