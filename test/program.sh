# Helpers that run the built program, $PROGRAM. Its standard error goes to the file err.

# A script may change these. A time limit of 0 seconds is none.
output=out
time_limit=0

fail() {
  echo "$*"
  exit 1
}

# Starts the program in the background, as the job $!.
start() {
  timeout "$time_limit" "$PROGRAM" "$@" > "$output" 2> err &
}

# Runs the program, which has to end within the time limit. Sets $code.
run() {
  start "$@"
  code=0
  wait $! || code=$?
  [ "$code" != 124 ] || fail "$*: still running after $time_limit seconds"
}

# expect_exit CODE ARGUMENTS...
expect_exit() {
  expected=$1
  shift
  run "$@"
  [ "$code" = "$expected" ] || fail "$*: exit code $code, not $expected: $(cat err)"
}
