#!/bin/sh
# A run that's slow for its size says so within ten seconds.
set -eu
. "$(dirname "$0")/timed.sh"

# Errors with hundreds of digits make every exact number long.
expect_no_silence 1246:2mm 1202.025:2mm 1207.14:2mm 1191.795:2mm 2492.028:2mm --limit 12 --cascade \
  --range-error 1e308 --delay-error 1e-308
