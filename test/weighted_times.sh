#!/bin/sh
# A test's clock is simulated, so only a built program can be timed.
set -e
mkdir -p tmp
stet build tests/weighted_times/main.stet -o tmp/weighted_times
tmp/weighted_times
