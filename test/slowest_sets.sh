#!/bin/sh
# This fits over 100,000 sets, which is too many for a test.
set -e
mkdir -p tmp
stet build tests/slowest_sets/main.stet -o tmp/slowest_sets
tmp/slowest_sets
