#!/bin/sh
# Only a build is optimized, and this program takes eight times as long without that.
set -e
mkdir -p tmp
stet build tests/millions/main.stet -o tmp/millions
tmp/millions
stet build tests/weighted_million/main.stet -o tmp/weighted_million
tmp/weighted_million
