#!/bin/sh
# Only a build is optimized, and this program takes eight times as long without that.
set -e
mkdir -p tmp
stet build tests/millions/main.stet -o tmp/millions
tmp/millions
