#!/bin/sh
# Builds and runs each program in tests/built, side by side. They can't be tests, since a test isn't
# optimized and its clock is simulated.
mkdir -p tmp
jobs=
for source in tests/built/*.stet; do
  program=tmp/$(basename "$source" .stet)
  { stet build "$source" -o "$program" && "$program" || { echo "$source failed" >&2; exit 1; }; } &
  jobs="$jobs $!"
done

status=0
for job in $jobs; do wait "$job" || status=1; done
exit $status
