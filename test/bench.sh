#!/bin/sh
# Runs an optimized build of each program in bench/. One panics if a result, a time or its memory
# isn't what it expects.
set -e
mkdir -p tmp/bench
for source in bench/*.stet; do
  program="tmp/${source%.stet}"
  stet build "$source" -o "$program"
  "$program"
done
