#!/bin/sh
# The program panics if a text of millions of excerpts is trimmed at a loss, or isn't at a gain.
set -e
mkdir -p tmp
stet build bench/small_gaps.stet -o tmp/small-gaps
tmp/small-gaps
