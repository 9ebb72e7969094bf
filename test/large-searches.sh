#!/bin/sh
# The program panics unless each search of a large heap finds the right places in seconds.
set -e
mkdir -p tmp
stet build bench/search.stet -o tmp/large-searches
tmp/large-searches
