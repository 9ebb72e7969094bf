#!/bin/sh
# The program panics unless a few survivors of millions of excerpts leave under 10 MB resident.
set -e
mkdir -p tmp
stet build bench/tables.stet -o tmp/tables-shrink
tmp/tables-shrink
