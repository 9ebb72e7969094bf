#!/bin/sh
# Runs gigabytes of text and millions of excerpts through an optimized build. The benchmark panics
# if an excerpt changes.
set -e
mkdir -p tmp
stet build bench/main.stet -o tmp/real-size
tmp/real-size > tmp/real-size.txt
grep -q "1,000,000,000 bytes became 1,998,346" tmp/real-size.txt
grep -q "1,000,000,000 bytes became 95,194,842" tmp/real-size.txt
grep -q "10,000,000 bytes became 9,999,992" tmp/real-size.txt
grep -q "200,000,000 bytes became 50,000,000" tmp/real-size.txt

stet build bench/scattered.stet -o tmp/scattered
tmp/scattered
