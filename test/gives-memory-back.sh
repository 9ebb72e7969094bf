#!/bin/sh
# The program panics unless trimming and freeing make its resident memory fall.
set -e
mkdir -p tmp
stet build bench/memory.stet -o tmp/gives-memory-back
tmp/gives-memory-back
