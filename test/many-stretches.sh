#!/bin/sh
# The program panics unless a million stretches are kept, widened in seconds, and then given back.
set -e
mkdir -p tmp
stet build bench/context.stet -o tmp/many-stretches
tmp/many-stretches
