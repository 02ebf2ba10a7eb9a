#!/bin/sh
# Only an optimized build shows what a repeated outcome costs.
set -e

stet build test/repeats/main.stet -o tmp/repeats
tmp/repeats
