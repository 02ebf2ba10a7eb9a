#!/bin/sh
# Tests and development builds run vector code a lane at a time. These builds use the real
# instructions: first the widest that the processor has, and then without AVX-512.
set -e

stet build test/large/main.stet -o tmp/large
tmp/large
stet build test/large/main.stet --no-avx512 -o tmp/large
tmp/large
