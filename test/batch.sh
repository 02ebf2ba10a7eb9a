#!/bin/sh
# Every answer on the batch in bench/batch.stet has to stay as it's pinned in batch.expected, with
# and without AVX-512, and on one core or on all of them.
set -e

for flag in "" --no-avx512; do
  stet build bench/batch.stet $flag -o tmp/batch
  tmp/batch 1 | diff test/batch.expected -
done

STET_CORES=1 tmp/batch 1 | diff test/batch.expected -
