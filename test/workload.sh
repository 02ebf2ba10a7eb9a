#!/bin/sh
# Every answer in bench/workload.stet has to stay as it's pinned in workload.expected, with and
# without AVX-512, and on one core or on all of them.
set -e

for flag in "" --no-avx512; do
  stet build bench/workload.stet $flag -o tmp/workload
  tmp/workload 1 | diff test/workload.expected -
done

STET_CORES=1 tmp/workload 1 | diff test/workload.expected -
