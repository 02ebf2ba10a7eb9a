#!/bin/sh
# A program in another project can rely on the package's claims. Its release proves them again, and
# a proof that passes here may fail there. That takes minutes, so the gate leaves it out. Run it from
# the project's top after changing a proof.
set -e

report=$(mktemp)
trap 'rm -f "$report"' EXIT

output=$(sed 's|^import paulis|import lab/paulis|' slow/relying/main.stet |
  sh test/importer/release.sh "$report")
grep '^Proved' "$report"
[ "$output" = "[7, 5] [1, 1]
[1] false
[7, 5] [61, 41]
[1.5, 1]
[60, 50] [10, 10]
[[66, 44], [66, 44], [60, 50], [60, 50]]" ]
