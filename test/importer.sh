#!/bin/sh
# A program in another project can be released with the package. Programs inside this one can't show
# that, since they're proved along with it.
set -e

scratch=$(mktemp -d)
trap 'rm -rf "$scratch"' EXIT

# Prints the README's block number $2 of those in the language $1.
readme_block() {
  awk -v start="\`\`\`$1" -v number="$2" '
    /^```/ { is_inside = $0 == start && ++seen == number; next }
    is_inside
  ' README.md
}

for example in 1 2 3; do
  readme_block stet $example | sh test/importer/release.sh "$scratch/report" > "$scratch/output"
  readme_block text $example | diff - "$scratch/output"
done

sed 's|^import paulis|import lab/paulis|' test/unbatched/main.stet |
  sh test/importer/release.sh "$scratch/report" > "$scratch/output"
echo "200 -1" | diff - "$scratch/output"

# This one reaches every public call, and has no claims. So its release should have nothing to
# prove. If it does, every user has to wait for our proofs, and can't ship unless they're found.
sed 's|^import paulis|import lab/paulis|' test/large/main.stet |
  sh test/importer/release.sh "$scratch/report"
if grep '^Proved' "$scratch/report"; then
  echo "an importer had to prove the package's claims: has a pub function a proved require?" >&2
  exit 1
fi
