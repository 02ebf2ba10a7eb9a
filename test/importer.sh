#!/bin/sh
# A program in another project can be released with the package. Programs inside this one can't show
# that, since they're proved along with it.
set -e

scratch=$(mktemp -d)
trap 'rm -rf "$scratch"' EXIT

readme_block() { sed -n "/^\`\`\`$1\$/,/^\`\`\`\$/p" README.md | grep -v '^```'; }

readme_block stet | sh test/importer/release.sh "$scratch/report" > "$scratch/output"
readme_block text | diff - "$scratch/output"
