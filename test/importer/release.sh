#!/bin/sh
# Does what a user does with the program on standard input: puts it in a new project, adds the
# package, makes a release and runs it. The release's report goes to the file that $1 names.
set -e

package=$PWD
project=$(mktemp -d)
trap 'rm -rf "$project"' EXIT
cd "$project"

stet new . tool empty > /dev/null
stet add "$package" lab/paulis > /dev/null
cat > src/main.stet
stet release > "$1" 2>&1 || { cat "$1" >&2; exit 1; }
out/main
