#!/bin/sh
# Adds the package to an empty program, as README.md says to, and runs README.md's example.
# `stet add` proves some of the claims again there, without this project's saved proofs.
set -eu

package=$PWD
program=$(mktemp -d)
trap 'rm -rf "$program"' EXIT
cd "$program"

stet new . tool empty >/dev/null
stet add "$package" local/pairwise
awk '/^```$/ { inside = 0 } inside; /^```stet$/ { inside = 1 }' "$package/README.md" >src/main.stet
test "$(stet run src/main.stet)" = "Recommended: warm
It's good enough."
