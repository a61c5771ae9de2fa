#!/bin/sh
# Adds the package to a new program, and checks that its user is warned of no guard or loop. A guard
# on one of the `lie_in` requirements would also make the search slow.
set -e

package=$PWD
scratch=$(mktemp -d)
trap 'rm -rf "$scratch"' EXIT

stet new "$scratch/user" tool empty
cd "$scratch/user"
stet add "$package" speech/tidier > "$scratch/report" 2>&1
grep 'speech/tidier added' "$scratch/report"
! grep -E 'panic|may not terminate' "$scratch/report"
