#!/bin/sh
# Tests the built program, $PROGRAM, with real files and processes. It runs in an empty folder.
set -eu

printf 'product,units\nbed,1\nsofa,2\nbed,3\n' > sales.csv
"$PROGRAM" --file sales.csv --out out --once awk -F, 'NR > 1 { total += $2 } END { print total }'
test "$(cat out/published/bed.out) $(cat out/published/sofa.out)" = '4 2'
