#!/bin/sh
# Uploads about 200 MB for 100 products, rewrites a byte far back in it, adds late rows, and compares
# what's published with awk's own split of the final file. The command is cat, so results are large.
set -eu

wait_for_finished() {
  for _ in $(seq 900); do
    if [ "$(grep -c finished log)" -ge "$1" ]; then return; fi
    sleep 0.1
  done
  echo "fewer than $1 sections finished"
  cat log
  exit 1
}

mkdir in expected
: > log
"$PROGRAM" --file in/sales.csv --out out --once cat 2>> log &
watcher=$!
trap 'kill $watcher 2> /dev/null || true' EXIT

awk 'BEGIN {
  print "store,product,day,units,note"
  for (product = 0; product < 100; product++)
    for (day = 0; day < 50000; day++)
      printf "1,item-%d,%d,%d,\"oak, with %d drawers\"\n", product, day, day % 7, day % 5
}' > in/sales.csv.part
wait_for_finished 99

printf 2 | dd of=in/sales.csv.part bs=1 seek=29 conv=notrunc 2> /dev/null
wait_for_finished 100

printf '1,item-50,50000,1,late\n' >> in/sales.csv.part
mv in/sales.csv.part in/sales.csv
wait $watcher
test "$(grep -c finished log)" = 102

awk -F, 'NR == 1 { header = $0; next } {
  file = "expected/" $2 ".out"
  if (!seen[file]++) print header > file
  print > file
}' in/sales.csv
diff -r -q -x MANIFEST expected out/published
