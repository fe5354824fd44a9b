#!/bin/sh
# Uploads about 200 MB for 100 products, rewrites a byte far back in it, adds late rows, and
# compares what's published with awk's own split of the final file. The command is cat, so the
# results are large.
. "$(dirname "$0")/helpers.sh"
patience=90

a_large_upload_is_rewritten_and_gets_late_rows() {
  start --once cat
  awk 'BEGIN {
    print "store,product,day,units,note"
    for (product = 0; product < 100; product++)
      for (day = 0; day < 50000; day++)
        printf "1,item-%d,%d,%d,\"oak, with %d drawers\"\n", product, day, day % 7, day % 5
  }' > in/sales.csv.part
  wait_for logged finished 99

  printf 2 | dd of=in/sales.csv.part bs=1 seek=29 conv=notrunc 2> /dev/null
  wait_for logged finished 100

  printf '1,item-50,50000,1,late\n' >> in/sales.csv.part
  mv in/sales.csv.part in/sales.csv
  watcher_exits_with 0
  test "$(grep -c finished log)" = 102

  mkdir expected
  awk -F, 'NR == 1 { header = $0; next } {
    file = "expected/" $2 ".out"
    if (!seen[file]++) print header > file
    print > file
  }' in/sales.csv
  diff -r -q -x MANIFEST expected out/published
}

scene a_large_upload_is_rewritten_and_gets_late_rows
