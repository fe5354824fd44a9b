#!/bin/sh
# Tests uploads with real files, where the real system reports the writes and the renames.
. "$(dirname "$0")/helpers.sh"

an_upload_restarts() {
  write_forecast <<'END'
rows=$(tail -n +2 /dev/stdin)
echo $rows >> runs
echo "$rows" | awk -F, '{ total += $2 } END { print total }'
END
  start --jobs 2 ./forecast

  # It's abandoned, after two of its sections have been run.
  printf "$old" > in/sales.csv.part
  wait_for logged finished 2
  test ! -e out/published

  # It starts again in the same file, with one of them changed and a late row.
  printf 'product,units\nbed,1\nsofa,20\ndesk,3\n' > in/sales.csv.part
  wait_for logged finished 3
  printf 'sofa,5\n' >> in/sales.csv.part
  mv in/sales.csv.part in/sales.csv
  wait_for logged 'published 3 results'
  has_results 'bed.out:1 desk.out:3 sofa.out:25 '
  test "$(grep -c bed runs)" = 1
}

only_a_renamed_and_closed_file_is_final() {
  start_and_publish_old

  # A copy straight to the final name may have been cut short.
  rm in/sales.csv
  printf 'product,units\nbed,7\n' > in/sales.csv
  wait_for logged 'written in place'

  exec 3> in/sales.csv.part
  printf 'product,units\nbed,8\n' >&3
  mv in/sales.csv.part in/sales.csv
  sleep 2
  has_results "$old_results"
  exec 3>&-
  wait_for logged 'published 1 results'
  has_results 'bed.out:8 '
}

scene an_upload_restarts
scene only_a_renamed_and_closed_file_is_final
