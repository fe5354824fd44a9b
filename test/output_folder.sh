#!/bin/sh
# Tests that a watcher exits when it loses its output folder, on a real disk.
. "$(dirname "$0")/helpers.sh"

it_is_removed_and_the_next_one_is_left_alone() {
  write_forecast <<'END'
echo $$ >> pids
sleep 3
awk -F, 'NR > 1 { total += $2 } END { print total }'
END
  deliver 'product,units\nbed,10\nsofa,200\n'
  : > pids
  start --jobs 2 ./forecast
  wait_for has_lines pids 2
  first=$watcher
  first_runs=$(cat pids)

  rm -rf out
  start --jobs 2 ./forecast
  exits_with 1 wait $first
  for pid in $first_runs; do is_gone "$pid"; done
  wait_for logged 'published 2 results'
  has_results 'bed.out:10 sofa.out:200 '
}

it_is_moved_while_the_watcher_is_idle() {
  start_and_publish_old
  mv out out.old
  wait_for logged 'no longer leads to the output folder'
  watcher_exits_with 1
  test ! -e out
  test "$(cat out.old/published/bed.out)" = 1
}

scene it_is_removed_and_the_next_one_is_left_alone
scene it_is_moved_while_the_watcher_is_idle
