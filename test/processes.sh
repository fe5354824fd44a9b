#!/bin/sh
# Tests what becomes of the commands and of what they start, with real processes and signals.
. "$(dirname "$0")/helpers.sh"

# The products slow and leak each start another process.
write_forecast_with_helpers() {
  write_forecast <<'END'
rows=$(tail -n +2 /dev/stdin)
case $rows in
  *slow*) trap 'printf "cleaning up" >&2; exit' TERM; sleep 60 & echo $! > helper; wait ;;
  *leak*) sleep 60 & ;;
esac
echo "$rows" | awk -F, '{ total += $2 } END { print total }'
END
}

# It may not have printed everything.
a_command_that_leaves_a_process_fails() {
  write_forecast_with_helpers
  start_and_publish_old
  deliver 'product,units\nleak,1\n'
  wait_for logged 'not published: the command failed'
  has_results "$old_results"
}

# It takes the signal, and the code by which the shell reports that.
what_a_command_started_ends_with_the_watcher() {
  write_forecast_with_helpers
  start_and_publish_old
  printf 'product,units\nslow,1\nbed,1\n' > in/sales.csv.part
  wait_for test -s helper
  kill "-$1" $watcher
  watcher_exits_with "$2"
  if [ "$1" = TERM ]; then grep -qx '"slow": cleaning up' log; fi
  wait_for is_gone "$(cat helper)"

  # The next watcher starts the same run again, since nothing of it was kept.
  rm helper
  start ./forecast
  wait_for test -s helper
  test "$(ls out/finished | wc -l)" = 3
}

# It takes a signal and its code too.
commands_that_ignore_sigterm_are_killed_after_3_s() {
  write_forecast <<'END'
trap '' TERM
echo 99
echo $$ >> pids
exec sleep 60
END
  deliver "$old"
  : > pids
  start --jobs 3 ./forecast
  wait_for has_lines pids 3

  signaled_ms=$(date +%s%3N)
  kill "-$1" $watcher
  watcher_exits_with "$2"
  waited_ms=$(($(date +%s%3N) - signaled_ms))
  test $waited_ms -ge 2900
  test $waited_ms -lt 8000
  for pid in $(cat pids); do is_gone "$pid"; done
  test ! -e out/published
  test -z "$(ls -A out/finished)"
}

a_command_may_read_and_print_nothing() {
  deliver "$old"
  for counts in '0 reused, 3 run' '3 reused, 0 run'; do
    once true
    logged "published 3 results: $counts"
    for product in bed sofa desk; do cmp /dev/null out/published/$product.out; done
  done
}

scene a_command_that_leaves_a_process_fails
scene what_a_command_started_ends_with_the_watcher TERM 143
scene what_a_command_started_ends_with_the_watcher KILL 137
scene commands_that_ignore_sigterm_are_killed_after_3_s HUP 129
scene commands_that_ignore_sigterm_are_killed_after_3_s INT 130
scene a_command_may_read_and_print_nothing
