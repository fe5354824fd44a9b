#!/bin/sh
# Tests what becomes of the commands and of what they start, with real processes and signals.
. "$(dirname "$0")/helpers.sh"

# The products slow and leak each start another process.
write_forecast_with_helpers() {
  write_forecast <<'END'
rows=$(tail -n +2 /dev/stdin)
case $rows in
  *slow*) trap 'printf "cleaning up" >&2; exit' TERM; sleep 60 & echo $! > helper; wait ;;
  *leak*) sleep 60 & ;;
esac
echo "$rows" | awk -F, '{ total += $2 } END { print total }'
END
}

# It may not have printed everything.
a_command_that_leaves_a_process_fails() {
  write_forecast_with_helpers
  start_and_publish_old
  deliver 'product,units\nleak,1\n'
  wait_for logged 'not published: the command failed'
  has_results "$old_results"
}

# It takes the signal, and the code by which the shell reports that.
what_a_command_started_ends_with_the_watcher() {
  write_forecast_with_helpers
  start_and_publish_old
  printf 'product,units\nslow,1\nbed,1\n' > in/sales.csv.part
  wait_for test -s helper
  kill "-$1" $watcher
  watcher_exits_with "$2"
  if [ "$1" = TERM ]; then grep -qx '"slow": cleaning up' log; fi
  wait_for is_gone "$(cat helper)"

  # The next watcher starts the same run again, since nothing of it was kept.
  rm helper
  start ./forecast
  wait_for test -s helper
  test "$(ls out/finished | wc -l)" = 3
}

scene a_command_that_leaves_a_process_fails
scene what_a_command_started_ends_with_the_watcher TERM 143
scene what_a_command_started_ends_with_the_watcher KILL 137
