#!/bin/sh
# Tests products that fail, with real processes, pipes and signals.
. "$(dirname "$0")/helpers.sh"
patience=300

# Delivers the old file, and makes a ./forecast that first tries its rows against these shell cases.
set_up() {
  deliver "$old"
  write_forecast <<END
rows=\$(tail -n +2 /dev/stdin)
case \$rows in
$1
esac
echo "\$rows" | awk -F, '{ total += \$2 } END { print total }'
END
}

a_failure_is_published_with_its_errors() {
  set_up 'sofa*) echo 99; echo "too few weeks" >&2; exit 3 ;;'
  exits_with 3 once --allow-failures 1 ./forecast
  grep -qx '"sofa": too few weeks' log
  has_results 'bed.out:1 desk.out:3 sofa.err:the command exited with 3 sofa.err:too few weeks '
}

a_killed_run_is_published_as_a_failure() {
  set_up 'sofa*) echo 99; kill -KILL $$ ;;'
  exits_with 3 once --allow-failures 1 ./forecast
  has_results 'bed.out:1 desk.out:3 sofa.err:the command was killed by signal 9 '
}

# Together they take longer.
each_run_has_the_whole_time_limit() {
  set_up '
    sofa*) echo 99; trap "exit 0" TERM; sleep 60 & wait ;;
    *) sleep 2 ;;'
  exits_with 3 once --jobs 1 --time-limit 3 --allow-failures 1 ./forecast
  has_results 'bed.out:1 desk.out:3 sofa.err:the command ran over its time limit '
}

a_result_that_cannot_be_saved_is_never_allowed() {
  set_up 'sofa*) head -c 1000000 /dev/zero ;;'
  trap '' XFSZ
  ulimit -f 100
  exits_with 1 once --allow-failures 1 ./forecast
  logged "\"sofa\": its result couldn't be saved"
  test ! -e out/published
}

# The first run takes its interpreter away.
a_command_that_cannot_be_started_is_never_allowed() {
  deliver "$old"
  ln -s "$(command -v sh)" shell
  printf '#!./shell\nrm shell\n' > fragile
  chmod +x fragile
  exits_with 1 once --jobs 1 --allow-failures 2 ./fragile
  grep -qx '"bed": finished' log
  logged "\"sofa\": the command couldn't be run"
  test ! -e out/published
}

# All of its 100 MB is logged, its end is published, and little of it is in memory.
a_flood_of_errors() {
  set_up 'a/b*)
    head -c 100000000 /dev/zero | tr "\0" x >&2
    grep VmHWM "/proc/$(cat watcher)/status" | tr -dc 0-9 > peak_kb
    exit 3 ;;'
  mv in/sales.csv in/week1.csv
  echo 'a/b,4' >> in/week1.csv
  start --once --allow-failures 1 ./forecast
  echo $watcher > watcher
  mv in/week1.csv in/sales.csv
  watcher_exits_with 3

  { echo 'the command exited with 3'; head -c 65536 /dev/zero | tr '\0' x; } > expected
  cmp expected 'out/published/a%2Fb.err'
  test "$(awk '/^"a\/b": x+$/ { total += length($2) } END { print total }' log)" = 100000000
  test "$(cat peak_kb)" -lt 50000
}

scene a_failure_is_published_with_its_errors
scene a_killed_run_is_published_as_a_failure
scene each_run_has_the_whole_time_limit
scene a_result_that_cannot_be_saved_is_never_allowed
scene a_command_that_cannot_be_started_is_never_allowed
scene a_flood_of_errors
