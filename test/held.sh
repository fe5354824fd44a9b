#!/bin/sh
# Tests held names, where the real system reports the writes, the renames and the open files.
. "$(dirname "$0")/helpers.sh"

# stays_held RESULTS
stays_held() {
  sleep 1.5
  test "$(grep -c 'is held' log)" = 1
  has_results "$1"
}

# Leaves a watcher running that has published the old file, and then seen a copy over it die.
watch_a_copy_die() {
  start_and_publish_old
  printf "$half" > in/sales.csv
  wait_for logged 'is held'
}

# Pauses the watcher and fills the system's queue, so that the next changes aren't reported.
overflow() {
  kill -STOP $watcher
  for _ in $(seq "$(cat /proc/sys/fs/inotify/max_queued_events)"); do : > in/noise; done
}

a_copy_is_stalled_at_the_start() {
  exec 3> in/sales.csv
  printf "$half" >&3
  start ./forecast
  exec 3>&-
  stays_held ''
  stop TERM
  start ./forecast
  stays_held ''
}

# That's so even if the stalled copy then writes more, to the file that was replaced.
an_upload_ends_a_hold() {
  watch_a_copy_die
  stop TERM
  start ./forecast
  exec 3>> in/sales.csv
  deliver "$new"
  printf 0 >&3
  exec 3>&-
  wait_for logged 'published 3 results'
  has_results "$new_results"
}

a_write_just_before_a_stop_binds_any_spelling() {
  start_and_publish_old
  printf "$half" > in/sales.csv
  stop TERM
  ln -s in link
  final=$PWD/link/../in/sales.csv
  start ./forecast
  stays_held "$old_results"
}

what_no_watcher_saw_is_held_until_it_is_released() {
  watch_a_copy_die
  stop KILL
  rm in/sales.csv
  deliver "$new"
  ln -s in link
  final=link/sales.csv
  start --once ./forecast
  stays_held "$old_results"

  mv in/sales.csv in/aside
  mv in/aside in/sales.csv
  wait_for logged 'published 3 results'
  watcher_exits_with 0
  has_results "$new_results"

  final=in/sales.csv
  once ./forecast
  logged '3 reused'
}

# It isn't reported under the final name.
a_write_through_a_second_name_holds_it() {
  start_and_publish_old
  ln in/sales.csv in/sales.csv.part
  printf "$half" > in/sales.csv.part
  wait_for logged 'is held'
  stays_held "$old_results"

  printf "$old" > in/new
  mv in/new in/sales.csv
  rm in/sales.csv.part
  stop TERM
  once ./forecast
  logged '3 reused'
}

# The new file may be another copy that died.
a_hold_outlasts_lost_reports() {
  watch_a_copy_die
  overflow
  rm in/sales.csv
  printf "$half" > in/sales.csv
  kill -CONT $watcher
  wait_for logged "weren't reported"
  stays_held "$old_results"
}

once_a_hold_has_ended_lost_reports_only_get_a_warning() {
  watch_a_copy_die
  stop TERM
  rm in/sales.csv
  start ./forecast
  overflow
  deliver "$new"
  kill -CONT $watcher
  wait_for logged "weren't reported"
  wait_for logged 'published 3 results'
  has_results "$new_results"
}

# The real folder goes away as it would to another disk, so the stand-in may get its inode number,
# and the real one may then get the stand-in's.
an_empty_stand_in_ends_no_hold() {
  watch_a_copy_die
  stop TERM
  cp -a in week1
  rm -r in
  mkdir in
  start ./forecast
  stop TERM

  rmdir in
  cp -a week1 in
  start ./forecast
  stays_held "$old_results"
  deliver "$old"
  wait_for logged '3 reused'
}

scene a_copy_is_stalled_at_the_start
scene an_upload_ends_a_hold
scene a_write_just_before_a_stop_binds_any_spelling
scene what_no_watcher_saw_is_held_until_it_is_released
scene a_write_through_a_second_name_holds_it
scene a_hold_outlasts_lost_reports
scene once_a_hold_has_ended_lost_reports_only_get_a_warning
scene an_empty_stand_in_ends_no_hold
