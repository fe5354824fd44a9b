#!/bin/sh
# Tests held names on the built program, $PROGRAM, where the real system reports the writes, the
# renames and the open files. It runs in an empty folder.
set -eu

old='product,units\nbed,1\nsofa,2\ndesk,3\n'
new='product,units\nbed,10\nsofa,200\ndesk,30\n'
half='product,units\nbed,10\nsofa,2'

# wait_for TEXT: waits up to half a minute for the running watcher to say it.
wait_for() {
  for _ in $(seq 300); do
    if grep -qF -- "$1" log; then return; fi
    sleep 0.1
  done
  echo "still not said: $1"
  cat log
  exit 1
}

results() { grep -Hs '' out/published/*.out | sed 's,.*/,,' | tr '\n' ' '; }

# start FILE [OPTION]. The watcher mustn't inherit this script's writer.
start() {
  : > log
  "$PROGRAM" --out out --file "$@" awk -F, 'NR > 1 { n += $2 } END { print n }' 2>> log 3>&- &
  watcher=$!
  wait_for watching
}

stop() {
  kill "-$1" $watcher
  wait $watcher || true
}

# stays_held RESULTS
stays_held() {
  sleep 1.5
  test "$(grep -c 'is held' log)" = 1
  test "$(results)" = "$1"
}

# Pauses the watcher and fills the system's queue, so that the next changes aren't reported.
overflow() {
  kill -STOP $watcher
  for _ in $(seq "$(cat /proc/sys/fs/inotify/max_queued_events)"); do : > in/noise; done
}

trap 'kill $watcher 2> /dev/null || true' EXIT
mkdir in
ln -s in link

# A copy is stalled when the watcher starts, and then dies.
exec 3> in/sales.csv
printf "$half" >&3
start in/sales.csv
exec 3>&-
stays_held ''
stop TERM
start in/sales.csv
stays_held ''

# An upload ends the hold, even if the stalled copy then writes more to the file that it replaced.
exec 3>> in/sales.csv
printf "$old" > in/sales.csv.part
mv in/sales.csv.part in/sales.csv
printf 0 >&3
exec 3>&-
wait_for 'published 3 results'

# A copy dies on top of the published file.
printf "$half" > in/sales.csv
stop TERM
start "$PWD/link/../in/sales.csv"
stays_held 'bed.out:1 desk.out:3 sofa.out:2 '

# What's put there while no watcher runs is held, until it's renamed away and back.
stop KILL
rm in/sales.csv
printf "$new" > in/sales.csv.part
mv in/sales.csv.part in/sales.csv
start link/sales.csv --once
stays_held 'bed.out:1 desk.out:3 sofa.out:2 '
mv in/sales.csv in/aside
mv in/aside in/sales.csv
wait_for 'published 3 results'
wait $watcher
test "$(results)" = 'bed.out:10 desk.out:30 sofa.out:200 '

start in/sales.csv --once
wait_for '3 reused'
wait $watcher

# A write through a second name isn't reported under the final one.
start in/sales.csv
wait_for '3 reused'
ln in/sales.csv in/sales.csv.part
printf "$half" > in/sales.csv.part
wait_for 'is held'
stays_held 'bed.out:10 desk.out:30 sofa.out:200 '
printf "$new" > in/new
mv in/new in/sales.csv
rm in/sales.csv.part
stop TERM

# If the system's queue overflows, a new file may be another copy that died, so the hold stays.
start in/sales.csv
wait_for '3 reused'
printf "$half" > in/sales.csv
wait_for 'is held'
overflow
rm in/sales.csv
printf "$half" > in/sales.csv
kill -CONT $watcher
wait_for "weren't reported"
stays_held 'bed.out:10 desk.out:30 sofa.out:200 '
stop TERM

# With no hold, a new file is trusted by its name then, but not without a warning.
rm in/sales.csv
start in/sales.csv
overflow
printf "$old" > in/sales.csv.part
mv in/sales.csv.part in/sales.csv
kill -CONT $watcher
wait_for "weren't reported"
wait_for 'published 3 results'
stop TERM

# An empty stand-in doesn't end a hold. The real folder goes away as it would to another disk, so
# the stand-in may get its inode number, and the real one may then get the stand-in's.
start in/sales.csv
wait_for '3 reused'
printf "$half" > in/sales.csv
wait_for 'is held'
stop TERM
cp -a in week1
rm -r in
mkdir in
start in/sales.csv
stop TERM
rmdir in
cp -a week1 in
start in/sales.csv
stays_held 'bed.out:1 desk.out:3 sofa.out:2 '
printf "$old" > in/new
mv in/new in/sales.csv
wait_for '3 reused'
stop TERM

# A final name that's a link is taken up again when it's renamed away and back, or made again.
mv in/sales.csv in/week1.csv
ln -s week1.csv in/sales.csv
start in/sales.csv
wait_for '3 reused'
: > log
mv in/sales.csv in/aside
mv in/aside in/sales.csv
wait_for '3 reused'
: > log
rm in/sales.csv
ln -s week1.csv in/sales.csv
wait_for '3 reused'
stop TERM

# The folder's link may be replaced by one to the same folder, but one to another ends the watcher.
mkdir elsewhere
start link/sales.csv
wait_for '3 reused'
ln -sfn ./in link
sleep 1.5
kill -0 $watcher
ln -sfn elsewhere link
printf "$half" > link/sales.csv
wait_for 'different folder'
status=0
wait $watcher || status=$?
test $status = 1
test "$(results)" = 'bed.out:1 desk.out:3 sofa.out:2 '
