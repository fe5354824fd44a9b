# What the scripts in this folder share. Each of them tests the built program, $PROGRAM, and starts
# in an empty folder. This file has no #! line, so it isn't run by itself.
set -eu

old='product,units\nbed,1\nsofa,2\ndesk,3\n'
new='product,units\nbed,10\nsofa,200\ndesk,30\n'
half='product,units\nbed,10\nsofa,2'
old_results='bed.out:1 desk.out:3 sofa.out:2 '
new_results='bed.out:10 desk.out:30 sofa.out:200 '

# A scene may change these: what watchers get as --file, and how many seconds a wait may take.
final=in/sales.csv
patience=30

# scene FUNCTION [ARGUMENTS]: runs it in a shell and a folder of its own. That has an empty in/, and
# a ./forecast that adds up the units.
scene() {
  (
    cd "$(mktemp -d "$1.XXXX")"
    mkdir in
    : > log
    write_forecast <<'END'
awk -F, 'NR > 1 { total += $2 } END { print total }'
END
    scene_name=$*
    watcher=
    trap end_scene EXIT
    "$@"
  )
}

end_scene() {
  if [ $? != 0 ]; then
    echo "failed: $scene_name"
    tail -n 30 log | cut -c -200
  fi

  if [ -n "$watcher" ] && ! is_gone $watcher; then stop KILL; fi
}

# Makes ./forecast from the shell lines on standard input.
write_forecast() {
  { echo '#!/bin/sh'; cat; } > forecast
  chmod +x forecast
}

# deliver TEXT: uploads it, and renames it into place.
deliver() {
  printf "$1" > in/sales.csv.part
  mv in/sales.csv.part in/sales.csv
}

# once [OPTIONS] COMMAND...
once() { timeout $patience "$PROGRAM" --file "$final" --out out --once "$@" 2> log; }

# start [OPTIONS] COMMAND...: sets $watcher. That mustn't inherit a scene's writer, which is file 3,
# or ignore SIGINT, as a shell's background jobs do.
start() {
  : > log
  env --default-signal=INT,HUP "$PROGRAM" --file "$final" --out out "$@" 2>> log 3>&- &
  watcher=$!
  wait_for logged watching
}

# Leaves a watcher running that has published the old file.
start_and_publish_old() {
  start ./forecast
  deliver "$old"
  wait_for logged 'published 3 results'
  has_results "$old_results"
}

# stop SIGNAL. It waits, since the watcher keeps its lock until it has finished exiting.
stop() {
  kill "-$1" $watcher
  wait $watcher 2> /dev/null || true
  watcher=
}

# exits_with CODE COMMAND...
exits_with() {
  expected=$1
  shift
  status=0
  "$@" || status=$?
  if [ $status != "$expected" ]; then
    echo "exited with $status, and not $expected: $*"
    exit 1
  fi
}

# watcher_exits_with CODE
watcher_exits_with() {
  ending_watcher=$watcher
  watcher=
  exits_with "$1" wait $ending_watcher
}

# wait_for TEST...
wait_for() {
  for _ in $(seq $((patience * 10))); do
    if "$@"; then return; fi
    sleep 0.1
  done
  echo "still not true: $*"
  exit 1
}

# logged TEXT [COUNT]: whether the latest watcher has said it, at least that often.
logged() { test "$(grep -cF -- "$1" log)" -ge "${2:-1}"; }

# has_results TEXT: whether that's each line of each result and failure, after its file's name.
has_results() { test "$(grep -Hs '' out/published/*.* | sed 's,.*/,,' | tr '\n' ' ')" = "$1"; }

# has_lines FILE COUNT
has_lines() { test "$(wc -l < "$1")" = "$2"; }

is_gone() { ! kill -0 "$1" 2> /dev/null; }
