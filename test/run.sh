#!/bin/sh
# Tests the built program, $PROGRAM, with real files, processes and signals. It runs in an empty folder.
set -eu

# wait_for TEST...: waits up to half a minute for the test to pass.
wait_for() {
  for _ in $(seq 300); do
    if "$@"; then return; fi
    sleep 0.1
  done
  echo "still not true: $*"
  cat log
  exit 1
}

logged() { test "$(grep -cF -- "$2" log)" -ge "$1"; }
results() { grep -H '' out/published/*.out | sed 's,.*/,,' | tr '\n' ' '; }
is_gone() { ! kill -0 "$1" 2> /dev/null; }

cat > forecast <<'END'
#!/bin/sh
rows=$(tail -n +2 /dev/stdin)
echo $rows >> runs
case $rows in
  *slow*) trap 'printf "cleaning up" >&2; exit' TERM; sleep 60 & echo $! > helper; wait ;;
  *leak*) sleep 60 & ;;
esac
echo "$rows" | awk -F, '{ total += $2 } END { print total }'
END
chmod +x forecast
mkdir in

start() {
  : > log
  "$PROGRAM" --file in/sales.csv --out out --jobs 2 ./forecast 2>> log &
  watcher=$!
  wait_for logged 1 watching
}

trap 'kill $watcher 2> /dev/null || true' EXIT
start

# An upload is abandoned, after two of its sections have been run.
printf 'product,units\nbed,1\nsofa,2\ndesk,3\n' > in/sales.csv.part
wait_for logged 2 finished
test ! -e out/published

# It starts again in the same file, with one of them changed and a late row.
printf 'product,units\nbed,1\nsofa,20\ndesk,3\n' > in/sales.csv.part
wait_for logged 3 finished
printf 'sofa,5\n' >> in/sales.csv.part
mv in/sales.csv.part in/sales.csv
wait_for logged 1 'published 3 results'
test "$(results)" = 'bed.out:1 desk.out:3 sofa.out:25 '
test "$(grep -c bed runs)" = 1

# A copy straight to the final name may have been cut short.
rm in/sales.csv
printf 'product,units\nbed,7\n' > in/sales.csv
wait_for logged 1 'written in place'

# A file that's renamed while it's still open has to be closed first.
exec 3> in/sales.csv.part
printf 'product,units\nbed,8\n' >&3
mv in/sales.csv.part in/sales.csv
sleep 2
test "$(results)" = 'bed.out:1 desk.out:3 sofa.out:25 '
exec 3>&-
wait_for logged 1 'published 1 results'
test "$(results)" = 'bed.out:8 '

# A command that leaves a process behind may not have printed everything.
printf 'product,units\nleak,1\n' > in/new
mv in/new in/sales.csv
wait_for logged 1 'not published: the command failed'
test "$(results)" = 'bed.out:8 '
rm in/sales.csv

# However the watcher ends, whatever its commands started ends too.
printf 'product,units\nslow,1\nbed,1\n' > in/sales.csv.part
wait_for test -s helper
kill -TERM $watcher
status=0
wait $watcher || status=$?
test $status = 143  # This is how the shell reports SIGTERM.
grep -qx '"slow": cleaning up' log
wait_for is_gone "$(cat helper)"

rm helper
start
wait_for test -s helper
kill -KILL $watcher
wait_for is_gone "$(cat helper)"
test "$(ls out/finished | wc -l)" = 1
wait $watcher || true  # It keeps its lock until it has finished exiting.

# A watcher whose output folder is removed exits, and leaves the next one's alone.
cat > forecast <<'END'
#!/bin/sh
echo $$ >> pids
sleep 3
awk -F, 'NR > 1 { total += $2 } END { print total }'
END
rm in/sales.csv.part
printf 'product,units\nbed,10\nsofa,200\n' > in/sales.csv
: > pids
start
has_two_runs() { test "$(wc -l < pids)" = 2; }
wait_for has_two_runs
first=$watcher
first_runs=$(cat pids)
rm -rf out
start
status=0
wait $first || status=$?
test $status = 1
for pid in $first_runs; do is_gone "$pid"; done
wait_for logged 1 'published 2 results'
test "$(results)" = 'bed.out:10 sofa.out:200 '

# So does an idle one whose folder is moved.
mv out out.old
wait_for logged 1 'no longer leads to the output folder'
status=0
wait $watcher || status=$?
test $status = 1
test ! -e out
test "$(cat out.old/published/bed.out)" = 10
