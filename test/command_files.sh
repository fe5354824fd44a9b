#!/bin/sh
# Tests which files count as the command's, on the built program, $PROGRAM, with real shells and a
# real PATH. It runs in an empty folder.
set -eu

results() { grep -Hs '' out/published/*.out | sed 's,.*/,,' | tr '\n' ' '; }
run_count() { wc -l < started; }

# write_model FACTOR
write_model() {
  cat > forecast <<END
#!/bin/sh
echo >> started
awk -F, 'NR > 1 { n += \$2 } END { print n * $1 }'
END
  chmod +x forecast
}

start_afresh() {
  rm -rf out audit.sql
  : > started
  write_model 1
}

once() { timeout 30 "$PROGRAM" --file in/sales.csv --out out --once "$@" 2> log; }

# notices_edit COMMAND...
notices_edit() {
  start_afresh
  once "$@"
  once "$@"
  test "$(results)" = 'bed.out:1 desk.out:3 sofa.out:2 '
  test "$(run_count)" = 3

  write_model 2
  once "$@"
  test "$(results)" = 'bed.out:2 desk.out:6 sofa.out:4 '
  test "$(run_count)" = 6
}

trap 'test $? = 0 || cat log' EXIT
mkdir in models
printf 'product,units\nbed,1\nsofa,2\ndesk,3\n' > in/sales.csv
ln -s ../forecast models/by-path
PATH=$PWD/models:$PATH

notices_edit timeout 1h ./forecast
notices_edit sh -c './forecast 2>>errors.log'
notices_edit nice by-path
notices_edit sh forecast

# A file that isn't a script or a program doesn't count.
start_afresh
: > runs.log
once sh -c 'echo ran >> runs.log; ./forecast'
once sh -c 'echo ran >> runs.log; ./forecast'
test "$(run_count)" = 3

# Nor does a log that the shell writes to, whatever its name.
start_afresh
once sh -c 'echo "-- ran" >> audit.sql; ./forecast'
test "$(results)" = 'bed.out:1 desk.out:3 sofa.out:2 '
test "$(wc -l < audit.sql)" = 3

# A command that writes to a file that does count is given up on, and the file is named.
start_afresh
: > audit.sql
status=0
once --jobs 1 sh -c 'echo >> started; tee -a audit.sql' || status=$?
test $status = 1
test "$(run_count)" = 3
test ! -e out/published
grep -q 'may be writing to .*audit.sql' log

# A script that can't be found stops the watcher, until it's given with --depends.
start_afresh
echo 'exec ./forecast' > 'my model.sh'
status=0
once sh -c 'sh "my model.sh"' || status=$?
test $status = 2
test "$(run_count)" = 0
grep -q '^"model.sh" looks like a script' log

once --depends 'my model.sh' sh -c 'sh "my model.sh"'
grep -qx 'following edits to "my model.sh"' log
echo 'echo v2' > 'my model.sh'
once --depends 'my model.sh' sh -c 'sh "my model.sh"'
test "$(results)" = 'bed.out:v2 desk.out:v2 sofa.out:v2 '
