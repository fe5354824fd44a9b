#!/bin/sh
# Tests products that fail, on the built program, $PROGRAM, with real processes, pipes and signals.
# It runs in an empty folder.
set -eu

cat > forecast <<'END'
#!/bin/sh
rows=$(tail -n +2 /dev/stdin)
case $MODE:$rows in
  fail:sofa*) echo 99; echo 'too few weeks' >&2; exit 3 ;;
  hang:sofa*) echo 99; trap 'exit 0' TERM; sleep 60 & wait ;;
  hang:*) sleep 2 ;;
  flood:a/b*)
    head -c 100000000 /dev/zero | tr '\0' x >&2
    awk '/VmHWM/ { print $2 }' "/proc/$(cat watcher)/status" > peak_kb
    exit 3 ;;
  overflow:sofa*) head -c 1000000 /dev/zero ;;
esac
echo "$rows" | awk -F, '{ total += $2 } END { print total }'
END
chmod +x forecast
mkdir in
printf 'product,units\nbed,1\nsofa,2\ndesk,3\n' > in/sales.csv

files() { grep -H '' out/published/*.* | sed 's,^out/published/,,' | tr '\n' ' '; }

# once EXIT_CODE MODE ARGUMENTS...: runs with a new output folder.
once() {
  expected=$1
  export MODE="$2"
  shift 2
  rm -rf out
  "$PROGRAM" --file in/sales.csv --out out --once "$@" 2> log &
  echo $! > watcher
  status=0
  wait $! || status=$?
  if [ $status != "$expected" ]; then
    echo "$MODE: exited with $status"
    tail log
    exit 1
  fi
}

once 3 fail --allow-failures 1 ./forecast
grep -qx '"sofa": too few weeks' log
test "$(files)" = 'bed.out:1 desk.out:3 sofa.err:the command exited with 3 sofa.err:too few weeks '

# Each run has the whole limit, though together they take longer.
once 3 hang --jobs 1 --time-limit 3 --allow-failures 1 ./forecast
test "$(files)" = 'bed.out:1 desk.out:3 sofa.err:the command ran over its time limit '

# A result that can't be saved isn't a failure that can be allowed.
(
  trap '' XFSZ
  ulimit -f 100
  once 1 overflow --allow-failures 1 ./forecast
)
grep -q "\"sofa\": its result couldn't be saved" log
test ! -e out/published

# Nor is a command that can't be started. The first run takes its interpreter away.
ln -s "$(command -v sh)" shell
printf '#!./shell\nrm shell\n' > fragile
chmod +x fragile
once 1 none --jobs 1 --allow-failures 2 ./fragile
grep -qx '"bed": finished' log
grep -q "\"sofa\": the command couldn't be run" log
test ! -e out/published

# All of 100 MB of errors is logged, its end is published, and little of it is in memory.
echo 'a/b,4' >> in/sales.csv
once 3 flood --allow-failures 1 ./forecast
{ echo 'the command exited with 3'; head -c 65536 /dev/zero | tr '\0' x; } > expected
cmp expected 'out/published/a%2Fb.err'
test "$(awk '/^"a\/b": x+$/ { total += length($2) } END { print total }' log)" = 100000000
test "$(cat peak_kb)" -lt 50000
