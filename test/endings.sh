#!/bin/sh
# Tests --ending on the built program, $PROGRAM, with a real disk and its limit on a name's length.
# It runs in an empty folder.
set -eu

cat > forecast <<'END'
#!/bin/sh
echo ran >> runs
awk -F, 'NR > 1 { if ($2 == "bad") exit 3; total += $2 } END { print total }'
END
chmod +x forecast
mkdir in
long=$(printf '%0300d' 0)
{
  printf 'product,units\nMANIFEST,1\nsofa,bad\nsofa.err,2\n%s,3\n%s.err,bad\n' "$long" "$long"
  seq 395 | sed 's/.*/item&,&/'
} > in/sales.csv

# publish ENDING: the folder has to have just the 400 files that MANIFEST names.
publish() {
  status=0
  "$PROGRAM" --file in/sales.csv --out out --once --allow-failures 2 --ending "$1" ./forecast \
    2> log || status=$?
  if [ $status != 3 ]; then
    echo "--ending '$1': exited with $status"
    tail log
    exit 1
  fi

  test "$(wc -l < out/published/MANIFEST)" = 400
  { echo MANIFEST; cut -c 67- out/published/MANIFEST; } | sort > listed
  ls -A out/published | sort | cmp - listed
  test "$(cat out/published/0*"$1" | grep -cx 3)" = 1
  test "$(cat "out/published/item395$1")" = 395
}

publish -weekly_forecast.csv
test "$(cat out/published/sofa.err)" = 'the command exited with 3'

publish ''
test "$(cat out/published/%4DANIFEST out/published/sofa.err)" = "$(printf '1\n2')"
test "$(cat out/published/sofa~failed)" = 'the command exited with 3'

publish .err
test "$(ls out/published | grep -c '~failed$')" = 2

# Only the two failures were run again.
test "$(wc -l < runs)" = 404
