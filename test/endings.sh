#!/bin/sh
# Tests --ending with a real disk and its limit on a name's length.
. "$(dirname "$0")/helpers.sh"
patience=300

# publish ENDING: the folder has to have just the 400 files that MANIFEST names.
publish() {
  exits_with 3 once --allow-failures 2 --ending "$1" ./forecast
  has_lines out/published/MANIFEST 400
  { echo MANIFEST; cut -c 67- out/published/MANIFEST; } | sort > listed
  ls -A out/published | sort | cmp - listed
  test "$(cat out/published/0*"$1" | grep -cx 3)" = 1
  test "$(cat "out/published/item395$1")" = 395
}

the_longest_and_oddest_names_are_published_under_each_ending() {
  write_forecast <<'END'
echo ran >> runs
awk -F, 'NR > 1 { if ($2 == "bad") exit 3; total += $2 } END { print total }'
END
  long=$(printf '%0300d' 0)
  {
    printf 'product,units\nMANIFEST,1\nsofa,bad\nsofa.err,2\n%s,3\n%s.err,bad\n' "$long" "$long"
    seq 395 | sed 's/.*/item&,&/'
  } > in/sales.csv

  publish -weekly_forecast.csv
  test "$(cat out/published/sofa.err)" = 'the command exited with 3'

  publish ''
  test "$(cat out/published/%4DANIFEST out/published/sofa.err)" = "$(printf '1\n2')"
  test "$(cat out/published/sofa~failed)" = 'the command exited with 3'

  publish .err
  test "$(ls out/published | grep -c '~failed$')" = 2

  # Only the two failures were run again.
  has_lines runs 404
}

scene the_longest_and_oddest_names_are_published_under_each_ending
