#!/bin/sh
# Tests which files count as the command's, with real shells and a real PATH.
. "$(dirname "$0")/helpers.sh"

# write_model FACTOR
write_model() {
  write_forecast <<END
echo >> started
awk -F, 'NR > 1 { n += \$2 } END { print n * $1 }'
END
}

set_up() {
  deliver "$old"
  : > started
  write_model 1
}

# notices_edit COMMAND...
notices_edit() {
  set_up
  mkdir models
  ln -s ../forecast models/by-path
  PATH=$PWD/models:$PATH

  once "$@"
  once "$@"
  has_results "$old_results"
  has_lines started 3

  write_model 2
  once "$@"
  has_results 'bed.out:2 desk.out:6 sofa.out:4 '
  has_lines started 6
}

only_scripts_and_programs_count() {
  set_up
  : > runs.log
  once sh -c 'echo ran >> runs.log; ./forecast'
  once sh -c 'echo ran >> runs.log; ./forecast'
  has_lines started 3
}

a_log_that_the_shell_writes_to_never_counts() {
  set_up
  once sh -c 'echo "-- ran" >> audit.sql; ./forecast'
  has_results "$old_results"
  has_lines audit.sql 3
}

a_command_that_writes_to_its_own_file_is_given_up_on() {
  set_up
  : > audit.sql
  exits_with 1 once --jobs 1 sh -c 'echo >> started; tee -a audit.sql'
  has_lines started 3
  test ! -e out/published
  grep -q 'may be writing to .*audit.sql' log
}

a_script_that_is_not_found_needs_depends() {
  set_up
  echo 'exec ./forecast' > 'my model.sh'
  exits_with 2 once sh -c 'sh "my model.sh"'
  has_lines started 0
  grep -q '^"model.sh" looks like a script' log

  once --depends 'my model.sh' sh -c 'sh "my model.sh"'
  grep -qx 'following edits to "my model.sh"' log
  echo 'echo v2' > 'my model.sh'
  once --depends 'my model.sh' sh -c 'sh "my model.sh"'
  has_results 'bed.out:v2 desk.out:v2 sofa.out:v2 '
}

scene notices_edit timeout 1h ./forecast
scene notices_edit sh -c './forecast 2>>errors.log'
scene notices_edit nice by-path
scene notices_edit sh forecast
scene only_scripts_and_programs_count
scene a_log_that_the_shell_writes_to_never_counts
scene a_command_that_writes_to_its_own_file_is_given_up_on
scene a_script_that_is_not_found_needs_depends
