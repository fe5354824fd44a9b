#!/bin/sh
# Tests real symbolic links, as the final name and as its folder.
. "$(dirname "$0")/helpers.sh"

a_final_link_is_taken_up_again_when_renamed_or_made_again() {
  printf "$old" > in/week1.csv
  ln -s week1.csv in/sales.csv
  start ./forecast
  wait_for logged 'published 3 results'

  mv in/sales.csv in/aside
  mv in/aside in/sales.csv
  wait_for logged '3 reused'

  rm in/sales.csv
  ln -s week1.csv in/sales.csv
  wait_for logged '3 reused' 2
}

the_folders_link_may_only_be_replaced_by_one_to_the_same_folder() {
  mkdir elsewhere
  ln -s in link
  final=link/sales.csv
  start_and_publish_old
  ln -sfn ./in link
  sleep 1.5
  kill -0 $watcher

  ln -sfn elsewhere link
  printf "$half" > link/sales.csv
  wait_for logged 'different folder'
  watcher_exits_with 1
  has_results "$old_results"
}

scene a_final_link_is_taken_up_again_when_renamed_or_made_again
scene the_folders_link_may_only_be_replaced_by_one_to_the_same_folder
