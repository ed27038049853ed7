#!/usr/bin/env bash
# Finishes moves as root, and checks that people can still reach their folders.
source "$(dirname -- "$0")/helpers.sh"

has_birth_times && chown 1234:1234 probe ||
  skip_test "this needs birth times, and the right to give files away"

# make_lessons MODE. The mover has copied a.txt, and hasn't reached Mary's folders.
make_lessons() {
  mkdir -p old/mary/sub new
  for file in a mary/1 mary/2 mary/sub/3; do echo "All about $file" > "old/$file.txt"; done
  chown -R 1234:1234 old/mary
  chmod "$1" old/mary{,/sub}
  cp -a {old,new}/a.txt
}

# The mover, run as root, has made mary/ and copied one file into it.
begin_marys() {
  make_lessons 700
  mkdir -m 700 new/mary
  cp -a {old,new}/mary/1.txt
}

case_new_folders_get_their_sources_owner() {
  make_lessons 750
  "$PROGRAM" old new > report
  says report '[ ] 1234:1234  mary/sub/'
  for _ in 1 2; do round; done
  lists old ''
  for folder in mary mary/sub; do has_owner_and_mode new/$folder '1234:1234 750'; done
}

case_so_does_a_half_filled_one_whose_mode_is_right() {
  begin_marys
  round
  has_owner_and_mode new/mary '1234:1234 700'
}

# The script names the folder, and still copies into it.
case_owner_that_the_system_refuses() {
  make_lessons 750
  write_script
  code=0
  (chown() { return 1; }; source finish.sh) 2> err || code=$?
  [[ $code == 1 ]] || fail "it exited with $code: $(< err)"
  holds err $'not done: set_owner mary any 1234:1234\nnot done: set_owner mary/sub any 1234:1234'
  cmp {old,new}/mary/sub/3.txt

  # Owners needn't match for a removal, but the next round asks about them.
  round
  says out 'mary/: choose its owner and group (0:0 '
  lists old ''
}

skips_marys_owner() {
  local before=$(stat -c '%u:%g %a' new/mary/)
  skips
  matches err '^not done: set_owner mary '
  has_owner_and_mode new/mary/ "$before"
}

case_added_to_after_the_survey() {
  begin_marys
  write_script
  touch new/mary/new.txt
  skips_marys_owner
}

case_source_given_away_after_the_survey() {
  begin_marys
  write_script
  chown 77:77 old/mary
  skips_marys_owner
}

case_given_away_while_the_script_runs() {
  begin_marys
  write_script
  drop_time_checks
  chown 77:77 new/mary
  skips_marys_owner
}

case_replaced_by_a_link_while_the_script_runs() {
  begin_marys
  write_script
  drop_time_checks
  mv new/mary away
  ln -s ../away new/mary
  skips_marys_owner
}

case_folder_that_has_changed_since_the_stop_keeps_its_owner() {
  begin_marys
  pause
  touch new/mary/new.txt
  round
  owners='0:0 at the destination, 1234:1234 in the source'
  holds out "look at this yourself: mary/: choose its owner and group ($owners)"
  has_owner_and_mode new/mary '0:0 700'
}

run_cases
