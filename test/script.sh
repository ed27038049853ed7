#!/usr/bin/env bash
# Runs the checklist's script on real files.
source "$(dirname -- "$0")/helpers.sh"

start() { rm -rf old new; mkdir old new; }
edit_later() { pause; for file; do printf 'raven' > "$file"; done; }
tag() { python3 -c 'import os, sys; os.setxattr(sys.argv[1], "user.xdg.tags", b"checked")' "$1"; }

# has_skipped COUNT [ACTION]
has_skipped() { [[ $(grep -c "^not done: ${2:+$2 }" err) == "$1" ]] || fail "$(< err)"; }

case_two_rounds_finish_a_move_whatever_the_names() {
  start
  names=(plain "ts'ats" '-rf' '$(touch hacked)' $'two\nlines\n' $'\xff\xfe' 'ŋ *' 'back\slash')
  for name in "${names[@]}"; do
    mkdir -m 750 "old/$name"
    mkdir -m 700 "new/$name"
    for file in whole half differs stale; do printf 'river' > "old/$name/$file"; done
    printf 'waiting' > "old/$name/$name"
    ln -s -- "$name" "old/$name/link"
    printf 'river' > "new/$name/whole"
    printf 'riv' > "new/$name/half"
    printf 'rival' | tee "new/$name/differs" > "new/$name/stale"
  done
  mkdir -p old/empty/too
  edit_later new/*/differs
  write_script
  bash finish.sh  # with a real sync
  [[ ! -e old/plain/whole && -e old/plain/half ]] || fail "round one removed the wrong files"
  round
  [[ -z $(ls -A old) && -d new/empty/too && ! -e hacked ]] || fail "the move wasn't finished"
  for name in "${names[@]}"; do
    for file in whole half stale 'differs (from source)'; do holds "new/$name/$file" river; done
    holds "new/$name/differs" raven
    holds "new/$name/stale (earlier copy)" rival
    holds "new/$name/link" waiting
    has_mode "new/$name" 750
  done
}

case_work_after_the_time_checks_is_kept() {
  start
  for file in edited lost linked grown shortened waiting differs private; do
    printf 'river' > old/$file
  done
  cp -p old/{edited,lost,linked,private} new
  chmod 600 new/private
  printf 'riv' | tee new/grown > new/shortened
  touch new/differs
  edit_later new/differs
  write_script
  drop_time_checks
  printf 'rivet' > old/edited
  rm new/lost
  ln -sf ../old/linked new/linked
  printf 'al' >> new/grown
  printf 'r' > new/shortened
  printf 'mine' | tee new/waiting > 'new/differs (from source)'
  chmod 400 new/private
  skips
  has_skipped 8
  holds old/edited rivet
  for file in lost linked grown shortened waiting differs; do holds old/$file river; done
  holds new/grown rival
  holds new/shortened r
  holds new/waiting mine
  holds 'new/differs (from source)' mine
  has_mode new/private 400
}

case_destination_that_has_become_a_link_to_the_source() {
  start
  printf 'river' | tee old/whole > new/whole
  write_script
  drop_time_checks
  rm -r new
  ln -s old new
  skips
  holds old/whole river
}

case_copy_that_has_become_a_hard_link_of_its_source() {
  start
  printf 'river' | tee old/whole > new/whole
  write_script
  drop_time_checks
  ln -f old/whole new/whole
  skips
  holds old/whole river
}

case_later_links_and_names_are_kept() {
  start
  for file in differs half mirrored private; do printf 'river' > old/$file; done
  ln -s here old/link
  cp -a old/{link,private} new
  chmod 777 new/private  # This is also the mode that any link has.
  printf 'riv' | tee new/half new/differs > new/mirrored
  edit_later new/differs
  write_script
  drop_time_checks
  ln -sfn there old/link
  printf 'mine' > 'old/differs (from source)'
  printf 'riv' > new/abc
  ln -sf abc new/half
  printf 'riv' > old/mirrored
  ln -f old/mirrored new/mirrored
  printf 'mine' > secret
  chmod 777 secret
  ln -sf ../secret new/private
  skips
  has_skipped 6
  [[ $(readlink old/link) == there && $(readlink new/half) == abc ]] || fail "a later link was lost"
  holds old/differs river
  holds 'old/differs (from source)' mine
  has_mode secret 777
}

case_finishing_a_copy_spares_its_other_names() {
  start
  printf 'river' > old/half
  printf 'riv' > new/half
  ln new/half excerpt
  write_script
  run_script
  holds new/half river
  holds excerpt riv
}

case_removing_one_name_is_no_change_to_the_others() {
  start
  printf 'river' > old/a
  ln old/a old/b
  cp -a old/{a,b} new
  round
  lists old ''
}

case_nothing_is_removed_if_sync_fails() {
  start
  printf 'river' | tee old/whole > new/whole
  write_script
  (sync() { return 1; }; source finish.sh) && fail "the script went on after sync failed"
  holds old/whole river
}

case_tags_and_modes_set_after_the_survey_are_kept() {
  start
  mkdir old/emptied new/emptied
  mkdir -m 755 old/songs
  for file in tagged private half; do printf 'river' > old/$file; done
  cp -p old/{tagged,private} new
  printf 'riv' > new/half
  write_script
  for path in old/tagged old/emptied new/half; do tag $path; done
  chmod 400 old/private
  mkdir -m 700 new/songs
  skips
  [[ -e old/tagged && -e old/private && -e old/emptied ]] || fail "a later tag or mode was removed"
  holds new/half riv
  has_mode new/songs 700
}

case_folder_that_has_become_a_link_is_not_followed() {
  start
  mkdir old/songs new/songs
  printf 'river' | tee old/songs/whole old/songs/differs > new/songs/whole
  printf 'raven' > new/songs/differs
  write_script
  mv old/songs archive
  ln -s ../archive old/songs
  skips
  for file in whole differs; do holds archive/$file river; done
}

begin_large_copy() {
  start
  head -c 300000 /dev/urandom | tee old/half > old/waiting
  head -c 1000 old/half > new/half
  write_script
}

is_large_copy_as_it_was() {
  [[ $(ls -A new) == half && $(stat -c %s new/half) == 1000 ]] || fail "it left $(ls -Al new)"
}

# A full disk would do this.
case_copy_that_fails_partway_leaves_nothing() {
  begin_large_copy
  (ulimit -c 0 -f 100; skips)
  is_large_copy_as_it_was
}

case_script_that_is_stopped_during_a_copy_leaves_nothing() {
  begin_large_copy
  bash -c 'cp() { printf riv > "$4"; kill $$; }; source finish.sh' &&
    fail "the script wasn't stopped"
  is_large_copy_as_it_was
}

case_earlier_copy_is_skipped_if_it_changed_or_its_name_is_taken() {
  start
  for file in a edited private tagged taken while_running; do
    printf 'river' > old/$file
    printf 'raven' > new/$file
  done
  printf 'river' | tee old/whole > new/whole
  write_script
  printf 'mine' | tee new/edited > 'new/taken (earlier copy)'
  chmod 600 new/private
  tag new/tagged
  (cp() { command cp "$@"; printf 'mine' > new/while_running; }; source finish.sh) 2> err &&
    fail "the script didn't report its skipped steps"
  has_skipped 5 keep_earlier
  holds new/a river
  holds 'new/a (earlier copy)' raven
  for file in edited while_running 'taken (earlier copy)'; do holds "new/$file" mine; done
  for file in private tagged taken; do holds new/$file raven; done
}

case_renaming_one_name_is_no_change_to_the_others() {
  start
  printf 'river' | tee old/whole old/a old/b > new/whole
  printf 'raven' > new/a
  ln new/a new/b
  round
  for file in a b; do holds "new/$file (earlier copy)" raven; done
}

case_two_rounds_bring_every_version_with_one_file_to_go_by() {
  for copy in 'river\nstone\n\0\0\0\0\0\0' 'river\nstone\n'; do
    start
    printf 'river\nstones\nheron\n' > old/words.txt
    printf "last year's list\n" > 'old/words (earlier copy).txt'
    printf "$copy" > new/words.txt
    before=$(cksum old/* new/* | cut -d ' ' -f 1,2 | sort)
    for _ in 1 2; do round; done
    [[ $(cksum new/* | cut -d ' ' -f 1,2 | sort) == "$before" ]] || fail "it left $(ls new)"
  done
}

run_cases
