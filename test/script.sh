#!/usr/bin/env bash
# Runs the checklist's script on real files.
source "$(dirname -- "$0")/helpers.sh"

start() { rm -rf old new; mkdir old new; }
edit_later() { sleep 3; for file; do printf 'raven' > "$file"; done; }
finish_move() { "$PROGRAM" --script old new > finish.sh && bash finish.sh; }

# Two rounds finish the move, whatever the names are.
start
names=(plain "ts'ats" '-rf' '$(touch hacked)' $'two\nlines\n' $'\xff\xfe' 'ŋ *' 'back\slash')
for name in "${names[@]}"; do
  mkdir -m 750 "old/$name"
  mkdir -m 700 "new/$name"
  for file in whole half differs stale; do printf 'river' > "old/$name/$file"; done
  printf 'waiting' > "old/$name/$name"
  ln -s -- "$name" "old/$name/link"
  printf 'river' > "new/$name/whole"
  printf 'riv' > "new/$name/half"
  printf 'rival' | tee "new/$name/differs" > "new/$name/stale"
done
mkdir -p old/empty/too
edit_later new/*/differs
finish_move
[[ ! -e old/plain/whole && -e old/plain/half ]] || fail "the first round removed the wrong files"
finish_move
[[ -z $(ls -A old) && -d new/empty/too && ! -e hacked ]] || fail "the move wasn't finished"
for name in "${names[@]}"; do
  for file in whole half stale 'differs (from source)'; do holds "new/$name/$file" river; done
  holds "new/$name/differs" raven
  holds "new/$name/stale (earlier copy)" rival
  holds "new/$name/link" waiting
  [[ $(stat -c %a "new/$name") == 750 ]] || fail "$name has the wrong mode"
done

# Checking the times would stop most of what follows, and so hide whether the other checks work.
write_script_past_time_checks() {
  "$PROGRAM" --script old new | sed 's/^is_unchanged() .*/is_unchanged() { true; }/' > finish.sh
}

# Work that's done after the script has checked the times is kept.
start
for file in edited lost linked grown shortened waiting differs private; do
  printf 'river' > old/$file
done
cp -p old/{edited,lost,linked,private} new
chmod 600 new/private
printf 'riv' | tee new/grown > new/shortened
touch new/differs
edit_later new/differs
write_script_past_time_checks
printf 'rivet' > old/edited
rm new/lost
ln -sf ../old/linked new/linked
printf 'al' >> new/grown
printf 'r' > new/shortened
printf 'mine' | tee new/waiting > 'new/differs (from source)'
chmod 400 new/private
bash finish.sh 2> err && fail "the script didn't report its skipped steps"
[[ $(grep -c '^not done: ' err) == 8 ]] || fail "$(cat err)"
holds old/edited rivet
for file in lost linked grown shortened waiting differs; do holds old/$file river; done
holds new/grown rival
holds new/shortened r
holds new/waiting mine
holds 'new/differs (from source)' mine
[[ $(stat -c %a new/private) == 400 ]] || fail "a later mode was replaced"

# So is everything, if the destination has become another name for the source.
start
printf 'river' | tee old/whole > new/whole
write_script_past_time_checks
rm -r new
ln -s old new
bash finish.sh 2> err && fail "the script took a file for its own copy"
holds old/whole river

# Or if a copy has become another name for its source.
start
printf 'river' | tee old/whole > new/whole
write_script_past_time_checks
ln -f old/whole new/whole
bash finish.sh 2> err && fail "the script took a hard link for a copy"
holds old/whole river

# So is work that changes a link, takes a new name, or puts a link in a file's place.
start
for file in differs half mirrored private; do printf 'river' > old/$file; done
ln -s here old/link
cp -a old/{link,private} new
chmod 777 new/private  # This is also the mode that any link has.
printf 'riv' | tee new/half new/differs > new/mirrored
edit_later new/differs
write_script_past_time_checks
ln -sfn there old/link
printf 'mine' > 'old/differs (from source)'
printf 'riv' > new/abc
ln -sf abc new/half
printf 'riv' > old/mirrored
ln -f old/mirrored new/mirrored
printf 'mine' > secret
chmod 777 secret
ln -sf ../secret new/private
bash finish.sh 2> err && fail "the script didn't report its skipped steps"
[[ $(grep -c '^not done: ' err) == 6 ]] || fail "$(cat err)"
[[ $(readlink old/link) == there && $(readlink new/half) == abc ]] || fail "a later link was lost"
holds old/differs river
holds 'old/differs (from source)' mine
[[ $(stat -c %a secret) == 777 ]] || fail "a mode was set through a link"

# Finishing a copy doesn't write to its other names.
start
printf 'river' > old/half
printf 'riv' > new/half
ln new/half excerpt
"$PROGRAM" --script old new > finish.sh
bash finish.sh
holds new/half river
holds excerpt riv

# Removing one name of a file doesn't pass for a change to its others.
start
printf 'river' > old/a
ln old/a old/b
cp -a old/{a,b} new
finish_move
[[ -z $(ls -A old) ]] || fail "a hard link was left behind"

# Nothing is removed unless the copies have reached the disk.
start
printf 'river' | tee old/whole > new/whole
"$PROGRAM" --script old new > finish.sh
(sync() { return 1; }; source finish.sh) && fail "the script went on after sync failed"
holds old/whole river

# A tag or a mode that's set between the survey and the script is kept too.
tag() { python3 -c 'import os, sys; os.setxattr(sys.argv[1], "user.xdg.tags", b"checked")' "$1"; }
start
mkdir old/emptied new/emptied
mkdir -m 755 old/songs
for file in tagged private half; do printf 'river' > old/$file; done
cp -p old/{tagged,private} new
printf 'riv' > new/half
"$PROGRAM" --script old new > finish.sh
sleep 0.05  # The kernel's clock moves in ticks.
for path in old/tagged old/emptied new/half; do tag $path; done
chmod 400 old/private
mkdir -m 700 new/songs
bash finish.sh 2> err && fail "the script didn't report its skipped steps"
[[ -e old/tagged && -e old/private && -e old/emptied ]] || fail "a later tag or mode was removed"
holds new/half riv
[[ $(stat -c %a new/songs) == 700 ]] || fail "someone's private folder was opened up"

# A folder that has become a link since the survey isn't followed out of the trees.
start
mkdir old/songs new/songs
printf 'river' | tee old/songs/whole old/songs/differs > new/songs/whole
printf 'raven' > new/songs/differs
"$PROGRAM" --script old new > finish.sh
mv old/songs archive
ln -s ../archive old/songs
bash finish.sh 2> err && fail "the script didn't report its skipped steps"
for file in whole differs; do holds archive/$file river; done

# A copy that fails partway, as on a full disk, leaves nothing under the file's name.
start
head -c 300000 /dev/urandom | tee old/half > old/waiting
head -c 1000 old/half > new/half
"$PROGRAM" --script old new > finish.sh
(ulimit -c 0 -f 100; bash finish.sh 2> err) && fail "the script didn't report its failed steps"
[[ $(ls -A new) == half && $(stat -c %s new/half) == 1000 ]] || fail "it left $(ls -Al new)"

# Nor does a script that's stopped during a copy.
bash -c 'cp() { printf riv > "$4"; kill $$; }; source finish.sh' && fail "the script wasn't stopped"
[[ $(ls -A new) == half && $(stat -c %s new/half) == 1000 ]] || fail "it left $(ls -Al new)"

# An earlier copy is skipped if it has changed since the survey, or its new name has been taken.
start
for file in a edited private tagged taken while_running; do
  printf 'river' > old/$file
  printf 'raven' > new/$file
done
printf 'river' | tee old/whole > new/whole
"$PROGRAM" --script old new > finish.sh
sleep 0.05
printf 'mine' | tee new/edited > 'new/taken (earlier copy)'
chmod 600 new/private
tag new/tagged
(cp() { command cp "$@"; printf 'mine' > new/while_running; }; source finish.sh) 2> err &&
  fail "the script didn't report its skipped steps"
[[ $(grep -c '^not done: keep_earlier ' err) == 5 ]] || fail "$(cat err)"
holds new/a river
holds 'new/a (earlier copy)' raven
for file in edited while_running 'taken (earlier copy)'; do holds "new/$file" mine; done
for file in private tagged taken; do holds new/$file raven; done

# Renaming one name of an earlier copy doesn't pass for a change to its others.
start
printf 'river' | tee old/whole old/a old/b > new/whole
printf 'raven' > new/a
ln new/a new/b
finish_move
for file in a b; do holds "new/$file (earlier copy)" raven; done

# Two rounds bring every version over, even with only one file to go by.
for copy in 'river\nstone\n\0\0\0\0\0\0' 'river\nstone\n'; do
  start
  printf 'river\nstones\nheron\n' > old/words.txt
  printf "last year's list\n" > 'old/words (earlier copy).txt'
  printf "$copy" > new/words.txt
  before=$(cksum old/* new/* | cut -d ' ' -f 1,2 | sort)
  for _ in 1 2; do finish_move; done
  [[ $(cksum new/* | cut -d ' ' -f 1,2 | sort) == "$before" ]] || fail "it left $(ls new)"
done
