#!/usr/bin/env bash
# Answers the survey of real moves, and finishes them.
source "$(dirname -- "$0")/helpers.sh"
export LC_ALL=C

asks() { [[ $("$PROGRAM" --questions "${@:2}" old new | grep '^[a-z]') == "$1" ]] || fail "$1?"; }
answer() { printf '%s\n' "$@" > answers; tick; }
nobody_is_asked() { ! grep 'look at this' out || fail "something was left to a person"; }

finish() {
  round
  nobody_is_asked
  asks '' --answers answers
  round
  nobody_is_asked
  lists old ''
}

# Makes these files in the source. Each holds its own name, and has a date of its own.
day=0
record() {
  for file; do
    mkdir -p "$(dirname "old/$file")"
    echo "$file" > "old/$file"
    touch -d "2020-01-01 +$((++day)) days" "old/$file"
  done
}

# The mover copies these, and is then cut off in one more file.
move() {
  mkdir -p new
  for path; do cp -a "old/$path" new; done
  record z.txt
  printf z > new/z.txt
}

# The mover is cut off in sacred/.
fill_sacred() {
  record sacred/{1,2}
  mkdir -p new
  mkdir -m 700 new/sacred
  cp -a {old,new}/sacred/1
  pause
}

case_chosen_mode() {
  fill_sacred
  echo secret > new/sacred/new.txt
  asks 'mode ? sacred/'
  answer 'mode 750 sacred'
  for _ in 1 2; do
    round
    nobody_is_asked
    has_mode new/sacred 750
    asks '' --answers answers
  done
}

case_mode_that_a_guess_would_change() {
  fill_sacred
  answer 'mode 700 sacred' 'mode 700 absent'
  finish
  has_mode new/sacred 700
  says out 'this answer does nothing: line 2 (mode)  absent: that path is at neither end'
}

case_mode_changed_after_the_survey() {
  fill_sacred
  answer 'mode 755 sacred' "owner $(id -u):$(id -g) ."
  write_script
  touch old/sacred/new.txt
  skips 'choose_mode sacred'
  round
  says out 'look at this yourself: sacred/: check its answer'
  has_mode new/sacred 700
}

case_chosen_owner() {
  touch probe
  chown 1234:50 probe || return 0  # This takes root.
  record later/1
  fill_sacred
  echo secret > new/sacred/new.txt
  answer 'owner 1234:50 sacred' 'owner 77:77 later' 'mode 2770 sacred'
  finish
  [[ $(stat -c '%u:%g %a' new/{later,sacred}) == $'77:77 755\n1234:50 2770' ]] ||
    fail "$(ls -ln new)"
}

# words.txt arrives, and is then edited at both ends.
edit_both() {
  record words.txt
  move words.txt
  pause
  echo ours > old/words.txt
  echo theirs > new/words.txt
}

case_source_version() {
  edit_both
  chmod g+s new
  asks 'version ? words.txt'
  answer 'version source words.txt' 'mode 600 words.txt' 'mode 2755 .'
  finish
  holds new/words.txt ours
  holds 'new/Set aside/words.txt' theirs
  has_mode new/words.txt 600
  has_mode 'new/Set aside' 700
}

case_destination_version() {
  mkdir old
  ln -s here old/link
  edit_both
  ln -s there new/link
  before=$(stat -c '%i %z' new/words.txt)
  answer 'version destination words.txt' 'version destination link'
  round
  holds old/words.txt ours
  round
  lists old ''
  lists 'new/Set aside' link,words.txt
  holds 'new/Set aside/words.txt' ours
  [[ $(stat -c '%i %z' new/words.txt) == "$before" ]] || fail "the chosen version was touched"
}

case_edited_after_answering() {
  edit_both
  answer 'version source words.txt'
  echo again > new/words.txt
  round
  says out 'look at this yourself: words.txt: check its answer'
  lists new words.txt,z.txt
  holds new/words.txt again
  holds old/words.txt ours
  asks 'version ? words.txt' --answers answers

  touch answers
  finish
  holds new/words.txt ours
  holds 'new/Set aside/words.txt' again
}

case_edited_after_the_survey() {
  edit_both
  for version in source destination both; do
    for side in old new; do
      answer "version $version words.txt"
      write_script
      echo again >> $side/words.txt
      skips
      [[ $(find old new -name 'words*') == $'old/words.txt\nnew/words.txt' ]] || fail "it was moved"
    done
  done
}

case_edited_while_the_script_runs() {
  edit_both
  answer 'version source words.txt'
  write_script
  mkdir() { command mkdir "$@"; echo again > new/words.txt; }
  export -f mkdir
  skips move_aside
  holds new/words.txt again
}

# Someone has made Set aside/ and the folders in it, and left them open.
case_open_folders() {
  record {private,public,fresh}/{ours,theirs}
  chmod 700 old/{private,fresh}
  move private public fresh
  pause
  for file in new/*/{ours,theirs}; do echo edited > "$file"; done
  chown 1234 {old,new}/private/* || true
  mkdir -p 'new/Set aside'/{private,public}
  answer 'version destination '{private,public,fresh}/ours \
    'version source '{private,public,fresh}/theirs
  finish
  cd 'new/Set aside'
  has_mode fresh 700
  for file in {public,fresh}/{ours,theirs}; do has_mode $file 644; done
  for file in private/{ours,theirs}; do
    has_mode $file 600
    [[ -O $file ]] || fail "$file can be read by its owner, who couldn't reach it before"
  done
}

case_open_folder_in_a_private_top() {
  edit_both
  chmod 700 new
  mkdir 'new/Set aside'
  answer 'version source words.txt' 'mode 755 .'
  finish
  has_mode 'new/Set aside/words.txt' 600
}

# The checklist opens up a Set aside/ that comes from the source.
case_set_aside_in_the_source() {
  record 'Set aside/words.txt'
  edit_both
  chmod 700 old
  answer 'version destination words.txt' 'mode 755 .'
  finish
  has_mode 'new/Set aside' 755
  holds 'new/Set aside/words.txt' 'Set aside/words.txt'
  holds 'new/Set aside/words (2).txt' ours
  has_mode 'new/Set aside/words (2).txt' 600
}

case_deleted_folder() {
  record unit2/a.txt unit2/audio/w{1..20}.wav
  move unit2
  pause
  rm -r new/unit2/audio
  asks 'deleted ? unit2/audio/'
  echo new > old/unit2/audio/new.wav
  answer 'deleted yes unit2/audio' 'deleted no unit2/audio/w1.wav'
  finish
  lists new/unit2/audio new.wav,w1.wav
  [[ $(ls 'new/Set aside/unit2/audio' | wc -l) == 19 ]] || fail "$(ls -R new)"
  holds 'new/Set aside/unit2/audio/w20.wav' unit2/audio/w20.wav
  for folder in 'new/Set aside'{,/unit2{,/audio}}; do has_mode "$folder" 700; done
}

case_folder_deleted_in_the_source() {
  record a.txt {gone,added}/{1,sub/2}
  move a.txt gone added
  pause
  rm -r old/{gone,added}
  echo mine > new/added/new.txt
  asks $'deleted ? added/\ndeleted ? gone/'
  answer 'deleted yes gone/' 'deleted yes added/'

  # After a short pause, the second round can't date new.txt, and leaves it to a person.
  if ((PAUSE > 120)); then finish; else round; round; fi
  lists new 'Set aside,a.txt,added,z.txt'
  lists new/added new.txt
  for file in {gone,added}/{1,sub/2}; do holds "new/Set aside/$file" $file; done
}

case_edited_and_renamed() {
  record a.txt words.txt
  move a.txt words.txt
  pause
  echo edited > new/words.txt
  mv new/{words,list}.txt
  mkdir 'new/Set aside'
  echo older > 'new/Set aside/words.txt'
  asks 'deleted ? words.txt'
  answer 'deleted yes words.txt'
  finish
  lists new 'Set aside,a.txt,list.txt,z.txt'
  holds new/list.txt edited
  holds 'new/Set aside/words.txt' older
  holds 'new/Set aside/words (2).txt' words.txt
}

case_with_no_sign_of_a_mover() {
  mkdir -p 'old/old songs' new
  echo stones > old/words.txt
  echo heron > new/words.txt
  echo 'la la' > 'old/old songs/a.wav'
  answer 'version destination words.txt' 'deleted yes old songs/' 'mode ? .' \
    'deleted yes nowhere.txt'
  finish
  lists new 'Set aside,words.txt'
  holds new/words.txt heron
  holds 'new/Set aside/words.txt' stones
  holds 'new/Set aside/old songs/a.wav' 'la la'
}

case_folder_added_to_after_the_survey() {
  record a.txt audio/{1,2}
  move a.txt
  pause
  answer 'deleted yes audio'
  write_script
  echo late > old/audio/late.wav
  skips 'copy_aside audio/1'
  round
  says out 'look at this yourself: audio/: check its answer'
  [[ ! -e new/audio && ! -e 'new/Set aside/audio/1' ]] || fail "$(ls -R new)"
}

case_saved_again_after_a_round() {
  record a.txt audio/{1,2,3}
  move a.txt
  pause
  answer 'deleted yes audio' 'deleted no audio/1'
  chmod 600 old/audio/2
  round
  lists 'new/Set aside/audio' 3
  touch answers
  finish
  lists new/audio 1
  lists 'new/Set aside/audio' 2,3
}

rename_audio() {
  record audio/{1,2,sub/3}.wav
  mkdir old/audio/empty
  ln -s 1.wav old/audio/link
  move audio
  pause
  mv old/{audio,sound}
  asks 'renamed ? sound/'
}

inodes() { (cd "$1" && find . ! -type d -printf '%p %i\n' | sort); }

case_renamed_folder() {
  rename_audio
  before=$(inodes new/audio)
  answer 'renamed yes sound'
  finish
  lists new sound,z.txt
  lists new/sound 1.wav,2.wav,empty,link,sub
  [[ $(inodes new/sound) == "$before" ]] || fail "the files were copied again"
}

case_both_names() {
  rename_audio
  answer 'renamed no sound'
  finish
  lists new audio,sound,z.txt
  diff -r new/{audio,sound}
}

case_renamed_after_a_second_save() {
  rename_audio
  before=$(inodes new/audio)
  answer 'renamed yes sound'
  write_script
  touch -a new/audio/2.wav
  skips 'rename audio/2.wav'
  round
  says out 'look at this yourself: sound/2.wav: check its answer'
  [[ ! -e new/sound/2.wav ]] || fail "a guess took the answer's place"
  ((PAUSE > 120)) || return 0  # Otherwise the rename seems to be part of the move by now.

  touch answers
  finish
  lists new sound,z.txt
  [[ $(inodes new/sound) == "$before" ]] || fail "the files were copied again"
}

case_renamed_at_the_destination() {
  record story.txt
  move story.txt
  pause
  mv new/{story,heron}.txt
  asks 'renamed ? story.txt'
  answer 'renamed no story.txt'
  round
  holds old/story.txt story.txt
  round
  lists old ''
  lists new heron.txt,story.txt,z.txt
}

# Two of the three files hadn't arrived when the destination's folder was renamed.
case_renamed_before_it_was_full() {
  record video/{a,big,c}.mp4
  mkdir -p new/video
  cp -a {old,new}/video/a.mp4
  head -c 6 old/video/big.mp4 > new/video/big.mp4
  pause
  mv new/{video,films}
  "$PROGRAM" --questions old new | grep -B 1 -Fx 'renamed ? video/' > asked
  says asked ' 2 files will still arrive under the old name'
  ! grep 'only the new name' asked || fail "the question still has its promise"
  answer 'renamed yes video'
  round
  lists new/video big.mp4,c.mp4
}

case_renamed_once_it_was_full() {
  record video/{a,big,c}.mp4
  move video
  pause
  mv new/{video,films}
  "$PROGRAM" --questions old new > asked
  says asked 'to films. Answer yes to keep only the new name, or no to keep both names.'
  answer 'renamed yes video'
  finish
  lists new films,z.txt
}

run_cases
