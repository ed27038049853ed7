#!/usr/bin/env bash
# Interrupts real movers, works on in both places, and surveys the result.
source "$(dirname -- "$0")/helpers.sh"

snapshot() { find "$1"/{old,new} -printf '%p %y %m %s %i %n %T@ %C@\n' | sort; }

make_lessons() {
  mkdir -p "$1"/old/{greetings,plants,songs,stories}
  for file in greetings/{dawn,dusk,guests} plants/{cedar,fern} songs/canoe stories/raven; do
    echo "All about $file" > "$1/old/$file.txt"
  done
  head -c 300000 /dev/urandom > "$1/old/songs/river.wav"
  chmod 750 "$1/old/songs"
  find "$1/old" -exec touch -d 2020-01-01 {} +
}

# The limit on a file's size kills the mover 100 KiB into river.wav.
dies() { ! bash -c "ulimit -c 0 -f 100; $1; exit" 2> /dev/null || fail "the mover finished"; }

has_birth_times || skip_test "this file system records no birth times"

for case in first went removing; do make_lessons $case; done
(cd first && dies 'mkdir -m 700 new && cp -a old/* new')
(cd went && dies 'set -e; mkdir new; for folder in $(ls old); do
  mkdir new/$folder
  for file in $(ls old/$folder); do cp -p {old,new}/$folder/$file; rm old/$folder/$file; done
  chmod --reference {old,new}/$folder; rmdir old/$folder
done')
(cd removing && cp -a old new && rm -r old/greetings old/plants/cedar.txt)

# Plain cp keeps no times. These two have begun to remove the source.
for case in plain renamed; do
  make_lessons $case
  for name in a b c; do echo $name > $case/old/$name.txt; done
  (cd $case && mkdir new && cp -r old/{greetings,plants,songs,stories} new && sleep 0.1)
  (cd $case && for name in a b c; do cp old/$name.txt new; done && rm old/greetings/dawn.txt)
done

pause
echo "another line" >> plain/old/c.txt
mv renamed/old/plants renamed/old/medicines
echo "a new word" >> first/old/greetings/dawn.txt
echo "another" >> first/new/greetings/dusk.txt
echo "kinship" > first/new/kinship.txt
chmod 600 first/new/greetings/guests.txt
mv first/new/plants first/new/medicines
echo "the ending" >> went/old/stories/raven.txt

for case in first went removing plain renamed; do
  before=$(snapshot $case)
  "$PROGRAM" $case/old $case/new > $case/report
  [[ $(snapshot $case) == "$before" ]] || fail "the survey altered a tree"
done

matches first/report 'appears to have been copying everything before'
matches first/report 'stopped while copying'
matches first/report 'seen to write is songs/river.wav'
matches first/report '^  songs/river.wav  \(102,400 of 300,000 bytes\)'
matches first/report '^  \./  \(700 at the destination, 755 in the source, unless someone set it\)'
matches first/report '^  songs/  \(700 at the destination, 750 in the source\)'
matches first/report '^  edited in the source +greetings/dawn.txt'
matches first/report '^  edited at the destination +greetings/dusk.txt'
matches first/report '^  mode changed at the destination +greetings/guests.txt'
matches first/report '^  new or edited at the destination +kinship.txt'
matches first/report '^  renamed at the destination +plants/fern.txt  ->  medicines/fern.txt'

matches went/report 'appears to have been removing files as it went'
matches went/report '^ +6  arrived, and gone from the source'
matches went/report '^  songs/river.wav  \(102,400 of 300,000 bytes\)'
matches went/report '^  songs/  \(755 at the destination, 750 in the source\)'
matches went/report '^  new or edited in the source +stories/raven.txt'

matches removing/report 'appears to have been copying everything before'
matches removing/report 'while removing the source, in plants/'

matches plain/report 'appears to have been copying everything before'
matches plain/report '^  edited in the source +c.txt'
matches plain/report '\] c.txt  ->  c \(earlier copy\).txt'
matches renamed/report 'may have been copying everything before'

for case in first went removing; do
  cp $case/old/songs/river.wav river.wav
  "$PROGRAM" --script $case/old $case/new | bash
  if [[ $case == first ]]; then  # People have added to its top, so one of them chooses that mode.
    has_mode first/new 700
    chmod 755 first/new
  fi
  "$PROGRAM" --script $case/old $case/new | bash
  "$PROGRAM" $case/old $case/new > $case/report
  matches $case/report 'the move is finished'
  cmp river.wav $case/new/songs/river.wav
  has_mode $case/new 755
  has_mode $case/new/songs 750
done

grep -q 'a new word' first/new/greetings/dawn.txt
holds 'first/new/greetings/dawn (earlier copy).txt' 'All about greetings/dawn'
grep -q another first/new/greetings/dusk.txt
[[ $(stat -c %a first/new/greetings/guests.txt) == 600 && ! -e first/new/plants ]]

# The script asks a person all that the report asks, since it may remove what would explain that.
chmod 600 plain/old/a.txt
chmod 640 plain/new/a.txt
mkfifo plain/old/$'pipe\e[2J'
asked=$("$PROGRAM" plain/old plain/new | sed -n '/Look at these/,/^$/s/^  \[ \] //p')
[[ $asked == *'a.txt: choose its mode (640 at the destination, 600 in the source)'* ]]
said=$("$PROGRAM" --script plain/old plain/new | bash | sed 's/^look at this yourself: //')
[[ $said == "$asked" ]] || fail "the script said '$said' and not '$asked'"
