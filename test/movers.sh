#!/usr/bin/env bash
# Interrupts real movers, works on in both places, and surveys the result.
set -e
set -u
umask 022

fail() { echo "$*"; exit 1; }
says() { grep -qE -- "$2" "$1/report" || fail "expected '$2' in: $(cat "$1/report")"; }
snapshot() { find "$1"/{old,new} -printf '%p %y %m %s %i %n %T@ %C@\n' | sort; }

make_lessons() {
  mkdir -p "$1"/old/{greetings,plants,songs,stories}
  for file in greetings/{dawn,dusk,guests} plants/{cedar,fern} songs/canoe stories/raven; do
    echo "All about $file" > "$1/old/$file.txt"
  done
  head -c 300000 /dev/urandom > "$1/old/songs/river.wav"
  chmod 750 "$1/old/songs"
  find "$1/old" -exec touch -d 2020-01-01 {} +
}

# The limit on a file's size kills the mover 100 KiB into river.wav.
dies() { ! bash -c "ulimit -c 0 -f 100; $1; exit" 2> /dev/null || fail "the mover finished"; }

touch probe
if [[ $(stat -c %W probe) == 0 ]]; then
  echo "this file system records no birth times" > "$SKIP_FILE"
  exit 0
fi

for case in first went removing; do make_lessons $case; done
(cd first && dies 'mkdir -m 700 new && cp -a old/* new')
(cd went && dies 'set -e; mkdir new; for folder in $(ls old); do
  mkdir new/$folder
  for file in $(ls old/$folder); do cp -p {old,new}/$folder/$file; rm old/$folder/$file; done
  chmod --reference {old,new}/$folder; rmdir old/$folder
done')
(cd removing && cp -a old new && rm -r old/greetings old/plants/cedar.txt)

# Plain cp keeps no times. These two have begun to remove the source.
for case in plain renamed; do
  make_lessons $case
  for name in a b c; do echo $name > $case/old/$name.txt; done
  (cd $case && mkdir new && cp -r old/{greetings,plants,songs,stories} new && sleep 0.1)
  (cd $case && for name in a b c; do cp old/$name.txt new; done && rm old/greetings/dawn.txt)
done

sleep 3
echo "another line" >> plain/old/c.txt
mv renamed/old/plants renamed/old/medicines
echo "a new word" >> first/old/greetings/dawn.txt
echo "another" >> first/new/greetings/dusk.txt
echo "kinship" > first/new/kinship.txt
chmod 600 first/new/greetings/guests.txt
mv first/new/plants first/new/medicines
echo "the ending" >> went/old/stories/raven.txt

for case in first went removing plain renamed; do
  before=$(snapshot $case)
  "$PROGRAM" $case/old $case/new > $case/report
  [[ $(snapshot $case) == "$before" ]] || fail "the survey altered a tree"
done

says first 'appears to have been copying everything before'
says first 'stopped while copying'
says first 'seen to write is songs/river.wav'
says first '^  songs/river.wav  \(102,400 of 300,000 bytes\)'
says first '^  \./  \(700 at the destination, 755 in the source, unless someone set it\)'
says first '^  songs/  \(700 at the destination, 750 in the source\)'
says first '^  edited in the source +greetings/dawn.txt'
says first '^  edited at the destination +greetings/dusk.txt'
says first '^  mode changed at the destination +greetings/guests.txt'
says first '^  new or edited at the destination +kinship.txt'
says first '^  renamed at the destination +plants/fern.txt  ->  medicines/fern.txt'

says went 'appears to have been removing files as it went'
says went '^ +6  arrived, and gone from the source'
says went '^  songs/river.wav  \(102,400 of 300,000 bytes\)'
says went '^  songs/  \(755 at the destination, 750 in the source\)'
says went '^  new or edited in the source +stories/raven.txt'

says removing 'appears to have been copying everything before'
says removing 'while removing the source, in plants/'

says plain 'appears to have been copying everything before'
says plain '^  edited in the source +c.txt'
says plain '\] c.txt  ->  c \(earlier copy\).txt'
says renamed 'may have been copying everything before'

for case in first went removing; do
  cp $case/old/songs/river.wav river.wav
  "$PROGRAM" --script $case/old $case/new | bash
  if [[ $case == first ]]; then  # People have added to its top, so one of them chooses that mode.
    [[ $(stat -c %a first/new) == 700 ]] || fail "a folder that had changed was opened up"
    chmod 755 first/new
  fi
  "$PROGRAM" --script $case/old $case/new | bash
  "$PROGRAM" $case/old $case/new > $case/report
  says $case 'the move is finished'
  cmp river.wav $case/new/songs/river.wav
  [[ $(stat -c %a $case/new{,/songs} | xargs) == '755 750' ]] || fail "$case: wrong modes"
done

grep -q 'a new word' first/new/greetings/dawn.txt
[[ $(< 'first/new/greetings/dawn (earlier copy).txt') == 'All about greetings/dawn' ]]
grep -q another first/new/greetings/dusk.txt
[[ $(stat -c %a first/new/greetings/guests.txt) == 600 && ! -e first/new/plants ]]

# The script asks a person all that the report asks, since it may remove what would explain that.
chmod 600 plain/old/a.txt
chmod 640 plain/new/a.txt
mkfifo plain/old/$'pipe\e[2J'
asked=$("$PROGRAM" plain/old plain/new | sed -n '/Look at these/,/^$/s/^  \[ \] //p')
[[ $asked == *'a.txt: choose its mode (640 at the destination, 600 in the source)'* ]]
said=$("$PROGRAM" --script plain/old plain/new | bash | sed 's/^look at this yourself: //')
[[ $said == "$asked" ]] || fail "the script said '$said' and not '$asked'"
