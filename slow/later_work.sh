#!/usr/bin/env bash
# Stops real moves, waits until later work can't pass for the mover's, and finishes them as root.
# It takes over two minutes. Run it as: PROGRAM=$PWD/tmp/main slow/later_work.sh
source "$(dirname -- "$0")/../test/helpers.sh"

scratch=$(mktemp -d)
trap 'rm -rf "$scratch"' EXIT
cd "$scratch"

# begin CASE FOLDER OWNER MODE. The mover copies two of the folder's four files.
begin() {
  mkdir -p "$1/old/$2" "$1/new"
  for n in 1 2 3 4; do echo "lesson $n" > "$1/old/$2/$n.txt"; done
  chown -R "$3" "$1/old/$2"
  chmod "$4" "$1/old/$2"
  mkdir -m 700 "$1/new/$2"
  cp -a "$1/old/$2"/{1,2}.txt "$1/new/$2"
}

# begin_words CASE BYTES. The mover copies a.txt, and then this much of words.txt.
begin_words() {
  mkdir -p "$1"/{old,new}
  echo greetings > "$1/old/a.txt"
  seq 4000 > "$1/old/words.txt"
  cp "$1"/{old,new}/a.txt
  head -c "$2" "$1/old/words.txt" > "$1/new/words.txt"
}

for case in private untouched; do begin $case sacred 0:0 755; done
for case in filling added; do begin $case mary 1234:1234 700; done
begin waiting greetings 0:0 755
mkdir -p waiting/old/mary/sub
echo kinship > waiting/old/mary/sub/1.txt
chown -R 1234:1234 waiting/old/mary
chmod 750 waiting/old/mary{,/sub}

for case in cut zeros; do begin_words $case 4096; done
truncate -r zeros/{old,new}/words.txt
for case in stale edited chmodded; do begin_words $case 1M; done

sleep 125
chmod 700 private/new/sacred
echo secret | tee private/new/sacred/new.txt > added/new/mary/new.txt
echo x >> cut/old/words.txt
for case in stale edited chmodded; do sed -i s/^1$/one/ $case/old/words.txt; done
echo "last year's" > 'stale/new/words (earlier copy).txt'
echo mine >> edited/new/words.txt
chmod 600 chmodded/new/words.txt

for case in *; do
  "$PROGRAM" $case/old $case/new > $case/report
  for side in old new; do cp -a $case/$side $case/$side.before; done
  (cd $case; round)
done

says private/report 'sacred/  (700 at the destination, 755 in the source, unless someone set it)'
says private/report '[ ] sacred/: choose its mode'
has_owner_and_mode untouched/new/sacred '0:0 755'
[[ ! -s untouched/out ]] || fail "$(cat untouched/out)"
has_owner_and_mode filling/new/mary '1234:1234 700'
says added/report \
  'mary/: choose its owner and group (0:0 at the destination, 1234:1234 in the source)'

for case in *; do
  (cd $case; round)
  lists $case/old ''
done

has_owner_and_mode private/new/sacred '0:0 700'
has_owner_and_mode added/new/mary '0:0 700'
for folder in mary mary/sub; do has_owner_and_mode waiting/new/$folder '1234:1234 750'; done

for case in cut zeros stale; do
  says $case/report 'may be incomplete or out of date'
  cmp $case/{old.before,new}/words.txt
done

for case in cut zeros; do cmp $case/{new.before/words,'new/words (earlier copy)'}.txt; done
cmp stale/{new.before/words,'new/words (earlier copy 2)'}.txt
cmp stale/{new.before,new}/'words (earlier copy).txt'

for case in edited chmodded; do
  cmp $case/{new.before,new}/words.txt
  cmp $case/{old.before/words,'new/words (from source)'}.txt
done

has_owner_and_mode chmodded/new/words.txt '0:0 600'
echo passed
