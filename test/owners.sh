#!/usr/bin/env bash
# Finishes moves as root, and checks that people can still reach their folders.
set -e
set -u
umask 022

fail() { echo "$*"; exit 1; }
is() { [[ $(stat -c '%u:%g %a' -- "$1") == "$2" ]] || fail "expected $2: $(ls -lnd -- "$1")"; }
round() { "$PROGRAM" --script "$1/old" "$1/new" > finish.sh && bash finish.sh; }

touch probe
if [[ $(stat -c %W probe) == 0 ]] || ! chown 1234:1234 probe; then
  echo "this needs birth times, and the right to give files away" > "$SKIP_FILE"
  exit 0
fi

# make_lessons CASE MODE. The mover has copied a.txt, and hasn't reached Mary's folders.
make_lessons() {
  mkdir -p "$1"/{old/mary/sub,new}
  for file in a mary/1 mary/2 mary/sub/3; do echo "All about $file" > "$1/old/$file.txt"; done
  chown -R 1234:1234 "$1/old/mary"
  chmod "$2" "$1"/old/mary{,/sub}
  cp -a "$1"/{old,new}/a.txt
}

# The mover, run as root, has made mary/ and copied one file into it.
begin_marys() {
  make_lessons "$1" 700
  mkdir -m 700 "$1/new/mary"
  cp -a "$1"/{old,new}/mary/1.txt
}

# Each folder that the checklist makes gets its source's owner and group.
make_lessons waiting 750
"$PROGRAM" waiting/{old,new} | grep -qF '[ ] 1234:1234  mary/sub/' || fail "no owner is printed"
for _ in 1 2; do round waiting; done
[[ -z $(ls -A waiting/old) ]] || fail "the move wasn't finished"
is waiting/new/mary '1234:1234 750'
is waiting/new/mary/sub '1234:1234 750'

# So does one that the mover was filling, even if its mode is right already.
begin_marys filling
round filling
is filling/new/mary '1234:1234 700'

# If the system refuses, the script names the folder, and still copies into it.
make_lessons refused 750
"$PROGRAM" --script refused/{old,new} > finish.sh
code=0
(chown() { return 1; }; source finish.sh) 2> err || code=$?
[[ $code == 1 && $(< err) == 'not done: set_owner mary any 1234:1234
not done: set_owner mary/sub any 1234:1234' ]] || fail "it exited with $code: $(< err)"
cmp refused/{old,new}/mary/sub/3.txt

# Owners needn't match for a removal, but the next round asks about them.
[[ $(round refused) == *'mary/: choose its owner and group (0:0 '* ]] || fail "nobody was asked"
[[ -z $(ls -A refused/old) ]] || fail "an owner stopped a removal"

# The script checks again first. stale CASE WORK [EDIT_OF_SCRIPT]
stale() {
  begin_marys "$1"
  "$PROGRAM" --script "$1"/{old,new} | sed "${3-}" > finish.sh
  sleep 0.05  # The kernel's clock moves in ticks.
  (cd "$1" && eval "$2")
  before=$(stat -c '%u:%g %a' "$1/new/mary/")
  bash finish.sh 2> err && fail "$1: the script didn't report its skipped step"
  grep -q '^not done: set_owner mary ' err || fail "$1: $(< err)"
  is "$1/new/mary/" "$before"
}

past_time_checks='s/^is_unchanged() .*/is_unchanged() { true; }/'
stale added 'touch new/mary/new.txt'
stale source_given_away 'chown 77:77 old/mary'
stale given_away 'chown 77:77 new/mary' "$past_time_checks"
stale linked 'mv new/mary away && ln -s ../away new/mary' "$past_time_checks"

# A folder that has changed since the stop keeps its owner, and a person chooses.
begin_marys changed
sleep 3
touch changed/new/mary/new.txt
asked='mary/: choose its owner and group (0:0 at the destination, 1234:1234 in the source)'
[[ $(round changed) == "look at this yourself: $asked" ]] || fail "nobody was asked"
is changed/new/mary '0:0 700'
