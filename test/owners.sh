#!/usr/bin/env bash
# Finishes moves as root, and checks that people can still reach their folders.
set -e
set -u
umask 022

fail() { echo "$*"; exit 1; }
is() { [[ $(stat -c '%u:%g %a' -- "$1") == "$2" ]] || fail "expected $2: $(ls -lnd -- "$1")"; }
round() { "$PROGRAM" --script "$1/old" "$1/new" > finish.sh && bash finish.sh; }

touch probe
if [[ $(stat -c %W probe) == 0 ]] || ! chown 1234:1234 probe; then
  echo "this needs birth times, and the right to give files away" > "$SKIP_FILE"
  exit 0
fi

# make_lessons CASE MODE. The mover has copied a.txt, and hasn't reached Mary's folders.
make_lessons() {
  mkdir -p "$1"/{old/mary/sub,new}
  for file in a mary/1 mary/2 mary/sub/3; do echo "All about $file" > "$1/old/$file.txt"; done
  chown -R 1234:1234 "$1/old/mary"
  chmod "$2" "$1"/old/mary{,/sub}
  cp -a "$1"/{old,new}/a.txt
}

# Each folder that the checklist makes gets its source's owner and group.
make_lessons waiting 750
for _ in 1 2; do round waiting; done
[[ -z $(ls -A waiting/old) ]] || fail "the move wasn't finished"
is waiting/new/mary '1234:1234 750'
is waiting/new/mary/sub '1234:1234 750'
