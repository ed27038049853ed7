#!/usr/bin/env bash
# Saves the reports of a real move, and tries the places where one can't be saved.
source "$(dirname -- "$0")/helpers.sh"

trees() { find old new -printf '%p %s %C@\n' | sort; }

refuses() {
  local before code=0
  before=$(trees)
  "$PROGRAM" --script --report "$1" old new > out 2> err || code=$?
  [[ $code == 3 && ! -s out ]] || fail "$1: got exit code $code, and: $(< out)"
  says err "$1"
  [[ $(trees) == "$before" ]] || fail "$1: a tree was altered"
}

mkdir -p old/songs new papers
for file in a.txt b.txt songs/c.wav; do echo "$file" > "old/$file"; done
cp -a old/a.txt new
printf b > new/b.txt

mkfifo pipe
ln -s loop loop
for file in nowhere/report.txt papers absent/ pipe loop /dev/full; do refuses "$file"; done
[[ ! -e nowhere && ! -e absent ]] || fail "a folder was made"

# Each of these would alter a tree.
ln -s old/songs alias
ln -s ../new/a.txt papers/link
ln -s ../new/missing.txt papers/dangling
ln -s dangling papers/chain
ln old/a.txt papers/hard
for file in old/kept.txt "$PWD/new/a.txt" alias/kept.txt papers/{link,dangling,chain,hard}; do
  refuses "$file"
done

# A link is followed, even to a file that's missing.
ln -s papers/linked.txt link
for _ in 1 2; do "$PROGRAM" --report link old new > printed; done
{ cat printed; echo; cat printed; } | cmp - papers/linked.txt

# The same file serves for both rounds, by a relative path and then by an absolute one.
round_with_report() {
  "$PROGRAM" old new > "$1"
  "$PROGRAM" --script old new > plain.sh
  round --report "$2"
  cmp plain.sh finish.sh
}

round_with_report first kept.txt
round_with_report second "$PWD/kept.txt"
{ cat first; echo; cat second; } | cmp - kept.txt
lists old ''
