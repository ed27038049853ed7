#!/usr/bin/env bash
# Answers the survey of real moves, and finishes them. Each case is a function with a folder of its
# own. It calls `stop` once the mover has stopped, and they all wait out $PAUSE seconds at once.
set -e
set -u
umask 022

fail() { echo "${PWD##*/}: $*"; exit 1; }
holds() { [[ $(cat -- "$1") == "$2" ]] || fail "expected '$2' in $1"; }
has_mode() { [[ $(stat -c %a -- "$1") == "$2" ]] || fail "expected $2: $(ls -ld -- "$1")"; }
lists() { [[ $(ls -A -- "$1" | paste -sd ,) == "$2" ]] || fail "expected $2 in $1: $(ls -A "$1")"; }
says() { grep -qF -- "$2" "$1" || fail "expected '$2' in: $(< "$1")"; }
asks() { [[ $("$PROGRAM" --questions "${@:2}" old new | grep '^[a-z]') == "$1" ]] || fail "$1?"; }

# The kernel's clock moves in ticks.
tick() { sleep 0.05; }
answer() { printf '%s\n' "$@" > answers; tick; }
write_script() { "$PROGRAM" --script --answers answers old new > finish.sh; tick; }

# A real sync would wait for the whole machine's disks, many times.
run_script() { (sync() { :; }; set +eu; source finish.sh) > out; }
round() { write_script; run_script || fail "a step was skipped"; }
skips() { ! run_script 2> err || fail "no step was skipped"; says err "not done: $1"; }
nobody_is_asked() { ! grep 'look at this' out || fail "something was left to a person"; }

finish() {
  round
  nobody_is_asked
  asks '' --answers answers
  round
  nobody_is_asked
  lists old ''
}

# Makes these files in the source. Each holds its own name, and has a date of its own.
day=0
record() {
  for file; do
    mkdir -p "$(dirname "old/$file")"
    echo "$file" > "old/$file"
    touch -d "2020-01-01 +$((++day)) days" "old/$file"
  done
}

# The mover copies these, and is then cut off in one more file.
move() {
  mkdir -p new
  for path; do cp -a "old/$path" new; done
  record z.txt
  printf z > new/z.txt
}

stop() { sleep "${PAUSE-3}"; }

# The mover is cut off in sacred/.
fill_sacred() {
  record sacred/{1,2}
  mkdir -p new
  mkdir -m 700 new/sacred
  cp -a {old,new}/sacred/1
  stop
}

case_chosen_mode() {
  fill_sacred
  echo secret > new/sacred/new.txt
  asks 'mode ? sacred/'
  answer 'mode 750 sacred'
  for _ in 1 2; do
    round
    nobody_is_asked
    has_mode new/sacred 750
    asks '' --answers answers
  done
}

case_mode_that_a_guess_would_change() {
  fill_sacred
  answer 'mode 700 sacred' 'mode 700 absent'
  finish
  has_mode new/sacred 700
  says out 'this answer does nothing: line 2 (mode)  absent: that path is at neither end'
}

case_mode_changed_after_the_survey() {
  fill_sacred
  answer 'mode 755 sacred' "owner $(id -u):$(id -g) ."
  write_script
  touch old/sacred/new.txt
  skips 'choose_mode sacred'
  round
  says out 'look at this yourself: sacred/: check its answer'
  has_mode new/sacred 700
}

case_chosen_owner() {
  touch probe
  chown 1234:50 probe || return 0  # This takes root.
  record later/1
  fill_sacred
  echo secret > new/sacred/new.txt
  answer 'owner 1234:50 sacred' 'owner 77:77 later' 'mode 2770 sacred'
  finish
  [[ $(stat -c '%u:%g %a' new/{later,sacred}) == $'77:77 755\n1234:50 2770' ]] || fail "$(ls -ln new)"
}

jobs=()
for name in $(compgen -A function case_); do
  mkdir "$name"
  (cd "$name"; "$name") &
  jobs+=($!)
done

code=0
for job in "${jobs[@]}"; do wait "$job" || code=1; done
exit $code
