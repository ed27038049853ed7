# What the shell tests share. They run in an empty folder, with the built program in $PROGRAM.
set -e
set -u
umask 022

fail() { echo "${PWD##*/}: $*"; exit 1; }
holds() { [[ $(cat -- "$1") == "$2" ]] || fail "expected '$2' in $1"; }
says() { grep -qF -- "$2" "$1" || fail "expected '$2' in: $(< "$1")"; }
matches() { grep -qE -- "$2" "$1" || fail "expected '$2' in: $(< "$1")"; }
lists() { [[ $(ls -A -- "$1" | paste -sd ,) == "$2" ]] || fail "expected $2 in $1: $(ls -A "$1")"; }
has_mode() { [[ $(stat -c %a -- "$1") == "$2" ]] || fail "expected $2: $(ls -ld -- "$1")"; }

has_owner_and_mode() {
  [[ $(stat -c '%u:%g %a' -- "$1") == "$2" ]] || fail "expected $2: $(ls -lnd -- "$1")"
}

# The kernel's clock moves in ticks.
tick() { sleep 0.05; }

# Waits until a change counts as later work. The scripts in slow/ set a longer pause.
: "${PAUSE=3}"
pause() { sleep "$PAUSE"; }

has_birth_times() { touch probe && [[ $(stat -c %W probe) != 0 ]]; }
skip_test() { echo "$*" > "$SKIP_FILE"; exit 0; }

# Writes finish.sh for old/ and new/, following the file `answers` if there is one.
write_script() {
  if [[ -e answers ]]; then set -- --answers answers "$@"; fi
  "$PROGRAM" --script "$@" old new > finish.sh
  tick
}

# Checking the times would stop most steps, and so hide whether the other checks work.
drop_time_checks() {
  matches finish.sh '^is_unchanged\(\) '
  sed -i 's/^is_unchanged() .*/is_unchanged() { true; }/' finish.sh
}

# Saves what it prints in `out`. A real sync would wait for the whole machine's disks, many times.
run_script() { (sync() { :; }; export -f sync; bash finish.sh > out); }

round() { write_script "$@"; run_script || fail "a step was skipped"; }

# skips [START_OF_STEP]. Runs the script, and saves its complaints in `err`.
skips() { ! run_script 2> err || fail "no step was skipped"; says err "not done: ${1-}"; }

# Runs each function whose name begins with case_ in a folder of its own, all at once.
run_cases() {
  local name job jobs=() code=0
  for name in $(compgen -A function case_); do
    mkdir "$name"
    (cd "$name"; "$name") &
    jobs+=($!)
  done

  for job in "${jobs[@]}"; do wait "$job" || code=1; done
  exit $code
}
