#!/usr/bin/env bash
# Tests the output and exit codes of the built program.
source "$(dirname -- "$0")/helpers.sh"

# Runs a command, saves what it prints in the files out and err, and checks its exit code.
expect_exit() {
  local code=0
  "${@:2}" > out 2> err || code=$?
  [[ $code == "$1" ]] || fail "${*:2}: expected exit code $1, but got $code: $(< err)"
}

mkdir -p old/songs new
ln -s old alias
expect_exit 0 "$PROGRAM" old new

expect_exit 2 "$PROGRAM" old missing
says err 'no such file or folder'

expect_exit 2 "$PROGRAM" old alias/songs
says err 'one is in the other'

expect_exit 0 "$PROGRAM" --help
says out usage
