#!/usr/bin/env bash
# Runs the tests of databases, doubt and privacy with a pause that sets later work apart from the
# move, as it really is. It takes three minutes, and needs root. Run it as:
# PROGRAM=$PWD/tmp/main slow/finishing.sh
set -e
set -u

tests=$(realpath -- "$(dirname -- "$0")/../test")
scratch=$(mktemp -d)
trap 'rm -rf "$scratch"' EXIT
cd "$scratch"

export PAUSE=125 SKIP_FILE=/dev/stderr
jobs=()
for test in "$tests"/finish_*.py "$tests/databases.py"; do
  (cd "$(mktemp -d -p .)"; "$test") &
  jobs+=($!)
done

code=0
for job in "${jobs[@]}"; do wait "$job" || code=1; done
((code == 0)) || exit 1
echo passed
