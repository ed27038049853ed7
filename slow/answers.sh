#!/usr/bin/env bash
# Runs the tests of answers with a pause that sets later work apart from the move, as it really is.
# It takes seven minutes. Run it as: PROGRAM=$PWD/tmp/main slow/answers.sh
set -e
set -u

tests=$(realpath -- "$(dirname -- "$0")/../test")
scratch=$(mktemp -d)
trap 'rm -rf "$scratch"' EXIT
cd "$scratch"

export PAUSE=125
"$tests/answers.sh"
"$tests/any_answers.py"
mkdir old_names
cd old_names
"$tests/old_names.py"
echo passed
