#!/usr/bin/env bash
# Runs the tests of databases, doubt and privacy with a pause that sets later work apart from the
# move, as it really is. It takes five minutes, and needs root. Run it as:
# PROGRAM=$PWD/tmp/main slow/finishing.sh
set -e
set -u

tests=$(realpath -- "$(dirname -- "$0")/../test")
scratch=$(mktemp -d)
trap 'rm -rf "$scratch"' EXIT
cd "$scratch"

export PAUSE=125 SKIP_FILE=/dev/stderr
"$tests/finishing.py"
"$tests/databases.py"
echo passed
