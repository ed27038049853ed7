#!/usr/bin/env bash
# Runs the example in README.md, and expects it to print what's shown there.
source "$(dirname -- "$0")/helpers.sh"
export LC_ALL=C

has_birth_times || skip_test "this file system records no birth times"

readme=$(dirname -- "$0")/../README.md
blocks() { sed -n "/^\`\`\`$1\$/,/^\`\`\`\$/p" "$readme" | grep -v '^```'; }
without_paths_and_times() { sed -E 's/^(Source:|Destination:) .*/\1/; s/, at [-0-9T:.]+Z//'; }

mkdir bin example
ln -s "$PROGRAM" bin/move-survey
blocks sh > example.sh
blocks text | without_paths_and_times > expected
says expected CHECKLIST

(PATH=$PWD/bin:$PATH; cd example; bash -e ../example.sh) > printed
without_paths_and_times < printed | diff expected -
lists example/old ''
