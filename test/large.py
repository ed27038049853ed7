#!/usr/bin/env python3
"""Surveys many files, a deep tree and a file of over 4 GiB."""
import os
import sys
from pathlib import Path

sys.dont_write_bytecode = True
from moves import pause, survey

FOLDERS, FILES, DEPTH, HUGE = 100, 200, 800, (4 << 30) + 10

for top in map(Path, ["old", "new"]):
    for folder in range(FOLDERS):
        (top / str(folder)).mkdir(parents=True)
        for file in range(FILES):
            (top / f"{folder}/{file}").write_text(f"{folder} {file}")

    deep = top.joinpath(*["d"] * DEPTH)
    deep.mkdir(parents=True)
    (deep / "bottom").write_text("here")

    # These are holes, apart from their last bytes, which differ.
    with open(top / "film", "wb") as film:
        film.seek(HUGE)
        film.write(top.name.encode())

# Someone has touched the copy since, so it keeps its name.
pause()
os.chmod("new/film", 0o600)

script = survey("--script", "old", "new")
assert script.count("\nstep remove '") == FOLDERS * FILES + 1
assert script.count("\nstep remove_folder '") == FOLDERS + DEPTH
assert "\nstep keep_both 'film' " in script
