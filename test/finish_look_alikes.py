#!/usr/bin/env python3
"""Finishes real moves of renamed files that have one size and date, and are told apart."""
import os
import sys
import time

sys.dont_write_bytecode = True
from moves import contents
from staged import run_cases


def case_renamed_file_with_a_look_alike(move):
    move.record("a.txt", "river")
    move.record("b.txt", "stone")
    move.copy("a.txt")
    yield
    move.shell("mv new/{a,one}.txt")
    move.rounds()
    assert list(contents(move.new)) == ["b.txt", "one.txt", "z.txt"] and not contents(move.old)


def rename_units(move, count):
    for unit in range(count):
        move.record(f"units/{unit}/words.txt", f"{unit:05}")
    move.copy("units")
    yield
    move.shell("mv new/{units,course}")
    started = time.monotonic()
    script = move.survey("--script")
    assert "step copy " not in script and move.asked() == ["renamed ? units/"]
    assert time.monotonic() - started < 60
    removals = {f"step remove 'units/{n}/words.txt' 'course/{n}/words.txt'" for n in range(count)}
    assert removals <= set(script.split("\n"))


def case_renamed_folder_of_look_alikes(move):
    yield from rename_units(move, 3)
    move.rounds()
    assert sorted(os.listdir(move.new)) == ["course", "z.txt"] and not os.listdir(move.old)


def case_renamed_folder_of_many_look_alikes(move):
    yield from rename_units(move, 20_000)


run_cases(globals())
