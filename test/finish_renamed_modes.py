#!/usr/bin/env python3
"""Finishes real moves after a rename at the destination, and checks that no mode is lost."""
import sys

sys.dont_write_bytecode = True
from moves import contents
from staged import copy_class, copy_diary, run_cases


def case_unfinished_folder_renamed_at_the_destination(move):
    move.record("sacred/1.txt", "one")
    move.record("sacred/2.txt", "and two")
    move.shell("chmod 700 old/sacred; mkdir -p new/sacred; cp -a old/sacred/* new/sacred")
    yield
    move.shell("mv new/{sacred,ceremony}")
    assert move.asked() == ["mode ? ceremony/", "renamed ? sacred/"]
    assert "ceremony/: choose its mode (755 at the destination, 700 in the source)" in move.listed()
    assert "set_mode '" not in move.survey("--script")
    move.answer("mode 700 ceremony/")
    move.rounds()
    assert move.rights("ceremony") == "0:0 700" and not contents(move.old)


def case_private_file_renamed_at_the_destination(move):
    copy_diary(move, 644)
    yield
    move.shell("chmod 600 old/diary.txt; mv new/{diary,journal}.txt")
    assert move.asked() == ["renamed ? diary.txt"]
    move.answer("renamed yes diary.txt")
    assert move.asked() == ["mode ? journal.txt"]
    assert "journal.txt: choose its mode (644 at the destination, 600 in" in move.listed()
    move.rounds()
    assert move.rights("journal.txt") == "1000:100 644"


def case_renamed_with_the_same_modes(move):
    copy_class(move)
    yield
    move.shell("mv new/{class,school}")
    assert move.asked() == ["renamed ? class/"] and not move.listed()


run_cases(globals())
