#!/usr/bin/env python3
"""Finishes real moves of private files and folders, and checks that none is opened up."""
import sys

sys.dont_write_bytecode = True
from moves import run
from staged import copy_class, copy_diary, run_cases, share_with_one_reader


def case_shared_with_another_group(move):
    copy_diary(move, 600)
    yield
    move.shell("chgrp 2000 old/diary.txt; chmod 640 old/diary.txt")
    asked, seen = move.asked(), [move.listed(), move.survey("--questions")]
    move.rounds()
    assert move.rights("diary.txt") == "1000:100 600" and asked == ["mode ? diary.txt"]
    assert all(word in text for text in seen for word in ["600", "640", "100", "2000"])


def case_shared_by_an_acl(move):
    copy_diary(move, 600)
    yield
    share_with_one_reader(move.old / "diary.txt")
    asked = move.asked()
    move.rounds()
    assert move.rights("diary.txt") == "1000:100 600" and asked == ["mode ? diary.txt"]


def case_shared_with_its_own_group(move):
    copy_diary(move, 644)
    yield
    move.shell("chmod 755 old/diary.txt")
    assert not move.asked() and not move.listed()
    move.rounds()
    assert move.rights("diary.txt") == "1000:100 755"


def case_made_private_under_another_group(move):
    copy_diary(move, 644)
    yield
    move.shell("chgrp 2000 old/diary.txt; chmod 640 old/diary.txt")
    assert not move.asked() and not move.listed()
    move.rounds()
    assert move.rights("diary.txt") == "1000:100 640"


def case_private_folder_made_anew_in_the_source(move):
    copy_class(move)
    yield
    move.shell("mv old/{class,'class 2026'}; mkdir old/class; echo hi > old/class/new.txt")
    asked = move.asked()
    move.rounds_after_the_move()
    assert move.rights("class") == "0:0 700" and "mode ? class/" in asked


def case_private_folder_replaced_in_the_source(move):
    copy_class(move)
    yield
    move.shell("rm -r old/class; mv old/{handouts,class}")
    move.rounds_after_the_move()
    assert move.rights("class") == "0:0 700"
    move.answer("mode 755 class")
    move.rounds()
    assert move.rights("class") == "0:0 755"


def fill_marys(move):
    """The mover, run as root, has copied one of two files."""
    move.record("mary/1.txt", "one")
    move.record("mary/2.txt", "two")
    move.shell("chown -R 1234:50 old/mary; mkdir -pm 700 new/mary; cp -a {old,new}/mary/1.txt")


def case_folder_that_nobody_has_touched(move):
    fill_marys(move)
    yield
    assert not move.asked() and not move.listed()
    move.rounds(1)
    assert move.rights("mary") == "1234:50 755"


def case_folder_whose_source_was_added_to(move):
    fill_marys(move)
    yield
    move.shell("touch old/mary/3.txt")
    assert move.asked() == ["mode ? mary/"]
    move.rounds(1)
    assert move.rights("mary") == "1234:50 700"


def case_folder_whose_source_is_someone_elses_now(move):
    fill_marys(move)
    yield
    move.shell("mv old/{mary,'mary 2026'}; mkdir -m 700 old/mary; chown 77:77 old/mary")
    assert "owner ? mary/" in move.asked()
    move.rounds(1)
    assert move.rights("mary") == "0:0 700"


def case_folder_whose_group_is_refused(move):
    fill_marys(move)
    yield
    run("chown() { false; }\n" + move.survey("--script"), capture_output=True)
    assert move.rights("mary") == "0:0 700"


def case_folder_whose_source_is_replaced_after_the_survey(move):
    fill_marys(move)
    yield
    script = move.survey("--script")
    move.shell("mv old/{mary,'mary 2026'}; mkdir old/mary; chown 1234:50 old/mary")
    run(script, capture_output=True)
    assert move.rights("mary").endswith(" 700")


def case_new_name_of_a_folder_with_another_group(move):
    move.record("songs/a.wav", "la la")
    move.shell("chown -R 1000:100 old/songs; chmod 700 old/songs")
    move.copy("songs")
    yield
    move.shell("mv old/{songs,chants}; chgrp 2000 new/songs; chmod 770 new/songs")
    move.answer("renamed yes chants/")
    listed, asked = move.listed(), move.asked()
    move.rounds()
    assert move.rights("chants") == "1000:100 700" and not (move.new / "songs").exists()
    assert "chants/: choose its mode" in listed and asked == ["mode ? chants/"]


run_cases(globals())
