#!/usr/bin/env python3
"""Finishes real moves whose short or earlier copies are in doubt, and checks that those stay."""
import sys

sys.dont_write_bytecode = True
from moves import contents, run
from staged import run_cases


def case_whole_file_in_a_renamed_folder(move):
    move.record("beginners/words.txt", "river\n")
    move.record("current/words.txt", "river\nstone\n")
    move.copy("beginners", "current")
    yield
    move.shell("mv new/{current,last-term}; mv new/{beginners,current}; rm -r old/beginners")
    move.rounds()
    assert (move.new / "current/words (short copy).txt").read_text() == "river\n"
    assert (move.new / "current/words.txt").read_text() == "river\nstone\n"


def cut_off_in_songs(move):
    move.record("songs/big.wav", "river and stone")
    move.shell("mkdir -p new/songs; printf river > new/songs/big.wav")


def case_half_written_in_a_folder_that_was_added_to(move):
    cut_off_in_songs(move)
    yield
    move.shell("touch new/songs/new.txt")
    move.rounds()
    assert contents(move.new) == {"songs/big.wav": b"river and stone", "songs/new.txt": b""}


def case_half_written_below_two_folders_that_were_added_to(move):
    cut_off_in_songs(move)
    yield
    move.shell("touch new/songs/new.txt new/new.txt")
    move.rounds()
    assert (move.new / "songs/big (short copy).wav").read_text() == "river"
    assert (move.new / "songs/big.wav").read_text() == "river and stone"


def case_half_written_and_in_doubt_after_the_survey(move):
    cut_off_in_songs(move)
    yield
    script = move.survey("--script")
    move.shell("mv old/{songs,chants}; mv old/{chants,songs}")
    assert b"not done: finish" in run(script, capture_output=True).stderr


def case_source_replaced_after_the_survey(move):
    cut_off_in_songs(move)
    yield
    script = move.survey("--script")
    move.shell("printf 'river and heron' > old/songs/big.wav")
    assert b"not done: finish" in run(script, capture_output=True).stderr


def case_source_replaced_by_a_file_with_an_old_date(move):
    move.record("words.txt", "river\n")
    move.copy("words.txt")
    yield
    move.shell("printf 'river\nstone\n' > words; touch -d 2023-01-01 words; mv words old/words.txt")
    move.rounds()
    assert {b"river\n", b"river\nstone\n"} <= set(contents(move.new).values())


def case_chosen_version_in_a_renamed_folder(move):
    move.record("draft/words.txt", "heron\n")
    move.record("final/words.txt", "river\nstone\n")
    move.copy("draft", "final")
    yield
    move.shell("rm -r new/final; mv new/{draft,final}")
    move.rounds()
    assert (move.new / "final/words.txt").read_text() == "heron\n"
    assert (move.new / "final/words (from source).txt").read_text() == "river\nstone\n"


def case_earlier_copy_below_folders_that_were_added_to(move):
    move.record("final/words.txt", "river\n")
    move.copy("final")
    yield
    move.shell("echo heron > old/final/words.txt; touch new/final/new.txt new/new.txt")
    move.rounds()
    assert (move.new / "final/words (earlier copy).txt").read_text() == "river\n"


run_cases(globals())
