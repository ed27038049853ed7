#!/usr/bin/env python3
"""Finishes real moves after later work, and checks that it's kept, and nothing is opened up.

Each case yields once the mover has stopped, and they all wait out $PAUSE seconds at once.
"""
import os
import sqlite3
import subprocess
import sys
import time
import traceback
from contextlib import closing
from pathlib import Path

sys.dont_write_bytecode = True
from moves import contents, run, survey, write

PAUSE = int(os.environ.get("PAUSE", 3))
LONG_AGO = 1_600_000_000


class Move:
    def __init__(self, name):
        self.top = Path(name)
        self.old, self.new = self.top / "old", self.top / "new"
        self.answer()

    def shell(self, commands):
        time.sleep(0.02)  # The kernel's clock moves in ticks.
        subprocess.run(["bash", "-ec", commands], cwd=self.top, check=True)

    def record(self, path, text):
        write(self.old / path, text.encode())
        os.utime(self.old / path, (LONG_AGO, LONG_AGO))

    def copy(self, *paths):
        """The mover copies these, and one more file."""
        self.record("z.txt", "the last one\n")
        self.shell(f"mkdir new; cd old; cp -a {' '.join(paths)} ../new")
        self.shell("cp -a old/z.txt new")

    def answer(self, *lines):
        time.sleep(0.02)
        write(self.top / "answers", "\n".join(lines).encode())
        time.sleep(0.02)

    def survey(self, *options):
        return survey(*options, "--answers", self.top / "answers", self.old, self.new)

    def asked(self):
        return [line for line in self.survey("--questions").split("\n") if line[:1].isalpha()]

    def listed(self):
        return self.survey().partition("Look at these yourself.")[2]

    def rounds(self, count=2):
        for _ in range(count):
            run(self.survey("--script"), capture_output=True, check=True)


def add_row(path, word, crash=False):
    """A crash leaves the row in the log."""
    path.parent.mkdir(parents=True, exist_ok=True)
    program = f"""
import os, sqlite3, sys
cards = sqlite3.connect(sys.argv[1], isolation_level=None)
cards.executescript("pragma synchronous = off; pragma journal_mode = wal")
cards.execute("create table if not exists t(word)")
cards.execute("insert into t values ('{word}')")
{"os._exit(0)" if crash else "cards.close()"}
"""
    subprocess.run([sys.executable, "-c", program, path], check=True)


def rows(path):
    with closing(sqlite3.connect(path)) as cards:
        return [word for (word,) in cards.execute("select word from t")]


def databases(top):
    return {name: data for name, data in contents(top).items() if "cards" in name}


def case_database_beside_an_old_log(move):
    add_row(move.old / "cards.db", "river", crash=True)
    move.copy("cards.db*")
    yield
    add_row(move.old / "cards.db", "heron")
    before = databases(move.old), databases(move.new)
    listed, asked = move.listed(), move.asked()
    move.rounds()
    assert (databases(move.old), databases(move.new)) == before
    assert rows(move.old / "cards.db") == ["river", "heron"]
    assert listed.count("belongs together") == 3 and not asked


def case_log_beside_a_later_database(move):
    add_row(move.old / "cards.db", "river")
    move.copy("cards.db")
    yield
    add_row(move.new / "cards.db", "heron")
    add_row(move.old / "cards.db", "stone", crash=True)
    before = databases(move.old), databases(move.new)
    move.rounds()
    assert (databases(move.old), databases(move.new)) == before
    assert rows(move.new / "cards.db") == ["river", "heron"]

    assert rows(move.old / "cards.db") == ["river", "stone"]  # This also removes the log.
    move.rounds()
    assert not contents(move.old)
    assert rows(move.new / "cards.db") == ["river", "heron"]
    assert rows(move.new / "cards (from source).db") == ["river", "stone"]


def case_database_that_never_arrived(move):
    for name in ["words.txt", "cards.db", "cards.db-wal", "cards.db-shm"]:
        move.record(name, name)
    move.copy("words.txt")
    yield
    before = contents(move.old)
    move.rounds()
    assert contents(move.new) == before and not contents(move.old)


def case_database_that_arrived_with_its_log(move):
    for name in ["cards.db", "cards.db-wal"]:
        move.record(name, name)
    move.copy("cards.db*")
    yield
    move.rounds(1)
    assert not contents(move.old)


def case_whole_file_in_a_renamed_folder(move):
    move.record("beginners/words.txt", "river\n")
    move.record("current/words.txt", "river\nstone\n")
    move.copy("beginners", "current")
    yield
    move.shell("mv new/{current,last-term}; mv new/{beginners,current}; rm -r old/beginners")
    move.rounds()
    assert (move.new / "current/words (short copy).txt").read_text() == "river\n"
    assert (move.new / "current/words.txt").read_text() == "river\nstone\n"


def cut_off_in_songs(move):
    move.record("songs/big.wav", "river and stone")
    move.shell("mkdir -p new/songs; printf river > new/songs/big.wav")


def case_half_written_in_a_folder_that_was_added_to(move):
    cut_off_in_songs(move)
    yield
    move.shell("touch new/songs/new.txt")
    move.rounds()
    assert contents(move.new) == {"songs/big.wav": b"river and stone", "songs/new.txt": b""}


def case_half_written_below_two_folders_that_were_added_to(move):
    cut_off_in_songs(move)
    yield
    move.shell("touch new/songs/new.txt new/new.txt")
    move.rounds()
    assert (move.new / "songs/big (short copy).wav").read_text() == "river"
    assert (move.new / "songs/big.wav").read_text() == "river and stone"


def case_half_written_and_in_doubt_after_the_survey(move):
    cut_off_in_songs(move)
    yield
    script = move.survey("--script")
    move.shell("mv old/{songs,chants}; mv old/{chants,songs}")
    assert b"not done: finish" in run(script, capture_output=True).stderr


def case_source_replaced_after_the_survey(move):
    cut_off_in_songs(move)
    yield
    script = move.survey("--script")
    move.shell("printf 'river and heron' > old/songs/big.wav")
    assert b"not done: finish" in run(script, capture_output=True).stderr


def case_source_replaced_by_a_file_with_an_old_date(move):
    move.record("words.txt", "river\n")
    move.copy("words.txt")
    yield
    move.shell("printf 'river\nstone\n' > words; touch -d 2023-01-01 words; mv words old/words.txt")
    move.rounds()
    assert {b"river\n", b"river\nstone\n"} <= set(contents(move.new).values())


def case_chosen_version_in_a_renamed_folder(move):
    move.record("draft/words.txt", "heron\n")
    move.record("final/words.txt", "river\nstone\n")
    move.copy("draft", "final")
    yield
    move.shell("rm -r new/final; mv new/{draft,final}")
    move.rounds()
    assert (move.new / "final/words.txt").read_text() == "heron\n"
    assert (move.new / "final/words (from source).txt").read_text() == "river\nstone\n"


def case_earlier_copy_below_folders_that_were_added_to(move):
    move.record("final/words.txt", "river\n")
    move.copy("final")
    yield
    move.shell("echo heron > old/final/words.txt; touch new/final/new.txt new/new.txt")
    move.rounds()
    assert (move.new / "final/words (earlier copy).txt").read_text() == "river\n"


os.umask(0o022)
cases = [case(Move(name)) for name, case in list(globals().items()) if name.startswith("case_")]
for case in cases:
    next(case)
time.sleep(PAUSE)
failed = []
for case in cases:
    try:
        next(case, None)
    except Exception:
        traceback.print_exc()
        failed.append(case.__name__)
assert not failed, failed
