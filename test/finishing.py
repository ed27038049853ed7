#!/usr/bin/env python3
"""Finishes real moves after later work, and checks that it's kept, and nothing is opened up.

Each case yields once the mover has stopped, and they all wait out $PAUSE seconds at once.
"""
import os
import sqlite3
import subprocess
import sys
import time
from contextlib import closing
from pathlib import Path

sys.dont_write_bytecode = True
from moves import contents, run, survey, write

PAUSE = int(os.environ.get("PAUSE", 3))
LONG_AGO = 1_600_000_000


class Move:
    def __init__(self, name):
        self.top = Path(name)
        self.old, self.new = self.top / "old", self.top / "new"
        self.answer()

    def shell(self, commands):
        subprocess.run(["bash", "-ec", commands], cwd=self.top, check=True)
        time.sleep(0.02)  # The kernel's clock moves in ticks.

    def record(self, path, text):
        write(self.old / path, text.encode())
        os.utime(self.old / path, (LONG_AGO, LONG_AGO))

    def copy(self, *paths):
        """The mover copies these, and one more file."""
        self.record("z.txt", "the last one\n")
        self.shell(f"mkdir new; cd old; cp -a {' '.join(paths)} ../new")
        self.shell("cp -a old/z.txt new")

    def answer(self, *lines):
        write(self.top / "answers", "\n".join(lines).encode())
        time.sleep(0.02)

    def survey(self, *options):
        return survey(*options, "--answers", self.top / "answers", self.old, self.new)

    def asked(self):
        return [line for line in self.survey("--questions").split("\n") if line[:1].isalpha()]

    def listed(self):
        return self.survey().partition("Look at these yourself.")[2]

    def rounds(self, count=2):
        for _ in range(count):
            run(self.survey("--script"), capture_output=True, check=True)


def add_row(path, word, crash=False):
    """A crash leaves the row in the log."""
    path.parent.mkdir(parents=True, exist_ok=True)
    program = f"""
import os, sqlite3, sys
cards = sqlite3.connect(sys.argv[1], isolation_level=None)
cards.executescript("pragma synchronous = off; pragma journal_mode = wal")
cards.execute("create table if not exists t(word)")
cards.execute("insert into t values ('{word}')")
{"os._exit(0)" if crash else "cards.close()"}
"""
    subprocess.run([sys.executable, "-c", program, path], check=True)


def rows(path):
    with closing(sqlite3.connect(path)) as cards:
        return [word for (word,) in cards.execute("select word from t")]


def databases(top):
    return {name: data for name, data in contents(top).items() if "cards" in name}


def case_database_beside_an_old_log(move):
    add_row(move.old / "cards.db", "river", crash=True)
    move.copy("cards.db*")
    yield
    add_row(move.old / "cards.db", "heron")
    before = databases(move.old), databases(move.new)
    listed, asked = move.listed(), move.asked()
    move.rounds()
    assert (databases(move.old), databases(move.new)) == before
    assert rows(move.old / "cards.db") == ["river", "heron"]
    assert listed.count("belongs together") == 3 and not asked


def case_log_beside_a_later_database(move):
    add_row(move.old / "cards.db", "river")
    move.copy("cards.db")
    yield
    add_row(move.new / "cards.db", "heron")
    add_row(move.old / "cards.db", "stone", crash=True)
    before = databases(move.old), databases(move.new)
    move.rounds()
    assert (databases(move.old), databases(move.new)) == before
    assert rows(move.new / "cards.db") == ["river", "heron"]

    assert rows(move.old / "cards.db") == ["river", "stone"]  # This also removes the log.
    move.rounds()
    assert not contents(move.old)
    assert rows(move.new / "cards.db") == ["river", "heron"]
    assert rows(move.new / "cards (from source).db") == ["river", "stone"]


def case_database_that_never_arrived(move):
    for name in ["words.txt", "cards.db", "cards.db-wal", "cards.db-shm"]:
        move.record(name, name)
    move.copy("words.txt")
    yield
    before = contents(move.old)
    move.rounds()
    assert contents(move.new) == before and not contents(move.old)


def case_database_that_arrived_with_its_log(move):
    for name in ["cards.db", "cards.db-wal"]:
        move.record(name, name)
    move.copy("cards.db*")
    yield
    move.rounds(1)
    assert not contents(move.old)


os.umask(0o022)
cases = [case(Move(name)) for name, case in list(globals().items()) if name.startswith("case_")]
for case in cases:
    next(case)
time.sleep(PAUSE)
for case in cases:
    next(case, None)
