#!/usr/bin/env python3
"""Finishes real moves of SQLite databases, and checks that no later row is lost."""
import sqlite3
import subprocess
import sys
from contextlib import closing

sys.dont_write_bytecode = True
from moves import contents
from staged import run_cases


def add_row(path, word, crash=False):
    """A crash leaves the row in the log."""
    path.parent.mkdir(parents=True, exist_ok=True)
    program = f"""
import os, sqlite3, sys
cards = sqlite3.connect(sys.argv[1], isolation_level=None)
cards.executescript("pragma synchronous = off; pragma journal_mode = wal")
cards.execute("create table if not exists t(word)")
cards.execute("insert into t values ('{word}')")
{"os._exit(0)" if crash else "cards.close()"}
"""
    subprocess.run([sys.executable, "-c", program, path], check=True)


def rows(path):
    with closing(sqlite3.connect(path)) as cards:
        return [word for (word,) in cards.execute("select word from t")]


def databases(top):
    return {name: data for name, data in contents(top).items() if "cards" in name}


def case_database_beside_an_old_log(move):
    add_row(move.old / "cards.db", "river", crash=True)
    move.copy("cards.db*")
    yield
    add_row(move.old / "cards.db", "heron")
    before = databases(move.old), databases(move.new)
    listed, asked = move.listed(), move.asked()
    move.rounds()
    assert (databases(move.old), databases(move.new)) == before
    assert rows(move.old / "cards.db") == ["river", "heron"]
    assert listed.count("belongs together") == 3 and not asked


def case_log_beside_a_later_database(move):
    add_row(move.old / "cards.db", "river")
    move.copy("cards.db")
    yield
    add_row(move.new / "cards.db", "heron")
    add_row(move.old / "cards.db", "stone", crash=True)
    before = databases(move.old), databases(move.new)
    move.rounds()
    assert (databases(move.old), databases(move.new)) == before
    assert rows(move.new / "cards.db") == ["river", "heron"]

    assert rows(move.old / "cards.db") == ["river", "stone"]  # This also removes the log.
    move.rounds()
    assert not contents(move.old)
    assert rows(move.new / "cards.db") == ["river", "heron"]
    assert rows(move.new / "cards (from source).db") == ["river", "stone"]


def case_database_that_never_arrived(move):
    for name in ["words.txt", "cards.db", "cards.db-wal", "cards.db-shm"]:
        move.record(name, name)
    move.copy("words.txt")
    yield
    before = contents(move.old)
    move.rounds()
    assert contents(move.new) == before and not contents(move.old)


def case_database_that_arrived_with_its_log(move):
    for name in ["cards.db", "cards.db-wal"]:
        move.record(name, name)
    move.copy("cards.db*")
    yield
    move.rounds(1)
    assert not contents(move.old)


run_cases(globals())
