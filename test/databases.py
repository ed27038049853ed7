#!/usr/bin/env python3
"""Finishes random moves of databases and their logs, with random answers and out-of-date scripts.

No database may end up beside a log that it wasn't beside already. Unless an answer says that
something was deleted, none may be parted from its logs either.
"""
import os
import shutil
import sys
from pathlib import Path

sys.dont_write_bytecode = True
from moves import contents, draw_cases, play, run, survey, tick, write

LOGS = ["-wal", "-shm", "-journal"]
DATABASES = [folder + name for folder in ["", "a/", "a/b/"] for name in ["cards.db", "deck"]]
LABELS = ["from source", "earlier copy", "short copy", "2"]
CHOICES = {"version": ["source", "destination"], "deleted": ["yes", "no"], "renamed": ["yes"]}


def save(rng, path):
    write(path, rng.randbytes(rng.randrange(20, 200)))


def interrupt_move(rng, old, new):
    names = ["a/words.txt"]
    for name in rng.sample(DATABASES, 4):
        names += [name] + [name + log for log in rng.sample(LOGS, rng.choice([0, 0, 1, 2]))]
    for name in names:
        save(rng, old / name)
        os.utime(old / name, (0, 0))

    new.mkdir()
    removes = rng.random() < 0.2
    for name in names[: rng.choice([len(names), rng.randrange(len(names))])]:
        (new / name).parent.mkdir(parents=True, exist_ok=True)
        shutil.copy2(old / name, new / name)
        if removes:
            (old / name).unlink()


def work_on(rng, top):
    found = [name for name in contents(top) if not name.endswith((*LOGS, ".txt"))]
    path = top / rng.choice(found or DATABASES)
    logs = [Path(f"{path}{log}") for log in LOGS]
    action = rng.choice(["close", "close", "crash", "delete", "rename", "rename folder"])
    if action == "close":
        save(rng, path)
        for log in logs:
            log.unlink(missing_ok=True)
    elif action == "crash":
        save(rng, rng.choice(logs))
    elif action == "delete":
        for file in [path, *logs[: rng.choice([0, 3])]]:
            file.unlink(missing_ok=True)
    elif action == "rename":
        new_path = f"{path.parent}/{rng.randrange(1000)}.db"
        for log in ["", *LOGS[: rng.choice([0, 3])]]:
            if os.path.exists(f"{path}{log}"):
                os.rename(f"{path}{log}", f"{new_path}{log}")
    elif (top / "a").exists():
        (top / "a").rename(top / f"renamed {rng.random()}")


def leave_strays(rng, new):
    """Leaves files beside the names that a round might give."""
    for name in rng.sample(DATABASES, 3):
        stem, extension = os.path.splitext(name)
        save(rng, new / f"Set aside/{name}{rng.choice(['', *LOGS])}")
        if (new / name).exists():
            save(rng, new / f"{stem} ({rng.choice(LABELS)}){extension}{rng.choice(LOGS)}")


def draw_answers(rng, old, new):
    lines = []
    for line in survey("--questions", old, new).split("\n"):
        kind = line.partition(" ? ")[0]
        if kind in CHOICES and rng.random() < 0.8:
            lines.append(line.replace("?", rng.choice(CHOICES[kind]), 1))
    for name in rng.sample(["a", *DATABASES], rng.choice([0, 0, 2])):
        kind = rng.choice(list(CHOICES))
        if not any(line.startswith(kind) and line.rstrip("/").endswith(name) for line in lines):
            lines.append(f"{kind} {rng.choice(CHOICES[kind])} {name}")
    return "\n".join(lines)


def pairings(*tops):
    """Returns the bytes of each database, with the kind and the bytes of each log beside it."""
    return {
        (data, log, files[name + log])
        for files in map(contents, tops)
        for name, data in files.items()
        for log in LOGS
        if name + log in files
    }


def check(rng, old, new, _):
    for _ in range(rng.randrange(6)):
        work_on(rng, rng.choice([old, new]))
    if rng.random() < 0.3:
        leave_strays(rng, new)

    answers = draw_answers(rng, old, new)
    (old.parent / "answers").write_text(answers)
    for _ in range(2):
        tick()
        script = survey("--script", "--answers", old.parent / "answers", old, new)
        later_work = rng.choice([0, 0, 3])
        for _ in range(later_work):
            tick()
            work_on(rng, rng.choice([old, new]))

        before = pairings(old, new)
        result = run(script, capture_output=True)
        assert result.returncode == 0 or later_work, f"{old}: {result.stderr}"
        assert pairings(old, new) <= before, f"{new} has a database beside another's log"
        assert before <= pairings(old, new) or "deleted yes" in answers, f"{old}: a log was parted"


play(draw_cases(400), interrupt_move, check)
