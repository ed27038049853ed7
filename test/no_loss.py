#!/usr/bin/env python3
"""Plays random interrupted moves and later work, runs the checklist, and checks that nothing is lost."""
import os
import random
import shlex
import shutil
import subprocess
import time
from pathlib import Path

CASES = 100


def contents(top):
    return {str(p.relative_to(top)): p.read_bytes() for p in sorted(top.rglob("*")) if p.is_file()}


def write(path, data):
    path.parent.mkdir(parents=True, exist_ok=True)
    path.write_bytes(data)


def interrupt_move(rng, old, new):
    """Returns the bytes of the half-written copy, which alone may be lost."""
    names = {"/".join(rng.choices("abc", k=rng.randrange(3)) + [f"{n}.txt"]) for n in range(12)}
    names = sorted(names)
    for age, name in enumerate(names):
        write(old / name, rng.randbytes(40))
        os.utime(old / name, (10 * age, 10 * age))

    new.mkdir()
    copy = rng.choice([shutil.copy, shutil.copy2])
    removes = rng.choice([False, True])
    stop = rng.randrange(len(names) + 1)
    for name in names[:stop]:
        (new / name).parent.mkdir(parents=True, exist_ok=True)
        copy(old / name, new / name)
        if removes:
            (old / name).unlink()

    if stop < len(names) and rng.choice([False, True]):
        partial = (old / names[stop]).read_bytes()[: rng.randrange(10)]
        write(new / names[stop], partial)
        return partial


def work_on(rng, top):
    files = list(contents(top))
    if not files:
        return

    path = top / rng.choice(files)
    data = path.read_bytes()
    action = rng.choice(["add", "append", "flip", "shorten", "delete", "rename", "rename folder"])
    if action == "add":
        write(path.with_name("new.txt"), rng.randbytes(40))
    elif action == "append":
        write(path, data + rng.randbytes(20))
    elif action == "flip" and data:
        write(path, data[:-1] + bytes([data[-1] ^ 1]))
    elif action == "shorten" and len(data) > 20:
        write(path, data[:20])
    elif action == "delete":
        path.unlink()
    elif action == "rename":
        path.rename(path.with_name(f"renamed {rng.random()}"))
    elif action == "rename folder" and path.parent != top:
        path.parent.rename(path.parent.with_name(f"renamed {rng.random()}"))


def run_checklist(old, new):
    script = subprocess.check_output([os.environ["PROGRAM"], "--script", old, new], text=True)
    ours, theirs = contents(old), contents(new)
    for step in [shlex.split(line) for line in script.splitlines() if line.startswith("step ")]:
        if step[1] == "remove":
            assert ours[step[2]] == theirs[step[3]], (old, step)
        if step[1] == "finish":
            assert ours[step[2]].startswith(theirs[step[2]]), (old, step)
            assert ours[step[2]] != theirs[step[2]], (old, step)

    # A real sync would wait for the whole machine's disks, hundreds of times.
    subprocess.run(["bash"], input="sync() { :; }\n" + script, text=True, check=True)


cases = [(random.Random(n), Path(f"{n}/old"), Path(f"{n}/new")) for n in range(CASES)]
partials = [interrupt_move(*case) for case in cases]
time.sleep(3)

for (rng, old, new), partial in zip(cases, partials):
    for _ in range(rng.randrange(8)):
        work_on(rng, rng.choice([old, new]))

    ours, theirs = contents(old), contents(new)
    run_checklist(old, new)
    run_checklist(old, new)
    finished = contents(new)
    assert not list(old.iterdir()), f"{old} isn't empty"
    for name, data in ours.items():
        assert data in finished.values(), f"{old / name} was lost"
    for name, data in theirs.items():
        assert finished[name] == data or data == partial, f"{new / name} was changed"
