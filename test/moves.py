"""Plays random interrupted moves and later work on real files, and runs the program on them."""
import os
import random
import shutil
import subprocess
import time
import traceback
from concurrent.futures import ThreadPoolExecutor
from pathlib import Path

PAUSE = int(os.environ.get("PAUSE", 3))
ODD_NAMES = ["'okina", "a ", "'a '", "b  ->  c", "two\nlines", "\udcff", "0 (from source).txt"]
WORK = ["add", "append", "flip", "shorten", "trim", "delete", "rename", "rename folder"]


def tick():
    """The kernel's clock moves in ticks, so this waits for the next."""
    time.sleep(0.02)


def pause():
    """Waits until a change counts as later work. The scripts in slow/ set a longer pause."""
    time.sleep(PAUSE)


def draw_cases(count, folder="."):
    """Each case has a seeded generator, a source and a destination. $CASES overrides the count."""
    seeds = range(int(os.environ.get("CASES", count)))
    return [(random.Random(n), Path(folder, f"{n}/old"), Path(folder, f"{n}/new")) for n in seeds]


def play(cases, interrupt, check, threads=4):
    """Interrupts every case's move, waits out one pause for all, and then checks each.

    `check` gets a case, and then what `interrupt` returned for it. The results are returned.
    """
    stops = [interrupt(*case) for case in cases]
    pause()
    with ThreadPoolExecutor(threads) as pool:
        checks = [pool.submit(check, *case, stop) for case, stop in zip(cases, stops)]
    failures = [done.exception() for done in checks if done.exception()]
    for failure in failures:
        traceback.print_exception(failure)
    assert not failures, f"{len(failures)} of {len(cases)} cases failed"
    return [done.result() for done in checks]


def contents(top):
    """A link's target stands for its bytes."""
    return {
        str(path.relative_to(top)): os.readlink(path) if path.is_symlink() else path.read_bytes()
        for path in sorted(top.rglob("*"))
        if path.is_symlink() or path.is_file()
    }


def write(path, data):
    path.parent.mkdir(parents=True, exist_ok=True)
    path.write_bytes(data)


def interrupt_move(rng, old, new):
    """Returns the path and bytes of the half-written copy, which alone may be lost."""
    leaves = [f"{n}.txt" for n in range(12)] + rng.sample(ODD_NAMES, 3)
    names = sorted("/".join(rng.choices("abc", k=rng.randrange(3)) + [leaf]) for leaf in leaves)
    for age, name in enumerate(names):
        write(old / name, rng.randbytes(40))
        os.utime(old / name, (10 * age, 10 * age))

    (old / "empty").mkdir(0o750)
    (old / "link").symlink_to(rng.choice(leaves[:12]))
    new.mkdir(rng.choice([0o700, 0o755]))
    copy = rng.choice([shutil.copy, shutil.copy2])
    removes = rng.choice([False, True])
    stop = rng.randrange(len(names) + 1)
    for name in names[:stop]:
        (new / name).parent.mkdir(parents=True, exist_ok=True)
        copy(old / name, new / name)
        if removes:
            (old / name).unlink()

    if stop < len(names) and rng.choice([False, True]):
        partial = (old / names[stop]).read_bytes()[: rng.randrange(10)]
        write(new / names[stop], partial)
        return names[stop], partial


def work_on(rng, top):
    files = [name for name in contents(top) if not (top / name).is_symlink()]
    if not files:
        return

    path = top / rng.choice(files)
    data = path.read_bytes()
    action = rng.choice(WORK)
    if action == "add":
        write(path.with_name("new.txt"), rng.randbytes(40))
    elif action == "append":
        write(path, data + rng.randbytes(20))
    elif action == "flip" and data:
        write(path, data[:-1] + bytes([data[-1] ^ 1]))
    elif action == "shorten" and len(data) > 20:
        write(path, data[:20])
    elif action == "trim" and len(data) > 20:  # as a tag editor does, keeping the file's time
        before = path.stat()
        write(path, data[:20])
        os.utime(path, ns=(before.st_atime_ns, before.st_mtime_ns))
    elif action == "delete":
        path.unlink()
    elif action == "rename":
        path.rename(path.with_name(f"renamed {rng.random()}"))
    elif action == "rename folder" and path.parent != top:
        path.parent.rename(path.parent.with_name(f"renamed {rng.random()}"))


def survey(*args):
    return subprocess.check_output([os.environ["PROGRAM"], *args]).decode()


def run(script, **options):
    # A real sync would wait for the whole machine's disks, hundreds of times.
    return subprocess.run(["bash"], input=("sync() { :; }\n" + script).encode(), **options)
