#!/usr/bin/env python3
"""Answers random moves at random, even where nobody asked, and checks what must hold regardless.

In half of the cases, people go on working after the answers are saved, before or after the survey.
"""
import os
import sys
from pathlib import Path

sys.dont_write_bytecode = True
from moves import contents, draw_cases, interrupt_move, play, run, survey, tick, work_on

ASIDE = "Set aside"
CHOICES = {
    "version": ["source", "destination", "both"],
    "deleted": ["yes", "yes", "no"],
    "renamed": ["yes", "yes", "no"],
    "mode": ["700", "750", "755"],
    "owner": [f"{os.getuid()}:{os.getgid()}"],
}


def quoted(path):
    return "$'" + "".join(f"\\x{byte:02x}" for byte in os.fsencode(path)) + "'"


def paths_in(top):
    return [str(path.relative_to(top)) for path in top.rglob("*")]


def draw_answers(rng, old, new):
    """Answers every question, and some that weren't asked. Returns those, by kind and path."""
    paths = sorted({*paths_in(old), *paths_in(new)})
    kinds = rng.choices(list(CHOICES), k=rng.randrange(12))
    unasked = {(kind, rng.choice(paths)): rng.choice(CHOICES[kind]) for kind in kinds}
    lines = [f"{kind} {choice} {quoted(path)}" for (kind, path), choice in unasked.items()]
    (old.parent / "answers").write_text("\n".join(lines))
    for line in survey("--questions", "--answers", old.parent / "answers", old, new).split("\n"):
        kind = line.partition(" ? ")[0]
        if kind in CHOICES:
            lines.append(line.replace("?", rng.choice(CHOICES[kind]), 1))
    (old.parent / "answers").write_text("\n".join(lines))
    return unasked


def readable(top):
    """Returns the bytes of the files that anyone may read."""
    return {
        data
        for name, data in contents(top).items()
        if all((top / step).lstat().st_mode & 0o004 for step in [name, *Path(name).parents])
    }


def script_for(old, new):
    return survey("--script", "--answers", old.parent / "answers", old, new)


def finish_undisturbed(unasked, old, new):
    ours, theirs = contents(old), contents(new)
    for _ in range(2):
        assert run(script_for(old, new), capture_output=True).returncode == 0, f"{old}: skipped"
    assert not paths_in(old), f"{old} isn't empty"

    finished = contents(new)
    for (kind, path), choice in unasked.items():
        is_pair = path in ours and path in theirs and ours[path] != theirs[path]
        if kind == "version" and choice != "both" and is_pair:
            assert finished[path] == (ours if choice == "source" else theirs)[path], (old, path)
        if kind == "deleted" and path in ours and path in theirs and not is_pair:
            assert finished[path] == ours[path], (old, path)
        if kind == "deleted" and choice == "yes" and path in ours and path not in theirs:
            assert ours[path] in contents(new / ASIDE).values(), (old, path)
            assert path not in finished, (old, path)
        if kind == "mode" and path in finished and path in theirs and not (new / path).is_symlink():
            assert (new / path).stat().st_mode & 0o7777 == int(choice, 8), (old, path)


def states(top, since):
    """Returns the inode and mode of each path that has changed since then."""
    stats = {path: (top / path).lstat() for path in paths_in(top)}
    return {path: (s.st_ino, s.st_mode) for path, s in stats.items() if s.st_ctime_ns > since}


def check(rng, old, new, partial):
    for _ in range(rng.randrange(10)):
        work_on(rng, rng.choice([old, new]))
    for top in (old, new):
        rng.choice(sorted(top.glob("**"))).chmod(0o700)
    if rng.choice([False, False, True]):
        (new / ASIDE / "a").mkdir(parents=True)

    unasked = draw_answers(rng, old, new)
    saved = (old.parent / "answers").stat().st_mtime_ns
    tick()
    later = rng.choice([None, None, "before the survey", "after the survey"])
    script = script_for(old, new)
    tick()
    for _ in range(rng.randrange(1, 8) if later else 0):
        work_on(rng, rng.choice([old, new]))

    versions = {*contents(old).values(), *contents(new).values()} - {partial and partial[1]}
    public = readable(old) | readable(new)
    if later:
        changed = states(new, saved)
        script = script_for(old, new) if later == "before the survey" else script
        assert run(script, capture_output=True).returncode in (0, 1)
        now = states(new, 0)
        for path, (inode, mode) in changed.items():
            moved_to = [name for name in now if now[name][0] == inode and name != path]
            assert all(" copy" in name for name in moved_to), f"{new / path} was moved"
            assert path in now, f"{new / path} was removed"
            assert ("mode", path) not in unasked or moved_to or now[path][1] == mode, (new, path)
    else:
        finish_undisturbed(unasked, old, new)

    assert versions <= {*contents(old).values(), *contents(new).values()}, f"{old} lost a version"
    if (new / ASIDE).exists():
        exposed = {data for data in readable(new / ASIDE) - public if isinstance(data, bytes)}
        assert not exposed or not new.stat().st_mode & 0o004, f"{new / ASIDE} exposes a file"


play(draw_cases(200), interrupt_move, check)
