#!/usr/bin/env python3
"""Plays random interrupted moves and later work, finishes them, and checks that nothing is lost.

Each move is finished three ways: by the script, by the printed checklist, and by a script that's
out of date because people went on working. It's also tried after a folder has become a link,
and on a disk that takes only the start of a file.
"""
import os
import re
import resource
import subprocess
import sys

sys.dont_write_bytecode = True
import printed
from moves import contents, draw_cases, interrupt_move, play, run, survey, tick, work_on


def marks(*tops):
    """Returns the inode, mode and tags of each file and folder."""
    return {
        (path.stat().st_ino, path.stat().st_mode, *os.listxattr(path))
        for top in tops
        for path in [top, *top.rglob("*")]
        if not path.is_symlink()
    }


def mark_some(rng, old, new):
    """Sets modes and tags on both sides, makes a private folder, and returns the new marks."""
    before = marks(old, new)
    paths = sorted(path for path in [*old.rglob("*"), *new.rglob("*")] if not path.is_symlink())
    for path in rng.sample(paths, min(4, len(paths))):
        if rng.choice([False, True]):
            path.chmod(path.stat().st_mode ^ rng.choice([0o044, 0o1000]))
        elif path.is_file() or path.is_relative_to(old):
            os.setxattr(path, "user.xdg.tags", b"checked")
    if rng.choice([False, True]):
        (new / "empty").mkdir(0o700)
    return marks(old, new) - before


def link_away(rng, old, new):
    """Moves a folder out of a tree, leaves a link in its place, and returns where it went."""
    folder = rng.choice([old, new, *sorted(old.glob("**")), *sorted(new.glob("**"))])
    away = folder.rename(old.parent / "away")
    folder.symlink_to(away.resolve())
    return away


def steps_of(script):
    """Returns the steps in the form that the printed checklist has them."""
    steps = []
    for line in re.findall("^step (.*)", script, re.MULTILINE):
        action, *words = map(printed.unquote, re.findall(r"\$?'[^']*'|\S+", line))
        if action == "set_mode":
            words = [f"{int(words[2], 8):03o}", words[0] or "."]
        if action == "set_owner":
            words = [words[2], words[0] or "."]
        if action == "finish" or (action == "remove" and words[0] == words[1]):
            words.pop()
        steps.append((action, *words))
    return steps


def checked(steps, old, new):
    ours, theirs = contents(old), contents(new)
    for step in steps:
        if step[0] == "remove":
            assert ours[step[1]] == theirs[step[-1]], (old, step)
        if step[0] == "finish":
            assert ours[step[1]].startswith(theirs[step[1]]), (old, step)
            assert ours[step[1]] != theirs[step[1]], (old, step)
    return steps


def by_script(old, new):
    script = survey("--script", old, new)
    checked(steps_of(script), old, new)
    run(script, check=True)


def by_hand(old, new):
    steps = [step for step in printed.steps_in(survey(old, new)) if step[0] != "look"]
    assert steps == steps_of(survey("--script", old, new)), f"{old}: the script has other steps"
    printed.follow(checked(steps, old, new), old, new)


def in_both(old, new):
    return [*contents(old).values(), *contents(new).values()]


def check_destination_is_kept(theirs, new, partial, copied):
    finished = contents(new)
    for name, data in theirs.items():
        stem, extension = os.path.splitext(name)
        kept = finished.get(f"{stem} (short copy){extension}", finished[name])
        if copied.get(name) == data:  # Only the mover's own copy may give up its name this way.
            kept = finished.get(f"{stem} (earlier copy){extension}", kept)
        assert kept == data or (name, data) == partial, f"{new / name} was changed"


def check_two_rounds(one_round, old, new, partial, copied):
    ours, theirs = contents(old), contents(new)
    for _ in range(2):
        one_round(old, new)
    assert not list(old.iterdir()), f"{old} isn't empty"
    assert (new / "empty").stat().st_mode & 0o777 == 0o750
    for name, data in ours.items():
        assert data in contents(new).values(), f"{old / name} was lost"
    check_destination_is_kept(theirs, new, partial, copied)


def check_stale_script(rng, old, new, partial, copied):
    stale = survey("--script", old, new)
    for _ in range(rng.randrange(1, 8)):
        work_on(rng, rng.choice([old, new]))
    tick()
    marked = mark_some(rng, old, new)

    ours, theirs = contents(old), contents(new)
    assert run(stale, stderr=subprocess.DEVNULL).returncode in (0, 1)
    assert marked <= marks(old, new), f"{old}: a later mode or tag was lost"
    remaining = in_both(old, new)
    for name, data in ours.items():
        assert data in remaining, f"{old / name} was lost"
    check_destination_is_kept(theirs, new, partial, copied)


def check_linked_folder(rng, old, new):
    stale = survey("--script", old, new)
    away = link_away(rng, old, new)
    before = contents(away), marks(away)
    assert run(stale, stderr=subprocess.DEVNULL).returncode in (0, 1)
    assert (contents(away), marks(away)) == before, f"{away} was changed through a link"


def check_full_disk(rng, old, new, partial):
    whole = set(in_both(old, new))
    script = "trap '' XFSZ\n" + survey("--script", old, new)
    limit = (rng.randrange(60),) * 2
    fill_disk = lambda: resource.setrlimit(resource.RLIMIT_FSIZE, limit)
    assert run(script, preexec_fn=fill_disk, capture_output=True).returncode in (0, 1)
    remaining = set(in_both(old, new))
    assert remaining <= whole, f"{new} has a new half-written file"
    assert whole - remaining <= {partial and partial[1]}, f"{old} lost a file"


def interrupt(_, rng, old, new):
    partial = interrupt_move(rng, old, new)
    return partial, contents(new)


def check(way, rng, old, new, stop):
    partial, copied = stop
    for _ in range(rng.randrange(8)):
        work_on(rng, rng.choice([old, new]))

    if way == "script":
        check_two_rounds(by_script, old, new, partial, copied)
    elif way == "printed":
        check_two_rounds(by_hand, old, new, partial, copied)
    elif way == "stale":
        check_stale_script(rng, old, new, partial, copied)
    elif way == "linked":
        check_linked_folder(rng, old, new)
    else:
        check_full_disk(rng, old, new, partial)


def cases_for(**counts):
    return [(way, *case) for way, count in counts.items() for case in draw_cases(count, way)]


play(cases_for(script=100, printed=100, stale=100, linked=25), interrupt, check)

# These go one at a time, since setting a child's limit isn't safe among threads.
play(cases_for(full=25), interrupt, check, threads=1)
