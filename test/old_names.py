#!/usr/bin/env python3
"""Renames folders at the destination of random moves, and answers yes to one question. What then
arrives under the old name has to be what the question said."""
import re
import sys

sys.dont_write_bytecode = True
from moves import contents, draw_cases, interrupt_move, play, run, survey, tick, work_on

QUESTION = re.compile(r"^# Perhaps renamed at the destination(.*)\nrenamed \? ([abc/]+)/$", re.M)


def check(rng, old, new, _):
    """Returns the count, or None if no such question was asked."""
    for _ in range(rng.randrange(4)):
        work_on(rng, rng.choice([old, new]))
    for folder in sorted(new.glob("**/[abc]"), reverse=True):
        if rng.random() < 0.4:
            folder.rename(folder.with_name(f"new {folder.name}"))

    asked = QUESTION.findall(survey("--questions", old, new))
    if not asked:
        return None

    line, name = rng.choice(asked)
    answers = old.parent / "answers"
    answers.write_text(f"renamed yes {name}\n")
    tick()
    for _ in range(2):
        run(survey("--script", "--answers", answers, old, new), capture_output=True, check=True)

    count = len(contents(new / name))
    stated = f" {count} file{'s' * (count != 1)} will still arrive under the old name"
    assert (stated in line) == (count > 0), (old, count, line)
    assert ("keep only the new name" in line) == (count == 0), (old, count, line)
    return count


counts = set(play(draw_cases(150), interrupt_move, check))
assert {0, 1, 2} <= counts, counts
