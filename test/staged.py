"""Stages real moves by hand, for the tests that finish them after later work.

A case is a function whose name begins with case_. It yields once the mover has stopped, and all of
a test's cases wait out one pause together.
"""
import os
import struct
import subprocess
import sys
import traceback
from pathlib import Path

from moves import PAUSE, pause, run, survey, tick, write

LONG_AGO = 1_600_000_000


class Move:
    def __init__(self, name):
        self.top = Path(name)
        self.old, self.new = self.top / "old", self.top / "new"
        self.answer()

    def shell(self, commands):
        tick()
        subprocess.run(["bash", "-ec", commands], cwd=self.top, check=True)

    def record(self, path, text):
        write(self.old / path, text.encode())
        os.utime(self.old / path, (LONG_AGO, LONG_AGO))

    def copy(self, *paths):
        """The mover copies these, and one more file."""
        self.record("z.txt", "the last one\n")
        self.shell(f"mkdir new; cd old; cp -a {' '.join(paths)} ../new")
        self.shell("cp -a old/z.txt new")

    def answer(self, *lines):
        tick()
        write(self.top / "answers", "\n".join(lines).encode())
        tick()

    def survey(self, *options):
        return survey(*options, "--answers", self.top / "answers", self.old, self.new)

    def asked(self):
        return [line for line in self.survey("--questions").split("\n") if line[:1].isalpha()]

    def listed(self):
        return self.survey().partition("Look at these yourself.")[2]

    def rounds(self, count=2):
        for _ in range(count):
            run(self.survey("--script"), capture_output=True, check=True)

    def rounds_after_the_move(self):
        """After a short pause, a second round would take the first for the mover's last work."""
        self.rounds(2 if PAUSE > 120 else 1)

    def rights(self, path):
        found = (self.new / path).stat()
        return f"{found.st_uid}:{found.st_gid} {found.st_mode & 0o7777:o}"


def share_with_one_reader(path):
    """Sets user::rw- user:1001:r-- group::--- mask::r-- other::---, which shows as mode 640."""
    anyone = 0xFFFFFFFF
    entries = [(1, 6, anyone), (2, 4, 1001), (4, 0, anyone), (16, 4, anyone), (32, 0, anyone)]
    acl = struct.pack("<I", 2) + b"".join(struct.pack("<HHI", *entry) for entry in entries)
    os.setxattr(path, "system.posix_acl_access", acl)


def copy_diary(move, mode):
    move.record("diary.txt", "dear diary")
    move.shell(f"chown 1000:100 old/diary.txt; chmod {mode} old/diary.txt")
    move.copy("diary.txt")


def copy_class(move):
    move.record("class/marks.txt", "marks")
    move.record("handouts/1.txt", "a handout")
    move.shell("chmod 700 old/class")
    move.copy("class", "handouts")


def skip_unless_supported():
    probe = Path("probe")
    probe.touch()
    try:
        os.chown(probe, 1234, 50)
        share_with_one_reader(probe)
        assert subprocess.check_output(["stat", "-c", "%W", probe]) != b"0\n"
    except (OSError, AssertionError):
        Path(os.environ["SKIP_FILE"]).write_text("this needs root, ACLs and birth times")
        sys.exit()


def run_cases(names):
    """`names` is the test's globals()."""
    skip_unless_supported()
    os.umask(0o022)
    cases = [case(Move(name)) for name, case in names.items() if name.startswith("case_")]
    for case in cases:
        next(case)
    pause()
    failed = []
    for case in cases:
        try:
            next(case, None)
        except Exception:
            traceback.print_exc()
            failed.append(case.__name__)
    assert not failed, failed
