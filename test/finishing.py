#!/usr/bin/env python3
"""Finishes real moves after later work, and checks that it's kept, and nothing is opened up.

Each case yields once the mover has stopped, and they all wait out $PAUSE seconds at once.
"""
import os
import sqlite3
import struct
import subprocess
import sys
import time
import traceback
from contextlib import closing
from pathlib import Path

sys.dont_write_bytecode = True
from moves import contents, run, survey, write

PAUSE = int(os.environ.get("PAUSE", 3))
LONG_AGO = 1_600_000_000


class Move:
    def __init__(self, name):
        self.top = Path(name)
        self.old, self.new = self.top / "old", self.top / "new"
        self.answer()

    def shell(self, commands):
        time.sleep(0.02)  # The kernel's clock moves in ticks.
        subprocess.run(["bash", "-ec", commands], cwd=self.top, check=True)

    def record(self, path, text):
        write(self.old / path, text.encode())
        os.utime(self.old / path, (LONG_AGO, LONG_AGO))

    def copy(self, *paths):
        """The mover copies these, and one more file."""
        self.record("z.txt", "the last one\n")
        self.shell(f"mkdir new; cd old; cp -a {' '.join(paths)} ../new")
        self.shell("cp -a old/z.txt new")

    def answer(self, *lines):
        time.sleep(0.02)
        write(self.top / "answers", "\n".join(lines).encode())
        time.sleep(0.02)

    def survey(self, *options):
        return survey(*options, "--answers", self.top / "answers", self.old, self.new)

    def asked(self):
        return [line for line in self.survey("--questions").split("\n") if line[:1].isalpha()]

    def listed(self):
        return self.survey().partition("Look at these yourself.")[2]

    def rounds(self, count=2):
        for _ in range(count):
            run(self.survey("--script"), capture_output=True, check=True)

    def rounds_after_the_move(self):
        """After a short pause, a second round would take the first for the mover's last work."""
        self.rounds(2 if PAUSE > 120 else 1)

    def rights(self, path):
        found = (self.new / path).stat()
        return f"{found.st_uid}:{found.st_gid} {found.st_mode & 0o7777:o}"


def add_row(path, word, crash=False):
    """A crash leaves the row in the log."""
    path.parent.mkdir(parents=True, exist_ok=True)
    program = f"""
import os, sqlite3, sys
cards = sqlite3.connect(sys.argv[1], isolation_level=None)
cards.executescript("pragma synchronous = off; pragma journal_mode = wal")
cards.execute("create table if not exists t(word)")
cards.execute("insert into t values ('{word}')")
{"os._exit(0)" if crash else "cards.close()"}
"""
    subprocess.run([sys.executable, "-c", program, path], check=True)


def rows(path):
    with closing(sqlite3.connect(path)) as cards:
        return [word for (word,) in cards.execute("select word from t")]


def databases(top):
    return {name: data for name, data in contents(top).items() if "cards" in name}


def case_database_beside_an_old_log(move):
    add_row(move.old / "cards.db", "river", crash=True)
    move.copy("cards.db*")
    yield
    add_row(move.old / "cards.db", "heron")
    before = databases(move.old), databases(move.new)
    listed, asked = move.listed(), move.asked()
    move.rounds()
    assert (databases(move.old), databases(move.new)) == before
    assert rows(move.old / "cards.db") == ["river", "heron"]
    assert listed.count("belongs together") == 3 and not asked


def case_log_beside_a_later_database(move):
    add_row(move.old / "cards.db", "river")
    move.copy("cards.db")
    yield
    add_row(move.new / "cards.db", "heron")
    add_row(move.old / "cards.db", "stone", crash=True)
    before = databases(move.old), databases(move.new)
    move.rounds()
    assert (databases(move.old), databases(move.new)) == before
    assert rows(move.new / "cards.db") == ["river", "heron"]

    assert rows(move.old / "cards.db") == ["river", "stone"]  # This also removes the log.
    move.rounds()
    assert not contents(move.old)
    assert rows(move.new / "cards.db") == ["river", "heron"]
    assert rows(move.new / "cards (from source).db") == ["river", "stone"]


def case_database_that_never_arrived(move):
    for name in ["words.txt", "cards.db", "cards.db-wal", "cards.db-shm"]:
        move.record(name, name)
    move.copy("words.txt")
    yield
    before = contents(move.old)
    move.rounds()
    assert contents(move.new) == before and not contents(move.old)


def case_database_that_arrived_with_its_log(move):
    for name in ["cards.db", "cards.db-wal"]:
        move.record(name, name)
    move.copy("cards.db*")
    yield
    move.rounds(1)
    assert not contents(move.old)


def case_whole_file_in_a_renamed_folder(move):
    move.record("beginners/words.txt", "river\n")
    move.record("current/words.txt", "river\nstone\n")
    move.copy("beginners", "current")
    yield
    move.shell("mv new/{current,last-term}; mv new/{beginners,current}; rm -r old/beginners")
    move.rounds()
    assert (move.new / "current/words (short copy).txt").read_text() == "river\n"
    assert (move.new / "current/words.txt").read_text() == "river\nstone\n"


def cut_off_in_songs(move):
    move.record("songs/big.wav", "river and stone")
    move.shell("mkdir -p new/songs; printf river > new/songs/big.wav")


def case_half_written_in_a_folder_that_was_added_to(move):
    cut_off_in_songs(move)
    yield
    move.shell("touch new/songs/new.txt")
    move.rounds()
    assert contents(move.new) == {"songs/big.wav": b"river and stone", "songs/new.txt": b""}


def case_half_written_below_two_folders_that_were_added_to(move):
    cut_off_in_songs(move)
    yield
    move.shell("touch new/songs/new.txt new/new.txt")
    move.rounds()
    assert (move.new / "songs/big (short copy).wav").read_text() == "river"
    assert (move.new / "songs/big.wav").read_text() == "river and stone"


def case_half_written_and_in_doubt_after_the_survey(move):
    cut_off_in_songs(move)
    yield
    script = move.survey("--script")
    move.shell("mv old/{songs,chants}; mv old/{chants,songs}")
    assert b"not done: finish" in run(script, capture_output=True).stderr


def case_source_replaced_after_the_survey(move):
    cut_off_in_songs(move)
    yield
    script = move.survey("--script")
    move.shell("printf 'river and heron' > old/songs/big.wav")
    assert b"not done: finish" in run(script, capture_output=True).stderr


def case_source_replaced_by_a_file_with_an_old_date(move):
    move.record("words.txt", "river\n")
    move.copy("words.txt")
    yield
    move.shell("printf 'river\nstone\n' > words; touch -d 2023-01-01 words; mv words old/words.txt")
    move.rounds()
    assert {b"river\n", b"river\nstone\n"} <= set(contents(move.new).values())


def case_chosen_version_in_a_renamed_folder(move):
    move.record("draft/words.txt", "heron\n")
    move.record("final/words.txt", "river\nstone\n")
    move.copy("draft", "final")
    yield
    move.shell("rm -r new/final; mv new/{draft,final}")
    move.rounds()
    assert (move.new / "final/words.txt").read_text() == "heron\n"
    assert (move.new / "final/words (from source).txt").read_text() == "river\nstone\n"


def case_earlier_copy_below_folders_that_were_added_to(move):
    move.record("final/words.txt", "river\n")
    move.copy("final")
    yield
    move.shell("echo heron > old/final/words.txt; touch new/final/new.txt new/new.txt")
    move.rounds()
    assert (move.new / "final/words (earlier copy).txt").read_text() == "river\n"


def share_with_one_reader(path):
    """Sets user::rw- user:1001:r-- group::--- mask::r-- other::---, which shows as mode 640."""
    anyone = 0xFFFFFFFF
    entries = [(1, 6, anyone), (2, 4, 1001), (4, 0, anyone), (16, 4, anyone), (32, 0, anyone)]
    acl = struct.pack("<I", 2) + b"".join(struct.pack("<HHI", *entry) for entry in entries)
    os.setxattr(path, "system.posix_acl_access", acl)


def copy_diary(move, mode):
    move.record("diary.txt", "dear diary")
    move.shell(f"chown 1000:100 old/diary.txt; chmod {mode} old/diary.txt")
    move.copy("diary.txt")


def case_shared_with_another_group(move):
    copy_diary(move, 600)
    yield
    move.shell("chgrp 2000 old/diary.txt; chmod 640 old/diary.txt")
    asked, seen = move.asked(), [move.listed(), move.survey("--questions")]
    move.rounds()
    assert move.rights("diary.txt") == "1000:100 600" and asked == ["mode ? diary.txt"]
    assert all(word in text for text in seen for word in ["600", "640", "100", "2000"])


def case_shared_by_an_acl(move):
    copy_diary(move, 600)
    yield
    share_with_one_reader(move.old / "diary.txt")
    asked = move.asked()
    move.rounds()
    assert move.rights("diary.txt") == "1000:100 600" and asked == ["mode ? diary.txt"]


def case_shared_with_its_own_group(move):
    copy_diary(move, 644)
    yield
    move.shell("chmod 755 old/diary.txt")
    assert not move.asked() and not move.listed()
    move.rounds()
    assert move.rights("diary.txt") == "1000:100 755"


def case_made_private_under_another_group(move):
    copy_diary(move, 644)
    yield
    move.shell("chgrp 2000 old/diary.txt; chmod 640 old/diary.txt")
    assert not move.asked() and not move.listed()
    move.rounds()
    assert move.rights("diary.txt") == "1000:100 640"


def copy_class(move):
    move.record("class/marks.txt", "marks")
    move.record("handouts/1.txt", "a handout")
    move.shell("chmod 700 old/class")
    move.copy("class", "handouts")


def case_private_folder_made_anew_in_the_source(move):
    copy_class(move)
    yield
    move.shell("mv old/{class,'class 2026'}; mkdir old/class; echo hi > old/class/new.txt")
    asked = move.asked()
    move.rounds_after_the_move()
    assert move.rights("class") == "0:0 700" and "mode ? class/" in asked


def case_private_folder_replaced_in_the_source(move):
    copy_class(move)
    yield
    move.shell("rm -r old/class; mv old/{handouts,class}")
    move.rounds_after_the_move()
    assert move.rights("class") == "0:0 700"
    move.answer("mode 755 class")
    move.rounds()
    assert move.rights("class") == "0:0 755"


def fill_marys(move):
    """The mover, run as root, has copied one of two files."""
    move.record("mary/1.txt", "one")
    move.record("mary/2.txt", "two")
    move.shell("chown -R 1234:50 old/mary; mkdir -pm 700 new/mary; cp -a {old,new}/mary/1.txt")


def case_folder_that_nobody_has_touched(move):
    fill_marys(move)
    yield
    assert not move.asked() and not move.listed()
    move.rounds(1)
    assert move.rights("mary") == "1234:50 755"


def case_folder_whose_source_was_added_to(move):
    fill_marys(move)
    yield
    move.shell("touch old/mary/3.txt")
    assert move.asked() == ["mode ? mary/"]
    move.rounds(1)
    assert move.rights("mary") == "1234:50 700"


def case_folder_whose_source_is_someone_elses_now(move):
    fill_marys(move)
    yield
    move.shell("mv old/{mary,'mary 2026'}; mkdir -m 700 old/mary; chown 77:77 old/mary")
    assert "owner ? mary/" in move.asked()
    move.rounds(1)
    assert move.rights("mary") == "0:0 700"


def case_folder_whose_group_is_refused(move):
    fill_marys(move)
    yield
    run("chown() { false; }\n" + move.survey("--script"), capture_output=True)
    assert move.rights("mary") == "0:0 700"


def case_folder_whose_source_is_replaced_after_the_survey(move):
    fill_marys(move)
    yield
    script = move.survey("--script")
    move.shell("mv old/{mary,'mary 2026'}; mkdir old/mary; chown 1234:50 old/mary")
    run(script, capture_output=True)
    assert move.rights("mary").endswith(" 700")


def case_new_name_of_a_folder_with_another_group(move):
    move.record("songs/a.wav", "la la")
    move.shell("chown -R 1000:100 old/songs; chmod 700 old/songs")
    move.copy("songs")
    yield
    move.shell("mv old/{songs,chants}; chgrp 2000 new/songs; chmod 770 new/songs")
    move.answer("renamed yes chants/")
    listed, asked = move.listed(), move.asked()
    move.rounds()
    assert move.rights("chants") == "1000:100 700" and not (move.new / "songs").exists()
    assert "chants/: choose its mode" in listed and asked == ["mode ? chants/"]


def case_unfinished_folder_renamed_at_the_destination(move):
    move.record("sacred/1.txt", "one")
    move.record("sacred/2.txt", "and two")
    move.shell("chmod 700 old/sacred; mkdir -p new/sacred; cp -a old/sacred/* new/sacred")
    yield
    move.shell("mv new/{sacred,ceremony}")
    assert move.asked() == ["mode ? ceremony/", "renamed ? sacred/"]
    assert "ceremony/: choose its mode (755 at the destination, 700 in the source)" in move.listed()
    assert "set_mode '" not in move.survey("--script")
    move.answer("mode 700 ceremony/")
    move.rounds()
    assert move.rights("ceremony") == "0:0 700" and not contents(move.old)


def case_private_file_renamed_at_the_destination(move):
    copy_diary(move, 644)
    yield
    move.shell("chmod 600 old/diary.txt; mv new/{diary,journal}.txt")
    assert move.asked() == ["renamed ? diary.txt"]
    move.answer("renamed yes diary.txt")
    assert move.asked() == ["mode ? journal.txt"]
    assert "journal.txt: choose its mode (644 at the destination, 600 in" in move.listed()
    move.rounds()
    assert move.rights("journal.txt") == "1000:100 644"


def case_renamed_with_the_same_modes(move):
    copy_class(move)
    yield
    move.shell("mv new/{class,school}")
    assert move.asked() == ["renamed ? class/"] and not move.listed()


def case_renamed_file_with_a_look_alike(move):
    move.record("a.txt", "river")
    move.record("b.txt", "stone")
    move.copy("a.txt")
    yield
    move.shell("mv new/{a,one}.txt")
    move.rounds()
    assert list(contents(move.new)) == ["b.txt", "one.txt", "z.txt"] and not contents(move.old)


def rename_units(move, count):
    for unit in range(count):
        move.record(f"units/{unit}/words.txt", f"{unit:05}")
    move.copy("units")
    yield
    move.shell("mv new/{units,course}")
    started = time.monotonic()
    script = move.survey("--script")
    assert "step copy " not in script and move.asked() == ["renamed ? units/"]
    assert time.monotonic() - started < 60
    removals = {f"step remove 'units/{n}/words.txt' 'course/{n}/words.txt'" for n in range(count)}
    assert removals <= set(script.split("\n"))


def case_renamed_folder_of_look_alikes(move):
    yield from rename_units(move, 3)
    move.rounds()
    assert sorted(os.listdir(move.new)) == ["course", "z.txt"] and not os.listdir(move.old)


def case_renamed_folder_of_many_look_alikes(move):
    yield from rename_units(move, 20_000)


probe = Path("probe")
probe.touch()
try:
    os.chown(probe, 1234, 50)
    share_with_one_reader(probe)
    assert subprocess.check_output(["stat", "-c", "%W", probe]) != b"0\n"
except (OSError, AssertionError):
    Path(os.environ["SKIP_FILE"]).write_text("this needs root, ACLs and birth times")
    sys.exit()

os.umask(0o022)
cases = [case(Move(name)) for name, case in list(globals().items()) if name.startswith("case_")]
for case in cases:
    next(case)
time.sleep(PAUSE)
failed = []
for case in cases:
    try:
        next(case, None)
    except Exception:
        traceback.print_exc()
        failed.append(case.__name__)
assert not failed, failed
