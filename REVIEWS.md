# Reviews

## 2027-01-09, at ec9a87e
I ran the built program on real files, as root. I tried 27 moves set up by hand, and 2,500 random
ones with nested renames and random answers, each for two rounds. The random ones showed no panic
and no lost version. I tried `--report` with links, odd names, an unwritable file, a size limit, a
closed output and 20 runs at once, and found no fault in it. Nor did piped answers, extreme dates,
or 100,000 files in 2,000 renamed folders (6 seconds) show one. Mounts, FAT, rsync and other users
weren't tried, so who can read a path is judged from its mode and group.

In each case below, the source's files have old dates, the mover is `cp -a`, and "later" is over two
minutes after the stop.

### Bugs, worst first

**1. Finishing opens private files and folders to the wrong group, with no warning.** `old/sacred/`
has mode 700 and `old/diary.txt` has 600, both 1000:100. The mover copies them and one more file,
and stops. Later their owner shares them with the teachers' group:

    chgrp 2000 old/sacred old/diary.txt; chmod 750 old/sacred; chmod 640 old/diary.txt

- Right: group 100 couldn't read them at either end, so it mustn't afterward. Either the group comes
  with the mode, or a person chooses.
- Seen: the report says only "mode changed in the source", and nothing is asked. The script sets 750
  and 640, leaves the group as 100, removes the source's, and exits with 0. All of group 100 can now
  read them, and the teachers can't.
- The same happens if `old/diary.txt` is shared with one person by an ACL (`user:1001:r--`,
  `group::---`, `mask::r--`). It ends as a plain 640, for group 100. README.md warns only of folders.
- And with an answer. `songs/` is 700 and 1000:100 at both ends. Later, `mv old/songs old/chants;
  chgrp 2000 new/songs; chmod 770 new/songs`. With `renamed yes chants/`, `new/chants/` ends as 770
  and 1000:100, so group 100 can write there too.

**2. Renaming folders at the destination gets a whole file overwritten as "half written".**
`old/beginners/words.txt` is `river\n`, and `old/current/words.txt` is `river\nstone\n`. The mover
copies both and one more file, and stops. Later:

    mv new/current new/last-term; mv new/beginners new/current; rm -r old/beginners

- Right: `new/current/words.txt` is the only copy of the beginners' list, and people gave it that
  path after the stop, as its folder's time of change shows. Both versions stay (rules 3 and 5).
- Seen: "Half written: current/words.txt (6 of 12 bytes)", with no doubt and no question. The script
  overwrites it and exits with 0. The long list is then there twice, and the short one is nowhere.
- If the two just differ, people's choice is undone. With `draft/words.txt` and `final/words.txt`
  copied, and later `rm -r new/final; mv new/draft new/final`, the one that they chose becomes
  `words (earlier copy).txt`, and the one that they threw away takes the name (against rule 9).

**3. A question puts a rename on the wrong side, and `yes` undoes it.** The mover copies `songs/`,
with a.wav, b.wav and c.wav, and one more file. Later, with the source untouched:

    mv new/songs 'new/songs 2026'; mkdir new/songs; mv 'new/songs 2026/c.wav' new/songs/

- Right: a.wav and b.wav were renamed at the destination, so `yes` leaves them in `songs 2026/`.
  Without the last `mv`, the program says just that.
- Seen: "Perhaps renamed in the source, from songs 2026. Answer yes to keep only the new name",
  though the source never had that folder, and nothing in it has changed. `renamed yes songs/` moves
  both files back into `songs/`, and removes `songs 2026/`.

**4. A whole copy is called half written if its source is replaced by a longer file with an old
date.** The mover copies a/1.txt, a/2.txt, b/3.txt, b/words.txt (`river\n`) and c.txt, removes
`old/a`, and stops. The survey rightly says that it copied first and stopped while removing. Later
someone brings `river\nstone\n`, dated 2023, from a USB stick:

    rm old/b/words.txt; cp -p usb/words.txt old/b/words.txt

- Right: the same story, and two versions. The source's file was born after the stop, and NOTES.md
  says that a copy isn't partial if the times show that someone added to its source.
- Seen: "The mover appears to have been removing files as it went. It seems to have stopped while
  copying", and "Half written: b/words.txt (6 of 12 bytes)". No change is listed, and the checklist
  overwrites the earlier version. `cp -p` over the file, with no `rm`, also gives "Half written".

**5. Two small ones, which lose nothing.**
- The source has its own `Set aside/x.txt`, and all is copied. Later, `mv 'new/Set aside' new/spare`,
  and `new/words.txt` is edited. With `version source words.txt`, two rounds should finish. The first
  fails with "not done: move_aside", since no step makes `Set aside/`, and it takes three.
- A readable source file has a tag whose name isn't UTF-8 (`user.\xff`). It should be compared like
  any other. It's listed as "can't be read in the source (no such file or folder)", with exit code 1.

### Gaps, for the owner to decide
I saw each of these. They follow README.md or NOTES.md, but could hurt someone.
- **A copy in the trash counts as renamed.** If the destination is a drive's top, a file manager
  deletes `songs/` by moving it to `.Trash-1000/files/`. The script then removes the source's files,
  so emptying the trash loses them. A folder that's deleted by `rm` is copied again.
- **Losing a folder's ACL can open it.** A 700 folder that's shared with one person by an ACL is made
  at the destination as a plain 750, for its whole group. README.md says only that the ACL is lost.
- **A later `chown` in the source is dropped unseen.** It isn't listed, and the source's is removed.
- **What was made private at the destination can arrive again in the open.** After `chmod 700
  new/songs; mv old/songs old/chants`, with no answers, the same files arrive in a 755 `chants/`.
- **A file that's shortened and saved anew within two minutes of the stop is to be overwritten,** as
  half written, with no doubt shown. I used `sed -i`, after 20 seconds.
- **`--script --report f.sh … > f.sh` exits with 0, and leaves the report above the script.**
  `bash f.sh` then runs the report's lines, and it ran a file's name, `$(touch RAN)`.
- **"Keep only the new name" can still be untrue.** If `deleted yes` is given at the same time for the
  folder that the new name is in, the files come back under the old name (3 of the 2,500 moves). In
  2 more, with renames at both ends, the count was too low. Empty folders come back too.

## 2027-01-09, at 4d48d8a
The code is as in the review above, so I looked elsewhere: at files that belong together, folders
that are replaced in the source, a second try at the move, and the script's speed. I ran about 35
moves by hand, and 5,000 random ones with links, hard links, pipes, odd names and later modes, most
with random answers. The random ones showed no panic, no lost version and no failed step, and one
needed a third round. In 11 of the 2,500 that I judged for privacy, a rename led to a private file
being readable by others. Odd names for the two tops, a script piped into bash, and three runs of
one script at once showed no fault. Mounts, FAT, rsync and other users still weren't tried.

The terms are as above: old dates in the source, `cp -a`, and "later" is over two minutes after the
stop. Unless it says otherwise, each script exited with 0.

### Bugs, worst first

**1. Finishing puts a database beside the other version's log, and later work is lost.** `cards.db`
is an SQLite database in WAL mode. It was open when the laptop died, so the row `river` is still in
`cards.db-wal`. The mover copies both, `cards.db-shm` and one more file. Later:

    sqlite3 old/cards.db "insert into t values('heron')"   # which also removes the source's log

- Right: `heron` survives (rule 5), or a person is warned before the source's file goes.
- Seen: the source's `cards.db` takes the name, beside the mover's old `cards.db-wal`, and round two
  removes it from the source. Every byte is still there, but the first `select` replays the old log
  over it. It gives only `river`, and `heron` is then in no file. The report never names the log.
- It also happens the other way. Add `heron` at the destination, and let a crash leave a log in the
  source. That log is copied beside the destination's `cards.db`, and wipes out `heron`.

**2. Replacing a folder in the source opens the private one at the destination.** `class/` holds
marks.txt, and has mode 700 at both ends. The mover finished it, and copied one more file. Later:

    mv old/class 'old/class 2026'; mkdir old/class; echo hi > old/class/new.txt

- Right: `new/class/` did get its final mode, and the source's `class/` was born after the stop. The
  marks are private at both ends, so they stay so, or a person chooses.
- Seen: "Never received their final modes: class/ (700 at the destination, 755 in the source)", with
  no doubt and no `mode` question. The script sets 755, and anyone can read `new/class/marks.txt`.
- `rm -r old/class; mv old/handouts old/class` does the same, as "mode changed in the source".

**3. After a rename at the destination, a private mode is dropped with no warning.**
- `old/sacred/` is 700. Python's `shutil.copytree` copies its files, and dies while `new/sacred/` is
  still 755. The survey rightly lists that. Later, `mv new/sacred new/ceremony`. The spec says that
  such a folder is found. Seen: no mode is mentioned, the source's is removed, and it stays 755.
- `songs/` arrives whole. Later, `chmod 700 old/songs; mv new/songs new/chants`, and the answer is
  `renamed yes songs/`. The new mode is later work, so it should be carried over or listed. Seen:
  neither. The source's is removed, and `chants/` stays 755. The same goes for a file's `chmod 600`.
- `old/songs/` is 700 and wasn't begun. Later, `mv new/handouts new/songs`, which is 755. Nobody set
  a mode, so a person should choose. Seen: "mode changed at the destination", and no question. The
  private songs are copied into the open folder, and only round two says to choose its mode.

**4. If the move is tried again and dies again, the half-written file keeps the name.** The mover
stops 51,200 bytes into big.wav, of 300,000. Later the same `cp -a` is run again, and stops at
204,800. I stopped both with `ulimit -f`.

- Right: big.wav is half written, or at least may be. It matches its source's beginning, and the
  source hasn't changed.
- Seen: nothing is called half written. It's "edited at the destination", in the question too. The
  cut-off recording ends as `big.wav`, and the whole one as `big (from source).wav`.
- A first move onto an older backup of the same folder does the same, as "edited on both sides".

**5. A whole backup is called a draft that "can go".** The source has `words.txt` (`river\nstone\n`)
and `.words.txt.backup` (`river\n`), both dated 2023. A mover that removes as it goes moves the
backup whole, and stops before words.txt.

- Right: it arrived. It has its 2023 date, which a draft that was cut off wouldn't have.
- Seen: "Half written: .words.txt.backup", and "a half-written draft, which can go once its file is
  copied". Whoever follows that deletes the only copy of the earlier list.

**6. A renamed folder isn't recognized if its files look like each other.** `units/1/words.txt`,
`units/2/words.txt` and `units/3/words.txt` have different bytes, but one size and date, as unpacked
files may. All arrive, with one more file. Later, `mv new/units new/course`.

- Right: a rename. NOTES.md says that one is recognized if the bytes, size and time match.
- Seen: `course/` is "new at the destination", the move "stopped while copying", nothing is asked,
  and all three are to be copied again. With an index.txt beside them the rename is asked about, but
  `yes` still brings the three back under the old name, though each has a matching copy.

**7. The script takes minutes where seconds would do.** With 20,000 tiny files that have all
arrived, `cp -a` took 0.3 seconds and the survey 0.5. The script, which only compares and removes
them, took 127. For 2,000 it took 13, so README.md's half a million would take nearly an hour.

**8. Four small ones.**
- `songs/` has a tag, arrives with it, and is renamed `chants/` at the destination. The move should
  finish. Each round says "copy its tags", though `chants/` has them, and `old/songs/` stays, even
  with `renamed yes`. With no answer, an empty `new/songs/` is made too.
- a.txt and b.txt are hard links with mode 600, and arrive so. Later `old/b.txt` is replaced by a
  644 copy. a.txt should stay 600, but the step that sets b.txt to 644 opens both.
- After the survey, `cp new/a.txt t; mv t new/a.txt` drops the copy's `user.` comment. The script
  should skip its removal (rule 5). It removes the source's, and the comment is nowhere.
- In a set-group-id destination, a 700 folder is made as 2700. It should be 700, as in the source.
  Round two lists it as never having received its final mode.

### Gaps, for the owner to decide
I saw each of these. They follow README.md or NOTES.md, or neither speaks of them.
- **A git repository comes out broken.** One later commit in the source leaves a file called
  `.git/refs/heads/main (earlier copy)`. `git log --all` and `git gc` then fail with "bad object".
- **People can be locked out of their own files.** If root moved them by `cp -r`, private files and
  finished folders stay 0:0. Nothing lists them, and the source's, which had the owner, are removed.
  Nor does anything say that the files' dates are lost.
- **What was made private in the source can stay open.** After `chmod 600 old/diary.txt` and an
  edit, `diary (earlier copy).txt` is 644. After `mv old/songs old/sacred; chmod 700 old/sacred`,
  one new file in `new/songs/` is enough for `renamed yes` to make `sacred/` 755.
- **Private files are copied into an open folder before anyone chooses its mode.** The folder is
  listed, but the same script fills it, and the next removes the source's.
- **A half-written file counts as "arrived" if its source is renamed,** as by `mv old/big.wav
  'old/lesson 3.wav'`. It stays at the destination, and no round says that it's cut off.
- **Giving the two folders in the wrong order brings no warning.** The checklist removes files from
  the new drive, and gives the half-written copy the whole file's name.
- **A read-only source folder never empties.** With mode 555, and root's powers dropped by
  `setpriv`, each round fails with "Permission denied", and the checklist has no step for it.
- **A link to a full path in the source is left dangling,** as `mv` would leave it, and isn't listed.
- **The script can't reach a path of over 4,096 bytes,** though the survey can. Those steps fail.
