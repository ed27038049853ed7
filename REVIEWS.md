# Reviews

## 2027-01-09, at ec9a87e
I ran the built program on real files, as root. I tried 27 moves set up by hand, and 2,500 random
ones with nested renames and random answers, each for two rounds. The random ones showed no panic
and no lost version. I tried `--report` with links, odd names, an unwritable file, a size limit, a
closed output and 20 runs at once, and found no fault in it. Nor did piped answers, extreme dates,
or 100,000 files in 2,000 renamed folders (6 seconds) show one. Mounts, FAT, rsync and other users
weren't tried, so who can read a path is judged from its mode and group.

In each case below, the source's files have old dates, the mover is `cp -a`, and "later" is over two
minutes after the stop.

### Bugs, worst first

**1. Finishing opens private files and folders to the wrong group, with no warning.** `old/sacred/`
has mode 700 and `old/diary.txt` has 600, both 1000:100. The mover copies them and one more file,
and stops. Later their owner shares them with the teachers' group:

    chgrp 2000 old/sacred old/diary.txt; chmod 750 old/sacred; chmod 640 old/diary.txt

- Right: group 100 couldn't read them at either end, so it mustn't afterward. Either the group comes
  with the mode, or a person chooses.
- Seen: the report says only "mode changed in the source", and nothing is asked. The script sets 750
  and 640, leaves the group as 100, removes the source's, and exits with 0. All of group 100 can now
  read them, and the teachers can't.
- The same happens if `old/diary.txt` is shared with one person by an ACL (`user:1001:r--`,
  `group::---`, `mask::r--`). It ends as a plain 640, for group 100. README.md warns only of folders.
- And with an answer. `songs/` is 700 and 1000:100 at both ends. Later, `mv old/songs old/chants;
  chgrp 2000 new/songs; chmod 770 new/songs`. With `renamed yes chants/`, `new/chants/` ends as 770
  and 1000:100, so group 100 can write there too.

**2. Renaming folders at the destination gets a whole file overwritten as "half written".**
`old/beginners/words.txt` is `river\n`, and `old/current/words.txt` is `river\nstone\n`. The mover
copies both and one more file, and stops. Later:

    mv new/current new/last-term; mv new/beginners new/current; rm -r old/beginners

- Right: `new/current/words.txt` is the only copy of the beginners' list, and people gave it that
  path after the stop, as its folder's time of change shows. Both versions stay (rules 3 and 5).
- Seen: "Half written: current/words.txt (6 of 12 bytes)", with no doubt and no question. The script
  overwrites it and exits with 0. The long list is then there twice, and the short one is nowhere.
- If the two just differ, people's choice is undone. With `draft/words.txt` and `final/words.txt`
  copied, and later `rm -r new/final; mv new/draft new/final`, the one that they chose becomes
  `words (earlier copy).txt`, and the one that they threw away takes the name (against rule 9).

**3. A question puts a rename on the wrong side, and `yes` undoes it.** The mover copies `songs/`,
with a.wav, b.wav and c.wav, and one more file. Later, with the source untouched:

    mv new/songs 'new/songs 2026'; mkdir new/songs; mv 'new/songs 2026/c.wav' new/songs/

- Right: a.wav and b.wav were renamed at the destination, so `yes` leaves them in `songs 2026/`.
  Without the last `mv`, the program says just that.
- Seen: "Perhaps renamed in the source, from songs 2026. Answer yes to keep only the new name",
  though the source never had that folder, and nothing in it has changed. `renamed yes songs/` moves
  both files back into `songs/`, and removes `songs 2026/`.

**4. A whole copy is called half written if its source is replaced by a longer file with an old
date.** The mover copies a/1.txt, a/2.txt, b/3.txt, b/words.txt (`river\n`) and c.txt, removes
`old/a`, and stops. The survey rightly says that it copied first and stopped while removing. Later
someone brings `river\nstone\n`, dated 2023, from a USB stick:

    rm old/b/words.txt; cp -p usb/words.txt old/b/words.txt

- Right: the same story, and two versions. The source's file was born after the stop, and NOTES.md
  says that a copy isn't partial if the times show that someone added to its source.
- Seen: "The mover appears to have been removing files as it went. It seems to have stopped while
  copying", and "Half written: b/words.txt (6 of 12 bytes)". No change is listed, and the checklist
  overwrites the earlier version. `cp -p` over the file, with no `rm`, also gives "Half written".

**5. Two small ones, which lose nothing.**
- The source has its own `Set aside/x.txt`, and all is copied. Later, `mv 'new/Set aside' new/spare`,
  and `new/words.txt` is edited. With `version source words.txt`, two rounds should finish. The first
  fails with "not done: move_aside", since no step makes `Set aside/`, and it takes three.
- A readable source file has a tag whose name isn't UTF-8 (`user.\xff`). It should be compared like
  any other. It's listed as "can't be read in the source (no such file or folder)", with exit code 1.

### Gaps, for the owner to decide
I saw each of these. They follow README.md or NOTES.md, but could hurt someone.
- **A copy in the trash counts as renamed.** If the destination is a drive's top, a file manager
  deletes `songs/` by moving it to `.Trash-1000/files/`. The script then removes the source's files,
  so emptying the trash loses them. A folder that's deleted by `rm` is copied again.
- **Losing a folder's ACL can open it.** A 700 folder that's shared with one person by an ACL is made
  at the destination as a plain 750, for its whole group. README.md says only that the ACL is lost.
- **A later `chown` in the source is dropped unseen.** It isn't listed, and the source's is removed.
- **What was made private at the destination can arrive again in the open.** After `chmod 700
  new/songs; mv old/songs old/chants`, with no answers, the same files arrive in a 755 `chants/`.
- **A file that's shortened and saved anew within two minutes of the stop is to be overwritten,** as
  half written, with no doubt shown. I used `sed -i`, after 20 seconds.
- **`--script --report f.sh … > f.sh` exits with 0, and leaves the report above the script.**
  `bash f.sh` then runs the report's lines, and it ran a file's name, `$(touch RAN)`.
- **"Keep only the new name" can still be untrue.** If `deleted yes` is given at the same time for the
  folder that the new name is in, the files come back under the old name (3 of the 2,500 moves). In
  2 more, with renames at both ends, the count was too low. Empty folders come back too.
