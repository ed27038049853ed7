# move-survey

Examines both ends of an interrupted folder move, on Linux. It works out whether the mover copied
everything first or removed files as it went, where it stopped, which file was half written, which
folders never received their final modes, and what people have changed on either side since. Then
it prints a checklist for finishing that keeps the later work. It changes nothing in either folder.

Build it with `stet build`, which writes tmp/main, and put that on your PATH as `move-survey`.

    move-survey old/lessons new/lessons

The second folder is the one that the first was becoming, not the one above that. The report begins
like this:

    WHAT HAPPENED
    The mover appears to have been copying everything before it removed anything.
    It seems to have stopped while copying.
    The last it's seen to write is songs/river.wav, at 2027-01-15T08:00:09.000Z.

With `--script`, it prints the checklist as a script, which needs bash 4, GNU coreutils and `cmp`.
Each step checks again before it acts, and says so if it's skipped.

    move-survey --script --report kept.txt old/lessons new/lessons > finish.sh
    bash finish.sh

Close any files in the two folders and read the script first. Finishing takes two rounds, since what
the first one copies is removed only after the next survey has compared it. Keep the first report,
because a later one takes your finishing for part of the move.

`--report FILE` keeps it for you, from the same survey as whatever is printed. It goes with any
other option, and saves what would be printed without `--script` or `--questions`. FILE is made if
it's missing, but its folder isn't. If FILE holds anything, the report is added after one extra
newline, so the same command serves for both rounds. FILE has to be outside the two folders, and
don't send the output there too. If the report can't be saved, nothing is printed.

Of two versions of a file, both are kept. If the times show that the destination's is the mover's
copy, and that nobody has touched it, it becomes `NAME (earlier copy).EXT` and the source's takes
the name. Otherwise the source's arrives as `NAME (from source).EXT`. It does so too below a
destination folder that seems to have been renamed since the stop: one whose last change was no
write, and whose parent has been written to. A new mode can pass for such a rename, and adding to
the folder afterward hides one.

A path is *in doubt* if it has changed in any way since the stop, or is below a subfolder that has
changed along with its parent, as a renamed one has. A short copy is overwritten only if neither it
nor its source is in doubt. Otherwise it's kept as `NAME (short copy).EXT`, so just adding files to
a folder and to its parent can leave you one to throw away. Renaming SOURCE or DESTINATION itself
isn't enough to put what it holds in doubt.

A file NAME and any `NAME-wal`, `NAME-shm` or `NAME-journal` beside it, at either end, are a set: an
SQLite database and its logs. If both ends hold some of a set, but not the same names with the same
bytes, all of it is left to you, whatever the answers. If an end's database is whole, opening and
closing it folds its log in. Once no log is left, survey again. Sets go by these names alone, so
other files that belong together, such as a git repository's, are still handled one by one.

Folders that the checklist makes, or that the mover was filling, get their source's owner and group,
so run the script as root if they're other people's. If the times show that a folder has changed
since the stop, or can't tell, no guess sets its mode or owner, and the choice is yours.

Without a `mode` answer, a path that's already at the destination gains no rights for its group or
others if the two ends' groups would still differ, if either has an ACL, or if it's a folder whose
source is in doubt, even just from being added to. It's listed and asked about, with both modes and
both groups, and its source may be removed in that round. Groups go by their numbers, and only POSIX
ACLs are seen. This doesn't cover what the checklist makes or copies, or a hard link's other names.

If a file or folder is taken to be renamed at the destination, by the survey or by your answer, and
its mode isn't its source's, it's listed and asked about under its new name. Only an answer sets it.
That round still removes the source's, so later reports won't mention it. A folder is recognized by
a renamed file that's in it or in a renamed folder above it, so an empty one by itself isn't.

Files with one size and date are told apart by their bytes, so each is matched with its own renamed
copy. If their bytes match too, only their names can tell them apart, and otherwise they're copied
again. So is a renamed copy that didn't keep its date.

Two things to check yourself:
- ACLs on folders aren't carried over.
- A source file is removable if its copy seems to have been renamed. A duplicate can pass for a
  renamed copy, and then only one of its names arrives.

## Answering it
Where the survey can only guess, you can tell it. `--questions` prints a file to fill in, and
`--answers` makes the checklist and the script follow it. Use the same file for both rounds.

    move-survey --questions old/lessons new/lessons > answers.txt
    move-survey --script --answers answers.txt old/lessons new/lessons > finish.sh

Each line is `KIND ANSWER PATH`, with the path quoted as in the report, and `.` for the top. Blank
lines, `#` lines and the answer `?` are ignored. With `--answers`, `--questions` asks only the rest.

| Line | What it does |
|-|-|
| `version source words.txt` | That version gets the name, and the other is set aside. You can also answer `destination`, or `both` to keep both as above. |
| `deleted yes old songs/` | Sets aside a path that's at one end only. `no` keeps it. |
| `renamed yes sound/` | Goes by the source's name. If it was renamed there, the destination's copy gets the new name. `no` keeps both names. |
| `mode 750 sacred` | Sets the mode of a file or folder at the destination, even one that has changed since the stop. |
| `owner 1234:50 sacred` | Does the same for a folder's owner and group. |

A `deleted` or `renamed` answer for a folder covers what it holds, except what's new or edited since
the stop. A line for a deeper path wins, and the folder's old name goes once it's empty.

If a folder was renamed at the destination, whatever has no matching copy there still arrives under
the old name, even with `renamed yes`. So does every link. The question then says how many files
that is, as in `2 files will still arrive under the old name`, and moving them is up to you. It
counts links, but not empty folders.

No answer deletes a file. What's set aside goes to `Set aside/PATH` at the destination, in folders
with mode 700, for you to throw away. Nothing in there is asked about.

If a path has changed since you saved the answers, it's left as it is and listed for you. Look at
it, and save them again. Keep the file outside the two folders, since saving it there can change
one. An answer with nothing to settle is listed with the reason.

## Exit codes
| Exit code | Meaning |
|-|-|
| 0 | The survey is complete. |
| 1 | Some paths were unreadable or in use. They're listed, and the checklist leaves them alone. |
| 2 | The arguments are wrong, a folder can't be opened, one folder is in the other, or the answers can't be read or have a bad line. |
| 3 | The report couldn't be saved, or the output couldn't be written. |

## What's proved
The program only reads files, apart from adding to the one that `--report` names. The compiler
checks this, and the runtime confines changes to that path.

A run makes at most one survey. With `--report`, nothing of it is printed until its report has been
added to FILE and synced, and if that fails, the exit code is 3. A run that exits with 2 hasn't
opened FILE to write. That FILE is outside the two folders is only tested.

The rest is proved of the whole survey (`examine` in src/survey.stet), from the two listings and the
bytes that it reads to the list of steps. What it says of a file's bytes holds if that file doesn't
change during the survey.

- A file is removable only if the destination has a copy that matches every byte, or for a link, the
  same target. That copy doesn't have the device and inode of anything listed in the source, and no
  step replaces it, renames it or sets it aside.
- A source file or folder is removed only if its copy has each of its tags, the `user.` attributes.
- A copy is called partial, or is replaced, only if it's shorter than its source and matches as far
  as it goes.
- Every other file in the source is copied, is kept as one of two versions, is set aside, is given
  its renamed copy, or is listed for a person, itself or with its folder. Every folder in the source
  is at the destination already, is made there, is removed as empty, is listed for a person, or is
  one that the answers were found to do away with.
- Copies and new folders go only to names that the destination's listing lacks, or that the same
  round sets aside. A second version's name is in neither listing, and is given just once.
- A source folder is removed only after all that it holds.
- A path that couldn't be listed is left alone, and makes the survey incomplete unless its whole
  folder is left alone anyway. No step is at or below a path that's left alone.
- A copy at its source's path is never called partial if its date, or its source's, shows a write
  since the stop. That misses a source that was replaced by a file with an old date.
- A file or folder at the destination that has itself changed since the stop is never overwritten or
  kept as an earlier copy, and gets no mode or owner but one that an answer gives.
- No copy is overwritten if it or its source is in doubt, and none is kept as an earlier copy below
  a destination folder that seems to have been renamed.
- A mode that no answer chose gives a path at the destination a new right for its group or others
  only if it's the source's mode, the round leaves the path in the source's group, neither has an
  ACL, and for a folder, the source isn't in doubt.
- Each source folder that the checklist makes is given its source's owner and group, unless an
  `owner` line names it. No step gives a folder of the source's any owner but its source's or the
  answered one, or gives one to anything but a folder.
- Only if there are answers is a path set aside, given the source's new name, removed from the
  destination, or given a chosen mode or owner. That never happens to one whose time of change, at
  either end, is after the answers were saved.

Here, "since the stop" means more than two seconds after the stop that the survey infers. That this
is the real stop is only tested.

Three more rules are proved of the planning alone, for a mode or an owner that has no answer:
- A mode at the destination is replaced only if it was judged unfinished or changed in the source.
- An owner there is replaced only if it was judged unfinished.
- An unclear mode or owner is listed for a person, and so is a mode that was withheld.

The proofs stop at the list of steps. They take the listings as true, and would allow a survey that
left everything alone. Two things are checked on every run: that each listed path's folder is listed
too, and that each place in `Set aside` and each new name is free at the destination, isn't below a
path that's left alone, and is given to just one file.

## What's only tested
- Listing the trees with their tags and ACLs, noticing a file that changes or is open or a name that
  differs only in case, and reporting a read that fails during a comparison. One test fails the disk
  at each call in turn.
- That no more is left alone than has to be, so that two rounds finish a move.
- All that's inferred from times: the mover's method, the stop, which short copies are partial,
  unfinished modes and owners, which copies are as the mover left them, who changed what, and
  renames. src/survey.tests plays 1,000 random moves on a fake disk, and compares the method, the
  stop, the partial file, the unfinished folders and the edits with what really happened. It leaves
  out the cases that NOTES.md says the times can't settle, except in checking which file is
  replaced. Other drawn tests date moves of large files, follow the checklist for three rounds, with
  and without birth times, and check each folder's owner and which of two versions has the name.
- That no database ends up beside another version's log. A set that's left alone is proved to get no
  step, but finding the sets, and keeping the others together, is tested on 400 random moves by
  test/databases.py, with answers and with scripts that are out of date.
- That a folder's new owner opens it to nobody wrongly, which mode a renamed folder's new name gets,
  that a mode which a rename would lose is asked about, and that look-alikes find their copies.
- Which questions are asked, reading the answers and when they were saved, and that each answer
  does what it says, or is listed. So are the changes that a path's own times don't show, such as to
  a folder above it, and that a folder at the destination is empty when it's removed.
- How many files a question says will arrive under an old name. test/old_names.py follows such
  answers on random moves, and counts.
- That the report's file keeps what it held when a save fails, the power is cut or two runs share
  it, and that no path or link leads it into either folder. Mounts that do so aren't tested.
- That setting a file aside lets nobody new read it. The script sees to that, and the printed
  checklist only says to.
- The printed checklist and the script, including the script's own checks and the exit codes.

The scripts in test/ kill real movers partway. They also finish 100 random moves by the script and
by the printed checklist. To see that nothing is lost, they run scripts that later work has put out
of date, and scripts whose copies fail partway. test/owners.sh and test/finishing.py, which has real
SQLite databases, groups and ACLs, need root, and are skipped otherwise. test/answers.sh answers
real moves, and test/any_answers.py answers 200 random ones at random. The scripts in slow/, which
are run by hand, wait out the two minutes that set later work apart from a move. Half a million
small files at each end took 15 seconds to a minute, depending on the disk, and 650 MB. Once they
were all renamed at the destination, with one size and date, it took 22 seconds and 1.1 GB. With an
answer that covered them all, it was 1.7 GB, and `--questions` took 2 GB. NOTES.md has the smaller
rules, and the limits of the inference.
