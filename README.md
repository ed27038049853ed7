# move-survey

Suppose that you were moving a folder to a new drive, the move was cut off, and people have gone on
working in both places since. move-survey examines the two folders and works out what happened. It
says whether the mover copied everything first or removed files as it went, where it stopped, which
file was half written, which folders never received their final modes, and what has changed on
either side. Then it prints a checklist for finishing the move that keeps the later work.

The survey itself changes nothing in either folder. It calls a source file removable only when a
separate copy matches every byte, and of two versions of a file it keeps both.

It runs on Linux. Build it with `stet build`, which writes tmp/main, and put that on your PATH as
`move-survey`. The script that it writes needs bash 4, GNU coreutils and `cmp`.

## An example
Run these commands in an empty folder. They make a move that copied two files and was cut off in the
third, and then someone adds to one of the copies.

```sh
mkdir -p old/songs new/songs
echo 'good morning' > old/greetings.txt
echo 'cedar and fern' > old/plants.txt
echo 'the river runs to the sea' > old/songs/river.txt
echo 'raven steals the sun' > old/stories.txt

cp -a old/greetings.txt old/plants.txt new
head -c 9 old/songs/river.txt > new/songs/river.txt

sleep 3
echo 'good night' >> new/greetings.txt
```

Now survey it. Your report will have other paths in its first two lines, and another time.

```sh
move-survey old new
```

```text
Source:       /lessons/old
Destination:  /lessons/new

WHAT HAPPENED
The mover appears to have been copying everything before it removed anything.
It seems to have stopped while copying.
The last it's seen to write is songs/river.txt, at 2027-01-15T08:00:09.520847Z.

Files:
        1  arrived whole, and still in the source
        1  half written
        1  different at the two ends
        1  only in the source

Half written:
  songs/river.txt  (9 of 26 bytes)

WHAT HAS CHANGED SINCE, going by the times
  edited at the destination               greetings.txt

CHECKLIST
Close both folders' files first. This holds only until someone changes them again.

1. Copy these again, over their half-written copies.
  [ ] songs/river.txt

2. Copy these to the destination.
  [ ] stories.txt

3. Keep both versions: rename each of these in the source, and then copy it.
  [ ] greetings.txt  ->  greetings (from source).txt

4. Run `sync`, and remove these from the source. A separate copy matches every byte.
  [ ] plants.txt

5. Survey again. Nothing is removable until its copy has been compared.
```

You could follow that by hand, but `--script` writes the same steps as a script. The first round
copies what's missing, and removes only plants.txt.

```sh
move-survey --script --report kept.txt old new > finish.sh
bash finish.sh
find old -type f | sort
```

```text
old/greetings (from source).txt
old/songs/river.txt
old/stories.txt
```

The second round compares the new copies, and removes their sources. That leaves old/ empty.

```sh
move-survey --script --report kept.txt old new > finish.sh
bash finish.sh
find old new -type f | sort
```

```text
new/greetings (from source).txt
new/greetings.txt
new/plants.txt
new/songs/river.txt
new/stories.txt
```

## Finishing your own move
1. Read "Known limits" below, and close any files that are open in the two folders.
2. Run `move-survey SOURCE DESTINATION`, and read the report. DESTINATION is the folder that SOURCE
   was becoming, and not the one above that.
3. Write the script as in the example, read it, and run it. Run it as root if the folders are other
   people's. Each step checks again before it acts, and says so if it's skipped.
4. Do that a second time, since what one round copies is removed only after the next survey has
   compared it.
5. Deal with whatever the report lists under "Look at these yourself".

Keep the first report, because a later one takes your finishing for part of the move. With
`--report FILE`, each run adds its report to FILE, which has to be outside the two folders.

### Answering its questions
Where the survey can only guess, you can tell it. `--questions` prints a file to fill in, and
`--answers` makes the checklist and the script follow that file. Keep it outside the two folders,
since saving it there can change one, and use the same file for both rounds.

    move-survey --questions old new > answers.txt
    move-survey --script --answers answers.txt old new > finish.sh

Each line is `KIND ANSWER PATH`, with the path quoted as in the report, and `.` for the top. Blank
lines, `#` lines and the answer `?` are ignored. With `--answers`, `--questions` asks only the rest.

| Line | What it does |
|-|-|
| `version source words.txt` | That version gets the name, and the other is set aside. You can also answer `destination`, or `both` to keep both as usual. |
| `deleted yes old songs/` | Sets aside a path that's at one end only. `no` keeps it. |
| `renamed yes sound/` | Goes by the source's name. If it was renamed there, the destination's copy gets the new name. `no` keeps both names. |
| `mode 750 sacred` | Sets the mode of a file or folder at the destination, even one that has changed since the stop. |
| `owner 1234:50 sacred` | Does the same for a folder's owner and group. |

No answer deletes a file. What's set aside goes to `Set aside/PATH` at the destination, in folders
with mode 700, for you to throw away.

### Exit codes
| Exit code | Meaning |
|-|-|
| 0 | The survey is complete. |
| 1 | Some paths were unreadable or in use. They're listed, and the checklist leaves them alone. |
| 2 | The arguments are wrong, a folder can't be opened, one folder is in the other, or the answers can't be read or have a bad line. |
| 3 | The report couldn't be saved, or the output couldn't be written. |

## What's proved
The program only reads files, apart from adding to the one that `--report` names. The compiler
checks this, and the runtime confines changes to that path.

A run makes at most one survey. With `--report`, nothing of it is printed until its report has been
added to FILE and synced, and if that fails, the exit code is 3. A run that exits with 2 hasn't
opened FILE to write. That FILE is outside the two folders is only tested.

The rest is proved of the whole survey (`examine` in src/survey.stet), from the two listings and the
bytes that it reads to the list of steps. What it says of a file's bytes holds if that file doesn't
change during the survey.

- A file is removable only if the destination has a copy that matches every byte, or for a link, the
  same target. That copy doesn't have the device and inode of anything listed in the source, and no
  step replaces it, renames it or sets it aside.
- A source file or folder is removed only if its copy has each of its tags, the `user.` attributes.
- A copy is called partial, or is replaced, only if it's shorter than its source and matches as far
  as it goes.
- Every other file in the source is copied, is kept as one of two versions, is set aside, is given
  its renamed copy, or is listed for a person, itself or with its folder. Every folder in the source
  is at the destination already, is made there, is removed as empty, is listed for a person, or is
  one that the answers were found to do away with.
- Copies and new folders go only to names that the destination's listing lacks, or that the same
  round sets aside. A second version's name is in neither listing, and is given just once.
- A source folder is removed only after all that it holds.
- A path that couldn't be listed is left alone, and makes the survey incomplete unless its whole
  folder is left alone anyway. No step is at or below a path that's left alone.
- A copy at its source's path is never called partial if its date, or its source's, shows a write
  since the stop. That misses a source that was replaced by a file with an old date.
- A file or folder at the destination that has itself changed since the stop is never overwritten or
  kept as an earlier copy, and gets no mode or owner but one that an answer gives.
- No copy is overwritten if it or its source is in doubt, and none is kept as an earlier copy below
  a destination folder that seems to have been renamed.
- A mode that no answer chose gives a path at the destination a new right for its group or others
  only if it's the source's mode, the round leaves the path in the source's group, neither has an
  ACL, and for a folder, the source isn't in doubt.
- Each source folder that the checklist makes is given its source's owner and group, unless an
  `owner` line names it. No step gives a folder of the source's any owner but its source's or the
  answered one, or gives one to anything but a folder.
- Only if there are answers is a path set aside, given the source's new name, removed from the
  destination, or given a chosen mode or owner. That never happens to one whose time of change, at
  either end, is after the answers were saved.

Here, "since the stop" means more than two seconds after the stop that the survey infers. That this
is the real stop is only tested. "The fine rules" below say what "in doubt" means.

Three more rules are proved of the planning alone, for a mode or an owner that has no answer:
- A mode at the destination is replaced only if it was judged unfinished or changed in the source.
- An owner there is replaced only if it was judged unfinished.
- An unclear mode or owner is listed for a person, and so is a mode that was withheld.

The proofs stop at the list of steps. They take the listings as true, and would allow a survey that
left everything alone. Two things are checked on every run: that each listed path's folder is listed
too, and that each place in `Set aside` and each new name is free at the destination, isn't below a
path that's left alone, and is given to just one file.

## What's only tested
- Listing the trees with their tags and ACLs, noticing a file that changes or is open or a name that
  differs only in case, and reporting a read that fails during a comparison. One test fails the disk
  at each call in turn.
- That no more is left alone than has to be, so that two rounds finish a move.
- All that's inferred from times: the mover's method, the stop, which short copies are partial,
  unfinished modes and owners, which copies are as the mover left them, who changed what, and
  renames. src/survey.tests plays 1,000 random moves on a fake disk, and compares the method, the
  stop, the partial file, the unfinished folders and the edits with what really happened. It leaves
  out the cases that NOTES.md says the times can't settle, except in checking which file is
  replaced. Other drawn tests date moves of large files, follow the checklist for three rounds, with
  and without birth times, and check each folder's owner and which of two versions has the name.
- That no database ends up beside another version's log. A set that's left alone is proved to get no
  step, but finding the sets, and keeping the others together, is tested on 400 random moves by
  test/databases.py, with answers and with scripts that are out of date.
- That a folder's new owner opens it to nobody wrongly, which mode a renamed folder's new name gets,
  that a mode which a rename would lose is asked about, and that look-alikes find their copies.
- Which questions are asked, reading the answers and when they were saved, and that each answer
  does what it says, or is listed. So are the changes that a path's own times don't show, such as to
  a folder above it, and that a folder at the destination is empty when it's removed.
- How many files a question says will arrive under an old name. test/old_names.py follows such
  answers on random moves, and counts.
- That the report's file keeps what it held when a save fails, the power is cut or two runs share
  it, and that no path or link leads it into either folder. Mounts that do so aren't tested.
- That setting a file aside lets nobody new read it. The script sees to that, and the printed
  checklist only says to.
- The printed checklist and the script, including the script's own checks and the exit codes.

The scripts in test/ kill real movers partway, and run the example above. They also finish 100
random moves by the script and by the printed checklist. To see that nothing is lost, they run
scripts that later work has put out of date, and scripts whose copies fail partway. test/answers.sh
answers real moves, and test/any_answers.py answers 200 random ones at random. test/owners.sh and
the test/finish_*.py scripts, which have real SQLite databases, groups and ACLs, need root, and are
skipped otherwise. The scripts in slow/, which are run by hand, wait out the two minutes that set
later work apart from a move.

## The fine rules
NOTES.md has the smaller rules, and the limits of the inference.

### Two versions of a file
Both versions are kept. If the times show that the destination's is the mover's copy, and that
nobody has touched it, it becomes `NAME (earlier copy).EXT` and the source's takes the name.
Otherwise the source's arrives as `NAME (from source).EXT`. It does so too below a destination
folder that seems to have been renamed since the stop, which is one whose last change was no write
and whose parent has been written to. A new mode can pass for such a rename, and adding to the
folder afterward hides one.

### Short copies and doubt
A path is *in doubt* if it has changed in any way since the stop, or is below a subfolder that has
changed along with its parent, as a renamed one has. Renaming SOURCE or DESTINATION itself isn't
enough to put what it holds in doubt. A short copy is overwritten only if neither it nor its source
is in doubt. Otherwise it's kept as `NAME (short copy).EXT`, so just adding files to a folder and to
its parent can leave you one to throw away.

### Databases
A file NAME and any `NAME-wal`, `NAME-shm` or `NAME-journal` beside it, at either end, are a set: an
SQLite database and its logs. If both ends hold some of a set, but not the same names with the same
bytes, all of it is left to you, whatever the answers. If an end's database is whole, opening and
closing it folds its log in. Once no log is left, survey again. Sets go by these names alone, so
other files that belong together are handled one by one.

### Owners and modes
Folders that the checklist makes, or that the mover was filling, get their source's owner and group.
If the times show that a folder has changed since the stop, or can't tell, no guess sets its mode or
owner, and the choice is yours.

Without a `mode` answer, a path that's already at the destination gains no rights for its group or
others if the two ends' groups would still differ, if either has an ACL, or if it's a folder whose
source is in doubt, even just from being added to. It's listed and asked about, with both modes and
both groups, and its source may be removed in that round. Groups go by their numbers, and only POSIX
ACLs are seen. This doesn't cover what the checklist makes or copies, or a hard link's other names.

### Renames
Files with one size and date are told apart by their bytes, so each is matched with its own renamed
copy. If their bytes match too, only their names can tell them apart, and otherwise they're copied
again. So is a renamed copy that didn't keep its date.

If a file or folder is taken to be renamed at the destination, by the survey or by your answer, and
its mode isn't its source's, it's listed and asked about under its new name. Only an answer sets it.
That round still removes the source's, so later reports won't mention it. A folder is recognized by
a renamed file that's in it or in a renamed folder above it, so an empty one by itself isn't.

If a folder was renamed at the destination, whatever has no matching copy there still arrives under
the old name, even with `renamed yes`. So does every link. The question then says how many files
that is, as in `2 files will still arrive under the old name`, and moving them is up to you. It
counts links, but not empty folders.

### Answers
A `deleted` or `renamed` answer for a folder covers what it holds, except what's new or edited since
the stop. A line for a deeper path wins, and the folder's old name goes once it's empty.

If a path has changed since you saved the answers, it's left as it is and listed for you. Look at
it, and save them again. An answer with nothing to settle is listed with the reason. Nothing in
`Set aside` is asked about.

### The saved report
`--report FILE` goes with any other option. It saves what would be printed without `--script` or
`--questions`, from the same survey as whatever is printed. FILE is made if it's missing, but its
folder isn't. If FILE holds anything, the report is added after one extra newline. If the report
can't be saved, nothing is printed.

## Known limits
These can lose or damage something:
- A git repository that had a later commit in the source comes out broken, since a file such as
  `.git/refs/heads/main (earlier copy)` makes `git log --all` and `git gc` fail.
- A copy that was moved to a trash folder inside the destination, such as `.Trash-1000`, counts as
  renamed, so its source is removed and emptying the trash loses the file.
- If the mover was tried twice, or was writing over an older backup, the file that it cut off is
  called edited and keeps the name, and the whole one arrives as `NAME (from source).EXT`.
- A whole `.words.txt.backup` that the mover has moved is called a draft that "can go" if it matches
  the beginning of an uncopied words.txt, though it may be the only copy of that version.
- If a copy loses a tag after the survey, the script still removes its source, and the tag is lost.
- Giving the two folders in the wrong order brings no warning, and the checklist then removes files
  from the new drive and gives a half-written copy the whole file's name.
- A copy that someone shortens and saves anew within two minutes of the stop is overwritten as half
  written, with no doubt shown.
- If a source file is replaced by a longer one that has an old date, its whole copy is called half
  written and kept only as a short copy that "can go", and the mover's method may be misjudged.
- A half-written file counts as arrived if its source has been renamed, and no round says that it's
  cut off.
- A duplicate can pass for a renamed copy, and then only one of its names arrives.
- A new owner that was given in the source after the copy was made isn't listed, and is lost.
- If root moved the files with `cp -r`, nothing says that their owners and dates are lost, so people
  can be locked out of their own private files.
- `--script --report FILE` with its output sent to the same FILE leaves the report above the script,
  and bash then runs the report's lines, including any command in a file's name.

These can let the wrong people read something:
- A folder's ACL isn't carried over, so a private one that was shared with one person can be made as
  a plain 750, for its whole group.
- Setting the mode of a file at the destination also sets it for that file's other hard links, which
  may have been meant to stay private.
- If a folder was made private at the destination and renamed in the source, its files arrive again
  in an open folder under the new name, unless you answer.
- If a file was made private in the source and edited, its earlier copy keeps the old, open mode.
- If a folder was renamed and made private in the source, one new file in its old copy is enough for
  `renamed yes` to give the new name the old, open mode.
- A folder whose mode you're asked to choose is filled in the same round, so private files can be
  copied into it while it's still open.
- If an open folder at the destination is renamed to a private source folder's name, that passes for
  a mode that someone set, and the private files are copied into it with no question.

These only get in the way:
- The script is slow, as removing 2,000 small files took 8 seconds, which would be over half an hour
  for half a million.
- If a folder was renamed at the destination, and one of its files was moved into a new folder with
  the old name, the question puts the rename in the source, and `yes` undoes it.
- "Keep only the new name" is untrue of empty folders, and of any file whose new name is in a folder
  that you answer with `deleted yes`, since those come back under the old name.
- With renames at both ends, the count of files that will arrive under an old name can be too low,
  as it was in 2 of 2,500 random moves.
- A source folder that has a tag and was renamed at the destination is never removed, since each
  round says to copy its tags, and with no answer an empty folder is made under its old name.
- If the source has its own `Set aside`, and the destination's has been renamed, setting a file
  aside fails in the first round, and finishing takes three.
- A file with a tag whose name isn't UTF-8 is listed as unreadable.
- In a set-group-id destination, a folder with mode 700 is made as 2700, and the next round lists it
  as never having received its final mode.
- Only root can empty a read-only source folder, since the checklist has no step to open it.
- A link to a full path in the source is left dangling, as `mv` would leave it, and isn't listed.
- The script can't reach a path of over 4,096 bytes, though the survey can, so those steps fail.

Surveying half a million small files at each end took 15 seconds to a minute, depending on the disk,
and 650 MB. Once they were all renamed at the destination, with one size and date, it took 22
seconds and 1.1 GB. An answer that covered them all took 1.7 GB, and `--questions` took 2 GB.
