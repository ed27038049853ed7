# Notes

## Rules that must always hold
1. A source file is called removable only when a separate destination copy matches every byte, and
   never in a round that moves that copy.
2. A shorter copy is called partial only if it matches the source's beginning. It's never
   overwritten if it or its source is in doubt, as README.md defines that.
3. Any other difference keeps both versions whole, whichever gets the name. Whatever the answers,
   the only version that's lost is a half-written copy that would be replaced without them.
4. The survey alters neither tree. Access times, which Linux may update when it reads, don't count.
5. Following the checklist loses nobody's work, even work done between the survey and the script.
6. What couldn't be read is never taken to be missing or to match, and the survey says so.
7. A guess about what happened is worded as a guess, and never makes a file removable by itself.
8. What has changed at the destination since the stop isn't taken for the mover's. Such a file never
   becomes an "earlier copy", and such a folder gets no mode or owner unless an answer gives it.
9. No answer moves or alters a path that has changed since the answers were saved.
10. Setting a file aside lets nobody read it who couldn't before.
11. A saved report and what's printed describe the very same survey, and nothing is printed until
    the report is saved.
12. Nothing that the report's file already held is lost.
13. No step puts a database beside another version's log.
14. No guess gives a path at the destination a right for a group that isn't its source's, or if
    either has an ACL. Nor does one open a folder there to its group or others if its source is in
    doubt. A half-filled folder still gets its source's owner if that was only added to, but not if
    it seems to have been replaced.

## Other rules
Up to "Questions and answers", these say what happens where no answer applies.

### Dating the move
- The move is dated by birth times at the destination, or by change times on a disk that has none.
  It's a run of copies with no pause over two minutes, and it stops at the last one's last write, or
  at its birth if it was given its source's time. So a copy that someone makes within two minutes of
  the stop counts as the mover's. A copy may take a second for each megabyte, so an edit or a new
  mode within that long of its birth can pass for the mover still writing it. Restoring either tree
  from a backup erases this evidence.
- A copy that didn't keep its time, and whose source has gone, looks like a new file. It counts as
  the mover's last only if it came within two seconds of the one before, or if there's no other sign
  of a mover and the source's top folder changed straight after it. People could have done that too,
  so the mover then only "may have".
- Copies that people make later look like a second move, and so does a file that they shorten and
  save anew. Those may be taken for the move if there are several, or if nothing that the mover made
  is still at both ends. The method, the stop and the modes are then judged from those copies.
  Deleting a slow mover's copies can leave a gap that splits its run.
- So the move "may be people's later copying" if the destination's top is older than it, and either
  the top holds an older file or an older folder that the source has too, or nothing in the move
  matches the source. If no such trace of the real move is left, people's copies can't be told from
  it, and rule 8 goes by when those stopped.
- Work on a large copy can make the stop seem later than it was. So a file or folder that changed
  over two minutes after the birth of the last copy that shows a mover is treated, for rule 8, as
  changed since the stop, and such a folder is in doubt. A copy that someone makes straight after
  such work still hides it.
- A file's date that's later than its last change comes from a wrong clock, and isn't an edit.
- The mover "appears to have" done something if the evidence is direct, and "may have" if people's
  deletions or renames could also explain it. One that has removed nothing yet looks as if it
  copies first.

### Short copies and versions
- There may be several partial files, as after a power cut. One is kept as a short copy, and isn't
  overwritten, unless the destination's top folder was born in the same run of copies.
- A partial file may be named `.NAME.XXXXXX`, `NAME.part` or `NAME.partial`, or be in a folder that
  its other files show to be renamed. The source is then copied afresh under its own path, and
  deleting the draft is left to a person.
- A short copy isn't called partial if the times show that someone shortened it, or added to its
  source. It's one of two versions.
- A link is never taken for an earlier copy. Nor is a file if there are no birth times, if the move
  may be people's later copying, or if its last change came later than its copying could have, or
  over two minutes after its birth. A copy that differs and didn't keep its time is no sign of a
  mover by itself, so it has to come before a copy that is, or within two seconds after one.
- A second version's name gets a number if it's taken.

### Deletions and renames
- A file that seems to be deleted on one side is listed so, but the copy that's left is kept. If
  that's the source's, it's copied again, "unless it was deleted there on purpose".
- A rename is recognized if the bytes, size and time match, and on just one side the file or its
  folder has changed since the stop, along with the folder above. If that's the destination, the
  source file is removable. If it's the source, the file is copied under its new name, and the old
  copy stays.
- A folder at the destination also counts as renamed, for its mode, if the mover made it and it
  holds a renamed file whose source's folder isn't at the destination, or is new there.

### Modes and owners
- A person chooses a mode if it's unclear who set it, or if it would make a program run as a
  different owner. They do so too for one that seems unfinished, which is listed with "unless
  someone set it", if its folder has changed in any way since the stop, if the disk has no birth
  times, or for a folder's, if the move may be people's later copying.
- A mode that was set on a source folder passes for an unfinished one if someone then adds to the
  folder or takes from it.
- A mode that's withheld isn't set in part, even where it takes rights away. The rights that count
  are reading, writing and running. The groups are compared as the round's owners will leave them.
- The mover was filling a folder if that holds, at any depth, the last thing that it began, a
  half-written file, or something that it certainly had yet to copy.
- For rule 14, a source folder seems to have been replaced if it's new since the stop or seems to
  have been renamed, itself or with one above. A new group opens a folder if its mode treats the
  group differently from others. A person chooses an owner or a group that the rule holds back.
- A folder whose owner or group is left to a person is listed with both pairs of numbers. The times
  can't tell whether it has changed if it's older than the move, if there are no birth times, or if
  the move may be people's later copying. Nor can they tell whose it should be if it's full but its
  mode is unfinished, or if it holds the last copy of a mover that had begun removing.

### What's left to a person
- These are left to a person, with all that's below them: a path of a different kind at each end; a
  name that the destination has in another spelling, on a disk that ignores case; a pipe, socket or
  device in the source; a copy that's a hard link or a mount of anything in the source; a file at
  both ends that's open for writing; a file that fails to read, even while it's compared with a
  draft or a look-alike; and a file whose copy lacks one of its `user.` attributes.
- A source folder stays, and is listed, while its copy lacks one of its `user.` attributes. What it
  holds is still moved. Owners, times and ACLs needn't match for anything to be removable.
- Links are never followed, apart from the two arguments, and are compared by their targets.
- A copy is separate if its device and inode are. So a network or FUSE mount that mirrors the source
  would pass for a copy: don't give one as the destination.
- The report's times are in UTC. It quotes a name as bash would if it could be misread, as one with
  two spaces could.

### Databases
- A database's set is left to a person if any of it is, as when it's open for writing. A folder is
  no log, and a link is no database.
- A set is renamed whole or not at all. One in the source is taken to be renamed only if all of it
  is, to names that belong together too, and otherwise it's all copied under its own names. After
  `renamed yes`, one stays under the old name unless all of it goes and meets no other's files.
- A second version's name, or a place in `Set aside`, counts as taken if it would form a set with
  another file.

### The script
- It removes a path from the source, or replaces, renames or sets the mode or owner of one at the
  destination, only if that path hasn't changed in any way between the survey and the script's
  start. It checks bytes again at each step, and an earlier copy's date and mode. It never removes
  the source's top folder, and exits with 1 if it skipped a step.
- It skips overwriting a partial file if that or its source has come into doubt since the survey.
  A path gains no rights if its source has changed since then, or for a folder, has come into doubt.
- It skips the steps for a whole set if any of it has changed, come or gone since the survey, and
  the rest of them once one has failed.
- If the system refuses an owner, the script names the folder, but still copies into it. If the
  folder was there already and its group still differs, it gains no rights.
- It writes each copy as `.move-survey.XXXXXXXXXX`, and renames it when it's whole. Only a power cut
  or `kill -9` leaves one behind. Hard links within the source become separate files.

### Questions and answers
- A question can go on less than the report does. It's also asked of a folder that was added to
  after it seems to have been deleted or renamed, and of each uncopied file beside a mover's copy
  that has been edited and has no source, since that may be one of them under a new name.
- A folder isn't taken to be renamed if only some of its files were moved out, one by one.
- `./a`, `a//b` and `0750` are other spellings of `a`, `a/b` and `750`. A line whose answer is `?`
  still has to be well formed. An owner's numbers are below 4294967295.
- The answers were saved at FILE's date, or at its last change if that's earlier. A path has changed
  if its time of change is later by any amount, so one in the same tick of the clock hasn't. It also
  counts as changed if a folder between it and the answered one has, if a folder above it seems to
  have been renamed since, or for a rename, if its other name has changed.
- For `deleted` and `version`, so does a path at one end if the other end's folder has been written
  to since, as it may have been removed there. A new file in that folder explains the write, and so
  can hide such a removal.
- Nothing is copied into a source folder's place while its answer waits, even by a deeper line.
- What a round did counts as a change, so a later round with the same FILE starts nothing anew
  there. It still removes an unchanged source file whose copy in `Set aside` matches, and then the
  folder that this empties, unless its last change since the answers was other than a write.
- If FILE is saved again after a round, that round may be taken for the move. A new file in a
  folder that's `deleted yes` may then be set aside with the rest.
- Of a `deleted` and a `renamed` line for one path, a `yes` wins over a `no`, and then `deleted`
  wins. Between a rename's two names, the nearer line wins, and in a tie a matching copy is renamed.
- `deleted` does nothing for a folder at both ends, unless a round made it while setting aside.
- `version` is followed for a half-written copy too, which is then kept whole.
- If an answer sets aside the copy that a source file was renamed to, that file is copied.
- A folder that was renamed in the source is made anew, and its files are renamed one by one, along
  with those that the source no longer has. A draft, and the old copy of an edited file, stay under
  the old name. If the old folder has changed since the stop, the new one gets its mode. But if
  their groups would differ or the old one has an ACL, it stays 700, and a person chooses.
- An old folder at the destination stays, and is listed, if it has a `user.` attribute.
- A `mode` or an `owner` also applies to what the round makes, copies or renames to that path.
- A taken place becomes `NAME (2).EXT`, and so does a folder's, even `Set aside` itself, if anything
  but a folder has its name at either end. An identical file that's there already counts as the
  source's copy. Answers for paths in `Set aside` do nothing.
- If no folder in `Set aside` keeps others away from a file's place, and not everyone could read the
  file before, it loses its group's and others' rights. If a folder kept anyone out before, it's
  also given to whoever runs the script. If that can't be done, as on FAT or for a file with several
  hard links, the step is skipped.
- A question counts the files that would still arrive under an old name at any depth, and as if the
  answers so far were saved again with its `yes`.

### Saving the report
- FILE is in a tree if a link or a mount leads there, or if it's a hard link of a file there. That,
  and a missing folder, are found once the trees are listed, before any bytes are compared.
- FILE has to be a regular file, and a link is followed. Runs that share it take turns.
- If a run has a reason to exit with 2 and one to exit with 3, it exits with 2.
- A save that fails takes back what it wrote, though a FILE that it made stays, empty. A kill or a
  power cut may leave part of a report. A saved report stays if the output then can't be written.
- FILE may be the file of answers, which is then refused as answers until the report is taken out.
