# move-survey

Examines both ends of an interrupted folder move, on Linux. It works out whether the mover copied
everything first or removed files as it went, where it stopped, which file was half written, which
folders never received their final modes, and what people have changed on either side since. Then
it prints a checklist for finishing that keeps the later work. It changes nothing itself.

Build it with `stet build`, which writes tmp/main, and put that on your PATH as `move-survey`.

    move-survey old/lessons new/lessons

The second folder is the one that the first was becoming, not the one above that. The report begins
like this:

    WHAT HAPPENED
    The mover appears to have been copying everything before it removed anything.
    It seems to have stopped while copying.
    The last it's seen to write is songs/river.wav, at 2027-01-15T08:00:09.000Z.

With `--script`, it prints the checklist as a bash script, which needs GNU coreutils and `cmp`. Each
step checks again before it acts, and says so if it's skipped.

    move-survey --script old/lessons new/lessons > finish.sh
    bash finish.sh

Close any files in the two folders and read the script first. Finishing takes two rounds, since what
the first one copies is removed only after the next survey has compared it. Keep the first report,
because a later one takes your finishing for part of the move.

| Exit code | Meaning |
|-|-|
| 0 | The survey is complete. |
| 1 | Some paths were unreadable or in use. They're listed, and the checklist leaves them alone. |
| 2 | The arguments are wrong, a folder can't be opened, or one folder is in the other. |
| 3 | The output couldn't be written. |

## What's proved
- The program only reads files. The compiler checks this, and the runtime enforces it.
- When two files are compared, and neither changes meanwhile, they're found identical exactly when
  every byte matches. The copy is found to be a beginning exactly when it's shorter and matches as
  far as it goes.
- Such a copy never has the device and inode of anything that was listed in the source.
- The checklist removes only a file whose copy was found identical. A copy is called partial, or is
  replaced, only if it was found to be a beginning. Any other two files at the same path that
  were found to differ are listed for keeping both.
- A file at its source's path that was written more than two seconds after the inferred stop is
  never judged partial. One that was changed in any way after that is never judged to need its
  source's mode.

## What's only tested
- Listing the trees, noticing a file that changes, comparing links and tags, and handing each
  comparison's answer to the right path.
- All that's inferred from times: the mover's method, the stop, who changed what, and renames.
- Choosing free names, the wording of the report, and the script.

The scripts in test/ kill real movers partway, and follow the checklist for 100 random moves to see
that nothing is lost. Half a million small files at each end took 13 seconds and about 550 MB.
NOTES.md has the smaller rules, and the limits of the inference.
