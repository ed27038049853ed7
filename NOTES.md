# Notes

## Open questions
- **Is a file that someone deleted on one side meant to stay deleted?** Two trees can't show that
  for certain. The survey says when it looks so, but the checklist keeps the copy that's left.
- **Do access times count as altering a tree?** We take it that they don't. Linux may update them
  when the survey reads, unless the disk is mounted read-only or with `noatime`.

## Rules that must always hold
1. A source file is called removable only when a separate destination copy matches every byte.
2. A shorter copy is called partial only if it matches the source's beginning.
3. Any other difference keeps both versions.
4. The survey alters neither tree.
5. Following the checklist loses nobody's work, even work done after the survey.
6. What couldn't be read is never taken to be missing or to match, and the survey says so.
7. A guess about what happened is worded as a guess, and never makes a file removable by itself.
