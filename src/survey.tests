// Checks what the survey infers of random moves against what really happened.
import io
import system { FakeDisk }
import ./answered
import ./drawn_moves { Deed, Move, Work }
import ./findings { Finding }
import ./pairs { End, Files, Side }
import ./questions
import ./report
import ./story { Method }
import ./tree { Node, Owner }

with Fs, Disk, FileInfo, FileControl = FakeDisk.new()

const move_count = 1000
const busy = 5  // the most things that people do after a move

// A kernel's clock moves in ticks, so several things may seem to happen at once.
fn dated(node: Node, move: Move, tick: Duration) -> Node {
  Node {
    ..node,
    modified: node.modified.round_down(tick),
    changed: node.changed.round_down(tick),
    born: if move.has_births { move.births[node.identity.inode].round_down(tick) } else { none },
  }
}

fn surveyed(move: Move, tick: Duration = 1ms, lines: Str = "") -> Survey {
  source = End(:source, drawn_moves.top(:source))
  destination = End(:destination, drawn_moves.top(:destination))
  given = answers.parse(lines, Clock.now())
  var all = gather(source, destination, given)
  for edit pair in all {
    pair.ends = match pair.ends {
      :source_only(node) => :source_only(dated(node, move, tick))
      :destination_only(node) => :destination_only(dated(node, move, tick))
      :folders(ours, theirs) => :folders(dated(ours, move, tick), dated(theirs, move, tick))
      :files(files) => :files(Files {
        ..files,
        source: dated(files.source, move, tick),
        replica: dated(files.replica, move, tick),
      })
      :blocked(_) => panic("nothing is in the way")
    }
  }

  conclude(answered.tops, all, given)
}

fn Survey.paths_found(self, finding: Finding) -> List<Text> {
  @entries.filter(entry => entry.finding == finding).map(entry => entry.pair.path)
}

// Whether the mover made this, it's still at both ends, and nobody has touched it.
fn is_at_both_ends(move: Move, path: Str) -> Bool {
  (move.done.has(:copy_file(path)) or move.done.has(:make_folder(path)))
    and not (path.is_empty() or move.done.has(:remove(path)) or move.is_touched(path))
}

fn is_anchored(move: Move) -> Bool {
  move.done.any(
    step => step is :copy_file(path) | :make_folder(path) and is_at_both_ends(move, path)
  )
}

fn has_untouched_partial(move: Move) -> Bool {
  move.partial is some((path, source)) and not move.is_touched(path) and not move.is_touched(source)
}

// NOTES.md: copies that people make look like a second mover's, and may outweigh the first's.
fn is_imitated(move: Move) -> Bool {
  move.deeds.count(deed => is_imitation(deed)) > if is_anchored(move) { 1 } else { 0 }
}

fn is_imitation(deed: Deed) -> Bool {
  deed.work is :copy_by_hand or (deed.work is :save_anew and deed.side is :destination)
}

// NOTES.md: a plain copy whose source has gone is recognized only if it came with no pause.
// And people can make a gap in a slow mover's run, by deleting or replacing its copies.
fn does_last_show(move: Move) -> Bool {
  is_slow = move.mover.pause > 2s
  if is_slow
      and move.deeds.any(deed => deed.side is :destination and deed.work is :delete | :save_anew) {
    return false
  }

  if move.partial is not none { return has_untouched_partial(move) }

  is_backdated = move.mover.keeps_times and move.done.has(:copy_file(move.last))
  is_at_both_ends(move, move.last)
    or (is_backdated and not move.is_touched(move.last))
    or (move.deeds.is_empty() and not is_slow and not move.last.is_empty())
}

test "the method and the stage of a move that nobody has touched since" {
  move = drawn_moves.play(each(0..move_count), 0)
  if not does_last_show(move) { return }

  (_, told) = surveyed(move).move else panic("the move wasn't found")
  removed = move.removed_files().size
  left = move.copied_files().size - removed
  was_copying = move.undone.any(step => step is :copy_file(_) | :make_folder(_))
  expect (told.stage is :copying) == was_copying
  if move.mover.removes_as_it_goes {
    if removed > 0 and was_copying {
      expect told.method == :removed_as_it_went
      expect told.is_certain
        == (move.mover.keeps_times or move.partial is not none or is_anchored(move))
    }
  } else if left >= 2 {
    expect told.method == :copied_first and told.is_certain
    if removed > 0 and move.done.last() is some(:remove(path)) {
      expect told.stage == :removing(tree.parent(path) else panic("the top stays"))
    }
  }
}

test "nothing is said to have changed if nobody has touched it" {
  move = drawn_moves.play(each(0..move_count), 0)
  if not does_last_show(move) { return }

  expect not report.write(surveyed(move)).contains("WHAT HAS CHANGED")
}

test "the method that a mover appears to have had is the one that it had" {
  seed = each(0..move_count)
  move = drawn_moves.play(seed, 1 + seed % busy)
  if is_imitated(move) { return }

  for tick in [1ms, 50ms] {
    if surveyed(move, tick).move is some((_, told)) and told.is_certain {
      // One that has removed nothing yet looks as if it copies first.
      was_removing = move.mover.removes_as_it_goes and not move.removed_files().is_empty()
      expect told.method == if was_removing { Method.removed_as_it_went } else { :copied_first }
    }
  }
}

test "the stop and the partial file are the real ones" {
  seed = each(0..move_count)
  move = drawn_moves.play(seed, seed % (busy + 1))
  if is_imitated(move) { return }

  found = surveyed(move)
  if found.move is some((times, _)) {
    // NOTES.md: a new file, and a deletion in the source straight after it, look like a move.
    may_be_misled =
      times.is_doubtful and move.deeds.any(deed => deed.work is :delete and deed.side is :source)
    expect times.stop < move.stop + 2s or may_be_misled
  }

  if does_last_show(move) {
    expect found.move is some((times, _)) and times.last == move.last
    expect found.move is some((times, _)) and times.stop > move.stop - 2s
  }

  partials = found.paths_found(:partial(true)) + found.paths_found(:partial(false))
  expect partials.all(path => path == move.partial?.0)
  if has_untouched_partial(move) { expect partials.size == 1 }
}

test "the partial file is still found if a folder above it is seen to be renamed" {
  move = drawn_moves.play(each(0..move_count), 0)
  (path, _) = move.partial else return
  (folder, some(rest)) = path.cut('/') else return
  side = each(Side.all)
  move.rename(side, folder, "renamed")

  found = surveyed(move)
  partials = found.paths_found(:partial(true))
  real: Text = if side is :destination { "renamed/{rest}" } else { path }
  expect partials.all(partial => partial == real)
  if not found.paths_found(:renamed(side)).is_empty() { expect partials == [real] }
}

test "only the mover's own half-written copy is replaced, whatever people have done" {
  seed = each(0..move_count)
  move = drawn_moves.play(seed, 3 * busy)
  for partial in surveyed(move).steps.to_finish {
    expect move.partial?.0 == partial.path
    expect not move.was_done(Work.all, :destination, partial.path)
  }
}

test "the folders that never received their final modes are the real ones" {
  seed = each(0..move_count)
  move = drawn_moves.play(seed, seed % (busy + 1))
  if is_imitated(move) { return }

  found = surveyed(move)
  unfinished = found.paths_found(:folder(:unfinished))
  doubted = found.paths_found(:folder(:perhaps_unfinished))
  for path in unfinished + doubted {
    // NOTES.md: a later change to what a source folder holds hides that its mode was set.
    is_hidden = move.was_done([:chmod], :source, path)
      and move.deeds.any(deed => deed.side is :source and tree.parent(deed.path) == path)
    expect move.unfinished.has(path) or is_hidden
  }

  if does_last_show(move) {
    changed = move.changed_paths()
    for path in move.unfinished {
      listed = if changed.has(path) { doubted } else { unfinished }
      expect listed.has(path) or move.is_touched(path)
    }
  }
}

test "no round of the checklist undoes a mode that someone set at the destination" {
  var move = drawn_moves.play(each(0..100), 0)
  move.has_births = each(true, false)
  paths = move.set_every_mode(each(0o700, 0o755))
  for _ in 0..3 {
    steps = surveyed(move).steps
    expect not steps.modes_to_set.any(change => paths.has(change.path))
    move.follow(steps)
  }
}

test "no round of the checklist sets the mode or owner of a folder that someone has changed" {
  seed = each(0..300)
  var move = drawn_moves.play(seed, seed % (2 * busy))
  if each(false, true) { move.make_private_folder() }

  // NOTES.md: if no file of the mover's is left, people's copies can't be told from the move.
  if not move.has_left_a_file() { return }

  folders = move.changed_paths().filter(path => Fs.is_folder("new/{path}".trim_suffix("/")))
  for _ in 0..3 {
    steps = surveyed(move).steps
    expect not steps.modes_to_set.any(change => folders.has(change.path))
    expect not steps.owners_to_set.any(change => folders.has(change.path))
    move.follow(steps)
  }
}

test "whatever is renamed at the destination, no mode is lost without a question" {
  seed = each(0..500)
  move = drawn_moves.play(seed, 0)
  first_paths = move.rename_some(seed)
  var found = surveyed(move)
  if each(false, true) {
    found = surveyed(move, lines: questions.write(found).replace("renamed ?", "renamed yes"))
  }

  (steps, asked) = (found.steps, questions.write(found))
  sources = tree.scan(drawn_moves.top(:source)).nodes
  for path, replica in tree.scan(drawn_moves.top(:destination)).nodes {
    first_path = first_paths[replica.identity.inode]
    source = sources.get(first_path) else continue
    if first_path == path { continue }

    is_asked = asked.contains("mode ? {path}{if replica.kind is :folder { "/" } else { "" }}\n")
    goes = steps.removable.any(removal => removal.path == first_path)
      or steps.emptied_folders.has(first_path)
    if source.mode == replica.mode { expect not is_asked } else if goes { expect is_asked }
    if is_asked {
      expect steps.left_to_people.any(entry => entry.pair.path == path)
    }

    expect not (steps.modes_to_set + steps.chosen_modes).any(change => change.path == path)
  }
}

fn folder_owners(side: Side) -> Map<Text, Owner> {
  nodes = tree.scan(drawn_moves.top(side)).nodes
  Map.of_pairs(nodes.filter_map((path, node) => if node.kind is :folder {
    (path, node.owner)
  } else {
    none
  }))
}

test "a folder that the mover didn't finish gets its owner, unless someone has changed it" {
  seed = each(0..move_count)
  var move = drawn_moves.play(seed, seed % (busy + 1))
  if is_imitated(move) or not does_last_show(move) { return }

  (wanted, before) = (folder_owners(:source), folder_owners(:destination))
  replaced: List<Text> = wanted.filter_map((path, owner) => {
    if before.get(path)?.0 != owner.0 and move.seems_renamed(:source, path) { path } else { none }
  })

  changed = move.changed_paths() + replaced
  steps = surveyed(move).steps
  move.follow(steps)
  for path, owner in folder_owners(:destination) {
    if not before.has(path) {
      expect owner == wanted[path]
    } else if not wanted.has(path) or not tree.holds(path, move.last) {
      expect owner == before[path]
    } else if changed.has(path) {
      expect owner == before[path]
      expect owner == wanted[path] or steps.left_to_people.any(entry => entry.pair.path == path)
    } else if not move.done.has(:set_mode(path)) {
      expect owner == wanted[path]
    }
  }
}

test "if nobody has renamed anything, every file arrives under its own name" {
  move = drawn_moves.play(each(0..move_count), 0, has_duplicates: true)
  _ = move.set_every_mode(0o750)
  found = surveyed(move)
  expect found.steps.removable.all(removal => removal.replica_path == removal.path)
  expect not found.entries.any(entry => entry.finding is :renamed(_))
}

test "an edit to a file that's at both ends is put down to the side that made it" {
  seed = each(0..move_count)
  move = drawn_moves.play(seed, busy)
  if is_imitated(move) or not does_last_show(move) { return }

  for entry in surveyed(move).entries {
    :files(files) = entry.pair.ends else continue
    if files.likeness is :identical { continue }

    path = entry.pair.path
    writes: List<Work> = [:add, :append, :alter, :shorten, :save_anew]
    expect entry.finding
      == match (
        move.was_done(writes, :source, path),
        move.was_done(writes, :destination, path) or move.was_done([:copy_by_hand], :source, path),
      ) {
        (true, true) => Finding.differs(:both)
        (true, false) if move.changed_paths().has(path) or move.seems_renamed(:destination, path) =>
          :differs(:one(:source))
        (true, false) => :earlier_copy(:one(:source))
        (false, true) => :differs(:one(:destination))
        (false, false) => :partial(not Side.all.any(side => move.is_in_doubt(side, path)))
      }
  }
}

// Takes two rounds, and checks that of each two versions, the named side's has the name in the end,
// and the other is at the destination too.
fn expect_names(edit move: Move, side_for: fn(Text) -> Side?) {
  var versions = List<(Text, List<u8>, List<u8>)>()
  for entry in surveyed(move).entries {
    path = entry.pair.path
    :files(files) = entry.pair.ends else continue
    if files.likeness is :identical or entry.finding is :partial(_) { continue }

    side = side_for(path) else continue
    (ours, theirs) = (Fs.files["old/{path}"], Fs.files["new/{path}"])
    versions.push(if side is :source { (path, ours, theirs) } else { (path, theirs, ours) })
  }

  for _ in 0..2 { move.follow(surveyed(move).steps) }
  for (path, named, other) in versions {
    expect Fs.files["new/{path}"] == named
    expect Fs.files.any((name, bytes) => name.starts_with("new/") and bytes == other)
  }
}

test "the source's version takes the name from a copy that's as the mover left it" {
  seed = each(0..move_count)
  var move = drawn_moves.play(seed, 2 * busy)
  if is_imitated(move) or not does_last_show(move) { return }

  changed = tree.scan(drawn_moves.top(:destination)).nodes
      .keys()
      .filter(path => move.seems_renamed(:destination, path))
    + move.changed_paths()
  expect_names(edit move, path => if changed.has(path) { Side.destination } else { Side.source })
}

test "and from one that a power cut left with zeros at its end" {
  var move = drawn_moves.play(each(0..300), 0)

  // NOTES.md: such a copy is no sign of a mover, so it has to come straight after one that is.
  if not is_anchored(move) or move.mover.pause > 2s { return }

  move.pad_partial()
  expect_names(edit move, _ => Side.source)
}

test "a file that has changed at the destination keeps its name, whatever people have done" {
  set_time_limit(120s)
  var move = drawn_moves.play(each(0..move_count), 4 * busy)

  // NOTES.md: if no file of the mover's is left, people's copies can't be told from the move.
  was_copied_by_hand = move.deeds.any(deed => deed.work is :copy_by_hand)
  if was_copied_by_hand and not move.has_left_a_file() { return }

  changed = move.changed_paths()
  expect_names(edit move, path => if changed.has(path) { Side.destination } else { none })
}

fn tag_folder(path: Path) {
  folder = io.Folder.open_to_edit(path)
  expect FileControl.set_attribute(folder.handle, "user.xdg.comment", "ask first") == :done
}

fn planned() -> Checklist {
  source = End(:source, drawn_moves.top(:source))
  destination = End(:destination, drawn_moves.top(:destination))
  examine(answered.tops, source, destination).steps
}

test "a source folder stays while it has a tag that its copy lacks" {
  for path in ["old/a/b/1", "new/a/b/1"] { Fs.files[path] = [1] }
  tag_folder("old/a/b")
  expect planned().emptied_folders.is_empty()
  expect planned().left_to_people.map(entry => entry.pair.path) == ["a/b"]
  expect planned().removable.size == 1

  tag_folder("new/a/b")
  expect planned().emptied_folders == ["a/b", "a"] and planned().left_to_people.is_empty()
}

test "on a disk that ignores case, a file isn't copied over one that's spelled differently" {
  Fs.ignores_case = true
  Fs.files["old/notes.txt"] = [1]
  Fs.files["new/Notes.txt"] = [2]
  expect planned().to_copy.is_empty()
  expect planned().left_to_people.map(entry => entry.pair.path) == ["notes.txt"]
}

test "each name that a step writes to is free on the disk itself" {
  Fs.ignores_case = each(true, false)
  paths: List<Text> = ["a", "A", "a/b", "a/B", "A/b"]
  Fs.files["old/{each(paths)}"] = [1]
  Fs.files["new/{each(paths)}"] = [2]
  steps = planned()
  for path in steps.folders_to_make
      + steps.to_copy
      + steps.to_keep_both.map(step => step.new_path) {
    expect not drawn_moves.top(:destination).exists(path)
  }

  // So it isn't met by leaving everything alone.
  if not Fs.ignores_case {
    expect steps.left_to_people.all(entry => entry.pair.ends == :blocked(:kinds_differ))
  }
}
