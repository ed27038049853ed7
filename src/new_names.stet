// Follows the `renamed` answers. A folder is renamed a file at a time, since some of what it holds
// may have to stay behind.
part of fates

// Returns none if there's nothing to settle.
fn Scene.renaming(self, answer: Answer, pair: Pair) -> Cover? {
  if pair.ends is :destination_only(_) { return none }

  is_stale = @changes.has(pair) or (@other_end(pair.path) is some(other) and @changes.has(other))
  cover = Cover { answer, side: :source, is_stale, times: @move }
  if @renames.is_at_or_below(pair.path) { return cover }

  // A round that set this aside would have changed it, or given it a twin.
  if @answers.says_deleted(pair.path) { return none }
  if is_stale or (pair.twin is not none and not answer.is_yes()) { cover } else { none }
}

// What the other end has in this path's place, given the renames.
fn Scene.other_end(self, path: Str) -> read Pair? {
  @in_renames.get((try @renames.apply_to(path)).other)
}

// A file that was renamed in the source is `kept` here, until its copy's fate is known.
fn Scene.fate_of_renamed(self, cover: Cover, pair: Pair, node: Node) -> Fate {
  (is_yes, renamed) = (cover.answer.is_yes(), @renames.apply_to(pair.path))
  other = @other_end(pair.path)
  is_stale = cover.is_stale or (other is some(copied) and @changes.has(copied))
  if node.kind is :folder {
    if is_stale {
      return if is_yes and @has_had_a_round(pair.path, node) { :elsewhere } else { :held }
    }

    is_there = renamed?.side == :destination and other?.ends.is_folder() == true
    return if is_yes and (is_there or @renames.is_at_or_below(pair.path)) {
      :elsewhere
    } else {
      :kept
    }
  }

  if pair.twin?.likeness != :identical and cover.answer.path != pair.path { return :guessed }
  if is_stale { return :held }
  if is_yes and @renames.names.get(pair.path)?.side == :destination { :elsewhere } else { :kept }
}

// Gives a path at the destination the `renamed yes` that its new name has, unless a `deleted` line
// is nearer. In a tie, only the copy of a source file is renamed.
fn Scene.cover_by_new_name(self, pair: Pair, usual: Cover?, covers: Map<Text, Cover>) -> Cover? {
  deletion: Cover? = if usual?.answer.kind == :deleted { usual } else { none }
  renamed = @renames.apply_to(pair.path) else return deletion
  if renamed.side is :destination { return deletion }
  if not @in_renames.has(renamed.other) { return usual }

  theirs = covers.get(renamed.other) else return deletion
  if theirs.side is :destination or theirs.answer.choice != :renamed(true) { return deletion }
  if deletion is some(cover) {
    (ours, others) = (cover.distance_to(pair.path), theirs.distance_to(renamed.other))
    if ours < others or (ours == others and pair.twin is none) { return deletion }
  }

  replica = try pair.ends.node_on(:destination)
  Cover {
    answer: theirs.answer,
    side: :destination,
    is_stale: theirs.is_stale or usual?.is_stale == true or @changes.has(pair),
    times: usual?.times else @runs.around(replica),
  }
}

fn Cover.distance_to(self, path: Str) -> Int { path.count("/") - @answer.path.count("/") }

// What a renamed folder holds at the destination goes along, unless it's new or edited, or the
// source has something else under the new name.
fn Scene.fate_of_old_name(self, cover: Cover, pair: Pair, replica: Node) -> Fate {
  new_name = (@renames.apply_to(pair.path) else return :guessed).other
  in_source = @in_renames.get(new_name)
  if not @renames.names.has(pair.path) {
    is_too_new = cover.times is some(times) and times.is_fresh(replica)
    if is_too_new or pair.twin is not none { return :guessed }
    if in_source is some(original) and not may_prove_identical(replica, original) {
      return :guessed
    }
  }

  if cover.is_stale { return :held }
  if replica.kind is :folder and in_source is not none { :elsewhere } else { :renamed_to(new_name) }
}

// Links and files that match several others have no twins. The next round compares these.
fn may_prove_identical(replica: Node, original: Pair) -> Bool {
  if original.ends is :folders(_, _) { return replica.kind is :folder }

  some(:source_only(node)) = original.workable() else return false
  node.kind == replica.kind
    and original.twin is none
    and (node.kind is not :file
      or (node.size == replica.size
        and node.modified.round_down(2s) == replica.modified.round_down(2s)))
}

// A database and its logs stay under the old name, unless they all go, and meet no others there.
fn rename_sets_whole(edit entries: [Entry]) {
  claim entries.size == (old entries).size
  claim every at, entry in entries {
    entry == (old entries)[at]
      or (differs_in_fate(entry, (old entries)[at]) and entry.ruling.fate is :guessed)
  }

  new_names = Map.of_pairs(entries.filter_map(entry => {
    :renamed_to(name) = entry.ruling.fate else return none
    if entry.pair.ends.is_folder() { none } else { (entry.pair.path, name) }
  }))

  if new_names.is_empty() { return }

  sets = databases.possible_sets(entries, new_names.values())
  for edit entry in entries {
    if new_names.has(entry.pair.path) and not goes_whole(entry.pair.path, new_names, sets) {
      (entry.ruling.fate, entry.ruling.line) = (:guessed, none)
    }
  }
}

fn goes_whole(path: Str, new_names: Map<Text, Text>, sets: Map<Text, Set<Text>>) -> Bool {
  (from, to) = (databases.stem(path), databases.stem(new_names[path]))
  leaving = sets.get(from) else return not sets.has(to)
  sets.get(to)?.size == leaving.size
    and leaving.all(name => new_names.get(name) == "{to}{name[from.size..]}")
}

// A source file waits while its copy does. And someone may have made a folder private, which its
// new name mustn't undo. Returns the new folders that can't safely be given their old one's mode.
fn Scene.match_old_names(self, edit entries: [Entry], covers: Map<Text, Cover>) -> WithheldByPath {
  proved require are_decided(entries, entries, @changes.saved)
  claim are_decided(entries, old entries, @changes.saved)
  claim every at, entry in entries {
    entry.ruling.fate is :held or entry.ruling.fate == (old entries)[at].ruling.fate
  }

  var held = Set<Text>(), old_folders = Map<Text, (Text, Node)>()
  for entry in entries {
    :destination_only(replica) = entry.pair.ends else continue
    cover = covers.get(entry.pair.path) else continue
    renamed = @renames.apply_to(entry.pair.path) else continue
    if cover.answer.kind is not :renamed { continue }

    match entry.ruling.fate {
      :held => held.add(renamed.other)
      :elsewhere if cover.times is some(times) and times.is_since(replica.changed) =>
        old_folders[renamed.other] = (entry.pair.path, replica)
      else => {}
    }
  }

  var unsafe_modes = WithheldByPath()
  for edit entry in entries {
    some(:source_only(node)) = entry.pair.workable() else continue
    if node.kind is not :folder {
      if held.has(entry.pair.path) { entry.ruling.fate = :held }
    } else if old_folders.get(entry.pair.path) is some((old_name, replica))
        and replica.mode != node.mode
        and not @changes.has(entry.pair) {
      if replica.owner.1 == @new_group(entry.pair.path, node) and not replica.has_acl {
        entry.ruling.mode = :chosen(replica.mode)
      } else {
        unsafe_modes[entry.pair.path] = Withheld(:old_folder(old_name), node, replica)
      }
    }
  }

  unsafe_modes
}

// The group of the folder that's to be made for this one of the source's.
fn Scene.new_group(self, path: Str, folder: Node) -> Int {
  if @answers.get(:owner, path)?.choice is some(:owner(owner)) { owner.1 } else { folder.owner.1 }
}

// A source file isn't copied if the destination's copy is taking its name.
fn give_copies(edit entries: [Entry]) {
  proved require every entry in entries { entry.ruling.fate is not :given_its_copy(_) }
  claim are_copies_given(entries)
  claim entries.size == (old entries).size
  claim every at, entry in entries {
    entry == (old entries)[at]
      or (differs_in_fate(entry, (old entries)[at])
        and entry.ruling.fate is :given_its_copy(_)
        and entry.pair.workable() is some(:source_only(node))
        and node.kind is not :folder)
  }

  var modes = Map<Text, Int>()
  for entry in entries {
    invariant every name, _ in modes {
      any other in entries {
        other.ruling.fate == :renamed_to(name) and other.pair.ends is :destination_only(_)
      }
    }

    if entry.ruling.fate is :renamed_to(name) and entry.pair.ends is :destination_only(replica) {
      modes[name] = replica.mode
    }
  }

  for edit entry in entries {
    if entry.pair.workable() is some(:source_only(node))
        and node.kind is not :folder
        and modes.get(entry.pair.path) is some(mode) {
      entry.ruling.fate = :given_its_copy(mode)
    }
  }
}
