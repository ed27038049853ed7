// Looks for the copies that are under another name. Names, sizes and times only propose a pair, and
// the bytes decide.
import system
import ./answers { Answers }
import ./aside { Places }
import ./compare { Likeness }
import ./pairs { End, Pair, Side, Twin }
import ./rename_traces
import ./timeline
import ./tree

// The pairs are as they were, apart from twins that are on one side only, and from files that
// turned out to be unreadable.
pub spec fn are_kept(after: [Pair], before: [Pair]) -> Bool {
  after.size == before.size and every at, pair in after {
    pair.path == before[at].path
      and (pair.ends == before[at].ends
        or (pair.ends is :blocked(:unreadable(_, _)) and not before[at].ends.is_folder()))
      and pair.belongs_with == before[at].belongs_with
      and (pair.twin == before[at].twin or any other in before {
        pair.twin?.path == other.path and other.ends is :source_only(_) | :destination_only(_)
      })
  }
}

// Each proposal has the position of a lone source file, and then that of one at the destination.
spec fn are_lone_files(proposals: [(Size, Size)], all: [Pair]) -> Bool {
  every proposal in proposals {
    is_lone_file(:source, proposal.0, all) and is_lone_file(:destination, proposal.1, all)
  }
}

spec fn is_lone_file(side: Side, at: Size, all: [Pair]) -> Bool {
  at < all.size and match all[at].ends {
    :source_only(node) => side is :source and node.kind is :file
    :destination_only(node) => side is :destination and node.kind is :file
    else => false
  }
}

pub fn find(edit all: [Pair], source: End, destination: End) {
  claim never uses files except [files.read]
  claim are_kept(all, old all)
  claim every at, pair in all {
    pair.twin == (old all)[at].twin or pair.is_twin_true(source, destination)
  }

  // Some movers write under a temporary name, and rename the file when it's whole.
  drafts = beginnings(all, pair => final_path(pair.path))
  join(edit all, drafts, :beginning, source, destination)

  join_look_alikes(edit all, source, destination)

  // The mover may have been cut off in such a folder.
  renamed = renamed_folders(all)
  cut_off = beginnings(all, pair => path_in_source(pair, renamed))
  join(edit all, cut_off, :beginning, source, destination)
}

// Looks for the copies that an earlier round made of what the answers set aside.
pub fn find_set_aside(edit all: [Pair], answers: Answers, source: End, destination: End) {
  claim never uses files except [files.read]
  claim are_kept(all, old all)
  claim every at, pair in all {
    pair.twin == (old all)[at].twin or pair.is_twin_true(source, destination)
  }

  if answers.given.is_empty() { return }

  for (ours, theirs) in set_aside_copies(all, answers) {
    invariant are_kept(all, old all)
    invariant every at, pair in all {
      pair.twin == (old all)[at].twin or pair.is_twin_true(source, destination)
    }

    if all[ours].twin is not none { continue }

    is_match = pairs.is_identical(source, all[ours].path, destination, all[theirs].path) catch e {
      if e is :unreadable(side, _) {
        all[if side is :source { ours } else { theirs }].ends = :blocked(e)
      }

      continue
    }

    if is_match {
      all[ours].twin = Twin { path: all[theirs].path, likeness: :identical }
    }
  }
}

// Proposes each file in Set aside that has the place and the size of one that's to go there.
fn set_aside_copies(all: [Pair], answers: Answers) -> List<(Size, Size)> {
  claim every proposal in result {
    proposal.0 < all.size
      and all[proposal.0].ends is :source_only(_) | :files(_)
      and not all[proposal.0].ends.is_folder()
      and is_lone_copy(proposal.1, all)
  }

  places = Places(all)
  var there = Map<Text, Size>(), found = List<(Size, Size)>()
  for at, pair in all {
    invariant every _, theirs in there { is_lone_copy(theirs, all) }

    if pair.ends is :destination_only(node)
        and node.kind is not :folder
        and places.holds(pair.path) {
      there[pair.path] = at
    }
  }

  if there.is_empty() { return found }

  for at, pair in all {
    original = match pair.ends {
      :source_only(node) if node.kind is not :folder and answers.says_deleted(pair.path) => node
      :files(files)
        if files.likeness is not :identical
          and answers.get(:version, pair.path)?.choice == :version(:destination) => files.source
      else => continue
    }

    for place in places.used_for(pair.path) {
      if there.get(place) is some(theirs)
          and all[theirs].ends.node_on(:destination)?.size == original.size {
        found.push((at, theirs))
      }
    }
  }

  found
}

spec fn is_lone_copy(at: Size, all: [Pair]) -> Bool {
  at < all.size and all[at].ends is :destination_only(node) and node.kind is not :folder
}

fn join(
  edit all: [Pair],
  proposals: [(Size, Size)],
  wanted: Likeness,
  source: End,
  destination: End,
) {
  proved require are_lone_files(proposals, all)
  claim never uses files except [files.read]
  claim are_kept(all, old all)
  claim every at, pair in all {
    pair.twin == (old all)[at].twin or pair.is_twin_true(source, destination)
  }

  for (ours, theirs) in proposals {
    invariant are_kept(all, old all)
    invariant every at, pair in all {
      pair.twin == (old all)[at].twin or pair.is_twin_true(source, destination)
    }

    files = pairs.compare_files(source, all[ours].path, destination, all[theirs].path) catch e {
      // Otherwise each is handled as the lone file that it seems to be.
      if e is :unreadable(side, _) {
        all[if side is :source { ours } else { theirs }].ends = :blocked(e)
      }

      continue
    }

    if files.likeness == wanted {
      all[ours].twin = Twin { path: all[theirs].path, likeness: files.likeness }
      all[theirs].twin = Twin { path: all[ours].path, likeness: files.likeness }
    }
  }
}

// Proposes each lone file at the destination as the beginning of the one at its `original_path`.
fn beginnings(all: [Pair], original_path: fn(Pair) -> Text?) -> List<(Size, Size)> {
  claim are_lone_files(result, all)

  var waiting = Map<Text, Size>(), found = List<(Size, Size)>()
  for at, pair in all {
    invariant every _, ours in waiting { is_lone_file(:source, ours, all) }

    if pair.ends is :source_only(node) and node.kind is :file and pair.twin is none {
      waiting[pair.path] = at
    }
  }

  for at, pair in all {
    if pair.ends is :destination_only(node)
        and node.kind is :file
        and pair.twin is none
        and original_path(pair) is some(path)
        and waiting.get(path) is some(original) {
      found.push((original, at))
    }
  }

  found
}

// rsync writes .NAME.XXXXXX, and file managers write NAME.part or NAME.partial.
fn final_path(draft: Str) -> Text? {
  if (draft.strip_suffix(".part") else draft.strip_suffix(".partial")) is some(path) { return path }

  name = tree.name(draft)
  (final_name, some(letters)) = (try name.strip_prefix(".")).cut_last('.') else return none
  if letters.size == 6 { "{draft.trim_suffix(name)}{final_name}" } else { none }
}

// Maps each destination folder to the source's other name for it, going by the twins below them.
// Names are enough here, since the bytes decide what comes of it.
fn renamed_folders(all: [Pair]) -> Map<Text, Text> {
  var folders = Map<Text, Text>()
  for pair in all {
    (:source_only(_), some(twin)) = (pair.ends, pair.twin) else continue
    var ours = pair.path[..], theirs = twin.path[..]
    while rename_traces.folders_shown_by_name(ours, theirs) is some(above) {
      (ours, theirs) = above
      folders[theirs] = ours
    }
  }

  folders
}

// A copy that has been given its source's time was finished, so this returns none for one.
fn path_in_source(pair: Pair, renamed: Map<Text, Text>) -> Text? {
  if timeline.is_redated(try pair.ends.node_on(:destination)) { return none }

  path = final_path(pair.path) else pair.path
  var folder = path[..]
  loop {
    folder = try tree.parent(folder)
    if renamed.get(folder) is some(ours) { return "{ours}{path.trim_prefix(folder)}" }
  }
}

// The positions of the files that are still to be told apart, each with a hash of what has been
// read.
type Hashes = Map<Size, u64>

// A file's start nearly always tells it from its look-alikes, so the rest is seldom read.
const first_bytes = 4096
const parts: List<(Size, Size)> = [(0, first_bytes), (first_bytes, system.no_limit)]

fn join_look_alikes(edit all: [Pair], source: End, destination: End) {
  claim never uses files except [files.read]
  claim are_kept(all, old all)
  claim every at, pair in all {
    pair.twin == (old all)[at].twin or pair.is_twin_true(source, destination)
  }

  var hashes = Hashes()
  for at, pair in all {
    if pair.ends is :source_only(_) | :destination_only(_) { hashes[at] = 0 }
  }

  join_unique(edit all, hashes, source, destination)
  for (start, max_bytes) in parts {
    invariant are_kept(all, old all)
    invariant every at, pair in all {
      pair.twin == (old all)[at].twin or pair.is_twin_true(source, destination)
    }

    hashes = read_on(edit all, hashes, start, max_bytes, source, destination)
    join_unique(edit all, hashes, source, destination)
  }
}

// A renamed folder's files keep their names, which tell apart those that are otherwise alike.
fn join_unique(edit all: [Pair], hashes: Hashes, source: End, destination: End) {
  claim never uses files except [files.read]
  claim are_kept(all, old all)
  claim every at, pair in all {
    pair.twin == (old all)[at].twin or pair.is_twin_true(source, destination)
  }

  join(edit all, unique_pairs(all, hashes, by_name: true), :identical, source, destination)
  join(edit all, unique_pairs(all, hashes, by_name: false), :identical, source, destination)
}

// Reads one more part of each file that looks like several others, some at the other end.
fn read_on(
  edit all: [Pair],
  hashes: Hashes,
  start: Size,
  max_bytes: Size,
  source: End,
  destination: End,
) -> Hashes {
  claim never uses files except [files.read]
  claim are_kept(all, old all)
  claim every at, pair in all { pair.twin == (old all)[at].twin }

  var longer = Hashes()
  for (size, _, _, _), group in look_alikes(all, hashes, by_name: false) {
    (ours, theirs) = (group.in_source, group.at_destination)
    if size <= start or ours.is_empty() or theirs.is_empty() or ours.size + theirs.size == 2 {
      continue
    }

    for at in ours + theirs {
      end = if all[at].ends is :source_only(_) { source } else { destination }
      longer[at] = end.hash_of(all[at].path, hashes[at], start, max_bytes) catch e {
        if e is :unreadable(_, _) { all[at].ends = :blocked(e) }
        continue
      }
    }
  }

  longer
}

// Returns the positions of lone files that look like each other and like no other.
fn unique_pairs(all: [Pair], hashes: Hashes, by_name: Bool) -> List<(Size, Size)> {
  claim are_lone_files(result, all)

  look_alikes(all, hashes, by_name).filter_map((_, group) => {
    ([ours], [theirs]) = (group.in_source[..], group.at_destination[..]) else return none
    (ours, theirs)
  })
}

type Looks = (Int, Moment, u64, Text)  // a size, a date, a hash and perhaps a name

data Group { in_source: List<Size> = [], at_destination: List<Size> = [] }

spec fn are_lone_groups(groups: Map<Looks, Group>, all: [Pair]) -> Bool {
  every _, group in groups {
    (every ours in group.in_source { is_lone_file(:source, ours, all) })
      and every theirs in group.at_destination { is_lone_file(:destination, theirs, all) }
  }
}

// Groups the files that have a hash, and have no twin yet.
fn look_alikes(all: [Pair], hashes: Hashes, by_name: Bool) -> Map<Looks, Group> {
  claim are_lone_groups(result, all)

  var groups = Map<Looks, Group>()
  for at, hash in hashes {
    invariant are_lone_groups(groups, all)

    pair = all[at]
    :source_only(node) | :destination_only(node) = pair.ends else continue
    if node.kind is not :file or pair.twin is not none { continue }

    name: Text = if by_name { tree.name(pair.path) } else { "" }

    // FAT keeps only even seconds.
    edit group =
      groups.get_or_insert((node.size, node.modified.round_down(2s), hash, name), Group {})
    if pair.ends is :source_only(_) {
      group.in_source.push(at)
    } else {
      group.at_destination.push(at)
    }
  }

  groups
}
