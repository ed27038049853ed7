// Finds the whole copies that have been renamed. They have their source's size and date, and if
// several do, their names and then their bytes tell them apart.
import system
import ./joins { are_lone_files, is_lone_file }
import ./pairs { End, Pair }
import ./tree

// The positions of the files that are still to be told apart, each with a hash of what has been
// read.
type Hashes = Map<Size, u64>

// A file's start nearly always tells it from its look-alikes, so the rest is seldom read.
const first_bytes = 4096
const parts: List<(Size, Size)> = [(0, first_bytes), (first_bytes, system.no_limit)]

pub fn find(edit all: [Pair], source: End, destination: End) {
  claim never uses files except [files.read]
  claim joins.are_true(all, old all, source, destination)

  var hashes = Hashes()
  for at, pair in all {
    if pair.ends is :source_only(_) | :destination_only(_) { hashes[at] = 0 }
  }

  join_unique(edit all, hashes, source, destination)
  for (start, max_bytes) in parts {
    invariant joins.are_true(all, old all, source, destination)

    hashes = read_on(edit all, hashes, start, max_bytes, source, destination)
    join_unique(edit all, hashes, source, destination)
  }
}

// A renamed folder's files keep their names, which tell apart those that are otherwise alike.
fn join_unique(edit all: [Pair], hashes: Hashes, source: End, destination: End) {
  claim never uses files except [files.read]
  claim joins.are_true(all, old all, source, destination)

  joins.by_bytes(
    edit all,
    unique_pairs(all, hashes, by_name: true),
    :identical,
    source,
    destination,
  )
  joins.by_bytes(
    edit all,
    unique_pairs(all, hashes, by_name: false),
    :identical,
    source,
    destination,
  )
}

// Reads one more part of each file that looks like several others, some at the other end.
fn read_on(
  edit all: [Pair],
  hashes: Hashes,
  start: Size,
  max_bytes: Size,
  source: End,
  destination: End,
) -> Hashes {
  claim never uses files except [files.read]
  claim joins.are_kept(all, old all)
  claim every at, pair in all { pair.twin == (old all)[at].twin }

  var longer = Hashes()
  for (size, _, _, _), group in groups_of(all, hashes, by_name: false) {
    (ours, theirs) = (group.in_source, group.at_destination)
    if size <= start or ours.is_empty() or theirs.is_empty() or ours.size + theirs.size == 2 {
      continue
    }

    for at in ours + theirs {
      end = if all[at].ends is :source_only(_) { source } else { destination }
      longer[at] = end.hash_of(all[at].path, hashes[at], start, max_bytes) catch e {
        if e is :unreadable(_, _) { all[at].ends = :blocked(e) }
        continue
      }
    }
  }

  longer
}

// Returns the positions of lone files that look like each other and like no other.
fn unique_pairs(all: [Pair], hashes: Hashes, by_name: Bool) -> List<(Size, Size)> {
  claim are_lone_files(result, all)

  groups_of(all, hashes, by_name).filter_map((_, group) => {
    ([ours], [theirs]) = (group.in_source[..], group.at_destination[..]) else return none
    (ours, theirs)
  })
}

type Looks = (Int, Moment, u64, Text)  // a size, a date, a hash and perhaps a name

data Group { in_source: List<Size> = [], at_destination: List<Size> = [] }

spec fn are_lone_groups(groups: Map<Looks, Group>, all: [Pair]) -> Bool {
  every _, group in groups {
    (every ours in group.in_source { is_lone_file(:source, ours, all) })
      and every theirs in group.at_destination { is_lone_file(:destination, theirs, all) }
  }
}

// Groups the files that have a hash, and have no twin yet.
fn groups_of(all: [Pair], hashes: Hashes, by_name: Bool) -> Map<Looks, Group> {
  claim are_lone_groups(result, all)

  var groups = Map<Looks, Group>()
  for at, hash in hashes {
    invariant are_lone_groups(groups, all)

    pair = all[at]
    :source_only(node) | :destination_only(node) = pair.ends else continue
    if node.kind is not :file or pair.twin is not none { continue }

    name: Text = if by_name { tree.name(pair.path) } else { "" }

    // FAT keeps only even seconds.
    edit group =
      groups.get_or_insert((node.size, node.modified.round_down(2s), hash, name), Group {})
    if pair.ends is :source_only(_) {
      group.in_source.push(at)
    } else {
      group.at_destination.push(at)
    }
  }

  groups
}
