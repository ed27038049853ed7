// Makes twins of the files that a search has proposed, if their bytes agree.
import ./compare { Likeness }
import ./pairs { End, Obstacle, Pair, Side, Twin }

// What every search for twins promises. It keeps the pairs, and each twin that it adds is true of
// the bytes.
pub spec fn are_true(after: [Pair], before: [Pair], source: End, destination: End) -> Bool {
  are_kept(after, before) and every at, pair in after {
    pair.twin == before[at].twin or pair.is_twin_true(source, destination)
  }
}

// The pairs are as they were, apart from twins that are on one side only, and from files that
// turned out to be unreadable.
pub spec fn are_kept(after: [Pair], before: [Pair]) -> Bool {
  after.size == before.size and every at, pair in after {
    pair.path == before[at].path
      and (pair.ends == before[at].ends
        or (pair.ends is :blocked(:unreadable(_, _)) and not before[at].ends.is_folder()))
      and pair.belongs_with == before[at].belongs_with
      and (pair.twin == before[at].twin or any other in before {
        pair.twin?.path == other.path and other.ends is :source_only(_) | :destination_only(_)
      })
  }
}

// Each proposal has the position of a lone source file, and then that of one at the destination.
pub spec fn are_lone_files(proposals: [(Size, Size)], all: [Pair]) -> Bool {
  every proposal in proposals {
    is_lone_file(:source, proposal.0, all) and is_lone_file(:destination, proposal.1, all)
  }
}

pub spec fn is_lone_file(side: Side, at: Size, all: [Pair]) -> Bool {
  at < all.size and match all[at].ends {
    :source_only(node) => side is :source and node.kind is :file
    :destination_only(node) => side is :destination and node.kind is :file
    else => false
  }
}

pub fn by_bytes(
  edit all: [Pair],
  proposals: [(Size, Size)],
  wanted: Likeness,
  source: End,
  destination: End,
) {
  proved require are_lone_files(proposals, all)
  claim never uses files except [files.read]
  claim are_true(all, old all, source, destination)

  for (ours, theirs) in proposals {
    invariant are_true(all, old all, source, destination)

    files = pairs.compare_files(source, all[ours].path, destination, all[theirs].path) catch e {
      // Unless one was unreadable, each is handled as the lone file that it seems to be.
      block_if_unreadable(edit all, ours, theirs, e)
      continue
    }

    if files.likeness == wanted {
      all[ours].twin = Twin { path: all[theirs].path, likeness: files.likeness }
      all[theirs].twin = Twin { path: all[ours].path, likeness: files.likeness }
    }
  }
}

// A file that failed to read is left alone, since nobody knows whether it has a copy.
pub fn block_if_unreadable(edit all: [Pair], ours: Size, theirs: Size, obstacle: Obstacle) {
  if obstacle is :unreadable(side, _) {
    all[if side is :source { ours } else { theirs }].ends = :blocked(obstacle)
  }
}
