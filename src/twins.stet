// Looks for the copies that are under another name. Names, sizes and times only propose a pair, and
// the bytes decide.
import ./pairs { End, Pair, Twin }
import ./tree

pub fn find(edit all: [Pair], source: End, destination: End) {
  // A renamed folder's files keep their names, which tell apart those of one size and time.
  for by_name in [true, false] {
    for (ours, theirs) in look_alikes(all, by_name) {
      // If they can't be compared, each is handled as the lone file that it seems to be.
      files = pairs.compare_files(source, all[ours].path, destination, all[theirs].path) catch _ {
        continue
      }

      if files.likeness is :identical {
        all[ours].twin = Twin { path: all[theirs].path, likeness: files.likeness }
        all[theirs].twin = Twin { path: all[ours].path, likeness: files.likeness }
      }
    }
  }
}

data Group { in_source: List<Size> = [], at_destination: List<Size> = [] }

// Returns the positions of lone files that look like each other and like no other.
fn look_alikes(all: [Pair], by_name: Bool) -> List<(Size, Size)> {
  var groups = Map<(Int, Moment, Text), Group>()
  for at, pair in all {
    :source_only(node) | :destination_only(node) = pair.ends else continue
    if node.kind is not :file or pair.twin is not none { continue }

    name: Text = if by_name { tree.name(pair.path) } else { "" }

    // FAT keeps only even seconds.
    edit group = groups.get_or_insert((node.size, node.modified.round_down(2s), name), Group {})
    if pair.ends is :source_only(_) {
      group.in_source.push(at)
    } else {
      group.at_destination.push(at)
    }
  }

  groups.filter_map((_, group) => {
    ([ours], [theirs]) = (group.in_source[..], group.at_destination[..]) else return none
    (ours, theirs)
  })
}
