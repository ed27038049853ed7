// Says which folders are still to be given their source's owner and group. A mover makes a folder
// as its own, and gives it away only once it's full.
import ./doubts { Doubts }
import ./findings { Entry }
import ./later_work { is_untouched }
import ./story { Story }
import ./timeline { Timeline }
import ./tree { Node }

pub type Owners =
  | settled     // They match, or the mover was done with the folder.
  | unfinished  // The mover was filling it, and nobody has changed it since.
  | unclear

pub spec fn are_untouched(entries: [Entry], move: (Timeline, Story)?) -> Bool {
  every entry in entries {
    if entry.owners is :unfinished {
      entry.pair.ends is :folders(_, replica) and is_untouched(replica, move?.0)
    }
  }
}

pub fn explain(edit entries: [Entry], move: (Timeline, Story)?, doubts: Doubts) {
  claim entries.size == (old entries).size
  claim every at, entry in entries {
    entry.pair == (old entries)[at].pair
      and entry.finding == (old entries)[at].finding
      and entry.ruling == (old entries)[at].ruling
  }

  claim are_untouched(entries, move)

  being_filled = paths_being_filled(entries, move)
  for edit entry in entries { entry.owners = judge(entry, being_filled, move?.0, doubts) }
}

fn judge(entry: Entry, being_filled: Set<Text>, move: Timeline?, doubts: Doubts) -> Owners {
  :folders(source, replica) = entry.pair.ends else return :settled
  if source.owner == replica.owner { return :settled }

  times = move else return :unclear
  if not times.is_as_left(replica) { return :unclear }
  if being_filled.has(entry.pair.path) {
    return if may_open(entry.pair.path, source, replica, doubts) { :unclear } else { :unfinished }
  }

  // The mover may have meant to come back to it.
  may_be_unfinished =
    entry.finding is :folder(:unfinished) or tree.holds(entry.pair.path, times.last)
  if may_be_unfinished { :unclear } else { :settled }
}

// Whether giving a folder its source's owner and group may let the wrong people in.
fn may_open(path: Str, source: Node, replica: Node, doubts: Doubts) -> Bool {
  does_group_matter = ((replica.mode >> 3) & 0o7) != (replica.mode & 0o7)
  moves_rights = does_group_matter and source.owner.1 != replica.owner.1
  (source.owner.0 != replica.owner.0 and doubts.seems_replaced(:source, path, source))
    or (moves_rights and (doubts.has(:source, path, source) or source.has_acl or replica.has_acl))
}

// The last path that the mover began, all that it certainly had yet to copy, and the folders above.
fn paths_being_filled(entries: [Entry], move: (Timeline, Story)?) -> Set<Text> {
  var paths = Set<Text>()
  (times, told) = move else return paths
  if told.stage is :removing(_) { return paths }

  tree.add_with_parents(edit paths, times.last)
  for entry in entries {
    if entry.finding is :waiting(true) | :partial(_) {
      tree.add_with_parents(edit paths, entry.pair.path)
    }
  }

  paths
}
