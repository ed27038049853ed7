// Says which paths may no longer lead to what the mover saw there. Renaming a folder changes
// nothing that it holds, so a path's own times can't show that.
import ./later_work { cutoff, is_untouched }
import ./pairs { End, Pair, Side }
import ./rename_traces
import ./timeline { Timeline }
import ./tree { Node }

pub type Doubts { move: Timeline?, source: Suspects, destination: Suspects }

// The subfolders at one end that put all that they hold in doubt.
data Suspects {
  changed: Set<Text> = Set(),  // They've changed since the stop, along with their parents.
  renamed: Set<Text> = Set(),  // They have a clear trace of a rename.
}

spec fn folder_on(side: Side, pair: Pair) -> Node? {
  if pair.ends.is_folder() { pair.ends.node_on(side) } else { none }
}

// These two say of the pairs what End.is_in_doubt and End.is_below_renamed say of a listing.
pub spec fn is_below_changed(path: Str, side: Side, all: [Pair], since: Moment) -> Bool {
  opaque
  any folder in all {
    any above in all {
      tree.is_below(path, folder.path)
        and tree.parent(folder.path) == above.path
        and folder_on(side, folder) is some(node)
        and folder_on(side, above) is some(holder)
        and node.changed > since
        and holder.changed > since
    }
  }
}

pub spec fn is_below_renamed(path: Str, side: Side, all: [Pair], since: Moment) -> Bool {
  opaque
  any folder in all {
    any above in all {
      tree.is_below(path, folder.path)
        and tree.parent(folder.path) == above.path
        and folder_on(side, folder) is some(node)
        and folder_on(side, above) is some(holder)
        and node.changed > max(since, node.modified)
        and holder.modified > since
    }
  }
}

// Whether these miss nothing that the pairs show.
pub spec fn Doubts.cover(self, all: [Pair], move: Timeline?) -> Bool {
  @move == move
    and if move is some(times) {
      @source.cover(:source, all, times) and @destination.cover(:destination, all, times)
    }
}

spec fn Suspects.cover(self, side: Side, all: [Pair], times: Timeline) -> Bool {
  every path: Text {
    (not is_below_changed(path, side, all, cutoff(times))
        or any folder in @changed { tree.is_below(path, folder) })
      and (not is_below_renamed(path, side, all, cutoff(times))
        or any folder in @renamed { tree.is_below(path, folder) })
  }
}

pub spec fn is_undoubted(path: Str, node: Node, side: Side, all: [Pair], move: Timeline?) -> Bool {
  move is some(times)
    and is_untouched(node, move)
    and not is_below_changed(path, side, all, cutoff(times))
}

pub fn Doubts.new(all: [Pair], move: Timeline?) -> Doubts {
  claim result.cover(all, move)

  times = move else return Doubts { move, source: Suspects {}, destination: Suspects {} }
  Doubts {
    move,
    source: suspects_on(:source, all, times),
    destination: suspects_on(:destination, all, times),
  }
}

fn suspects_on(side: Side, all: [Pair], times: Timeline) -> Suspects {
  claim result.cover(side, all, times)

  // This asks less than a trace of a rename does, since any change to the two folders will do.
  changed = rename_traces.paths_with_parents(
    side,
    all,
    (pair, node) => pair.ends.is_folder() and times.has_changed(node),
    parent => times.has_changed(parent),
  )
  renamed =
    rename_traces.clearly_renamed(side, all, :doubting(times), pair => pair.ends.is_folder())
  Suspects { changed, renamed }
}

fn Doubts.on(self, side: Side) -> read Suspects {
  if side is :source { @source } else { @destination }
}

// Whether this is in doubt, as README.md defines that. It has changed in any way since the stop, or
// is below a subfolder that has changed along with its parent, as a renamed one has.
pub fn Doubts.has(self, side: Side, path: Str, node: Node) -> Bool {
  times = @move else return true
  times.has_changed(node) or tree.is_below_any(path, @on(side).changed)
}

// Whether this folder seems to have been given its path since the stop.
pub fn Doubts.seems_replaced(self, side: Side, path: Str, folder: Node) -> Bool {
  times = @move else return true
  times.is_fresh(folder) or @on(side).renamed.has(path) or @has_rename_above(side, path)
}

// Whether a folder above this path seems to have been renamed since the stop.
pub fn Doubts.has_rename_above(self, side: Side, path: Str) -> Bool {
  tree.is_below_any(path, @on(side).renamed)
}

// Every folder above a pair is a pair too, so the pairs show all the doubt that the listings do.
pub proof fn agree_with_listings(all: [Pair], source: End, destination: End, since: Moment) {
  require pairs.account_for(all, source, destination)
  claim every pair in all {
    if source.is_in_doubt(pair.path, since) {
      source.has_changed(pair.path, since) or is_below_changed(pair.path, :source, all, since)
    }
  }

  claim every pair in all {
    if destination.is_in_doubt(pair.path, since) {
      destination.has_changed(pair.path, since)
        or is_below_changed(pair.path, :destination, all, since)
    }
  }

  claim every pair in all {
    if destination.is_below_renamed(pair.path, since) {
      is_below_renamed(pair.path, :destination, all, since)
    }
  }
}
