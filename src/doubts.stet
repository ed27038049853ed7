// Says which paths may no longer lead to what the mover saw there. Renaming a folder changes
// nothing that it holds, so a path's own times can't show that.
import ./pairs { Pair, Side }
import ./timeline { Timeline }
import ./tree { Node }

// These are for one end.
pub type Doubts {
  move: Timeline?,
  changed: Set<Text>,  // the subfolders that have changed since the stop, along with their parents
  renamed: Set<Text>,  // those whose last change was no write, and whose parents were written to
}

pub fn Doubts.new(side: Side, all: [Pair], move: Timeline?) -> Doubts {
  var doubts = Doubts { move, changed: Set(), renamed: Set() }
  times = move else return doubts

  changed = folders_where(side, all, node => times.has_changed(node))
  written = folders_where(side, all, node => times.may_be_since(node.modified))
  not_written =
    folders_where(side, all, node => times.has_changed(node) and node.changed != node.modified)
  doubts.changed = held_by(changed, changed)
  doubts.renamed = held_by(not_written, written)
  doubts
}

fn folders_where(side: Side, all: [Pair], is_wanted: fn(Node) -> Bool) -> Set<Text> {
  var found = Set<Text>()
  for pair in all {
    if pair.ends.is_folder() and pair.ends.node_on(side) is some(node) and is_wanted(node) {
      found.add(pair.path)
    }
  }

  found
}

fn held_by(folders: Set<Text>, parents: Set<Text>) -> Set<Text> {
  Set.of(folders.keys().filter(path => tree.parent(path) is some(above) and parents.has(above)))
}

// Whether this has changed in any way since the stop, or is below a subfolder that has changed
// along with its parent, as a renamed one has.
pub fn Doubts.has(self, path: Str, node: Node) -> Bool {
  times = @move else return true
  times.has_changed(node) or tree.is_below_any(path, @changed)
}

// Whether this folder seems to have been given its path since the stop.
pub fn Doubts.seems_replaced(self, path: Str, folder: Node) -> Bool {
  times = @move else return true
  times.is_fresh(folder) or @renamed.has(path) or @is_below_renamed(path)
}

// Whether a folder above this path seems to have been renamed since the stop.
pub fn Doubts.is_below_renamed(self, path: Str) -> Bool { tree.is_below_any(path, @renamed) }
