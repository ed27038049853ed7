// Reads what a rename leaves behind. It changes the file or folder that it's given, writes to the
// folder above, and touches nothing below. A new mode or owner makes just the first of those
// traces.
import ./pairs { Pair, Side }
import ./timeline { Timeline }
import ./tree { Node }

// What the times are read for. The three differ in slack, and each difference affects some answer.
pub type Purpose =
  // A guess can make a file removable, so it counts only what's more than two seconds after the
  // stop, and takes a change within two seconds of a write for that write.
  | guessing(Timeline)
  // A doubt only holds a step back, so it errs the other way. It allows that the stop may have been
  // earlier than it seems, and counts any change that isn't dated just as the last write is.
  | doubting(Timeline)
  // People save their answers and go straight back to work, so there's no slack at all. Unlike the
  // others, this takes a date in the future for a write, which then hides a rename.
  | checking_answers(saved: Moment)

// A trace is `blurred` if the last change was a write, which may have come after a rename.
pub table Trace | strength: Int {
  absent        | 0
  blurred       | 1
  clear         | 2
}

// What the times of a file or folder, and of the folder above it, show of a rename.
pub fn trace_on(node: Node, parent: Node, purpose: Purpose) -> Trace {
  if purpose.is_later(parent.modified) { purpose.own_trace_on(node) } else { :absent }
}

// The paths on this side that have a clear trace, of those that are wanted.
pub fn clearly_renamed(
  side: Side,
  all: [Pair],
  purpose: Purpose,
  is_wanted: fn(Pair) -> Bool,
) -> Set<Text> {
  paths_with_parents(
    side,
    all,
    (pair, node) => is_wanted(pair) and purpose.own_trace_on(node) is :clear,
    parent => purpose.is_later(parent.modified),
  )
}

// The paths on this side that pass one test, and whose parent folders pass another.
pub fn paths_with_parents(
  side: Side,
  all: [Pair],
  is_path: fn(Pair, Node) -> Bool,
  is_parent: fn(Node) -> Bool,
) -> Set<Text> {
  claim every pair in all {
    every above in all {
      if tree.parent(pair.path) == above.path
          and above.ends.is_folder()
          and (pair.ends.node_on(side) is some(node) and is_path(pair, node))
          and (above.ends.node_on(side) is some(parent) and is_parent(parent)) {
        result.has(pair.path)
      }
    }
  }

  parents = paths_where(side, all, (pair, node) => pair.ends.is_folder() and is_parent(node))
  if parents.is_empty() { return parents }

  paths_where(side, all, (pair, node) => {
    is_path(pair, node) and tree.parent(pair.path) is some(above) and parents.has(above)
  })
}

fn paths_where(side: Side, all: [Pair], is_wanted: fn(Pair, Node) -> Bool) -> Set<Text> {
  claim every pair in all {
    if pair.ends.node_on(side) is some(node) and is_wanted(pair, node) { result.has(pair.path) }
  }

  var found = Set<Text>()
  for pair in all {
    if pair.ends.node_on(side) is some(node) and is_wanted(pair, node) { found.add(pair.path) }
  }

  found
}

fn Purpose.is_later(self, time: Moment) -> Bool {
  match self {
    :guessing(times) => times.is_since(time)
    :doubting(times) => times.may_be_since(time)
    :checking_answers(saved) => time > saved
  }
}

fn Purpose.own_trace_on(self, node: Node) -> Trace {
  if not @is_later(node.changed) { return :absent }

  was_no_write = match self {
    :guessing(times) => times.was_set_since(node)
    :doubting(_) => node.changed != node.modified
    :checking_answers(_) => node.changed > node.modified
  }

  if was_no_write { :clear } else { :blurred }
}

// One step of the climb from two twins to a renamed folder. It gives the folders that hold a path
// in the source and one at the destination, or none if either is the top, which is never renamed.
pub fn folders_holding(ours: Str, theirs: Str) -> (Str, Str)? {
  (our_folder, their_folder) = (try tree.parent(ours), try tree.parent(theirs))
  if our_folder.is_empty() or their_folder.is_empty() { none } else { (our_folder, their_folder) }
}

// The same, but only if the two have one name, as what a renamed folder holds does.
pub fn folders_shown_by_name(ours: Str, theirs: Str) -> (Str, Str)? {
  if tree.name(ours) == tree.name(theirs) { folders_holding(ours, theirs) } else { none }
}
