// Says on which side a file with a twin was renamed. Without this, a renamed folder would seem to
// be half removed by the mover, and would be copied a second time.
import ./findings { Entry }
import ./pairs { Side }
import ./timeline { Timeline }
import ./tree

pub fn explain(edit entries: [Entry], times: Timeline) {
  claim findings.are_relabeled(entries, old entries)

  traces = traces_in(entries, times)
  var involved = Set<Text>()
  for edit entry in entries {
    (:source_only(_), some(twin)) = (entry.pair.ends, entry.pair.twin) else continue
    if twin.likeness is not :identical { continue }

    side: Side = match (traces.get(entry.pair.path), traces.get(twin.path)) {
      (some(:renamed), none) => :source
      (none, some(:renamed)) => :destination
      else => continue  // The source may have had two such files, of which one was moved.
    }

    entry.finding = :renamed(side)
    tree.add_with_parents(edit involved, entry.pair.path)
    tree.add_with_parents(edit involved, twin.path)
  }

  for edit entry in entries {
    if entry.pair.ends is :source_only(_) | :destination_only(_)
        and entry.finding is not :renamed(_)
        and involved.has(entry.pair.path) {
      entry.finding = :part_of_rename
    }
  }
}

type Trace = set | renamed

// A rename changes the file or folder that it's given, and nothing below that. So does setting a
// mode or an owner, but only a rename also writes to the folder above.
fn traces_in(entries: [Entry], times: Timeline) -> Map<Text, Trace> {
  var traces = Map<Text, Trace>(), written = Set<(Side, Text)>()
  for entry in entries {
    (path, ends) = (entry.pair.path, entry.pair.ends)
    for side in Side.all {
      if ends.is_folder() and ends.node_on(side) is some(node) and times.is_since(node.modified) {
        written.add((side, path))
      }
    }

    :source_only(node) | :destination_only(node) = ends else continue
    parent = tree.parent(path) else panic("the top is at both ends")
    if times.is_fresh(node) { continue }

    side: Side = if ends is :source_only(_) { :source } else { :destination }
    if traces.get(parent) == :renamed
        or (times.was_set_since(node) and written.has((side, parent))) {
      traces[path] = :renamed
    } else if traces.has(parent) or times.was_set_since(node) {
      traces[path] = :set
    }
  }

  traces
}
