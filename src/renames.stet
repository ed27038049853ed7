// Says on which side a file with a twin was renamed. Without this, a renamed folder would seem to
// be half removed by the mover, and would be copied a second time.
import ./findings { Entry }
import ./pairs { Side }
import ./timeline { Timeline }
import ./tree

pub fn explain(edit entries: [Entry], times: Timeline) {
  claim findings.are_relabeled(entries, old entries)

  touched = perhaps_renamed(entries, times)
  var involved = Set<Text>()
  for edit entry in entries {
    (:source_only(_), some(twin)) = (entry.pair.ends, entry.pair.twin) else continue
    if twin.likeness is not :identical { continue }

    side: Side = match (touched.has(entry.pair.path), touched.has(twin.path)) {
      (true, false) => :source
      (false, true) => :destination
      else => continue  // The source may have had two such files, of which one was moved.
    }

    entry.finding = :renamed(side)
    add_with_parents(edit involved, entry.pair.path)
    add_with_parents(edit involved, twin.path)
  }

  for edit entry in entries {
    if entry.pair.ends is :source_only(_) | :destination_only(_)
        and entry.finding is not :renamed(_)
        and involved.has(entry.pair.path) {
      entry.finding = :part_of_rename
    }
  }
}

// A rename changes the file or folder that it's given, and nothing below that.
fn perhaps_renamed(entries: [Entry], times: Timeline) -> Set<Text> {
  var paths = Set<Text>()
  for entry in entries {
    :source_only(node) | :destination_only(node) = entry.pair.ends else continue
    is_in_renamed = tree.parent(entry.pair.path) is some(parent) and paths.has(parent)
    if (times.was_set_since(node) or is_in_renamed) and not times.is_fresh(node) {
      paths.add(entry.pair.path)
    }
  }

  paths
}

fn add_with_parents(edit paths: Set<Text>, path: Str) {
  paths.add(path)
  if tree.parent(path) is some(parent) and not paths.has(parent) {
    add_with_parents(edit paths, parent)
  }
}
