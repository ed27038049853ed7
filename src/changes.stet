// Says which paths have changed since the answers were saved, so that an answer may no longer fit.
// There's no slack here, since people save their answers and go straight back to work.
import ./findings { Entry }
import ./pairs { Pair, Side }
import ./tree

const longest_tick = 10ms  // of a kernel's clock
const longest_save = 2s    // from an editor's draft to its rename

pub type Changes {
  pub readonly saved: Moment,
  below_renamed: Set<Text>,
  perhaps_removed: Set<Text>,
}

pub fn Changes.new(entries: [Entry], saved: Moment) -> Changes {
  claim result.saved == saved

  Changes {
    saved,
    below_renamed: paths_below_renamed(entries, saved),
    perhaps_removed: paths_perhaps_removed(entries, saved),
  }
}

pub fn Changes.has(self, pair: Pair) -> Bool {
  pair.ends.has_changed_since(@saved) or @below_renamed.has(pair.path)
}

// Whether a path that's at one end only may still have been at both when it was answered.
pub fn Changes.may_have_lost_an_end(self, path: Str) -> Bool { @perhaps_removed.has(path) }

// Renaming a folder changes nothing in it, and yet its paths then lead to other files.
fn paths_below_renamed(entries: [Entry], saved: Moment) -> Set<Text> {
  var below_renamed = Set<Text>(), renamed = Set<Text>(), written = Set<(Side, Text)>()
  for entry in entries {
    (path, ends) = (entry.pair.path, entry.pair.ends)
    parent = tree.parent(path)
    if parent is some(above) and (renamed.has(above) or below_renamed.has(above)) {
      below_renamed.add(path)
    }

    if not ends.is_folder() { continue }

    for side in Side.all {
      node = ends.node_on(side) else continue
      if node.modified > saved { written.add((side, path)) }
      if node.changed > max(saved, node.modified)
          and parent is some(above)
          and written.has((side, above)) {
        renamed.add(path)
      }
    }
  }

  below_renamed
}

// A removal shows only as a write to the folder that held it. So a path at one end is suspect if
// the other end's nearest folder has been written to, unless a new file or folder explains that.
fn paths_perhaps_removed(entries: [Entry], saved: Moment) -> Set<Text> {
  var unexplained = Map<(Side, Text), Moment>()
  for entry in entries {
    for side in Side.all {
      node = entry.pair.ends.node_on(side) else continue
      if node.kind is :folder and node.modified > saved {
        unexplained[(side, entry.pair.path)] = node.modified
      }

      if node.born is some(born)
          and born > saved
          and tree.parent(entry.pair.path) is some(parent)
          and unexplained.get((side, parent)) is some(written)
          and written <= min(node.changed, born + longest_save) + longest_tick {
        _ = unexplained.swap_remove((side, parent))
      }
    }
  }

  var suspects = Set<Text>()
  for entry in entries {
    missing_from: Side = match entry.pair.ends {
      :source_only(_) => :destination
      :destination_only(_) => :source
      else => continue
    }

    parent = tree.parent(entry.pair.path) else panic("the top is at both ends")
    if unexplained.has((missing_from, parent)) or suspects.has(parent) {
      suspects.add(entry.pair.path)
    }
  }

  suspects
}
