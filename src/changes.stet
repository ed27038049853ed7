// Says which paths have changed since the answers were saved, so that an answer may no longer fit.
// There's no slack here, since people save their answers and go straight back to work.
import ./findings { Entry }
import ./pairs { Pair, Side }
import ./tree

pub type Changes { pub readonly saved: Moment, below_renamed: Set<Text> }

pub fn Changes.new(entries: [Entry], saved: Moment) -> Changes {
  // Renaming a folder changes nothing in it, and yet its paths then lead to other files.
  var below_renamed = Set<Text>(), renamed = Set<Text>(), written = Set<(Side, Text)>()
  for entry in entries {
    (path, ends) = (entry.pair.path, entry.pair.ends)
    parent = tree.parent(path)
    if parent is some(above) and (renamed.has(above) or below_renamed.has(above)) {
      below_renamed.add(path)
    }

    if not ends.is_folder() { continue }

    for side in Side.all {
      node = ends.node_on(side) else continue
      if node.modified > saved { written.add((side, path)) }
      if node.changed > max(saved, node.modified)
          and parent is some(above)
          and written.has((side, above)) {
        renamed.add(path)
      }
    }
  }

  Changes { saved, below_renamed }
}

pub fn Changes.has(self, pair: Pair) -> Bool {
  pair.ends.has_changed_since(@saved) or @below_renamed.has(pair.path)
}
