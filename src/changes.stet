// Says which paths have changed since the answers were saved, so that an answer may no longer fit.
// There's no slack here, since people save their answers and go straight back to work.
import ./answers { Answers }
import ./pairs { Pair, Side }
import ./rename_traces
import ./tree

const longest_tick = 10ms  // of a kernel's clock
const longest_save = 2s    // from an editor's draft to its rename

pub type Changes {
  pub readonly saved: Moment,
  below_renamed: Set<Text>,
  perhaps_removed: Set<Text>,
}

pub fn Changes.new(all: [Pair], answers: Answers) -> Changes {
  claim result.saved == answers.saved

  saved = answers.saved
  if answers.given.is_empty() {
    return Changes { saved, below_renamed: Set(), perhaps_removed: Set() }
  }

  Changes {
    saved,
    below_renamed: paths_below_renamed(all, saved),
    perhaps_removed: paths_perhaps_removed(all, saved),
  }
}

pub fn Changes.has(self, pair: Pair) -> Bool {
  pair.ends.has_changed_since(@saved) or @below_renamed.has(pair.path)
}

// Whether a path that's at one end only may still have been at both when it was answered.
pub fn Changes.may_have_lost_an_end(self, path: Str) -> Bool { @perhaps_removed.has(path) }

// Renaming a folder changes nothing in it, and yet its paths then lead to other files.
fn paths_below_renamed(all: [Pair], saved: Moment) -> Set<Text> {
  var renamed = Set<Text>(), below = Set<Text>()
  for side in Side.all {
    renamed.add_all(
      rename_traces.clearly_renamed(
        side,
        all,
        :checking_answers(saved),
        pair => pair.ends.is_folder(),
      )
    )
  }

  for pair in all {
    if tree.parent(pair.path) is some(above) and (renamed.has(above) or below.has(above)) {
      below.add(pair.path)
    }
  }

  below
}

// A removal shows only as a write to the folder that held it. So a path at one end is suspect if
// the other end's nearest folder has been written to, unless a new file or folder explains that.
fn paths_perhaps_removed(all: [Pair], saved: Moment) -> Set<Text> {
  var unexplained = Map<(Side, Text), Moment>()
  for pair in all {
    for side in Side.all {
      node = pair.ends.node_on(side) else continue
      if node.kind is :folder and node.modified > saved {
        unexplained[(side, pair.path)] = node.modified
      }

      if node.born is some(born)
          and born > saved
          and tree.parent(pair.path) is some(parent)
          and unexplained.get((side, parent)) is some(written)
          and written <= min(node.changed, born + longest_save) + longest_tick {
        _ = unexplained.swap_remove((side, parent))
      }
    }
  }

  var suspects = Set<Text>()
  for pair in all {
    missing_from: Side = match pair.ends {
      :source_only(_) => :destination
      :destination_only(_) => :source
      else => continue
    }

    parent = tree.parent(pair.path) else panic("the top is at both ends")
    if unexplained.has((missing_from, parent)) or suspects.has(parent) { suspects.add(pair.path) }
  }

  suspects
}
