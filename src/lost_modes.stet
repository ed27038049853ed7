// Compares the modes of what was renamed at the destination with its source's, which is about to
// go.
import ./aside { Places }
import ./findings { Entry }
import ./pairs { Ends }
import ./rename_traces
import ./rights { Withheld, WithheldByPath }
import ./seeming_renames
import ./timeline { Runs, Timeline }
import ./tree { Node }

// Returns each path at the destination whose mode differs, for a person to choose.
pub fn find(entries: [Entry], places: Places, move: Timeline?) -> WithheldByPath {
  var differing = WithheldByPath()
  old_names = old_names_in(entries, places, move)
  if old_names.is_empty() { return differing }

  var sources = Map<Text, read Node>()
  for entry in entries {
    if entry.pair.ends.node_on(:source) is some(node) { sources[entry.pair.path] = node }
  }

  for entry in entries {
    :destination_only(replica) = entry.pair.ends else continue
    old_name = old_names.get(entry.pair.path) else continue
    source = sources.get(old_name) else continue
    if source.kind == replica.kind
        and source.mode != replica.mode
        and not entry.leaves_destination() {
      differing[entry.pair.path] = Withheld(:renamed_from(old_name), source, replica)
    }
  }

  differing
}

// Gives the source's path for each file that's taken to be renamed at the destination, for the
// renamed folders above those, and for the folders in them.
fn old_names_in(entries: [Entry], places: Places, move: Timeline?) -> Map<Text, Text> {
  var old_names = Map<Text, Text>()
  for entry in entries {
    if is_taken_to_be_renamed(entry)
        and entry.pair.twin is some(twin)
        and not places.holds(twin.path) {
      old_names[twin.path] = entry.pair.path
    }
  }

  if old_names.is_empty() { return old_names }

  var folders = Folders()
  for entry in entries {
    if entry.pair.ends.is_folder() { folders[entry.pair.path] = entry.pair.ends }
  }

  // Going backward reaches each folder after what it holds, so this climbs from every file.
  renames = seeming_renames.find(entries, Runs(entries, move), places)
  for entry in reverse entries {
    old_name = old_names.get(entry.pair.path) else continue
    folder = tree.parent(entry.pair.path) else panic("the top isn't renamed")
    if folders[folder] is not :destination_only(_) or old_names.has(folder) { continue }

    if renames.apply_to(folder) is some(renamed) and renamed.side is :destination {
      old_names[folder] = renamed.other
    } else if folder_shown_by_times(old_name, entry.pair.path, folders, move) is some(ours) {
      old_names[folder] = ours
    }
  }

  for path, ends in folders {
    if ends is :destination_only(_)
        and not old_names.has(path)
        and tree.parent(path) is some(above)
        and old_names.get(above) is some(old_name) {
      old_names[path] = "{old_name}/{tree.name(path)}"
    }
  }

  old_names
}

type Folders = Map<Text, read Ends>

fn is_taken_to_be_renamed(entry: Entry) -> Bool {
  match entry.ruling.fate {
    :guessed => entry.finding is :renamed(:destination)
    :elsewhere => entry.pair.ends is :source_only(_) and entry.pair.twin?.likeness == :identical
    else => false
  }
}

// The names show no rename of a folder if its files were renamed too, or if someone has made
// another with its old name. Its mode would still be lost, so this gives the source's folder for
// one that the mover could have made, and that holds a renamed path.
fn folder_shown_by_times(old_name: Str, path: Str, folders: Folders, move: Timeline?) -> Text? {
  times = try move
  (ours, theirs) = try rename_traces.folders_holding(old_name, path)
  :destination_only(replica) = folders[theirs] else return none
  original = try folders.get(ours)
  has_no_copy =
    original is :source_only(_) or (original is :folders(_, namesake) and times.is_fresh(namesake))
  if has_no_copy and times.could_have_left(replica) { ours } else { none }
}
