// Proposes the half-written copies that aren't at their source's path.
import ./joins { are_lone_files, is_lone_file }
import ./pairs { Pair }
import ./rename_traces
import ./timeline
import ./tree

// Some movers write under a temporary name, and rename the file when it's whole.
pub fn by_temporary_name(all: [Pair]) -> List<(Size, Size)> {
  beginnings(all, pair => final_path(pair.path))
}

// The mover may have been cut off in a folder that has been renamed since.
pub fn in_renamed_folders(all: [Pair]) -> List<(Size, Size)> {
  renamed = renamed_folders(all)
  beginnings(all, pair => path_in_source(pair, renamed))
}

// Proposes each lone file at the destination as the beginning of the one at its `original_path`.
fn beginnings(all: [Pair], original_path: fn(Pair) -> Text?) -> List<(Size, Size)> {
  claim are_lone_files(result, all)

  var waiting = Map<Text, Size>(), found = List<(Size, Size)>()
  for at, pair in all {
    invariant every _, ours in waiting { is_lone_file(:source, ours, all) }

    if pair.ends is :source_only(node) and node.kind is :file and pair.twin is none {
      waiting[pair.path] = at
    }
  }

  for at, pair in all {
    if pair.ends is :destination_only(node)
        and node.kind is :file
        and pair.twin is none
        and original_path(pair) is some(path)
        and waiting.get(path) is some(original) {
      found.push((original, at))
    }
  }

  found
}

// rsync writes .NAME.XXXXXX, and file managers write NAME.part or NAME.partial.
fn final_path(draft: Str) -> Text? {
  if (draft.strip_suffix(".part") else draft.strip_suffix(".partial")) is some(path) { return path }

  name = tree.name(draft)
  (final_name, some(letters)) = (try name.strip_prefix(".")).cut_last('.') else return none
  if letters.size == 6 { "{draft.trim_suffix(name)}{final_name}" } else { none }
}

expect final_path("a.wav") is none and final_path(".a.wav.bak") is none

// Maps each destination folder to the source's other name for it, going by the twins below them.
// Names are enough here, since the bytes decide what comes of it.
fn renamed_folders(all: [Pair]) -> Map<Text, Text> {
  var folders = Map<Text, Text>()
  for pair in all {
    (:source_only(_), some(twin)) = (pair.ends, pair.twin) else continue
    var ours = pair.path[..], theirs = twin.path[..]
    while rename_traces.folders_shown_by_name(ours, theirs) is some(above) {
      (ours, theirs) = above
      folders[theirs] = ours
    }
  }

  folders
}

// A copy that has been given its source's time was finished, so this returns none for one.
fn path_in_source(pair: Pair, renamed: Map<Text, Text>) -> Text? {
  if timeline.is_redated(try pair.ends.node_on(:destination)) { return none }

  path = final_path(pair.path) else pair.path
  var folder = path[..]
  loop {
    folder = try tree.parent(folder)
    if renamed.get(folder) is some(ours) { return "{ours}{path.trim_prefix(folder)}" }
  }
}
