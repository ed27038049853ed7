// Finds the renames that people are asked about. A question can go on less than a guess can, so
// these include a folder that was added to after it was renamed.
import ./aside { Places }
import ./findings { Entry }
import ./pairs { Side }
import ./rename_traces { Trace }
import ./timeline { Runs, Timeline }
import ./tree

// `side` is where it was renamed, and `other` is its name at the other end.
pub data Renamed { side: Side, other: Text }

// Each file and each renamed folder is listed under both of its names.
pub data SeemingRenames { names: Map<Text, Renamed> = Map(), above: Set<Text> = Set() }

pub fn SeemingRenames.is_at_or_below(self, source_path: Str) -> Bool { @above.has(source_path) }

// Gives the other name of a path that was renamed, itself or with a folder.
pub fn SeemingRenames.apply_to(self, path: Str) -> Renamed? {
  var nearest = path
  while not @names.has(nearest) { nearest = try tree.parent(nearest) }

  renamed = @names[nearest]
  Renamed { ..renamed, other: "{renamed.other}{path[nearest.size..]}" }
}

pub fn find(entries: [Entry], runs: Runs, places: Places) -> SeemingRenames {
  var found = SeemingRenames {}, known = Map<Text, read Entry>(), with_untwinned = Set<Text>()
  for entry in entries {
    if entry.pair.ends.is_folder() or entry.pair.twin is not none {
      known[entry.pair.path] = entry
    } else if entry.pair.ends is :source_only(_) | :destination_only(_) {
      tree.add_with_parents(edit with_untwinned, entry.pair.path)
    }
  }

  half_renamed = half_renamed_folders(entries, known, runs)
  for entry in entries {
    (:source_only(original), some(twin)) = (entry.pair.ends, entry.pair.twin) else continue
    if places.holds(entry.pair.path) or places.holds(twin.path) { continue }

    (:identical, :destination_only(replica)) =
      (twin.likeness, known[twin.path].pair.ends) else continue
    times = runs.around(replica) else continue
    (ours, theirs) = outermost_names(entry.pair.path, twin.path, known, half_renamed)
    side = match entry.finding {
      _ if half_renamed.has(ours) => Side.source
      :renamed(side) => side
      _ if times.is_fresh(original) or times.is_fresh(replica) => continue
      else => likelier_side(known[ours], known[theirs], known, times) else continue
    }

    found.add(side, entry.pair.path, twin.path)

    // A file that has changed itself may have been rescued from a folder that was then deleted.
    (moved, old_name) = if side is :source { (original, theirs) } else { (replica, ours) }
    if half_renamed.has(ours)
        or not times.is_since(moved.changed)
        or not with_untwinned.has(old_name) {
      found.add(side, ours, theirs)
    }
  }

  found
}

fn SeemingRenames.add(edit self, side: Side, ours: Str, theirs: Str) {
  tree.add_with_parents(edit @above, ours)
  _ = @names.get_or_insert(ours, Renamed { side, other: theirs })
  _ = @names.get_or_insert(theirs, Renamed { side, other: ours })
}

// The folders at both ends that were made after the move, and yet hold one of the mover's copies.
// A round leaves one if it gives only some of a folder's files the source's new name.
fn half_renamed_folders(entries: [Entry], known: Map<Text, read Entry>, runs: Runs) -> Set<Text> {
  var folders = Set<Text>()
  for entry in entries {
    file = entry.pair.ends.node_on(:destination) else continue
    if file.kind is not :file { continue }

    times = runs.around(file) else continue
    var path = entry.pair.path[..]
    while tree.parent(path) is some(above)
        and not above.is_empty()
        and known[above].pair.ends is :folders(_, replica)
        and times.is_fresh(replica)
        and not times.is_fresh(file) {
      folders.add(above)
      path = above
    }
  }

  folders
}

// Climbs from two twins to the names that people are asked about. An answer does away with one of
// those, so the climb stops below a folder that's at both ends, unless it's half renamed.
fn outermost_names(
  path: Str,
  twin_path: Str,
  known: Map<Text, read Entry>,
  half_renamed: Set<Text>,
) -> (Text, Text) {
  var ours = path, theirs = twin_path
  while rename_traces.folders_shown_by_name(ours, theirs) is some((our_folder, their_folder))
      and (known[our_folder].pair.ends is :source_only(_) or half_renamed.has(our_folder))
      and known[their_folder].pair.ends is :destination_only(_) {
    (ours, theirs) = (our_folder, their_folder)
  }

  (ours, theirs)
}

fn likelier_side(
  ours: Entry,
  theirs: Entry,
  known: Map<Text, read Entry>,
  times: Timeline,
) -> Side? {
  in_source = trace_on(ours, :source, known, times).strength
  at_destination = trace_on(theirs, :destination, known, times).strength
  if in_source == at_destination { return none }
  if in_source > at_destination { Side.source } else { Side.destination }
}

fn trace_on(entry: Entry, side: Side, known: Map<Text, read Entry>, times: Timeline) -> Trace {
  parent = tree.parent(entry.pair.path) else panic("the top is at both ends")
  (some(node), some(above)) = (entry.pair.ends.node_on(side), known[parent].pair.ends.node_on(side))
    else panic("a path's folder is on its side too")
  rename_traces.trace_on(node, above, :guessing(times))
}
