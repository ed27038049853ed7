// Plans the steps that only an answer can call for.
part of checklist

// The destination's files that the answers move.
pub fn Checklist.moved_paths(self) -> List<Text> {
  @to_set_aside.filter_map(step => if step.side is :destination { step.path } else { none })
    + @to_rename.map(step => step.path)
}

pub spec fn Checklist.sets_aside(self, side: Side, path: Str) -> Bool {
  any step in @to_set_aside { step.side == side and step.path == path }
}

// Whether a step moves this path, sets it aside or removes it from the destination, or gives it a
// mode or an owner that was chosen.
pub spec fn Checklist.follows_an_answer_at(self, path: Str) -> Bool {
  @to_set_aside.any(step => step.path == path)
    or @to_rename.any(step => step.path == path)
    or @old_folders.has(path)
    or @chosen_modes.any(change => change.path == path)
    or @chosen_owners.any(change => change.path == path)
}

// Whether these steps do for the source's end of this path what its fate says.
spec fn is_carried_out(entry: Entry, steps: Checklist) -> Bool {
  path = entry.pair.path
  match entry.ruling.fate {
    :guessed | :kept | :renamed_to(_) => false
    :held | :given_its_copy(_) => true
    :set_aside(_) | :elsewhere if entry.pair.ends.is_folder() => true
    :set_aside(:source) => steps.sets_aside(:source, path)
    :set_aside(:destination) => steps.to_copy.has(path)
    :elsewhere => steps.removes(path)
  }
}

pub spec fn are_ruled(steps: Checklist, entries: [Entry]) -> Bool {
  (every step in steps.to_set_aside {
    any entry in entries {
      entry.pair.path == step.path and entry.ruling.fate == :set_aside(step.side)
    }
  })
    and (every step in steps.to_rename {
      any entry in entries {
        entry.pair.path == step.path and entry.ruling.fate is :renamed_to(_)
      }
    })
    and (every path in steps.old_folders {
      any entry in entries { entry.pair.path == path and entry.leaves_destination() }
    })
    and (every change in steps.chosen_modes {
      any entry in entries {
        entry.pair.path == change.path and entry.ruling.mode == :chosen(change.to)
      }
    })
    and every change in steps.chosen_owners {
      any entry in entries {
        entry.pair.path == change.path and entry.ruling.owner == :chosen(change.to)
      }
    }
}

// The folders to make in Set aside, each before what it holds.
fn missing_aside_folders(entries: [Entry], places: Places) -> List<Text> {
  var needed = Set<Text>()
  for entry in entries {
    if entry.ruling.fate is not :set_aside(_) { continue }

    path = entry.pair.path[..]
    folder = if entry.pair.ends.is_folder() {
      path
    } else {
      tree.parent(path) else panic("the top is a folder")
    }

    tree.add_with_parents(edit needed, places.for_folder(folder))
  }

  needed.keys().filter(place => not place.is_empty() and not places.is_taken(place)).sorted()
}

// Gives each file that's set aside a place that neither tree has, and that isn't `given` yet.
fn asides(entries: [Entry], places: Places, take given: Map<Text, Text>) -> List<Aside> {
  claim every step in result {
    any entry in entries {
      entry.pair.path == step.path and entry.ruling.fate == :set_aside(step.side)
    }
  }

  claim every entry in entries {
    if entry.ruling.fate is :set_aside(side) and not entry.pair.ends.is_folder() {
      result.any(step => step.side == side and step.path == entry.pair.path)
    }
  }

  var files = List<Aside>()
  for entry in entries {
    :set_aside(side) = entry.ruling.fate else continue
    if entry.pair.ends.is_folder() { continue }

    place = places.free_place(entry.pair.path, given)
    given[place] = entry.pair.path
    files.push(Aside { side, path: entry.pair.path, place })
  }

  files
}

fn rename_of(entry: Entry) -> Rename? {
  :renamed_to(new_path) = entry.ruling.fate else return none
  Rename { path: entry.pair.path, new_path, is_folder: entry.pair.ends.is_folder() }
}

// The destination's folders that the answers do away with, and that are left holding nothing.
fn vacated_folders(entries: [Entry]) -> List<Text> {
  claim every path in result {
    any entry in entries { entry.pair.path == path and entry.leaves_destination() }
  }

  var occupied = Set<Text>(), vacated = List<Text>()
  for entry in reverse entries {
    path = entry.pair.path
    parent = tree.parent(path) else continue
    if not entry.leaves_destination() or occupied.has(path) or stays_for_its_tags(entry) {
      occupied.add(parent)
    } else if entry.pair.ends.is_folder() {
      vacated.push(path)
    }
  }

  vacated
}

pub fn stays_for_its_tags(entry: Entry) -> Bool {
  entry.leaves_destination()
    and entry.pair.ends is :destination_only(node)
    and node.kind is :folder
    and not node.tags.is_empty()
}

pub data FolderChanges { made: Set<Text>, removed: Set<Text> }

pub fn FolderChanges.new(made: [Text], removed: [Text]) -> FolderChanges {
  FolderChanges { made: Set.of(made), removed: Set.of(removed) }
}

// The mode that this path has at the destination once all the copies are made. It's none for a
// link, and if nothing will be there.
pub fn mode_on_arrival(entry: Entry, folders: FolderChanges) -> Int? {
  if entry.ruling.fate is :given_its_copy(mode)
      and entry.pair.ends.node_on(:source)?.kind == :file {
    return mode
  }

  side: Side = match action_for(entry) {
    :make_folder => return if folders.made.has(entry.pair.path) { new_folder_mode } else { none }
    :finish | :copy_over => :source
    :keep_both if mark_for(entry.finding).side is :destination => :source
    _ if folders.removed.has(entry.pair.path) => return none
    _ if entry.leaves_destination() and not entry.pair.ends.is_folder() => return none
    :keep_both | :remove | :remove_if_emptied | :leave => :destination
  }

  node = try entry.pair.ends.node_on(side)
  if node.kind is :file | :folder { node.mode } else { none }
}

fn chosen_mode(entry: Entry, folders: FolderChanges) -> ModeChange? {
  :chosen(to) = entry.ruling.mode else return none
  (path, from) = (entry.pair.path, try mode_on_arrival(entry, folders))

  // A new folder may inherit a set-group-id bit.
  if from == to and not folders.made.has(path) { none } else { ModeChange { path, from, to } }
}

fn chosen_owner(entry: Entry, folders: FolderChanges) -> OwnerChange? {
  :chosen(to) = entry.ruling.owner else return none
  (path, from) = (entry.pair.path, entry.pair.ends.node_on(:destination)?.owner)
  if from == to or mode_on_arrival(entry, folders) is none {
    none
  } else {
    OwnerChange { path, from, to }
  }
}
