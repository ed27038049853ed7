// Turns the findings into the steps that finish the move. It removes only what has already been
// compared, so what it copies stays in the source until the next survey.
import ./findings { Entry }
import ./pairs { Pair }
import ./tree

pub data Partial { path: Text, size: Int }
pub data Removal { path: Text, replica_path: Text }
pub data Rename { path: Text, new_path: Text }
pub data ModeChange { path: Text, from: Int, to: Int }

// The steps, in the order that they're to be taken.
pub data Checklist {
  folders_to_make: List<Text>,
  to_finish: List<Partial>,
  to_copy: List<Text>,
  // The source's version is renamed and then copied, so the next survey sees a plain match.
  to_keep_both: List<Rename>,
  modes_to_set: List<ModeChange>,  // A folder comes after what it holds, in case it's read-only.
  removable: List<Removal>,
  emptied_folders: List<Text>,
  left_to_people: List<Entry>,
}

const longest_name = 255  // in bytes, on Linux

spec fn is_matched_at(pair: Pair, replica_path: Str) -> Bool {
  (pair.ends is :files(files) and files.likeness is :identical and replica_path == pair.path)
    or (pair.twin is some(twin) and twin.likeness is :identical and replica_path == twin.path)
}

pub fn plan(entries: [Entry]) -> Checklist {
  claim every removal in result.removable {
    any entry in entries {
      entry.pair.path == removal.path and is_matched_at(entry.pair, removal.replica_path)
    }
  }

  claim every partial in result.to_finish {
    any entry in entries {
      entry.pair.path == partial.path
        and entry.pair.ends is :files(files)
        and files.likeness is :beginning
    }
  }

  // No file that's at both ends is forgotten.
  claim every entry in entries {
    if entry.pair.ends is :files(files) {
      if files.likeness is :identical {
        result.removable.any(removal => removal.path == entry.pair.path)
      } else if files.likeness is :beginning and entry.finding is :partial {
        result.to_finish.any(partial => partial.path == entry.pair.path)
      } else {
        result.to_keep_both.any(rename => rename.path == entry.pair.path)
      }
    }
  }

  emptied = emptied_folders(entries)
  unwanted = Set.of(emptied)
  folders_to_make = paths_to(:make_folder, entries).filter(path => not unwanted.has(path))
  modes = entries.filter_map(entry => mode_change(entry, unwanted))
  Checklist {
    folders_to_make,
    to_finish: entries.filter_map(entry => partial_in(entry)),
    to_copy: paths_to(:copy_over, entries),
    to_keep_both: renames(paths_to(:keep_both, entries), entries),
    modes_to_set: modes.reversed(),
    removable: entries.filter_map(entry => removal_of(entry)),
    emptied_folders: emptied,
    left_to_people: entries.filter(entry => needs_person(entry)),
  }
}

// What becomes of the source's end of a path.
type Action = make_folder | finish | copy_over | keep_both | remove | remove_if_emptied | leave

fn action_for(entry: Entry) -> Action {
  match entry.pair.ends {
    :files(files) => match files.likeness {
      :identical => :remove
      :beginning if entry.finding is :partial => :finish
      :beginning | :different => :keep_both
    }
    :source_only(_)
      if entry.finding is :renamed(:destination)
        and entry.pair.twin is some(twin)
        and twin.likeness is :identical => :remove
    :source_only(node) => if node.kind is :folder { :make_folder } else { :copy_over }
    :folders(_, _) => :remove_if_emptied
    :destination_only(_) | :blocked(_) => :leave
  }
}

fn paths_to(action: Action, entries: [Entry]) -> List<Text> {
  entries.filter_map(entry => if action_for(entry) == action { entry.pair.path } else { none })
}

fn partial_in(entry: Entry) -> Partial? {
  (:finish, :files(files)) = (action_for(entry), entry.pair.ends) else return none
  Partial { path: entry.pair.path, size: files.replica.size }
}

fn removal_of(entry: Entry) -> Removal? {
  if action_for(entry) is not :remove { return none }
  pair = entry.pair
  replica_path = if pair.ends is :source_only(_) and pair.twin is some(twin) {
    twin.path
  } else {
    pair.path
  }

  Removal { path: pair.path, replica_path }
}

fn needs_person(entry: Entry) -> Bool {
  is_draft = entry.finding is :partial and entry.pair.ends is :destination_only(_)
  is_draft or entry.finding is :blocked | :arrived(:unclear) | :folder(:unclear)
}

// A folder that the checklist makes is private until it's full.
const new_folder_mode = 0o700

fn mode_change(entry: Entry, unwanted: Set<Text>) -> ModeChange? {
  (from, to) = match (entry.pair.ends, entry.finding) {
    (:files(files), :arrived(modes)) if modes.follows_source() =>
      (files.replica.mode, files.source.mode)
    (:folders(source, replica), :folder(modes)) if modes.follows_source() =>
      (replica.mode, source.mode)
    (:source_only(node), _)
      if action_for(entry) is :make_folder and not unwanted.has(entry.pair.path) =>
        (new_folder_mode, node.mode)
    else => return none
  }

  if from == to { none } else { ModeChange { path: entry.pair.path, from, to } }
}

// The source's folders that hold nothing once the removable files have gone, apart from the top.
// That includes the old name of a folder that was renamed at the destination.
fn emptied_folders(entries: [Entry]) -> List<Text> {
  var occupied = Set<Text>(), emptied = List<Text>()
  for entry in reverse entries {
    parent = tree.parent(entry.pair.path) else continue
    action = action_for(entry)
    may_go =
      action is :remove_if_emptied or (action is :make_folder and entry.finding is :part_of_rename)
    if may_go and not occupied.has(entry.pair.path) {
      emptied.push(entry.pair.path)
    } else if action is not :remove and entry.pair.ends is not :destination_only(_) {
      occupied.add(parent)
    }
  }

  emptied
}

// Gives each path a new name that's free in both trees.
fn renames(paths: [Text], entries: [Entry]) -> List<Rename> {
  claim result.map(rename => rename.path) == paths

  var taken = Set.of(entries.map(entry => entry.pair.path)), chosen = List<Rename>()
  for path in paths {
    var number = 1
    while taken.has(marked(path, number)) { number += 1 }
    taken.add(marked(path, number))
    chosen.push(Rename { path, new_path: marked(path, number) })
  }

  chosen
}

// Puts a mark before the extension, so that the file still opens, and shortens the name to fit.
fn marked(path: Str, number: Int) -> Text {
  mark = if number == 1 { " (from source)" } else { " (from source {number})" }
  name = tree.name(path)
  room = longest_name - mark.size
  (stem, extension) = match name.cut_last('.') {
    (before, some(after)) if not before.is_empty() and after.size < room / 2 =>
      (before, name[before.size..])
    else => (name, "")
  }

  "{path.trim_suffix(name)}{stem.first_bytes(room - extension.size)}{mark}{extension}"
}
