// Turns the findings into the steps that finish the move. It removes only what has already been
// compared, so what it copies stays in the source until the next survey.
part answered_steps, checklist_claims, free_names

import ./aside { Places }
import ./databases
import ./findings { Entry, Finding }
import ./pairs { Pair, Side }
import ./tree { Owner }

pub data Partial { path: Text, size: Int }
pub data Removal { path: Text, replica_path: Text }
pub data ModeChange { path: Text, from: Int, to: Int }

// The one of two versions that gives up their name.
pub data SecondVersion { path: Text, new_path: Text, mark: Mark = :from_source }

// The source's file is copied to its place, and the destination's is moved there.
pub data Aside { side: Side, path: Text, place: Text }

// An answer gives a path at the destination its source's new name. A folder is made anew, just like
// the old one, and its files are renamed one by one.
pub data Rename { path: Text, new_path: Text, is_folder: Bool = false }

// `from` is none for a folder that the checklist makes.
pub data OwnerChange { path: Text, from: Owner?, to: Owner }

// Which of two versions gives up the name, and what it's called then.
pub table Mark | side: Side   | words: Str {
  from_source  | :source      | "from source"
  short_copy   | :destination | "short copy"
  earlier_copy | :destination | "earlier copy"
}

// The steps, in the order that they're to be taken.
pub data Checklist {
  folders_to_make: List<Text>,
  owners_to_set: List<OwnerChange>,
  chosen_owners: List<OwnerChange> = [],
  aside_folders: List<Text> = [],
  to_set_aside: List<Aside> = [],
  to_rename: List<Rename> = [],
  to_finish: List<Partial>,
  to_copy: List<Text>,
  // One side's version is renamed, and then the source's is copied, so the next survey sees a plain
  // match.
  to_keep_both: List<SecondVersion>,
  old_folders: List<Text> = [],    // These go from the destination, each after what it holds.
  modes_to_set: List<ModeChange>,  // A folder comes after what it holds, in case it's read-only.
  chosen_modes: List<ModeChange> = [],
  removable: List<Removal>,
  emptied_folders: List<Text>,
  left_to_people: List<Entry>,
}

// The names that steps copy, move or remove a file from, and those that it has afterward.
pub fn Checklist.named_files(self) -> List<Text> {
  @to_set_aside.map(step => step.path)
    + @to_rename.map(step => step.path)
    + @new_places()
    + @to_finish.map(partial => partial.path)
    + @to_copy
    + @to_keep_both.flat_map(version => [version.path, version.new_path])
    + @removable.flat_map(removal => [removal.path, removal.replica_path])
}

pub fn plan(entries: [Entry], places: Places) -> Checklist {
  // Nothing is removed, overwritten or renamed without cause.
  claim removes_only_matched_files(result, entries)
  claim removes_only_bare_folders(result, entries)
  claim if are_folders_first(entries) { removes_folders_last(result, entries) }
  claim finishes_only_disposable_copies(result, entries)
  claim writes_only_what_is_missing(result, entries)
  claim keeps_both_only_if_they_differ(result, entries)
  claim are_new_names(result.to_keep_both, entries)

  // Nothing is forgotten.
  claim handles_files_at_both_ends(result, entries)
  claim handles_what_is_only_in_source(result, entries)
  claim lists_what_a_person_must_see(result, entries)
  claim every entry in result.left_to_people { entries.has(entry) }

  // Each step that only answers can call for has a ruling behind it, and each new name is free.
  claim are_ruled(result, entries)
  claim are_free(result, entries)
  claim gives_each_new_name(result, entries)

  // A guessed mode or owner is the source's, and no folder goes without the owner that's due.
  claim guesses_only_sources_modes(result, entries)
  claim guesses_only_sources_owners(result, entries)
  claim gives_present_folders_their_owners(result, entries)
  claim gives_new_folders_owners(result, entries)

  emptied = emptied_folders(entries)
  unwanted = Set.of(emptied)
  folders_to_make = paths_to(:make_folder, entries).filter(path => not unwanted.has(path))
  modes = entries.filter_map(entry => mode_change(entry, unwanted))
  old_folders = vacated_folders(entries)
  folders = FolderChanges(folders_to_make, old_folders)
  to_keep_both = second_versions(entries)
  aside_folders = missing_aside_folders(entries, places)
  given =
    Map.of(aside_folders + to_keep_both.map(version => version.new_path), name => (name, name))
  steps = Checklist {
    folders_to_make,
    chosen_owners: entries.filter_map(entry => chosen_owner(entry, folders)),
    chosen_modes: entries.filter_map(entry => chosen_mode(entry, folders)).reversed(),
    owners_to_set: entries.filter_map(entry => owner_change(entry, unwanted)),
    aside_folders,
    to_set_aside: asides(entries, places, given),
    to_rename: entries.filter_map(entry => rename_of(entry)),
    to_finish: entries.filter_map(entry => partial_in(entry)),
    to_copy: paths_to(:copy_over, entries),
    to_keep_both,
    old_folders,
    modes_to_set: modes.reversed(),
    removable: entries.filter_map(entry => removal_of(entry)),
    emptied_folders: emptied,
    left_to_people: entries.filter(entry => needs_person(entry)),
  }

  check_names(steps, entries)
  steps
}

// What becomes of the source's end of a path.
type Action = make_folder | finish | copy_over | keep_both | remove | remove_if_emptied | leave

fn action_for(entry: Entry) -> Action {
  ends = entry.pair.workable() else return :leave
  is_matched = entry.pair.twin?.likeness == :identical
  match (ends, entry.ruling.fate) {
    (:files(files), _) if files.likeness is :identical => :remove
    (:folders(_, _), _) => :remove_if_emptied
    (:source_only(node), :set_aside(_) | :elsewhere) if node.kind is :folder => :remove_if_emptied
    (:destination_only(_) | :blocked(_), _)
      | (_, :held | :set_aside(:source) | :given_its_copy(_)) => :leave
    (_, :elsewhere) if is_matched => :remove
    (:files(_), :set_aside(:destination)) => :copy_over
    (:files(files), _) => if files.likeness is :beginning and entry.finding is :partial(true) {
      :finish
    } else {
      :keep_both
    }
    (:source_only(_), :guessed) if entry.finding is :renamed(:destination) and is_matched => :remove
    (:source_only(node), _) => if node.kind is :folder { :make_folder } else { :copy_over }
  }
}

fn paths_to(action: Action, entries: [Entry]) -> List<Text> {
  entries.filter_map(entry => if action_for(entry) == action { entry.pair.path } else { none })
}

fn partial_in(entry: Entry) -> Partial? {
  (:finish, :files(files)) = (action_for(entry), entry.pair.ends) else return none
  Partial { path: entry.pair.path, size: files.replica.size }
}

fn removal_of(entry: Entry) -> Removal? {
  if action_for(entry) is not :remove { return none }
  pair = entry.pair
  is_in_place = pair.ends is :files(files) and files.likeness is :identical
  replica_path = if not is_in_place and pair.twin is some(twin) { twin.path } else { pair.path }

  Removal { path: pair.path, replica_path }
}

fn needs_person(entry: Entry) -> Bool {
  is_short_copy_kept(entry)
    or entry.pair.is_left_alone()
    or entry.pair.ends.has_stranded_tags()
    or stays_for_its_tags(entry)
    or entry.ruling.is_held()
    or is_owner_left_to_person(entry)
    or is_mode_left_to_person(entry)
}

pub fn is_short_copy_kept(entry: Entry) -> Bool {
  entry.finding is :partial(_)
    and entry.ruling.fate is :guessed | :kept
    and action_for(entry) is not :finish
}

pub fn is_owner_left_to_person(entry: Entry) -> Bool {
  entry.ruling.owner is :guessed and entry.owners is :unclear
}

pub fn is_mode_left_to_person(entry: Entry) -> Bool {
  entry.ruling.mode is :guessed and entry.needs_mode_answer()
}

// A folder that the checklist makes is private until it's full.
const new_folder_mode = 0o700

fn mode_change(entry: Entry, unwanted: Set<Text>) -> ModeChange? {
  if entry.ruling.mode is not :guessed or entry.withheld is not none { return none }

  (from, to) = match (try entry.pair.workable(), entry.finding) {
    (:files(files), :arrived(modes)) if modes.follows_source() =>
      (files.replica.mode, files.source.mode)
    (:folders(source, replica), :folder(modes)) if modes.follows_source() =>
      (replica.mode, source.mode)
    (:source_only(node), _)
      if action_for(entry) is :make_folder and not unwanted.has(entry.pair.path) =>
        (new_folder_mode, node.mode)
    else => return none
  }

  if from == to { none } else { ModeChange { path: entry.pair.path, from, to } }
}

fn owner_change(entry: Entry, unwanted: Set<Text>) -> OwnerChange? {
  if entry.ruling.owner is not :guessed { return none }

  path = entry.pair.path
  if entry.pair.ends is :folders(source, replica) and entry.owners is :unfinished {
    return OwnerChange { path, from: replica.owner, to: source.owner }
  }

  (:make_folder, :source_only(node)) = (action_for(entry), entry.pair.ends) else return none
  if unwanted.has(path) { none } else { OwnerChange { path, from: none, to: node.owner } }
}

// The source's folders that hold nothing once the removable files have gone, apart from the top.
// That includes the old name of a folder that was renamed at the destination.
fn emptied_folders(entries: [Entry]) -> List<Text> {
  claim every path in result { is_bare_folder(path, entries) }
  claim if are_folders_first(entries) { are_emptied(result, entries) }

  var occupied = Set<Text>(), emptied = List<Text>()
  for at, entry in reverse entries {
    invariant every index in at..entries.size {
      if tree.parent(entries[index].pair.path) is some(parent) {
        occupied.has(parent) or is_gone(entries[index], emptied)
      }
    }

    parent = tree.parent(entry.pair.path) else continue
    action = action_for(entry)
    may_go =
      action is :remove_if_emptied or (action is :make_folder and entry.finding is :part_of_rename)
    if may_go and not occupied.has(entry.pair.path) and not entry.pair.ends.has_stranded_tags() {
      emptied.push(entry.pair.path)
    } else if action is not :remove and entry.pair.ends is not :destination_only(_) {
      occupied.add(parent)
    }
  }

  emptied
}

spec fn are_emptied(folders: [Text], entries: [Entry]) -> Bool {
  every at, folder in folders {
    every entry in entries {
      if tree.parent(entry.pair.path) == folder { is_gone(entry, folders[..at]) }
    }
  }
}

spec fn is_gone(entry: Entry, folders: [Text]) -> Bool {
  entry.pair.ends is :destination_only(_)
    or action_for(entry) is :remove
    or folders.has(entry.pair.path)
}

// Gives one of each two versions a new name that's free in both trees, and has no log beside it.
fn second_versions(entries: [Entry]) -> List<SecondVersion> {
  claim every version in result {
    any entry in entries {
      entry.pair.path == version.path
        and action_for(entry) is :keep_both
        and version.mark == mark_for(entry.finding)
    }
  }

  claim every entry in entries {
    if action_for(entry) is :keep_both { result.any(version => version.path == entry.pair.path) }
  }

  claim are_new_names(result, entries)

  var taken = Set.of(entries.map(entry => entry.pair.path)), chosen = List<SecondVersion>()
  taken.extend(entries.filter_map(entry => rename_of(entry)?.new_path))
  for entry in entries {
    invariant every other in entries { taken.has(other.pair.path) }
    invariant every version in chosen { taken.has(version.new_path) }

    if action_for(entry) is not :keep_both { continue }

    path = entry.pair.path
    mark = mark_for(entry.finding)
    var number = 1
    while is_in_use(marked(path, mark, number), taken) { number += 1 }
    taken.add(marked(path, mark, number))
    chosen.push(SecondVersion { path, new_path: marked(path, mark, number), mark })
  }

  chosen
}

fn is_in_use(name: Str, taken: Set<Text>) -> Bool {
  taken.has(name) or databases.would_join_set(name, other => taken.has(other))
}

table mark_for(finding: Finding) -> Mark {
  :partial(_)      => :short_copy
  :earlier_copy(_) => :earlier_copy
  else             => :from_source
}

fn marked(path: Str, mark: Mark, number: Int) -> Text {
  claim tree.are_in_one_folder(path, result)

  tree.labeled(path, if number == 1 { " ({mark.words})" } else { " ({mark.words} {number})" })
}
