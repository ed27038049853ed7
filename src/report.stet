// Writes the survey out for people.
import time
import ./checklist { Aside, Mark, ModeChange, Rename, OwnerChange, Removal, SecondVersion }
import ./findings { Editors, Entry }
import ./idle { Idle }
import ./pairs { Obstacle, Pair, Side }
import ./quoting { for_people }
import ./story { Story }
import ./survey { Survey }
import ./timeline { Timeline }
import ./tree { Owner }

pub fn write(found: Survey) -> Text {
  var out = "Source:       {for_people(found.tops.source)}\n"
  out.add("Destination:  {for_people(found.tops.destination)}\n")
  if not found.is_complete {
    out.add(
      "\nThis survey is incomplete: some paths were unreadable or in use. They're listed last.\n"
    )
  }

  out.add("\nWHAT HAPPENED\n")
  if found.move is some((times, told)) {
    out.add("{method_text(told)}\n{stop_text(times, told, found.entries)}\n")
  } else {
    out.add("Nothing at the destination shows a mover's work, so nothing can be dated.\n")
  }

  add_tally(edit out, found.entries)
  add_list(edit out, "Half written:", found.entries.filter_map(entry => partial_line(entry)))
  add_list(
    edit out,
    "Never received their final modes:",
    found.entries.filter_map(entry => unfinished_line(entry)),
  )
  add_list(
    edit out,
    "WHAT HAS CHANGED SINCE, going by the times",
    found.entries.filter_map(entry => change_line(entry)),
  )
  add_list(edit out, "ANSWERS THAT DO NOTHING", found.idle_answers.map(each => idle_line(each)))
  add_checklist(edit out, found)
  out
}

fn add_list(edit out: Text, heading: Str, lines: [Text]) {
  if lines.is_empty() { return }
  out.add("\n{heading}\n")
  for line in lines { out.add("  {line}\n") }
}

fn method_text(told: Story) -> Text {
  verb = if told.is_certain { "appears to have" } else { "may have" }
  match told.method {
    :copied_first => "The mover {verb} been copying everything before it removed anything."
    :removed_as_it_went => "The mover {verb} been removing files as it went."
    :unknown => "There's too little to tell whether the mover copied first or removed as it went."
  }
}

fn stop_text(times: Timeline, told: Story, entries: [Entry]) -> Text {
  stage = match told.stage {
    :copying => "It seems to have stopped while copying."
    :copied => "It seems to have stopped after copying the last file."
    :removing(folder) =>
      "It seems to have stopped while removing the source, in {folder_name(folder)}"
  }

  last = entries.first_where(entry => entry.pair.path == times.last)
    else panic("the timeline was made from these paths")
  "{stage}\nThe last it's seen to write is {name_of(last)}, at {time.format(times.stop)}."
}

fn add_tally(edit out: Text, entries: [Entry]) {
  var counts = Map<Tally, Int>()
  for entry in entries {
    if not entry.pair.ends.is_folder() and tally_of(entry) is some(tally) {
      counts.increment(tally)
    }
  }

  add_list(edit out, "Files:", Tally.all.filter_map(tally => {
    "{(try counts.get(tally)).with_commas().pad_start(7)}  {tally.label}"
  }))
}

table Tally | label: Str {
  arrived   | "arrived whole, and still in the source"
  moved     | "arrived, and gone from the source"
  partial   | "half written"
  differs   | "different at the two ends"
  waiting   | "only in the source"
  other     | "only at the destination, and new, edited or from elsewhere"
}

fn tally_of(entry: Entry) -> Tally? {
  match entry.finding {
    :arrived(_) | :renamed(_) => Tally.arrived
    :moved(_) | :perhaps_deleted(:source) => Tally.moved
    :partial(_) => Tally.partial
    :differs(_) | :earlier_copy(_) => Tally.differs
    :waiting(_) | :fresh(:source) | :perhaps_deleted(:destination) => Tally.waiting
    :fresh(:destination) | :unrelated => Tally.other
    :folder(_) | :part_of_rename | :blocked => none
  }
}

fn partial_line(entry: Entry) -> Text? {
  :partial(is_disposable) = entry.finding else return none
  extent = match (entry.pair.ends, entry.pair.twin) {
    (:files(files), _) =>
      "{files.replica.size.with_commas()} of {files.source.size.with_commas()} bytes"
    (:destination_only(draft), some(twin)) =>
      "the first {draft.size.with_commas()} bytes of {for_people(twin.path)}"
    else => panic("a partial copy was compared with its source")
  }

  caveat = if is_disposable or entry.pair.ends is not :files(_) {
    ""
  } else {
    ", unless it was shortened"
  }

  "{name_of(entry)}  ({extent}{caveat})"
}

fn unfinished_line(entry: Entry) -> Text? {
  :folder(modes) | :arrived(modes) = entry.finding else return none
  if entry.ruling.mode is :met { return none }

  match modes {
    :unfinished if entry.withheld?.reason == :source_in_doubt =>
      "{name_of(entry)}  ({modes_text(entry)}, unless that's another folder now)"
    :unfinished => "{name_of(entry)}  ({modes_text(entry)})"
    :perhaps_unfinished => "{name_of(entry)}  ({modes_text(entry)}, unless someone set it)"
    else => none
  }
}

fn change_line(entry: Entry) -> Text? {
  change: Text = match entry.finding {
    :differs(editors) | :earlier_copy(editors) => editors_text(editors)
    :fresh(side) =>
      "{if entry.pair.ends.is_folder() { "new" } else { "new or edited" }} {place(side)}"
    :perhaps_deleted(side) => "perhaps deleted {place(side)}"
    :renamed(side) => "renamed {place(side)}"
    :arrived(modes) | :folder(modes) => match modes {
      :changed_in_source => "mode changed in the source"
      :changed_at_destination => "mode changed at the destination"
      :same | :unfinished | :perhaps_unfinished | :unclear => return none
    }
    :partial(_) | :waiting(_) | :moved(_) | :unrelated | :part_of_rename | :blocked => return none
  }

  "{change.pad_end(38)}  {names_of(entry)}"
}

pub fn editors_text(editors: Editors) -> Text {
  match editors {
    :one(side) => "edited {place(side)}"
    :both => "edited on both sides"
    :unknown => "different, and the times don't say why"
  }
}

fn names_of(entry: Entry) -> Text {
  match (entry.finding, entry.pair.twin) {
    (:renamed(:source), some(twin)) => "{for_people(twin.path)}  ->  {name_of(entry)}"
    (:renamed(:destination), some(twin)) => "{name_of(entry)}  ->  {for_people(twin.path)}"
    else => name_of(entry)
  }
}

fn add_checklist(edit out: Text, found: Survey) {
  out.add("\nCHECKLIST\n")
  tasks = tasks_of(found).filter(((_, lines)) => not lines.is_empty())
  if tasks.is_empty() {
    out.add("The source is empty, so the move is finished.\n")
    return
  }

  out.add("Close both folders' files first. This holds only until someone changes them again.\n")
  for index, (heading, lines) in tasks {
    add_list(edit out, "{index + 1}. {heading}", lines.map(line => "[ ] {line}"))
  }

  out.add(
    "\n{tasks.size + 1}. Survey again. Nothing is removable until its copy has been compared.\n"
  )
}

// Each task is a heading and its lines.
fn tasks_of(found: Survey) -> List<(Text, List<Text>)> {
  steps = found.steps
  deleted = Set.of(
    found.entries
      .filter(
        entry => entry.finding is :perhaps_deleted(:destination) and entry.ruling.fate is :guessed
      )
      .map(entry => entry.pair.path)
  )
  caveat = " (unless it was deleted there on purpose)"
  [
    (
      "Make these folders at the destination, with mode 700 for now.",
      steps.folders_to_make.map(
        path => folder_name(path) + if deleted.has(path) { caveat } else { "" }
      ),
    ),
    (
      "Give these folders at the destination their source's owner and group.",
      owner_lines(steps.owners_to_set),
    ),
    (
      "Give these folders at the destination the owners that you chose.",
      owner_lines(steps.chosen_owners),
    ),
    (
      "Set these aside, at the destination. New folders get mode 700. If a file's folder is open "
        + "to others who can't read it now, make the file yours alone first.",
      steps.aside_folders.map(place => "make {folder_name(place)}")
        + steps.to_set_aside.map(aside => aside_text(aside)),
    ),
    (
      "Give these their new names, at the destination.",
      steps.to_rename.map(step => rename_text(step)),
    ),
    (
      "Copy these again, over their half-written copies.",
      steps.to_finish.map(partial => for_people(partial.path)),
    ),
    (
      "Copy these to the destination.",
      steps.to_copy.map(path => for_people(path) + if deleted.has(path) { caveat } else { "" }),
    ),
    (
      "Keep both versions: rename each of these in the source, and then copy it.",
      version_lines(steps.to_keep_both, :from_source),
    ),
    (
      "Keep these short copies: rename each at the destination, and then copy its source.",
      version_lines(steps.to_keep_both, :short_copy),
    ),
    (
      "Keep these earlier copies, each of which may be incomplete or out of date: "
        + "rename each at the destination, and then copy its source.",
      version_lines(steps.to_keep_both, :earlier_copy),
    ),
    (
      "Remove these old folders from the destination, once they're empty.",
      steps.old_folders.map(path => folder_name(path)),
    ),
    ("Set these modes at the destination.", mode_lines(steps.modes_to_set)),
    (
      "Set the modes that your answers call for, at the destination.",
      mode_lines(steps.chosen_modes),
    ),
    (
      "Run `sync`, and remove these from the source. A separate copy matches every byte.",
      steps.removable.map(removal => removal_text(removal)),
    ),
    (
      "Remove these folders from the source, once they're empty.",
      steps.emptied_folders.map(path => folder_name(path)),
    ),
    ("Look at these yourself.", steps.left_to_people.map(entry => line_for_person(entry))),
  ]
}

fn owner_lines(changes: [OwnerChange]) -> List<Text> {
  changes.map(change => "{owner_text(change.to)}  {folder_name(change.path)}")
}

fn mode_lines(changes: [ModeChange]) -> List<Text> {
  changes.map(change => "{change.to.to_radix(8, 3)}  {for_people(change.path)}")
}

fn version_lines(versions: [SecondVersion], mark: Mark) -> List<Text> {
  versions
    .filter(version => version.mark == mark)
    .map(version => "{for_people(version.path)}  ->  {for_people(version.new_path)}")
}

fn aside_text(aside: Aside) -> Text {
  how = if aside.side is :source { "copy the source's" } else { "move the destination's" }
  "{how} {for_people(aside.path)}  ->  {for_people(aside.place)}"
}

fn rename_text(step: Rename) -> Text {
  if step.is_folder {
    "make {folder_name(step.new_path)}  (with the mode and owner of {folder_name(step.path)})"
  } else {
    "{for_people(step.path)}  ->  {for_people(step.new_path)}"
  }
}

fn removal_text(removal: Removal) -> Text {
  if removal.replica_path == removal.path { return for_people(removal.path) }
  "{for_people(removal.path)}  (its copy is {for_people(removal.replica_path)})"
}

pub fn idle_line(unused: Idle) -> Text {
  answer = unused.answer
  "line {answer.line} ({answer.kind.name})  {for_people(answer.path)}: {unused.reason.text}"
}

pub fn line_for_person(entry: Entry) -> Text { "{name_of(entry)}: {question(entry)}" }

fn question(entry: Entry) -> Text {
  if entry.pair.is_left_alone() { return "{why_left(entry.pair)}, so it's left alone" }

  var questions = List<Text>()
  if checklist.is_short_copy_kept(entry) {
    questions.push(
      if entry.pair.ends is :files(_) {
        "it seems half written, so its short copy can go, unless that's someone's work"
      } else {
        "a half-written draft, which can go once its file is copied"
      }
    )
  }

  if entry.ruling.is_held() {
    questions.push(
      "check its answer, as it or its folder may have changed since, and save the answers again"
    )
  }

  if checklist.is_mode_left_to_person(entry) {
    questions.push("choose its mode ({modes_text(entry)}){why_withheld(entry)}")
  }

  if checklist.is_owner_left_to_person(entry) and entry.pair.ends is :folders(source, replica) {
    questions.push("choose its owner and group ({owners_text(source.owner, replica.owner)})")
  }

  if entry.pair.ends.has_stranded_tags() {
    questions.push("copy its tags or other extended attributes, or it stays in the source")
  }

  if checklist.stays_for_its_tags(entry) {
    questions.push("remove it once it's empty, unless its tags are wanted")
  }

  questions.join(", and ")
}

fn why_left(pair: Pair) -> Text {
  others = pair.belongs_with.map(path => for_people(tree.name(path))).join(" and ")
  together = "it belongs together with {others}, as a database and its logs do"
  match pair.ends {
    :blocked(obstacle) if others.is_empty() => obstacle_text(obstacle)
    :blocked(obstacle) => "{together}, and {obstacle_text(obstacle)}"
    else => "{together}, and they aren't known to be the same at both ends"
  }
}

fn obstacle_text(obstacle: Obstacle) -> Text {
  match obstacle {
    :unreadable(side, reason) => "it can't be read {place(side)} ({reason})"
    :shared_storage =>
      "the destination's is no separate copy, but a hard link or a mount of the source's"
    :kinds_differ => "it's a different kind of thing at each end, such as a file and a folder"
    :name_in_use => "its name is in use at the destination, perhaps with other capitals"
    :lacks_attributes => "the source's has tags or other extended attributes that its copy lacks"
    :special => "it's a pipe, a socket or a device"
    :changing => "it's open for writing, or it changed during the survey"
  }
}

pub table place(side: Side) -> Str {
  :source      => "in the source"
  :destination => "at the destination"
}

pub fn modes_text(entry: Entry) -> Text {
  (source, replica) = match (entry.pair.ends, entry.withheld) {
    (_, some(withheld)) => (withheld.source.mode, withheld.replica.mode)
    (:folders(source, replica), _) => (source.mode, replica.mode)
    (:files(files), _) => (files.source.mode, files.replica.mode)
    else => panic("only what's at both ends has two modes")
  }

  at_each_end(source.to_radix(8, 3), replica.to_radix(8, 3))
}

// This goes after the modes, and is empty unless one was withheld.
pub fn why_withheld(entry: Entry) -> Text {
  withheld = entry.withheld else return ""
  reason: Text = match withheld.reason {
    :source_in_doubt => "the source's may be another folder now"
    :acl => "an ACL changes what a mode allows"
    :other_group => "it would apply to another group"
    :renamed_from(name) => "it seems to have been renamed from {for_people(name)}"
    :old_folder(name) => "the mode of {folder_name(name)} may be meant for other people"
  }

  "; {reason} (group {at_each_end("{withheld.source.group}", "{withheld.replica.group}")})"
}

pub fn owners_text(source: Owner, replica: Owner) -> Text {
  at_each_end(owner_text(source), owner_text(replica))
}

fn at_each_end(source: Str, replica: Str) -> Text {
  "{replica} at the destination, {source} in the source"
}

pub fn owner_text(owner: Owner) -> Text { "{owner.0}:{owner.1}" }

pub fn name_of(entry: Entry) -> Text {
  if entry.pair.ends.is_folder() {
    folder_name(entry.pair.path)
  } else {
    for_people(entry.pair.path)
  }
}

fn folder_name(path: Str) -> Text { "{for_people(path)}/" }
