// Writes the checklist as a bash script, for someone to read and then run.
import ./checklist { Checklist, ModeChange, OwnerChange }
import ./databases
import ./findings { Entry }
import ./pairs { Side }
import ./quoting { for_bash }
import ./report
import ./rights
import ./survey { Survey }
import ./tree { Node }

const steps_in_bash: [u8] = embed "steps.bash"
const answers_in_bash: [u8] = embed "answers.bash"

pub fn write(found: Survey) -> Text {
  steps = found.steps
  var lines: List<Text> = [
    "#!/usr/bin/env bash",
    "# Finishes an interrupted move. Close both folders' files first, and survey again afterward.",
    "[ -n \"$BASH_VERSION\" ] || \{ echo 'Run this with bash.' >&2; exit 2; }",
    "from={for_bash(found.tops.source)}",
    "to={for_bash(found.tops.destination)}",
    "",
    steps_in_bash.utf8() else panic("steps.bash is text"),
  ]

  var undoubted = Set<Text>()
  for partial in steps.to_finish { tree.add_with_parents(edit undoubted, partial.path) }
  lines += time_checks(
    found,
    :source,
    undoubted.keys()
      + opened_paths(steps)
      + steps.removable.map(step => step.path)
      + steps.emptied_folders,
  )
  altered = undoubted.keys()
    + steps.to_keep_both.filter(step => step.mark.side is :destination).map(step => step.path)
    + steps.moved_paths()
    + steps.owners_to_set.map(step => step.path)
    + steps.modes_to_set.map(step => step.path)
  lines += time_checks(found, :destination, altered)
  lines += set_checks(found)

  answered = found.entries.filter(entry => entry.ruling.is_answered())
  if not answered.is_empty() {
    lines.push("\n{answers_in_bash.utf8() else panic("answers.bash is text")}")
    covering = Set.of(
      answered.filter(entry => entry.ruling.fate is not :guessed).map(entry => entry.pair.path)
    )
    lines += answered.map(entry => answer_check(entry, covering))
  }

  var script = Script { lines }
  script.add_steps(steps)
  for unused in found.idle_answers {
    script.say("this answer does nothing", report.idle_line(unused))
  }

  for entry in steps.left_to_people {
    script.say("look at this yourself", report.line_for_person(entry))
  }

  script.lines.push("exit $failures\n")
  script.lines.join("\n")
}

// The paths that are at the destination already and are to gain a right, and the folders above.
fn opened_paths(steps: Checklist) -> List<Text> {
  made = Set.of(steps.folders_to_make)
  var paths = Set<Text>()
  for change in steps.modes_to_set {
    if rights.opens(change.from, change.to) and not made.has(change.path) {
      tree.add_with_parents(edit paths, change.path)
    }
  }

  paths.keys()
}

data Script { lines: List<Text> }

fn Script.add_steps(edit self, steps: Checklist) {
  for path in steps.folders_to_make { @step("make_folder", path) }
  for change in steps.owners_to_set { @step("set_owner", change.path, owner_words(change)) }
  for change in steps.chosen_owners { @step("choose_owner", change.path, owner_words(change)) }
  for place in steps.aside_folders { @step("make_aside_folder", place) }
  for aside in steps.to_set_aside {
    action = if aside.side is :source { "copy_aside" } else { "move_aside" }
    @step(action, aside.path, for_bash(aside.place))
  }

  for rename in steps.to_rename {
    @step(
      if rename.is_folder { "remake_folder" } else { "rename" },
      rename.path,
      for_bash(rename.new_path),
    )
  }

  for partial in steps.to_finish { @step("finish", partial.path, "{partial.size}") }
  for path in steps.to_copy { @step("copy", path) }
  for version in steps.to_keep_both.sorted_by(version => Int(version.mark)) {
    action = match version.mark {
      :from_source => "keep_both"
      :short_copy => "keep_short"
      :earlier_copy => "keep_earlier"
    }

    @step(action, version.path, for_bash(version.new_path))
  }

  for path in steps.old_folders { @step("remove_old_folder", path) }
  for change in steps.modes_to_set { @step("set_mode", change.path, mode_words(change)) }
  for change in steps.chosen_modes { @step("choose_mode", change.path, mode_words(change)) }
  if not steps.removable.is_empty() {
    @lines.push("sync || exit 1  # The copies have to be on the disk before their sources go.")
  }

  for removal in steps.removable {
    @step("remove", removal.path, for_bash(removal.replica_path))
  }

  for path in steps.emptied_folders { @step("remove_folder", path) }
}

// `more` holds the step's other words, already quoted.
fn Script.step(edit self, action: Str, path: Str, more: Str = "") {
  @lines.push("step {action} {for_bash(path)}{if more.is_empty() { "" } else { " " }}{more}")
}

fn Script.say(edit self, label: Str, message: Str) {
  @lines.push("printf '{label}: %s\\n' {for_bash(message)}")
}

fn owner_words(change: OwnerChange) -> Text {
  from: Text = change.from.map(owner => report.owner_text(owner)) else "any"
  "{from} {report.owner_text(change.to)}"
}

fn mode_words(change: ModeChange) -> Text {
  "{change.from.to_radix(8, 4)} {change.to.to_radix(8, 4)}"
}

// Has the script note which of these paths are still as the survey saw them on that side.
fn time_checks(found: Survey, side: Side, paths: [Text]) -> List<Text> {
  wanted = Set.of(paths)
  top = if side is :source { "$from" } else { "$to" }
  found.entries.filter_map(entry => {
    if not wanted.has(entry.pair.path) { return none }
    time = time_of_change(try entry.pair.ends.node_on(side))
    "check_time \"{top}\"/{for_bash(entry.pair.path)} {time}"
  })
}

// Has the script note each database and log that the steps expect to meet, and each new name of
// one.
fn set_checks(found: Survey) -> List<Text> {
  named = found.steps.named_files()
  sets = databases.possible_sets(found.entries, named)
  var times = Map<Text, Text>()
  for name in named {
    members = sets.get(databases.stem(name)) else continue
    for member in members { times[member] = "'' ''" }
  }

  for entry in found.entries {
    if times.has(entry.pair.path) { times[entry.pair.path] = times_at_both_ends(entry) }
  }

  times.map((name, words) => "check_set {for_bash(name)} {words}")
}

fn times_at_both_ends(entry: Entry) -> Text {
  Side.all
    .map(side => entry.pair.ends.node_on(side).map(node => time_of_change(node)) else "''")
    .join(" ")
}

fn answer_check(entry: Entry, covering: Set<Text>) -> Text {
  check = "check_answer {for_bash(entry.pair.path)} {times_at_both_ends(entry)}"
  match tree.parent(entry.pair.path) {
    some(folder) if covering.has(folder) => "{check} {for_bash(folder)}"
    else => check
  }
}

fn time_of_change(node: Node) -> Text {
  micros = node.changed.micros()
  "{micros / 1_000_000}.{(micros % 1_000_000).abs().zero_pad(6)}"
}
