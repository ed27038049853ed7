// Writes the checklist as a bash script, for someone to read and then run.
import ./quoting { for_bash }
import ./survey { Survey }

const steps_in_bash: [u8] = embed "steps.bash"

pub fn write(found: Survey) -> Text {
  steps = found.steps
  var lines: List<Text> = [
    "#!/usr/bin/env bash",
    "# Finishes an interrupted move. Close both folders' files first, and survey again afterward.",
    "[ -n \"$BASH_VERSION\" ] || \{ echo 'Run this with bash.' >&2; exit 2; }",
    "from={for_bash(found.tops.source)}",
    "to={for_bash(found.tops.destination)}",
    "",
    steps_in_bash.utf8() else panic("steps.bash is text"),
  ]

  for path in steps.folders_to_make { lines.push("step make_folder {for_bash(path)}") }
  for partial in steps.to_finish {
    lines.push("step finish {for_bash(partial.path)} {partial.size}")
  }

  for path in steps.to_copy { lines.push("step copy {for_bash(path)}") }
  for rename in steps.to_keep_both.sorted_by(rename => Int(rename.side)) {
    action = if rename.side is :source { "keep_both" } else { "keep_short" }
    lines.push("step {action} {for_bash(rename.path)} {for_bash(rename.new_path)}")
  }

  for change in steps.modes_to_set {
    modes = "{change.from.to_radix(8, 4)} {change.to.to_radix(8, 4)}"
    lines.push("step set_mode {for_bash(change.path)} {modes}")
  }

  if not steps.removable.is_empty() {
    lines.push("sync || exit 1  # The copies have to be on the disk before their sources go.")
  }

  for removal in steps.removable {
    lines.push("step remove {for_bash(removal.path)} {for_bash(removal.replica_path)}")
  }

  for path in steps.emptied_folders { lines.push("step remove_folder {for_bash(path)}") }
  for entry in steps.left_to_people {
    lines.push("printf 'look at this yourself: %q\\n' {for_bash(entry.pair.path)}")
  }

  lines.push("exit $failures\n")
  lines.join("\n")
}
