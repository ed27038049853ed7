// Writes the checklist as a bash script, for someone to read and then run.
import ./pairs { Side }
import ./quoting { for_bash }
import ./report
import ./survey { Survey }

const steps_in_bash: [u8] = embed "steps.bash"

pub fn write(found: Survey) -> Text {
  steps = found.steps
  var lines: List<Text> = [
    "#!/usr/bin/env bash",
    "# Finishes an interrupted move. Close both folders' files first, and survey again afterward.",
    "[ -n \"$BASH_VERSION\" ] || \{ echo 'Run this with bash.' >&2; exit 2; }",
    "from={for_bash(found.tops.source)}",
    "to={for_bash(found.tops.destination)}",
    "",
    steps_in_bash.utf8() else panic("steps.bash is text"),
  ]

  lines += time_checks(
    found,
    :source,
    steps.removable.map(step => step.path) + steps.emptied_folders,
  )
  altered = steps.to_finish.map(step => step.path)
    + steps.to_keep_both.filter(step => step.mark.side is :destination).map(step => step.path)
    + steps.owners_to_set.map(step => step.path)
    + steps.modes_to_set.map(step => step.path)
  lines += time_checks(found, :destination, altered)

  for path in steps.folders_to_make { lines.push("step make_folder {for_bash(path)}") }
  for change in steps.owners_to_set {
    from: Text = change.from.map(owner => report.owner_text(owner)) else "any"
    lines.push("step set_owner {for_bash(change.path)} {from} {report.owner_text(change.to)}")
  }

  for partial in steps.to_finish {
    lines.push("step finish {for_bash(partial.path)} {partial.size}")
  }

  for path in steps.to_copy { lines.push("step copy {for_bash(path)}") }
  for rename in steps.to_keep_both.sorted_by(rename => Int(rename.mark)) {
    action = match rename.mark {
      :from_source => "keep_both"
      :short_copy => "keep_short"
      :earlier_copy => "keep_earlier"
    }

    lines.push("step {action} {for_bash(rename.path)} {for_bash(rename.new_path)}")
  }

  for change in steps.modes_to_set {
    modes = "{change.from.to_radix(8, 4)} {change.to.to_radix(8, 4)}"
    lines.push("step set_mode {for_bash(change.path)} {modes}")
  }

  if not steps.removable.is_empty() {
    lines.push("sync || exit 1  # The copies have to be on the disk before their sources go.")
  }

  for removal in steps.removable {
    lines.push("step remove {for_bash(removal.path)} {for_bash(removal.replica_path)}")
  }

  for path in steps.emptied_folders { lines.push("step remove_folder {for_bash(path)}") }
  for entry in steps.left_to_people {
    lines.push("printf 'look at this yourself: %s\\n' {for_bash(report.line_for_person(entry))}")
  }

  lines.push("exit $failures\n")
  lines.join("\n")
}

// Has the script note which of these paths are still as the survey saw them on that side.
fn time_checks(found: Survey, side: Side, paths: [Text]) -> List<Text> {
  wanted = Set.of(paths)
  top = if side is :source { "$from" } else { "$to" }
  found.entries.filter_map(entry => {
    if not wanted.has(entry.pair.path) { return none }
    micros = (try entry.pair.ends.node_on(side)).changed.micros()
    time = "{micros / 1_000_000}.{(micros % 1_000_000).abs().zero_pad(6)}"
    "check_time \"{top}\"/{for_bash(entry.pair.path)} {time}"
  })
}
