// Finds the answers that do nothing, and says why.
import ./answers { Answer, Answers }
import ./aside { Places }
import ./checklist { Checklist, FolderChanges }
import ./findings { Entry }
import ./tree

pub table Reason | text: Str {
  left_alone     | "that path is left alone"
  is_set_aside   | "that path is in Set aside"
  nowhere        | "that path is at neither end"
  no_mode        | "the destination is to have no file or folder there"
  no_folder      | "the destination is to have no folder there"
  one_version    | "there aren't two versions of it"
  at_both_ends   | "that path is at both ends"
  no_rename      | "nothing under that name in the source seems to have been renamed"
  overruled      | "another line decides that path"
}

pub data Idle { answer: Answer, reason: Reason }

data Outcome {
  by_path: Map<Text, read Entry>,
  used_lines: Set<Int>,
  folders: FolderChanges,
  places: read Places,
}

pub fn find(answers: Answers, entries: [Entry], steps: Checklist, places: Places) -> List<Idle> {
  if answers.given.is_empty() { return [] }

  var outcome = Outcome {
    by_path: Map(),
    used_lines: Set.of(entries.filter_map(entry => entry.ruling.line)),
    folders: FolderChanges(steps.folders_to_make, steps.old_folders),
    places,
  }

  for entry in entries { outcome.by_path[entry.pair.path] = entry }
  answers.given.filter_map((_, answer) => Idle { answer, reason: try outcome.reason_for(answer) })
}

// Returns none if the answer does something, has been carried out, or is listed for a person.
fn Outcome.reason_for(self, answer: Answer) -> Reason? {
  if @used_lines.has(answer.line) { return none }

  var nearest = answer.path[..]
  while not @by_path.has(nearest) {
    nearest = tree.parent(nearest) else panic("the top is listed")
  }

  entry = @by_path[nearest]
  if entry.pair.is_left_alone() { return Reason.left_alone }
  if @places.holds(answer.path) { return Reason.is_set_aside }
  if nearest != answer.path {
    is_done = answer.choice == :deleted(true) and not @places.used_for(answer.path).is_empty()
    return if is_done { none } else { Reason.nowhere }
  }

  has_mode = checklist.mode_on_arrival(entry, @folders) is not none
  is_at_one_end = entry.pair.ends is :source_only(_) | :destination_only(_)
  match answer.kind {
    :mode => if has_mode or entry.ruling.mode is :held { none } else { Reason.no_mode }
    :owner => {
      is_used = (has_mode and entry.pair.ends.is_folder()) or entry.ruling.owner is :held
      if is_used { none } else { Reason.no_folder }
    }
    :version => Reason.one_version
    :deleted => if is_at_one_end { Reason.overruled } else { Reason.at_both_ends }
    :renamed => Reason.no_rename
  }
}
