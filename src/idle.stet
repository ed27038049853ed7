// Finds the answers that do nothing, and says why.
import ./answers { Answer, Answers }
import ./aside { Places }
import ./checklist { Checklist }
import ./findings { Entry }
import ./tree

pub table Reason | text: Str {
  left_alone     | "that path is left alone"
  is_set_aside   | "that path has been set aside"
  nowhere        | "that path is at neither end"
  no_mode        | "the destination is to have no file or folder there"
  no_folder      | "the destination is to have no folder there"
  one_version    | "there aren't two versions of it"
  not_in_doubt   | "there's nothing of the kind to settle there"
}

pub data Idle { answer: Answer, reason: Reason }

pub fn find(answers: Answers, entries: [Entry], steps: Checklist) -> List<Idle> {
  if answers.given.is_empty() { return [] }

  var by_path = Map<Text, read Entry>()
  for entry in entries { by_path[entry.pair.path] = entry }

  (made, places) = (Set.of(steps.folders_to_make), Places.among(entries))
  answers.given.filter_map((_, answer) => {
    Idle { answer, reason: try reason_for(answer, by_path, made, places) }
  })
}

fn reason_for(
  answer: Answer,
  by_path: Map<Text, read Entry>,
  made: Set<Text>,
  places: Places,
) -> Reason? {
  var nearest = answer.path[..]
  while not by_path.has(nearest) {
    nearest = tree.parent(nearest) else panic("the top is listed")
  }

  entry = by_path[nearest]
  if entry.pair.ends is :blocked(_) { return Reason.left_alone }
  if nearest != answer.path { return Reason.nowhere }
  if places.holds(answer.path) { return Reason.is_set_aside }
  if entry.ruling.line == answer.line { return none }

  has_mode = checklist.mode_on_arrival(entry, made) is not none
  match answer.kind {
    :mode => if has_mode or entry.ruling.mode is :held { none } else { Reason.no_mode }
    :owner => {
      is_used = (has_mode and entry.pair.ends.is_folder()) or entry.ruling.owner is :held
      if is_used { none } else { Reason.no_folder }
    }
    :version => Reason.one_version
    :deleted | :renamed => Reason.not_in_doubt
  }
}
