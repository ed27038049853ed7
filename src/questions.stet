// Writes what the survey can only guess at, as a file for people to fill in.
import ./answers { Answers, Kind }
import ./findings { Entry }
import ./old_names
import ./pairs { Side }
import ./quoting { for_people }
import ./report { name_of, place }
import ./seeming_renames
import ./survey { Survey }
import ./timeline { Runs }
import ./tree

data Question { entry: read Entry, kind: Kind, seen: Text, renamed_on: Side? = none }

// `given` has the answers that the survey followed.
pub fn write(found: Survey, given: Answers = Answers {}) -> Text {
  asked = questions_in(found)
  renamed_there = asked
    .filter(question => question.renamed_on == :destination)
    .map(question => question.entry.pair.path)
  arrivals = old_names.count_arrivals(found, given, renamed_there)
  asked
    .map(question => {
      choices: Text = match arrivals.get(question.entry.pair.path) {
        some(count) => "yes to accept the new name, or no to keep both names. Even with yes, "
          + "{count.with_noun("file")} will still arrive under the old name"
        none => question.kind.choices
      }

      "# {question.seen}. Answer {choices}.\n{question.kind.name} ? {name_of(question.entry)}\n"
    })
    .join("\n")
}

fn questions_in(found: Survey) -> List<Question> {
  deletions = seeming_deletions(found)
  renames = seeming_renames.find(found.entries, Runs(found.entries, found.move?.0), found.places)
  var all = List<Question>(), in_asked_folder = Set<Text>()
  for entry in found.entries {
    path = entry.pair.path
    if found.places.holds(path) or entry.pair.is_left_alone() { continue }

    var asked = about_differences(entry)
    if tree.parent(path) is some(parent) and in_asked_folder.has(parent) {
      // A folder's question stands for all that it holds, but can't settle a mode that's withheld.
      asked.retain(question => question.kind is :mode and entry.withheld is not none)
      in_asked_folder.add(path)
    } else if renames.names.get(path) is some(renamed) {
      if entry.pair.ends is not :destination_only(_) {
        how = if renamed.side is :source { "from" } else { "to" }
        seen = "Perhaps renamed {place(renamed.side)}, {how} {for_people(renamed.other)}"
        asked.push(Question { entry, kind: :renamed, seen, renamed_on: renamed.side })
      }

      in_asked_folder.add(path)
    } else if deletions.get(path) is some(side) {
      asked.push(Question { entry, kind: :deleted, seen: "Perhaps deleted {place(side)}" })
      in_asked_folder.add(path)
    }

    all += asked.filter(question => not entry.ruling.settles(question.kind))
  }

  all
}

// Asks about the bytes, the mode and the owner, where those differ and no guess settles them.
fn about_differences(entry: Entry) -> List<Question> {
  var asked = List<Question>()
  match entry.finding {
    :differs(editors) | :earlier_copy(editors) => asked.push(Question {
      entry,
      kind: :version,
      seen: "Two versions: {report.editors_text(editors)}",
    })
    :partial(false) if entry.pair.ends is :files(_) => {
      seen = "Two versions: the destination's is half written, unless it was shortened"
      asked.push(Question { entry, kind: :version, seen })
    }
    else => {}
  }

  if entry.needs_mode_answer() {
    seen = "Its mode is {report.modes_text(entry)}{report.why_withheld(entry)}"
    asked.push(Question { entry, kind: :mode, seen })
  }

  if entry.owners is :unclear and entry.pair.ends is :folders(source, replica) {
    seen = "Its owner is {report.owners_text(source.owner, replica.owner)}"
    asked.push(Question { entry, kind: :owner, seen })
  }

  asked
}

// Gives the side that each path seems to have been deleted from. A question costs little, so these
// include two kinds that the report is too unsure of to list.
fn seeming_deletions(found: Survey) -> Map<Text, Side> {
  var deletions = Map<Text, Side>()
  (times, told) = found.move else return deletions

  // The first set has finished folders that have changed only at the destination. The second has
  // those with an edited copy that has no source, as if it had been renamed too.
  var thinned = Set<Text>(), with_orphan = Set<Text>()
  for entry in found.entries {
    if entry.pair.ends is :folders(source, replica)
        and findings.was_finished(entry.pair.path, source, replica, times)
        and times.is_since(replica.changed)
        and not times.is_since(source.changed) {
      thinned.add(entry.pair.path)
    }

    if entry.pair.ends is :destination_only(node)
        and entry.finding is :fresh(_)
        and told.method is not :removed_as_it_went
        and node.born is some(born)
        and times.start <= born <= times.stop {
      with_orphan.add(tree.parent(entry.pair.path) else panic("the top is at both ends"))
    }
  }

  for entry in found.entries {
    path = entry.pair.path
    parent = tree.parent(path) else continue
    is_suspect = if entry.pair.ends.is_folder() {
      thinned.has(parent)
    } else {
      with_orphan.has(parent)
    }

    match entry.finding {
      :perhaps_deleted(side) => deletions[path] = side
      :waiting(false) if is_suspect and entry.pair.twin is none => deletions[path] = :destination
      else => {}
    }
  }

  // A folder may have been deleted after something was moved out of it.
  rescued_from = Set.of(
    found.entries.filter(entry => entry.finding is :part_of_rename).map(entry => entry.pair.path)
  )
  for entry in reverse found.entries {
    if deletions.get(entry.pair.path) is some(side)
        and tree.parent(entry.pair.path) is some(parent)
        and rescued_from.has(parent) {
      deletions[parent] = side
    }
  }

  deletions
}
