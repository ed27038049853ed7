// Surveys the two ends. This is where the rules in NOTES.md are claimed of the trees and the bytes.
import ./answers { Answers }
import ./aside { Places }
import ./changes { Changes }
import ./checklist { Checklist, ModeChange }
import ./databases
import ./doubts { Doubts }
import ./findings { Entry }
import ./idle { Idle }
import ./later_work { cutoff, is_untouched }
import ./lost_modes
import ./owners
import ./pairs { End, Pair }
import ./rights
import ./rulings
import ./story { Story }
import ./timeline { Timeline }
import ./tree
import ./twins

// The absolute paths of the two folders.
pub data Tops { source: Text, destination: Text }

pub data Survey {
  tops: Tops,
  is_complete: Bool,
  move: (Timeline, Story)?,
  entries: List<Entry>,
  places: Places,
  steps: Checklist,
  idle_answers: List<Idle>,
}

spec fn Survey.times(self) -> Timeline? { @move?.0 }

pub fn examine(
  take tops: Tops,
  source: End,
  destination: End,
  answers: Answers = Answers {},
) -> Survey {
  claim never uses files except [files.read]

  // Rule 1: a file is removable only when a separate copy matches every byte.
  claim every removal in result.steps.removable {
    pairs.is_copy(:identical, source, removal.path, destination, removal.replica_path)
  }

  claim spares_the_copies(result.steps)

  // Rule 2: a copy is replaced, or called partial, only if it matches its source's beginning.
  claim every partial in result.steps.to_finish {
    pairs.is_copy(:beginning, source, partial.path, destination, partial.path)
  }

  claim every entry in result.entries {
    if entry.finding is :partial(_) {
      pairs.is_copy(:beginning, source, entry.pair.path, destination, entry.pair.path)
        or (entry.pair.twin is some(twin)
          and pairs.is_copy(:beginning, source, twin.path, destination, entry.pair.path))
    }
  }

  // The times and modes that are judged are each path's own, and later work isn't the mover's.
  claim every entry in result.entries {
    entry.pair.ends.are_at(entry.pair.path, source, destination)
  }

  claim if result.move is some((times, _)) { findings.respect_later_work(result.entries, times) }

  // Rule 3: any other difference keeps both versions, since that's the only step that remains.
  claim forgets_nothing(result, source, destination)
  claim writes_over_nothing(result.steps, source, destination)
  claim removes_only_emptied_folders(result.steps, source)

  // Rule 5: a copy is replaced only if nobody has changed it in any way since the stop.
  claim replaces_only_untouched_copies(result)

  // Rule 2: nor is one replaced if it or its source is in doubt.
  claim replaces_nothing_in_doubt(result, source, destination)

  // A folder doesn't take a tag with it when it's removed.
  claim every path in result.steps.emptied_folders {
    pairs.keeps_tags(source, path, destination, path)
  }

  // Rule 6: what couldn't be read gets no step, and the survey says so.
  claim leaves_what_is_unreadable(result, source, destination)
  claim every path: Text {
    not (is_left(result.steps, path) and result.steps.touches(path))
  }

  // Rule 8: no step sets the mode or the owner of what has changed since the stop.
  claim every change in result.steps.modes_to_set {
    is_new_or_untouched(change.path, result, destination)
  }

  claim every change in result.steps.owners_to_set {
    is_new_or_untouched(change.path, result, destination)
  }

  // Rule 14: no guess at a mode lets in anyone whom the source's keeps out.
  claim every change in result.steps.modes_to_set {
    opens_only_to_the_sources_people(change, result, source, destination)
  }

  // Only a folder is given an owner, which is its source's, and no new folder is left out,
  // unless an answer gives its owner.
  claim every change in result.steps.owners_to_set {
    source.has_folder(change.path) and source.listed(change.path)?.owner == change.to
  }

  claim every path in result.steps.folders_to_make {
    result.steps.owners_to_set.any(change => change.path == path)
      or answers.given.has((:owner, path))
  }

  // Rule 8: nor does a file that has changed since then become an earlier copy.
  claim every version in result.steps.to_keep_both {
    if version.mark is :earlier_copy { is_new_or_untouched(version.path, result, destination) }
  }

  // Nor does one that may have got its path from a rename above it.
  claim spares_what_is_below_a_rename(result, destination)

  // Rule 9, and the exception to rule 8: only answers move or choose anything.
  claim alters_only_as_answered(result, answers, source, destination)

  all = gather(source, destination, answers)
  spec facts = all
  found = conclude(tops, all, answers)
  proof follows_from_pairs(found, facts, answers, source, destination)
  proof follows_from_rulings(found, facts, answers, source, destination)
  proof follows_from_doubts(found, facts, source, destination)
  proof follows_from_rights(found, facts, answers, source, destination)
  found
}

// Reads all that the survey needs from the disks.
fn gather(source: End, destination: End, answers: Answers) -> List<Pair> {
  claim never uses files except [files.read]
  claim pairs.account_for(result, source, destination)
  claim every pair in result { pair.ends.is_likeness_true(pair.path, source, destination) }
  claim every pair in result { pair.is_twin_true(source, destination) }
  claim are_twins_and_sets_in_place(result)

  var all = pairs.pair_up(source, destination)
  twins.find(edit all, answers, source, destination)

  // This comes last, since it goes by the twins, and by what turned out to be unreadable.
  databases.keep_together(edit all)
  all
}

// No twin is a file that's at both ends, and no folder is in a database's set.
spec fn are_twins_and_sets_in_place(all: [Pair]) -> Bool {
  (every pair in all {
    every other in all { pair.twin?.path != other.path or other.ends is not :files(_) }
  }) and every pair in all { pair.belongs_with.is_empty() or not pair.ends.is_folder() }
}

// Rule 1: no step replaces, renames or sets aside the copy that a removal relies on.
spec fn spares_the_copies(steps: Checklist) -> Bool {
  every removal in steps.removable {
    (every partial in steps.to_finish { partial.path != removal.replica_path })
      and (every version in steps.to_keep_both { version.path != removal.replica_path })
      and (every rename in steps.to_rename { rename.path != removal.replica_path })
      and not steps.sets_aside(:destination, removal.replica_path)
  }
}

spec fn replaces_only_untouched_copies(found: Survey) -> Bool {
  every partial in found.steps.to_finish {
    found.move is some((times, _)) and any entry in found.entries {
      entry.pair.path == partial.path
        and entry.pair.ends is :files(files)
        and files.replica.changed <= cutoff(times)
    }
  }
}

spec fn replaces_nothing_in_doubt(found: Survey, source: End, destination: End) -> Bool {
  every partial in found.steps.to_finish {
    found.move is some((times, _))
      and not source.is_in_doubt(partial.path, cutoff(times))
      and not destination.is_in_doubt(partial.path, cutoff(times))
  }
}

spec fn spares_what_is_below_a_rename(found: Survey, destination: End) -> Bool {
  every version in found.steps.to_keep_both {
    if version.mark is :earlier_copy {
      found.move is some((times, _))
        and not destination.is_below_renamed(version.path, cutoff(times))
    }
  }
}

// Whether the destination lacks this path, or it hasn't changed in any way since the stop.
spec fn is_new_or_untouched(path: Str, found: Survey, destination: End) -> Bool {
  if destination.listed(path) is some(node) { is_untouched(node, found.times()) }
}

// A path at the destination gains a right for its group or others only if its source gives the same
// people that right, and for a folder, only if that's surely still its source.
spec fn opens_only_to_the_sources_people(
  change: ModeChange,
  found: Survey,
  source: End,
  destination: End,
) -> Bool {
  if destination.listed(change.path) is some(replica) and (change.to & ~replica.mode & 0o077) != 0 {
    source.listed(change.path) is some(original)
      and change.to == original.mode
      and not (original.has_acl or replica.has_acl)
      and ends_in_group(change.path, replica.owner.1, original.owner.1, found.steps)
      and if replica.kind is :folder {
        found.move is some((times, _)) and not source.is_in_doubt(change.path, cutoff(times))
      }
  }
}

// Whether these steps leave this path, which has the group `present`, with the group `wanted`.
spec fn ends_in_group(path: Str, present: Int, wanted: Int, steps: Checklist) -> Bool {
  (every change in steps.owners_to_set { change.path != path or change.to.1 == wanted })
    and (every change in steps.chosen_owners { change.path != path or change.to.1 == wanted })
    and (present == wanted
      or steps.owners_to_set.any(change => change.path == path)
      or steps.chosen_owners.any(change => change.path == path))
}

spec fn alters_only_as_answered(
  found: Survey,
  answers: Answers,
  source: End,
  destination: End,
) -> Bool {
  steps = found.steps
  (if answers.given.is_empty() {
    every entry in found.entries { not entry.ruling.is_answered() }
  })
    and (every path: Text {
      if steps.follows_an_answer_at(path) {
        not answers.given.is_empty()
          and (if source.listed(path) is some(node) { node.changed <= answers.saved })
          and if destination.listed(path) is some(node) { node.changed <= answers.saved }
      }
    })
    and (every change in steps.chosen_modes {
      answers.gives(change.path, :mode, :mode(change.to)) or not destination.lists(change.path)
    })
    and every change in steps.chosen_owners {
      answers.gives(change.path, :owner, :owner(change.to))
        and (source.has_folder(change.path) or destination.has_folder(change.path))
    }
}

spec fn forgets_nothing(found: Survey, source: End, destination: End) -> Bool {
  steps = found.steps
  every path: Text {
    not source.lists(path)
      or is_left(steps, path)
      or steps.removes(path)
      or steps.left_to_people.any(entry => entry.pair.path == path and entry.ruling.fate is :held)
      or if source.has_folder(path) {
        destination.has_folder(path)
          or steps.folders_to_make.has(path)
          or steps.emptied_folders.has(path)
          or found.entries.any(
            entry => entry.pair.path == path and entry.ruling.fate.gives_up_name()
          )
      } else {
        steps.to_copy.has(path)
          or steps.to_finish.any(partial => partial.path == path)
          or steps.to_keep_both.any(version => version.path == path)
          or steps.sets_aside(:source, path)
          or steps.to_rename.any(rename => rename.new_path == path)
      }
  }
}

// Apart from finishing a partial copy, each step writes to a name that's free by then.
spec fn writes_over_nothing(steps: Checklist, source: End, destination: End) -> Bool {
  (every path in steps.folders_to_make + steps.to_copy {
    source.lists(path) and (not destination.lists(path) or steps.sets_aside(:destination, path))
  })
    and steps.gives_names_once()
    and (every step in steps.to_set_aside { not destination.lists(step.place) })
    and (every step in steps.to_rename { not destination.lists(step.new_path) })
    and (every path in steps.aside_folders { not destination.lists(path) })
    and every at, version in steps.to_keep_both {
      not source.lists(version.new_path)
        and not destination.lists(version.new_path)
        and every earlier in 0..at { steps.to_keep_both[earlier].new_path != version.new_path }
    }
}

// All that a folder holds is removed before it is.
spec fn removes_only_emptied_folders(steps: Checklist, source: End) -> Bool {
  every at, folder in steps.emptied_folders {
    every path: Text {
      if source.lists(path) and tree.parent(path) == folder {
        steps.removes(path) or steps.emptied_folders[..at].has(path)
      }
    }
  }
}

// Such a path makes the survey incomplete, unless its whole folder is left alone anyway.
spec fn leaves_what_is_unreadable(found: Survey, source: End, destination: End) -> Bool {
  every path: Text {
    if source.cannot_read(path) or destination.cannot_read(path) {
      is_left(found.steps, path)
        and (not found.is_complete
          or (tree.parent(path) is some(above) and is_left(found.steps, above)))
    }
  }
}

// Whether this path, or a folder above it, is listed as left alone.
spec fn is_left(steps: Checklist, path: Str) -> Bool {
  any entry in steps.left_to_people {
    entry.pair.is_left_alone() and (entry.pair.path == path or tree.is_below(path, entry.pair.path))
  }
}

// Draws every conclusion from the pairs, with no further look at the disks.
pub fn conclude(take tops: Tops, take all: List<Pair>, answers: Answers = Answers {}) -> Survey {
  // The guesses change none of the facts that the steps are planned from.
  claim result.entries.size == (old all).size
  claim every at, entry in result.entries { entry.pair == (old all)[at] }
  claim result.steps == checklist.plan(result.entries, result.places)
  claim rulings.follow(answers, result.entries)
  claim result.is_complete == pairs.is_complete(old all)
  claim findings.are_partials_beginnings(result.entries)
  claim replaces_only_untouched_copies(result)
  claim findings.are_untouched_modes(result.entries, result.times())
  claim findings.are_untouched_earlier_copies(result.entries, result.times())
  claim findings.heed_doubts(result.entries, old all, result.times())
  claim owners.are_untouched(result.entries, result.move)
  claim rights.are_safe(result.entries, old all, result.times())
  claim if result.move is some((times, _)) { findings.respect_later_work(result.entries, times) }

  // These go by the pairs alone, and nothing later changes them.
  is_complete = pairs.is_complete(all)
  inferred = timeline.infer(all)
  (doubts, changes, places) = (Doubts(all, inferred), Changes(all, answers), Places(all))

  // From here on, each step fills in one field of the entries, and reads those before it. Rulings
  // follow findings, since an answer applies to the renames that were found.
  var entries = findings.explain(all, inferred, doubts)
  for_new_folders = rulings.apply(edit entries, answers, changes, places, inferred)

  // The story follows the rulings, since what an earlier round set aside isn't waiting for the
  // mover. This is the one step that goes back, to relabel what such a mover can't have left.
  var move: (Timeline, Story)? = none
  if inferred is some(times) {
    told = story.infer(entries, times)
    told.revise(edit entries)
    move = (times, told)
  }

  // Owners follow the story, which says whether the mover was still filling folders. Modes follow
  // owners, since a mode is safe only for the group that the round leaves.
  owners.explain(edit entries, move, doubts)
  for_renamed_copies = lost_modes.find(entries, places, inferred)
  rights.withhold(edit entries, doubts, for_new_folders, for_renamed_copies)

  steps = checklist.plan(entries, places)
  idle_answers = idle.find(answers, entries, steps, places)
  Survey { tops, is_complete, move, entries, places, steps, idle_answers }
}

proof fn follows_from_pairs(
  found: Survey,
  all: [Pair],
  answers: Answers,
  source: End,
  destination: End,
) {
  require pairs.account_for(all, source, destination)
  require are_twins_and_sets_in_place(all)
  require found.entries.size == all.size
  require every at, entry in found.entries { entry.pair == all[at] }
  require found.steps == checklist.plan(found.entries, found.places)
  require rulings.follow(answers, found.entries)
  require found.is_complete == pairs.is_complete(all)
  claim spares_the_copies(found.steps)
  claim forgets_nothing(found, source, destination)
  claim writes_over_nothing(found.steps, source, destination)
  claim removes_only_emptied_folders(found.steps, source)
  claim every path in found.steps.emptied_folders {
    pairs.keeps_tags(source, path, destination, path)
  }

  claim leaves_what_is_unreadable(found, source, destination)
  claim every path: Text {
    not (is_left(found.steps, path) and found.steps.touches(path))
  }
}

proof fn follows_from_rulings(
  found: Survey,
  all: [Pair],
  answers: Answers,
  source: End,
  destination: End,
) {
  require every pair in all { pair.ends.are_at(pair.path, source, destination) }
  require found.entries.size == all.size
  require every at, entry in found.entries { entry.pair == all[at] }
  require checklist.are_ruled(found.steps, found.entries)
  require rulings.follow(answers, found.entries)
  claim alters_only_as_answered(found, answers, source, destination)
}

proof fn follows_from_doubts(found: Survey, all: [Pair], source: End, destination: End) {
  require pairs.account_for(all, source, destination)
  require found.entries.size == all.size
  require every at, entry in found.entries { entry.pair == all[at] }
  require found.steps == checklist.plan(found.entries, found.places)
  require findings.heed_doubts(found.entries, all, found.times())
  claim replaces_nothing_in_doubt(found, source, destination)
  claim spares_what_is_below_a_rename(found, destination)

  if found.move is some((times, _)) {
    doubts.agree_with_listings(all, source, destination, cutoff(times))
  }
}

proof fn follows_from_rights(
  found: Survey,
  all: [Pair],
  answers: Answers,
  source: End,
  destination: End,
) {
  require pairs.account_for(all, source, destination)
  require found.entries.size == all.size
  require every at, entry in found.entries { entry.pair == all[at] }
  require found.steps == checklist.plan(found.entries, found.places)
  require rulings.follow(answers, found.entries)
  require owners.are_untouched(found.entries, found.move)
  require rights.are_safe(found.entries, all, found.times())
  claim every change in found.steps.modes_to_set {
    opens_only_to_the_sources_people(change, found, source, destination)
  }

  if found.move is some((times, _)) {
    doubts.agree_with_listings(all, source, destination, cutoff(times))
  }
}
