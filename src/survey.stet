// Surveys the two ends. This is where the rules in NOTES.md are claimed of the trees and the bytes.
part survey_claims, survey_proofs

import ./answers { Answers }
import ./aside { Places }
import ./changes { Changes }
import ./checklist { Checklist, ModeChange }
import ./databases
import ./doubts { Doubts }
import ./findings { Entry }
import ./idle { Idle }
import ./later_work { cutoff, is_untouched }
import ./lost_modes
import ./owners
import ./pairs { End, Pair }
import ./rights
import ./rulings
import ./story { Story }
import ./timeline { Timeline }
import ./tree
import ./twins

// The absolute paths of the two folders.
pub data Tops { source: Text, destination: Text }

pub data Survey {
  tops: Tops,
  is_complete: Bool,
  move: (Timeline, Story)?,
  entries: List<Entry>,
  places: Places,
  steps: Checklist,
  idle_answers: List<Idle>,
}

pub fn examine(
  take tops: Tops,
  source: End,
  destination: End,
  answers: Answers = Answers {},
) -> Survey {
  claim never uses files except [files.read]

  // Rule 1: a file is removable only when a separate copy matches every byte, and stays put.
  claim removes_only_copied_files(result.steps, source, destination)
  claim spares_the_copies(result.steps)

  // Rule 2: a copy is replaced, or called partial, only if it matches its source's beginning. Nor
  // is one replaced if it or its source is in doubt, as it is if anyone has changed it (rule 5).
  claim replaces_only_beginnings(result.steps, source, destination)
  claim calls_only_beginnings_partial(result.entries, source, destination)
  claim replaces_nothing_in_doubt(result, source, destination)

  // Rule 3: any other difference keeps both versions, since that's the only step that remains.
  claim forgets_nothing(result, source, destination)
  claim writes_over_nothing(result.steps, source, destination)

  // Rule 5: a folder takes no file and no tag with it when it's removed.
  claim removes_only_emptied_folders(result.steps, source)
  claim keeps_the_folders_tags(result.steps, source, destination)

  // Rule 6: what couldn't be read gets no step, and the survey says so.
  claim leaves_what_is_unreadable(result, source, destination)
  claim touches_nothing_that_is_left(result.steps)

  // Rule 8: the times and modes that are judged are each path's own, and later work isn't the
  // mover's. So what has changed since the stop gets no guessed mode or owner. It's no earlier
  // copy, and nor is a file that may have got its path from a rename above it.
  claim every entry in result.entries {
    entry.pair.ends.are_at(entry.pair.path, source, destination)
  }

  claim if result.move is some((times, _)) { findings.respect_later_work(result.entries, times) }
  claim sets_only_untouched_modes(result, destination)
  claim sets_only_untouched_owners(result, destination)
  claim takes_only_untouched_files_for_earlier(result, destination)
  claim spares_what_is_below_a_rename(result, destination)

  // Rule 9, and the exception to rule 8: only answers move or choose anything.
  claim alters_only_as_answered(result, answers, source, destination)

  // Rule 14: no guess at a mode lets in anyone whom the source's keeps out.
  claim every change in result.steps.modes_to_set {
    opens_only_to_the_sources_people(change, result, source, destination)
  }

  // Only a folder is given an owner, which is its source's, and no new folder is left out,
  // unless an answer gives its owner.
  claim gives_only_the_sources_owners(result.steps, source)
  claim leaves_no_new_folder_ownerless(result.steps, answers)

  all = gather(source, destination, answers)
  spec facts = all
  found = conclude(tops, all, answers)
  proof follows_from_pairs(found, facts, answers, source, destination)
  proof follows_from_rulings(found, facts, answers, source, destination)
  proof follows_from_doubts(found, facts, source, destination)
  proof follows_from_rights(found, facts, answers, source, destination)
  found
}

// Reads all that the survey needs from the disks.
fn gather(source: End, destination: End, answers: Answers) -> List<Pair> {
  claim never uses files except [files.read]
  claim pairs.account_for(result, source, destination)
  claim every pair in result { pair.ends.is_likeness_true(pair.path, source, destination) }
  claim every pair in result { pair.is_twin_true(source, destination) }
  claim are_twins_and_sets_in_place(result)

  var all = pairs.pair_up(source, destination)
  twins.find(edit all, answers, source, destination)

  // This comes last, since it goes by the twins, and by what turned out to be unreadable.
  databases.keep_together(edit all)
  all
}

// Draws every conclusion from the pairs, with no further look at the disks.
pub fn conclude(take tops: Tops, take all: List<Pair>, answers: Answers = Answers {}) -> Survey {
  // The guesses change none of the facts that the steps are planned from.
  claim result.entries.size == (old all).size
  claim every at, entry in result.entries { entry.pair == (old all)[at] }
  claim result.steps == checklist.plan(result.entries, result.places)
  claim rulings.follow(answers, result.entries)
  claim result.is_complete == pairs.is_complete(old all)
  claim findings.are_partials_beginnings(result.entries)
  claim findings.are_untouched_modes(result.entries, result.times())
  claim findings.are_untouched_earlier_copies(result.entries, result.times())
  claim findings.heed_doubts(result.entries, old all, result.times())
  claim owners.are_untouched(result.entries, result.move)
  claim rights.are_safe(result.entries, old all, result.times())
  claim if result.move is some((times, _)) { findings.respect_later_work(result.entries, times) }

  // These go by the pairs alone, and nothing later changes them.
  is_complete = pairs.is_complete(all)
  inferred = timeline.infer(all)
  (doubts, changes, places) = (Doubts(all, inferred), Changes(all, answers), Places(all))

  // From here on, each step fills in one field of the entries, and reads those before it. Rulings
  // follow findings, since an answer applies to the renames that were found.
  var entries = findings.explain(all, inferred, doubts)
  for_new_folders = rulings.apply(edit entries, answers, changes, places, inferred)

  // The story follows the rulings, since what an earlier round set aside isn't waiting for the
  // mover. This is the one step that goes back, to relabel what such a mover can't have left.
  var move: (Timeline, Story)? = none
  if inferred is some(times) {
    told = story.infer(entries, times)
    told.revise(edit entries)
    move = (times, told)
  }

  // Owners follow the story, which says whether the mover was still filling folders. Modes follow
  // owners, since a mode is safe only for the group that the round leaves.
  owners.explain(edit entries, move, doubts)
  for_renamed_copies = lost_modes.find(entries, places, inferred)
  rights.withhold(edit entries, doubts, for_new_folders, for_renamed_copies)

  steps = checklist.plan(entries, places)
  idle_answers = idle.find(answers, entries, steps, places)
  Survey { tops, is_complete, move, entries, places, steps, idle_answers }
}
