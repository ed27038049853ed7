// Gets from what `gather` and `conclude` claim of the pairs to what `examine` claims of the trees.
part of survey

// No twin is a file that's at both ends, and no folder is in a database's set.
spec fn are_twins_and_sets_in_place(all: [Pair]) -> Bool {
  (every pair in all {
    every other in all { pair.twin?.path != other.path or other.ends is not :files(_) }
  }) and every pair in all { pair.belongs_with.is_empty() or not pair.ends.is_folder() }
}

proof fn follows_from_pairs(
  found: Survey,
  all: [Pair],
  answers: Answers,
  source: End,
  destination: End,
) {
  require pairs.account_for(all, source, destination)
  require are_twins_and_sets_in_place(all)
  require found.entries.size == all.size
  require every at, entry in found.entries { entry.pair == all[at] }
  require found.steps == checklist.plan(found.entries, found.places)
  require rulings.follow(answers, found.entries)
  require found.is_complete == pairs.is_complete(all)
  claim spares_the_copies(found.steps)
  claim forgets_nothing(found, source, destination)
  claim writes_over_nothing(found.steps, source, destination)
  claim removes_only_emptied_folders(found.steps, source)
  claim keeps_the_folders_tags(found.steps, source, destination)
  claim leaves_what_is_unreadable(found, source, destination)
  claim touches_nothing_that_is_left(found.steps)
}

proof fn follows_from_rulings(
  found: Survey,
  all: [Pair],
  answers: Answers,
  source: End,
  destination: End,
) {
  require every pair in all { pair.ends.are_at(pair.path, source, destination) }
  require found.entries.size == all.size
  require every at, entry in found.entries { entry.pair == all[at] }
  require checklist.are_ruled(found.steps, found.entries)
  require rulings.follow(answers, found.entries)
  claim alters_only_as_answered(found, answers, source, destination)
}

proof fn follows_from_doubts(found: Survey, all: [Pair], source: End, destination: End) {
  require pairs.account_for(all, source, destination)
  require found.entries.size == all.size
  require every at, entry in found.entries { entry.pair == all[at] }
  require found.steps == checklist.plan(found.entries, found.places)
  require findings.heed_doubts(found.entries, all, found.times())
  claim replaces_nothing_in_doubt(found, source, destination)
  claim spares_what_is_below_a_rename(found, destination)

  if found.move is some((times, _)) {
    doubts.agree_with_listings(all, source, destination, cutoff(times))
  }
}

proof fn follows_from_rights(
  found: Survey,
  all: [Pair],
  answers: Answers,
  source: End,
  destination: End,
) {
  require pairs.account_for(all, source, destination)
  require found.entries.size == all.size
  require every at, entry in found.entries { entry.pair == all[at] }
  require found.steps == checklist.plan(found.entries, found.places)
  require rulings.follow(answers, found.entries)
  require owners.are_untouched(found.entries, found.move)
  require rights.are_safe(found.entries, all, found.times())
  claim every change in found.steps.modes_to_set {
    opens_only_to_the_sources_people(change, found, source, destination)
  }

  if found.move is some((times, _)) {
    doubts.agree_with_listings(all, source, destination, cutoff(times))
  }
}
