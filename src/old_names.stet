// Says how many files would still arrive under the old names of what was renamed at the
// destination. It plans the round that `renamed yes` would call for, so the two can't disagree.
import ./answers { Answer, Answers }
import ./findings { Entry }
import ./pairs { Side }
import ./survey { Survey }
import ./tree

// No name is below another, so one plan serves for all. A name with no arrivals is left out.
pub fn count_arrivals(found: Survey, given: Answers, names: [Text]) -> Map<Text, Int> {
  var counts = Map<Text, Int>()
  if names.is_empty() { return counts }

  // To answer, people save the file again, so no path has changed since.
  var supposed = Answers { ..given, saved: last_change(found.entries) }
  for path in names {
    supposed.given[(:renamed, path)] = Answer {
      line: 0,
      kind: :renamed,
      path,
      choice: :renamed(true),
    }
  }

  steps = survey.conclude(found.tops, found.entries.map(entry => entry.pair), supposed).steps
  moved_in = steps.to_rename.filter(step => not step.is_folder).map(step => step.new_path)
  wanted = Set.of(names)
  for path in steps.to_copy + moved_in {
    if nearest_of(wanted, path) is some(name) { counts.increment(name) }
  }

  counts
}

fn last_change(entries: [Entry]) -> Moment {
  var last = Moment.epoch()
  for entry in entries {
    for side in Side.all {
      if entry.pair.ends.node_on(side) is some(node) { last = max(last, node.changed) }
    }
  }

  last
}

fn nearest_of(names: Set<Text>, path: Str) -> Str? {
  var nearest = path
  while not names.has(nearest) { nearest = try tree.parent(nearest) }
  nearest
}
