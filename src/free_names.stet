// Checks that each name that an answer gives at the destination is free, and is given just once.
part of checklist

// The names that answers give to files at the destination, and to renamed folders.
pub fn Checklist.new_places(self) -> List<Text> {
  @to_set_aside.map(step => step.place) + @to_rename.map(step => step.new_path)
}

// Whether the destination lacks this name, and it isn't below a path that's left alone.
pub spec fn is_clear(name: Str, entries: [Entry]) -> Bool {
  every entry in entries {
    (entry.pair.path != name or entry.pair.workable() is some(:source_only(_)))
      and not (entry.pair.is_left_alone() and tree.is_below(name, entry.pair.path))
  }
}

// No other step writes to a name that an answer gives.
pub spec fn Checklist.gives_names_once(self) -> Bool {
  places = @new_places()
  every at, name in places {
    not @to_copy.has(name)
      and not @folders_to_make.has(name)
      and (every version in @to_keep_both { version.new_path != name })
      and every earlier in 0..at { places[earlier] != name }
  }
}

pub spec fn are_free(steps: Checklist, entries: [Entry]) -> Bool {
  steps.gives_names_once()
    and (every step in steps.to_set_aside { is_clear(step.place, entries) })
    and (every step in steps.to_rename { is_clear(step.new_path, entries) })
    and every name in steps.aside_folders { is_clear(name, entries) }
}

// Places and new names come from several rules, so they're checked together.
fn check_names(steps: Checklist, entries: [Entry]) {
  claim are_free(steps, entries)

  if steps.to_set_aside.is_empty()
      and steps.to_rename.is_empty()
      and steps.aside_folders.is_empty() {
    return
  }

  in_use = NamesInUse(entries)
  for name in steps.new_places() + steps.aside_folders { in_use.check(name, entries) }
  check_given_once(steps)
}

// The paths that the destination has, and those that are left alone with all that's below them.
data NamesInUse { present: Set<Text> = Set(), left_alone: Set<Text> = Set() }

spec fn NamesInUse.cover(self, entries: [Entry]) -> Bool {
  every entry in entries {
    (entry.pair.ends is :source_only(_) or @present.has(entry.pair.path))
      and (not entry.pair.is_left_alone() or @left_alone.has(entry.pair.path))
  }
}

fn NamesInUse.new(entries: [Entry]) -> NamesInUse {
  claim result.cover(entries)

  var found = NamesInUse {}
  for entry in entries {
    if entry.pair.ends is not :source_only(_) { found.present.add(entry.pair.path) }
    if entry.pair.is_left_alone() { found.left_alone.add(entry.pair.path) }
  }

  found
}

fn NamesInUse.check(self, name: Str, entries: [Entry]) {
  proved require @cover(entries)
  claim is_clear(name, entries)

  if @present.has(name) or @left_alone.has(name) or tree.is_below_any(name, @left_alone) {
    panic("a place or a new name is free at the destination")
  }
}

fn check_given_once(steps: Checklist) {
  claim steps.gives_names_once()

  places = steps.new_places()
  var written = Set.of(
    steps.to_copy + steps.folders_to_make + steps.to_keep_both.map(version => version.new_path)
  )
  spec by_others = written
  for at, name in places {
    invariant every other in by_others { written.has(other) }
    invariant every done in 0..at {
      written.has(places[done])
        and not by_others.has(places[done])
        and every earlier in 0..done { places[earlier] != places[done] }
    }

    if written.has(name) { panic("no name is given twice") }
    written.add(name)
  }
}
