// Spells out what `examine` claims, in terms of the two listings and the bytes.
part of survey

spec fn Survey.times(self) -> Timeline? { @move?.0 }

spec fn removes_only_copied_files(steps: Checklist, source: End, destination: End) -> Bool {
  every removal in steps.removable {
    pairs.is_copy(:identical, source, removal.path, destination, removal.replica_path)
  }
}

spec fn replaces_only_beginnings(steps: Checklist, source: End, destination: End) -> Bool {
  every partial in steps.to_finish {
    pairs.is_copy(:beginning, source, partial.path, destination, partial.path)
  }
}

spec fn calls_only_beginnings_partial(entries: [Entry], source: End, destination: End) -> Bool {
  every entry in entries {
    if entry.finding is :partial(_) {
      pairs.is_copy(:beginning, source, entry.pair.path, destination, entry.pair.path)
        or (entry.pair.twin is some(twin)
          and pairs.is_copy(:beginning, source, twin.path, destination, entry.pair.path))
    }
  }
}

// No step replaces, renames or sets aside the copy that a removal relies on.
spec fn spares_the_copies(steps: Checklist) -> Bool {
  every removal in steps.removable {
    (every partial in steps.to_finish { partial.path != removal.replica_path })
      and (every version in steps.to_keep_both { version.path != removal.replica_path })
      and (every rename in steps.to_rename { rename.path != removal.replica_path })
      and not steps.sets_aside(:destination, removal.replica_path)
  }
}

// A copy that has changed in any way since the stop is in doubt, so this spares those too.
spec fn replaces_nothing_in_doubt(found: Survey, source: End, destination: End) -> Bool {
  every partial in found.steps.to_finish {
    found.move is some((times, _))
      and not source.is_in_doubt(partial.path, cutoff(times))
      and not destination.is_in_doubt(partial.path, cutoff(times))
  }
}

spec fn spares_what_is_below_a_rename(found: Survey, destination: End) -> Bool {
  every version in found.steps.to_keep_both {
    if version.mark is :earlier_copy {
      found.move is some((times, _))
        and not destination.is_below_renamed(version.path, cutoff(times))
    }
  }
}

spec fn sets_only_untouched_modes(found: Survey, destination: End) -> Bool {
  every change in found.steps.modes_to_set { is_new_or_untouched(change.path, found, destination) }
}

spec fn sets_only_untouched_owners(found: Survey, destination: End) -> Bool {
  every change in found.steps.owners_to_set { is_new_or_untouched(change.path, found, destination) }
}

spec fn takes_only_untouched_files_for_earlier(found: Survey, destination: End) -> Bool {
  every version in found.steps.to_keep_both {
    if version.mark is :earlier_copy { is_new_or_untouched(version.path, found, destination) }
  }
}

// Whether the destination lacks this path, or it hasn't changed in any way since the stop.
spec fn is_new_or_untouched(path: Str, found: Survey, destination: End) -> Bool {
  if destination.listed(path) is some(node) { is_untouched(node, found.times()) }
}

// A path at the destination gains a right for its group or others only if its source gives the same
// people that right, and for a folder, only if that's surely still its source.
spec fn opens_only_to_the_sources_people(
  change: ModeChange,
  found: Survey,
  source: End,
  destination: End,
) -> Bool {
  if destination.listed(change.path) is some(replica) and (change.to & ~replica.mode & 0o077) != 0 {
    source.listed(change.path) is some(original)
      and change.to == original.mode
      and not (original.has_acl or replica.has_acl)
      and ends_in_group(change.path, replica.owner.1, original.owner.1, found.steps)
      and if replica.kind is :folder {
        found.move is some((times, _)) and not source.is_in_doubt(change.path, cutoff(times))
      }
  }
}

// Whether these steps leave this path, which has the group `present`, with the group `wanted`.
spec fn ends_in_group(path: Str, present: Int, wanted: Int, steps: Checklist) -> Bool {
  (every change in steps.owners_to_set { change.path != path or change.to.1 == wanted })
    and (every change in steps.chosen_owners { change.path != path or change.to.1 == wanted })
    and (present == wanted
      or steps.owners_to_set.any(change => change.path == path)
      or steps.chosen_owners.any(change => change.path == path))
}

spec fn gives_only_the_sources_owners(steps: Checklist, source: End) -> Bool {
  every change in steps.owners_to_set {
    source.has_folder(change.path) and source.listed(change.path)?.owner == change.to
  }
}

spec fn leaves_no_new_folder_ownerless(steps: Checklist, answers: Answers) -> Bool {
  every path in steps.folders_to_make {
    steps.owners_to_set.any(change => change.path == path) or answers.given.has((:owner, path))
  }
}

spec fn alters_only_as_answered(
  found: Survey,
  answers: Answers,
  source: End,
  destination: End,
) -> Bool {
  steps = found.steps
  (if answers.given.is_empty() {
    every entry in found.entries { not entry.ruling.is_answered() }
  })
    and (every path: Text {
      if steps.follows_an_answer_at(path) {
        not answers.given.is_empty()
          and (if source.listed(path) is some(node) { node.changed <= answers.saved })
          and if destination.listed(path) is some(node) { node.changed <= answers.saved }
      }
    })
    and (every change in steps.chosen_modes {
      answers.gives(change.path, :mode, :mode(change.to)) or not destination.lists(change.path)
    })
    and every change in steps.chosen_owners {
      answers.gives(change.path, :owner, :owner(change.to))
        and (source.has_folder(change.path) or destination.has_folder(change.path))
    }
}

spec fn forgets_nothing(found: Survey, source: End, destination: End) -> Bool {
  steps = found.steps
  every path: Text {
    not source.lists(path)
      or is_left(steps, path)
      or steps.removes(path)
      or steps.left_to_people.any(entry => entry.pair.path == path and entry.ruling.fate is :held)
      or if source.has_folder(path) {
        destination.has_folder(path)
          or steps.folders_to_make.has(path)
          or steps.emptied_folders.has(path)
          or found.entries.any(
            entry => entry.pair.path == path and entry.ruling.fate.gives_up_name()
          )
      } else {
        steps.to_copy.has(path)
          or steps.to_finish.any(partial => partial.path == path)
          or steps.to_keep_both.any(version => version.path == path)
          or steps.sets_aside(:source, path)
          or steps.to_rename.any(rename => rename.new_path == path)
      }
  }
}

// Apart from finishing a partial copy, each step writes to a name that's free by then.
spec fn writes_over_nothing(steps: Checklist, source: End, destination: End) -> Bool {
  (every path in steps.folders_to_make + steps.to_copy {
    source.lists(path) and (not destination.lists(path) or steps.sets_aside(:destination, path))
  })
    and steps.gives_names_once()
    and (every step in steps.to_set_aside { not destination.lists(step.place) })
    and (every step in steps.to_rename { not destination.lists(step.new_path) })
    and (every path in steps.aside_folders { not destination.lists(path) })
    and every at, version in steps.to_keep_both {
      not source.lists(version.new_path)
        and not destination.lists(version.new_path)
        and every earlier in 0..at { steps.to_keep_both[earlier].new_path != version.new_path }
    }
}

// All that a folder holds is removed before it is.
spec fn removes_only_emptied_folders(steps: Checklist, source: End) -> Bool {
  every at, folder in steps.emptied_folders {
    every path: Text {
      if source.lists(path) and tree.parent(path) == folder {
        steps.removes(path) or steps.emptied_folders[..at].has(path)
      }
    }
  }
}

spec fn keeps_the_folders_tags(steps: Checklist, source: End, destination: End) -> Bool {
  every path in steps.emptied_folders { pairs.keeps_tags(source, path, destination, path) }
}

// Such a path makes the survey incomplete, unless its whole folder is left alone anyway.
spec fn leaves_what_is_unreadable(found: Survey, source: End, destination: End) -> Bool {
  every path: Text {
    if source.cannot_read(path) or destination.cannot_read(path) {
      is_left(found.steps, path)
        and (not found.is_complete
          or (tree.parent(path) is some(above) and is_left(found.steps, above)))
    }
  }
}

spec fn touches_nothing_that_is_left(steps: Checklist) -> Bool {
  every path: Text { not (is_left(steps, path) and steps.touches(path)) }
}

// Whether this path, or a folder above it, is listed as left alone.
spec fn is_left(steps: Checklist, path: Str) -> Bool {
  any entry in steps.left_to_people {
    entry.pair.is_left_alone() and (entry.pair.path == path or tree.is_below(path, entry.pair.path))
  }
}
