// Spells out what `plan` claims. The code calls none of this, and this calls none of the planning.
part of checklist

spec fn removes_only_matched_files(steps: Checklist, entries: [Entry]) -> Bool {
  every removal in steps.removable {
    any entry in entries {
      entry.pair.path == removal.path
        and is_matched_at(entry.pair, removal.replica_path)
        and (if entry.pair.ends is :files(files) and files.likeness is :identical {
          removal.replica_path == removal.path
        } else {
          entry.ruling.fate is :guessed | :elsewhere
        })
    }
  }
}

spec fn finishes_only_disposable_copies(steps: Checklist, entries: [Entry]) -> Bool {
  every partial in steps.to_finish {
    any entry in entries {
      entry.pair.path == partial.path
        and entry.pair.workable() is some(:files(files))
        and files.likeness is :beginning
        and entry.finding is :partial(true)
    }
  }
}

// Each is removable, finished, kept as one of two versions, or dealt with as an answer says.
spec fn handles_files_at_both_ends(steps: Checklist, entries: [Entry]) -> Bool {
  every entry in entries {
    if entry.pair.workable() is some(:files(files)) {
      if files.likeness is :identical {
        steps.removable.any(removal => removal.path == entry.pair.path)
      } else if entry.ruling.fate is not :guessed | :kept and is_carried_out(entry, steps) {
        true
      } else if files.likeness is :beginning and entry.finding is :partial(true) {
        steps.to_finish.any(partial => partial.path == entry.pair.path)
      } else {
        steps.to_keep_both.any(version => version.path == entry.pair.path)
      }
    }
  }
}

spec fn handles_what_is_only_in_source(steps: Checklist, entries: [Entry]) -> Bool {
  every entry in entries {
    if entry.pair.workable() is some(:source_only(node)) {
      steps.removes(entry.pair.path)
        or is_carried_out(entry, steps)
        or if node.kind is :folder {
          steps.folders_to_make.has(entry.pair.path) or steps.emptied_folders.has(entry.pair.path)
        } else {
          steps.to_copy.has(entry.pair.path)
        }
    }
  }
}

spec fn lists_what_a_person_must_see(steps: Checklist, entries: [Entry]) -> Bool {
  every entry in entries {
    if entry.pair.is_left_alone()
        or entry.ruling.is_held()
        or (entry.owners is :unclear and entry.ruling.owner is :guessed)
        or (entry.ruling.mode is :guessed and entry.withheld is not none)
        or (entry.ruling.mode is :guessed
          and entry.finding is :arrived(modes) | :folder(modes)
          and modes is :perhaps_unfinished | :unclear) {
      steps.left_to_people.has(entry)
    }
  }
}

// Nothing is made or copied over what the destination has.
spec fn writes_only_what_is_missing(steps: Checklist, entries: [Entry]) -> Bool {
  every path in steps.folders_to_make + steps.to_copy {
    any entry in entries {
      entry.pair.path == path
        and (entry.pair.workable() is some(:source_only(_))
          or (entry.pair.workable() is some(:files(_)) and steps.sets_aside(:destination, path)))
    }
  }
}

spec fn gives_each_new_name(steps: Checklist, entries: [Entry]) -> Bool {
  every entry in entries {
    if entry.ruling.fate is :renamed_to(name) { steps.to_rename.any(step => step.new_path == name) }
  }
}

spec fn keeps_both_only_if_they_differ(steps: Checklist, entries: [Entry]) -> Bool {
  every version in steps.to_keep_both {
    any entry in entries {
      entry.pair.path == version.path
        and entry.pair.workable() is some(:files(files))
        and files.likeness is not :identical
        and (version.mark is :earlier_copy) == (entry.finding is :earlier_copy(_))
    }
  }
}

// A folder is removed only after all that the source has in it.
spec fn removes_folders_last(steps: Checklist, entries: [Entry]) -> Bool {
  every at, folder in steps.emptied_folders {
    every entry in entries {
      if tree.parent(entry.pair.path) == folder and entry.pair.ends is not :destination_only(_) {
        steps.removes(entry.pair.path) or steps.emptied_folders[..at].has(entry.pair.path)
      }
    }
  }
}

spec fn removes_only_bare_folders(steps: Checklist, entries: [Entry]) -> Bool {
  every path in steps.emptied_folders { is_bare_folder(path, entries) }
}

// A mode that someone set at the destination stays, and a person chooses an unclear one.
spec fn guesses_only_sources_modes(steps: Checklist, entries: [Entry]) -> Bool {
  every change in steps.modes_to_set {
    any entry in entries {
      entry.pair.path == change.path
        and entry.withheld is none
        and entry.pair.workable() is some(ends)
        and match (ends, entry.finding) {
          (:source_only(node), _) => change.to == node.mode
          (:folders(source, _), :folder(:unfinished | :changed_in_source)) =>
            change.to == source.mode
          (:files(files), :arrived(:unfinished | :changed_in_source)) =>
            change.to == files.source.mode
          else => false
        }
    }
  }
}

// A folder gets its source's owner if it's new or the mover was filling it, and not otherwise.
spec fn guesses_only_sources_owners(steps: Checklist, entries: [Entry]) -> Bool {
  every change in steps.owners_to_set {
    any entry in entries {
      entry.pair.path == change.path and entry.ruling.owner is :guessed and match entry.pair.ends {
        :source_only(node) => node.kind is :folder and change.to == node.owner
        :folders(source, _) => entry.owners is :unfinished and change.to == source.owner
        else => false
      }
    }
  }
}

// A folder that's at both ends does get the owner that it's to have.
spec fn gives_present_folders_their_owners(steps: Checklist, entries: [Entry]) -> Bool {
  every entry in entries {
    if entry.pair.ends is :folders(_, replica) and replica.kind is :folder {
      path = entry.pair.path
      match entry.ruling.owner {
        :guessed if entry.owners is :unfinished =>
          steps.owners_to_set.any(change => change.path == path)
        :chosen(owner) if owner != replica.owner and not steps.old_folders.has(path) =>
          steps.chosen_owners.any(change => change.path == path)
        else => true
      }
    }
  }
}

spec fn gives_new_folders_owners(steps: Checklist, entries: [Entry]) -> Bool {
  every path in steps.folders_to_make {
    steps.owners_to_set.any(change => change.path == path) or any entry in entries {
      entry.pair.path == path and entry.ruling.owner is not :guessed
    }
  }
}

spec fn is_matched_at(pair: Pair, replica_path: Str) -> Bool {
  (pair.workable() is some(:files(files))
      and files.likeness is :identical
      and replica_path == pair.path)
    or (pair.workable() is some(:source_only(_) | :files(_))
      and pair.twin is some(twin)
      and twin.likeness is :identical
      and replica_path == twin.path)
}

pub spec fn Checklist.removes(self, path: Str) -> Bool {
  any removal in @removable { removal.path == path }
}

// Whether any step names this path.
pub spec fn Checklist.touches(self, path: Str) -> Bool {
  @folders_to_make.has(path)
    or @owners_to_set.any(change => change.path == path)
    or @chosen_owners.any(change => change.path == path)
    or @aside_folders.has(path)
    or @to_set_aside.any(step => step.path == path or step.place == path)
    or @to_rename.any(step => step.path == path or step.new_path == path)
    or @to_finish.any(partial => partial.path == path)
    or @to_copy.has(path)
    or @to_keep_both.any(version => version.path == path or version.new_path == path)
    or @old_folders.has(path)
    or @modes_to_set.any(change => change.path == path)
    or @chosen_modes.any(change => change.path == path)
    or @removable.any(removal => removal.path == path)
    or @emptied_folders.has(path)
}

// Each second version stays in its folder, under a name that nothing else has or is given.
pub spec fn are_new_names(chosen: [SecondVersion], entries: [Entry]) -> Bool {
  every at, version in chosen {
    (every entry in entries { entry.pair.path != version.new_path })
      and (every earlier in 0..at { chosen[earlier].new_path != version.new_path })
      and tree.are_in_one_folder(version.path, version.new_path)
  }
}

pub spec fn are_folders_first(entries: [Entry]) -> Bool {
  every i, folder in entries {
    every j, entry in entries {
      if tree.parent(entry.pair.path) == folder.pair.path { i < j }
    }
  }
}

pub spec fn is_bare_folder(path: Str, entries: [Entry]) -> Bool {
  any entry in entries {
    entry.pair.path == path
      and entry.pair.ends.is_folder()
      and entry.pair.ends is not :destination_only(_)
      and not entry.pair.ends.has_stranded_tags()
  }
}
