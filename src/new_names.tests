import ./answered { after_saving, idle_lines, left_paths, surveyed }
import ./checklist { ModeChange, Removal }
import ./made_up {
  arrived, at_destination, copied, edited, file, folder, folders, in_source, next_day, set, twinned,
}
import ./pairs { Pair }
import ./questions
import ./survey { Survey }
import ./tree { Node }

// The mover copied audio/1 and audio/2, and the source now calls that folder sound/.
fn two_names(
  sound: Node = set(folder()),
  audio: Node = folder(2),
  second: Node = copied(4),
  more: [Pair] = [],
) -> List<Pair> {
  all = [
    folders("", edited(folder(0)), edited(folder())),
    arrived("a", 1),
    at_destination("audio", audio),
    twinned(at_destination("audio/1", copied(3)), "sound/1"),
    twinned(at_destination("audio/2", second), "sound/2"),
    in_source("sound", sound),
    twinned(in_source("sound/1"), "audio/1"),
    twinned(in_source("sound/2"), "audio/2"),
    arrived("z", 9),
  ]
  (all + copy more).sorted_by(pair => pair.path[..])
}

fn renamed(found: Survey) -> List<Text> {
  found.steps.to_rename.map(step => "{step.path} {step.new_path}")
}

fn removed(found: Survey) -> List<Text> { found.steps.removable.map(step => step.path) }

test "the destination's copies get the new name, and their sources aren't removable yet" {
  found = surveyed("renamed yes sound/", two_names())
  expect renamed(found) == ["audio/1 sound/1", "audio/2 sound/2"]
  expect found.steps.folders_to_make == ["sound"] and found.steps.old_folders == ["audio"]
  expect found.steps.to_copy.is_empty() and removed(found) == ["a", "z"]
  expect questions.write(found).is_empty() and idle_lines(found).is_empty()
}

test "no keeps both names, whichever side renamed it" {
  found = surveyed("renamed no sound", each(two_names(), two_names(folder(), set(folder(2)))))
  expect found.steps.folders_to_make == ["sound"] and found.steps.to_copy == ["sound/1", "sound/2"]
  expect renamed(found).is_empty() and found.steps.old_folders.is_empty()
  expect removed(found) == ["a", "z"] and questions.write(found).is_empty()
}

test "yes to a rename at the destination lets the source's name go" {
  more = [at_destination("audio/empty", folder(5)), in_source("sound/empty", folder())]
  found = surveyed("renamed yes sound", two_names(folder(), set(folder(2)), more: more))
  expect found.steps.removable.has(Removal { path: "sound/1", replica_path: "audio/1" })
  expect found.steps.emptied_folders == ["sound/empty", "sound"]
  expect renamed(found).is_empty() and found.steps.folders_to_make.is_empty()
}

test "a renamed folder takes along what it holds, apart from what's new or edited" {
  link = Node { ..copied(6), kind: :link([1]) }
  more = [
    at_destination("audio/edited", edited(copied(5))),
    at_destination("audio/link", link),
    at_destination("audio/moved", folder(7)),
    at_destination("audio/moved/1", copied(8)),
    at_destination("audio/new", file(next_day)),
    at_destination("audio/stale", copied(8)),
    in_source("sound/edited"),
    in_source("sound/link", Node { ..file(), kind: link.kind }),
    in_source("sound/stale", edited(file())),
  ]
  found = surveyed("renamed yes sound", two_names(edited(folder()), more: more))
  expect renamed(found)[2..]
    == ["audio/link sound/link", "audio/moved sound/moved", "audio/moved/1 sound/moved/1"]
  expect found.steps.to_copy == ["sound/edited", "sound/stale"]
  expect found.steps.old_folders == ["audio/moved"]
}

test "a line for a deeper path wins, under either name" {
  line =
    each("renamed no sound/2", "deleted no sound/2", "deleted no audio/2", "deleted yes audio/2")
  found = surveyed("renamed yes sound\n{line}", two_names())
  expect renamed(found) == ["audio/1 sound/1"] and found.steps.to_copy == ["sound/2"]
  expect found.steps.old_folders.has("audio") == line.contains("yes")
}

test "nothing is renamed or copied if either name has changed since the answer" {
  all = each(
    two_names(sound: set(folder(), after_saving)),
    two_names(audio: edited(folder(2), after_saving)),
  )
  found = surveyed("renamed {each("yes", "no")} sound", all)
  expect renamed(found).is_empty() and found.steps.to_copy.is_empty()
  expect found.steps.folders_to_make.is_empty() and left_paths(found).has("sound")
}

test "a copy that has changed since the answer waits by itself" {
  found = surveyed("renamed yes sound", two_names(second: set(copied(4), after_saving)))
  expect renamed(found) == ["audio/1 sound/1"] and found.steps.to_copy.is_empty()
  expect found.steps.old_folders.is_empty() and left_paths(found) == ["audio/2", "sound/2"]
}

test "a folder that someone made private stays so under its new name" {
  found = surveyed("renamed yes sound", two_names(audio: edited(folder(2, 0o700))))
  expect renamed(found).size == 2 and found.steps.modes_to_set.is_empty()
  expect found.steps.chosen_modes == [ModeChange { path: "sound", from: 0o700, to: 0o700 }]
}

test "a rename is answered by the source's name" {
  found = surveyed("renamed yes audio\nrenamed no a", two_names())
  expect found.steps == surveyed("", two_names()).steps and idle_lines(found).size == 2
}

test "a copy that a round left under the old name is renamed once the answers are saved again" {
  round = next_day + 1000
  found = surveyed("renamed yes sound", [
    folders("", edited(folder(0), round), edited(folder(), round)),
    at_destination("audio", edited(folder(2), round)),
    twinned(at_destination("audio/2", set(copied(4))), "sound/2"),
    folders("sound", folder(round), edited(folder(), round)),
    at_destination("sound/1", set(copied(3), round)),
    twinned(in_source("sound/2"), "audio/2"),
    arrived("z", 5),
  ])
  expect renamed(found) == ["audio/2 sound/2"] and found.steps.old_folders == ["audio"]
  expect removed(found) == ["z"]
}
