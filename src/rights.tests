import ./answered { left_paths, surveyed }
import ./made_up {
  arrived, at_destination, copied, cut_off, edited, file, files, folder, folders, in_source, set,
  twinned,
}
import ./pairs { Pair }
import ./questions
import ./report

// The mover was filling a/sacred/, as root.
fn filling(replica: Node, source: Node = folder(), above: Node = folder()) -> List<Pair> {
  [
    folders("", folder(0), above),
    folders("a", folder(1), above),
    folders("a/sacred", Node { ..replica, owner: (0, 0) }, source),
    cut_off("a/sacred/1", 3),
  ]
}

test "a withheld mode is listed and asked about, with both modes and both groups" {
  diary = Node { ..set(file(mode: 0o640)), owner: (1000, 2000) }
  found = surveyed("", [
    folders("", folder(0)),
    files("diary", :identical, Node { ..copied(1), mode: 0o604 }, diary),
  ])
  modes = "604 at the destination, 640 in the source"
  why = "it would apply to another group (group 1000 at the destination, 2000 in the source)"
  expect found.steps.modes_to_set.is_empty()
  expect report.write(found).contains("[ ] diary: choose its mode ({modes}); {why}\n")
  expect questions.write(found).starts_with("# Its mode is {modes}; {why}. Answer with a mode")
}

test "the groups are compared as the answers leave them" {
  (line, is_set) =
    each(("", true), ("owner 7:1000 a/sacred", true), ("owner 1000:7 a/sacred", false))
  found = surveyed(line, filling(folder(2, 0o700)))
  expect found.steps.modes_to_set.is_empty() != is_set and left_paths(found).is_empty() == is_set
}

test "an ACL at either end, or a change above the source, withholds a mode until it's answered" {
  all = each(
    filling(Node { ..folder(2, 0o700), has_acl: true }),
    filling(folder(2, 0o700), Node { ..folder(), has_acl: true }),
    filling(folder(2, 0o700), above: edited(folder())),
  )
  found = surveyed("", all)
  expect found.steps.modes_to_set.is_empty() and left_paths(found).has("a/sacred")
  expect surveyed("mode 750 a/sacred", all).steps.chosen_modes.size == 1
}

test "a folder whose source is in doubt isn't opened by a new group either" {
  found = surveyed("", filling(folder(2, 0o750), edited(folder(mode: 0o750))))
  expect found.steps.owners_to_set.is_empty() and left_paths(found) == ["a/sacred"]
}

test "a new folder gets the old one's mode only if that's for the same people" {
  songs = set(folder(2, 0o750))
  (old_folder, line, is_given) = each(
    (songs, "", true),
    (songs, "owner 1000:7 chants", false),
    (Node { ..songs, owner: (1000, 7) }, "", false),
    (Node { ..songs, owner: (1000, 7) }, "owner 1000:7 chants", true),
    (Node { ..songs, has_acl: true }, "", false),
  )
  found = surveyed("renamed yes chants\n{line}", [
    folders("", folder(0), edited(folder())),
    arrived("a", 1),
    in_source("chants", set(folder())),
    twinned(in_source("chants/1"), "songs/1"),
    at_destination("songs", old_folder),
    twinned(at_destination("songs/1", copied(3)), "chants/1"),
  ])
  expect found.steps.folders_to_make == ["chants"] and found.steps.modes_to_set.is_empty()
  expect found.steps.chosen_modes.any(change => change.to == 0o750) == is_given
  expect left_paths(found).has("chants") != is_given
}
