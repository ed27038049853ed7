import ./answered { surveyed }
import ./checklist { Removal }
import ./made_up {
  at_destination, copied, cut_off, edited, file, folder, folders, in_source, next_day, set, twinned,
}
import ./pairs { Pair }
import ./report
import ./survey { Survey }
import ./tree { Node }

// The source has a/1, whose twin is b/1.
fn with_twins(a: Node, b: Node, replica: Node = copied(2), more: [Pair] = []) -> Survey {
  all = [
    folders("", edited(folder(0)), edited(folder())),
    in_source("a", a),
    twinned(in_source("a/1"), "b/1"),
    at_destination("b", b),
    twinned(at_destination("b/1", replica), "a/1"),
    cut_off("c", 5),
  ]
  surveyed("", all + copy more)
}

test "a folder that was renamed at the destination isn't copied again" {
  found = with_twins(folder(), set(folder(1)))
  expect found.move is some((_, story)) and story.method == :copied_first
  expect found.steps.removable == [Removal { path: "a/1", replica_path: "b/1" }]
  expect found.steps.emptied_folders == ["a"]
  expect found.steps.folders_to_make.is_empty() and found.steps.modes_to_set.is_empty()
  expect report.write(found).contains("renamed at the destination              a/1  ->  b/1\n\n")
}

test "what was added under the old name is still copied" {
  steps = with_twins(folder(), set(folder(1)), more: [in_source("a/2", file(next_day))]).steps
  expect (steps.folders_to_make, steps.to_copy, steps.emptied_folders) == (["a"], ["a/2"], [])
}

test "a name that was given in the source is carried over" {
  found = with_twins(set(folder()), folder(1))
  expect found.steps.to_copy == ["a/1"] and found.steps.removable.is_empty()
  expect report.write(found).contains("renamed in the source                   b/1  ->  a/1\n")
}

test "a duplicate isn't taken for a rename" {
  expect with_twins(folder(), folder(1)).steps.to_copy == ["a/1"]
  expect with_twins(folder(), set(folder(1)), copied(next_day)).steps.to_copy == ["a/1"]
}

test "the last copy doesn't show that the mover copied first, even if it was renamed" {
  found = surveyed("", [
    folders("", edited(folder(0)), edited(folder(), 1)),
    at_destination("a", copied(1)),
    twinned(in_source("b"), "c"),
    twinned(at_destination("c", set(copied(2))), "b"),
  ])
  expect found.move is some((_, story)) and story.method == :unknown
}

test "a duplicate isn't taken for a rename because its twin was given a mode" {
  found = surveyed("", [
    folders("", folder(0), edited(folder(), 3)),
    twinned(in_source("a"), "b"),
    twinned(at_destination("b", set(Node { ..copied(2), mode: 0o664 })), "a"),
    cut_off("c", 5),
  ])
  expect found.steps.to_copy == ["a"] and found.steps.removable.is_empty()
}

test "a file isn't removed for a renamed copy if someone has given it a mode" {
  found = surveyed("", [
    folders("", edited(folder(0))),
    twinned(in_source("a", set(file(mode: 0o600))), "b"),
    twinned(at_destination("b", set(copied(2))), "a"),
    cut_off("c", 5),
  ])
  expect found.steps.to_copy == ["a"] and found.steps.removable.is_empty()
}
