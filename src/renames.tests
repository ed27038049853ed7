import ./checklist { Removal }
import ./made_up {
  at, at_destination, copied, cut_off, edited, file, folder, folders, in_source, next_day,
}
import ./pairs { Pair, Twin }
import ./report
import ./survey { Survey }
import ./tree { Node }

fn renamed(node: Node) -> Node { Node { ..node, changed: at(next_day) } }

// The source has a/1, whose twin is b/1.
fn surveyed(a: Node, b: Node, replica: Node = copied(2), more: [Pair] = []) -> Survey {
  all = [
    folders("", edited(folder(0)), edited(folder())),
    in_source("a", a),
    Pair { ..in_source("a/1"), twin: Twin { path: "b/1", likeness: :identical } },
    at_destination("b", b),
    Pair { ..at_destination("b/1", replica), twin: Twin { path: "a/1", likeness: :identical } },
    cut_off("c", 5),
  ]
  survey.conclude(survey.Tops { source: "/old", destination: "/new" }, all + copy more)
}

test "a folder that was renamed at the destination isn't copied again" {
  found = surveyed(folder(), renamed(folder(1)))
  expect found.move is some((_, story)) and story.method == :copied_first
  expect found.steps.removable == [Removal { path: "a/1", replica_path: "b/1" }]
  expect found.steps.emptied_folders == ["a"]
  expect found.steps.folders_to_make.is_empty() and found.steps.modes_to_set.is_empty()
  expect report.write(found).contains("renamed at the destination              a/1  ->  b/1\n\n")
}

test "what was added under the old name is still copied" {
  steps = surveyed(folder(), renamed(folder(1)), more: [in_source("a/2", file(next_day))]).steps
  expect (steps.folders_to_make, steps.to_copy, steps.emptied_folders) == (["a"], ["a/2"], [])
}

test "a name that was given in the source is carried over" {
  found = surveyed(renamed(folder()), folder(1))
  expect found.steps.to_copy == ["a/1"] and found.steps.removable.is_empty()
  expect report.write(found).contains("renamed in the source                   b/1  ->  a/1\n")
}

test "a duplicate isn't taken for a rename" {
  expect surveyed(folder(), folder(1)).steps.to_copy == ["a/1"]
  expect surveyed(folder(), renamed(folder(1)), copied(next_day)).steps.to_copy == ["a/1"]
}

test "the last copy doesn't show that the mover copied first, even if it was renamed" {
  found = survey.conclude(survey.Tops { source: "/old", destination: "/new" }, [
    folders("", edited(folder(0)), edited(folder(), 1)),
    at_destination("a", copied(1)),
    Pair { ..in_source("b"), twin: Twin { path: "c", likeness: :identical } },
    Pair {
      ..at_destination("c", renamed(copied(2))),
      twin: Twin { path: "b", likeness: :identical },
    },
  ])
  expect found.move is some((_, story)) and story.method == :unknown
}

test "a duplicate isn't taken for a rename because its twin was given a mode" {
  found = survey.conclude(survey.Tops { source: "/old", destination: "/new" }, [
    folders("", folder(0), edited(folder(), 3)),
    Pair { ..in_source("a"), twin: Twin { path: "b", likeness: :identical } },
    Pair {
      ..at_destination("b", Node { ..copied(2), mode: 0o664, changed: at(next_day) }),
      twin: Twin { path: "a", likeness: :identical },
    },
    cut_off("c", 5),
  ])
  expect found.steps.to_copy == ["a"] and found.steps.removable.is_empty()
}

test "a file isn't removed for a renamed copy if someone has given it a mode" {
  found = survey.conclude(survey.Tops { source: "/old", destination: "/new" }, [
    folders("", edited(folder(0))),
    Pair {
      ..in_source("a", Node { ..file(), mode: 0o600, changed: at(next_day) }),
      twin: Twin { path: "b", likeness: :identical },
    },
    Pair {
      ..at_destination("b", renamed(copied(2))),
      twin: Twin { path: "a", likeness: :identical },
    },
    cut_off("c", 5),
  ])
  expect found.steps.to_copy == ["a"] and found.steps.removable.is_empty()
}
