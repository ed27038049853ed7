import ./answered { after_saving, idle_lines, left_paths, saved, surveyed }
import ./checklist { ModeChange, OwnerChange }
import ./made_up { arrived, copied, cut_off, edited, file, files, folder, folders, in_source, set }
import ./pairs { Pair }
import ./questions
import ./report
import ./tree { Node }

// The mover was filling sacred/, as root.
fn filling(replica: Node, source: Node = folder()) -> List<Pair> {
  [
    folders("", folder(0)),
    folders("sacred", Node { ..replica, owner: (0, 0) }, source),
    arrived("sacred/1", 2),
    cut_off("sacred/2", 3),
  ]
}

test "a mode and an owner are set even if the folder changed before it was answered" {
  replica = each(folder(1, 0o700), edited(folder(1, 0o700)), edited(folder(1, 0o700), saved))
  found = surveyed("mode 750 sacred\nowner 1234:50 sacred/", filling(replica))
  expect found.steps.chosen_modes == [ModeChange { path: "sacred", from: 0o700, to: 0o750 }]
  expect found.steps.chosen_owners == [OwnerChange { path: "sacred", from: (0, 0), to: (1234, 50) }]
  expect found.steps.modes_to_set.is_empty() and found.steps.owners_to_set.is_empty()
  expect left_paths(found).is_empty() and questions.write(found).is_empty()
  expect report.write(found)
    .contains("your answers call for, at the destination.\n  [ ] 750  sacred\n")
}

test "no guess overrides a mode or an owner that's already as asked, in either round" {
  replica = each(folder(1, 0o700), edited(folder(1, 0o700), after_saving))
  found = surveyed("mode 700 sacred\nowner 0:0 sacred", filling(replica))
  expect (found.steps.modes_to_set + found.steps.chosen_modes).is_empty()
  expect (found.steps.owners_to_set + found.steps.chosen_owners).is_empty()
  expect left_paths(found).is_empty() and idle_lines(found).is_empty()
  expect questions.write(found).is_empty()
}

test "nor does one take the place of an answer whose path has changed at either end" {
  all = each(
    filling(edited(folder(1, 0o700), after_saving)),
    filling(folder(1, 0o700), edited(folder(), after_saving)),
  )
  found = surveyed("mode 750 sacred\nowner 1234:50 sacred", all)
  expect (found.steps.modes_to_set + found.steps.chosen_modes).is_empty()
  expect (found.steps.owners_to_set + found.steps.chosen_owners).is_empty()
  expect left_paths(found) == ["sacred"] and idle_lines(found).is_empty()
}

test "a path has changed if a folder above it may have been swapped for another" {
  below = [folders("a", set(folder(1), after_saving)), arrived("a/1", 2)]
  expect surveyed("mode 600 a/1", [folders("", folder(0))] + below).steps.chosen_modes.size == 1
  expect left_paths(
    surveyed("mode 600 a/1", [folders("", edited(folder(0), after_saving))] + below)
  ) == ["a/1"]
}

test "what the checklist makes or copies gets the answered mode and owner too" {
  found = surveyed("mode 600 a\nmode 711 b\nowner 7:7 b\nmode 400 b/1", [
    folders("", folder(0)),
    cut_off("a", 1),
    in_source("b", folder()),
    in_source("b/1"),
  ])
  expect found.steps.chosen_modes.map(change => (change.path, change.from, change.to))
    == [("b/1", 0o644, 0o400), ("b", 0o700, 0o711), ("a", 0o644, 0o600)]
  expect found.steps.chosen_owners == [OwnerChange { path: "b", from: none, to: (7, 7) }]
  expect found.steps.modes_to_set.is_empty() and found.steps.owners_to_set.is_empty()
}

test "a mode or an owner with nothing to settle is listed with the reason" {
  link = Node { ..file(), kind: :link([1]) }
  all = [
    folders("", folder(0)),
    arrived("a", 1),
    Pair { path: "b", ends: :blocked(:kinds_differ) },
    files("link", :identical, Node { ..copied(2), kind: link.kind }, link),
  ]
  found = surveyed("owner 7:7 a\nmode 700 b/c\nmode 700 link\nmode 700 absent", all)
  expect found.steps == surveyed("", all).steps
  expect idle_lines(found) == [
    "line 1 (owner)  a: the destination is to have no folder there",
    "line 2 (mode)  b/c: that path is left alone",
    "line 3 (mode)  link: the destination is to have no file or folder there",
    "line 4 (mode)  absent: that path is at neither end",
  ]
  expect report.write(found).contains("\nANSWERS THAT DO NOTHING\n  line 1 (owner)  a: ")
}
