import ./answered { left_paths, surveyed }
import ./made_up { arrived, cut_off, file, folder, folders, in_source }
import ./report
import ./survey { Survey }
import ./tree { Node }

fn judged(below: [Pair]) -> Survey {
  var all = [folders("", folder(0)), arrived("a", 1)] + copy below
  keep_together(edit all)
  surveyed("", all)
}

test "a half-written database is left with its log, and still shows where the mover stopped" {
  found = judged([cut_off("cards", 9), in_source("cards-wal")])
  expect left_paths(found) == ["cards", "cards-wal"] and found.steps.named_files() == ["a", "a"]
  expect found.move?.0.last == "cards" and report.write(found).contains("Half written:\n  cards ")
}

test "a set is left alone if any of it is" {
  found = judged([Pair { path: "cards", ends: :blocked(:changing) }, arrived("cards-wal", 2)])
  expect left_paths(found) == ["cards", "cards-wal"] and not found.is_complete
  expect report.write(found).contains(
    "cards: it belongs together with cards-wal, as a database and its logs do, and it's open"
  )
}

test "only a file is a database, and a folder is no log" {
  below = each<List<Pair>>(
    [arrived("travel", 2), in_source("travel-journal", folder())],
    [in_source("travel", folder()), arrived("travel-journal", 2)],
    [in_source("travel", Node { ..file(), kind: :link([1]) }), arrived("travel-journal", 2)],
    [arrived("travel-shm", 2), in_source("travel-wal")],
  )
  expect left_paths(judged(below)).is_empty()
}

test "two logs with no database are no set, but a round could make them one" {
  logs = [arrived("cards-shm", 2), in_source("cards-wal")]
  expect sets_in(logs).is_empty()
  expect possible_sets(judged(logs).entries, ["cards"])["cards"].size == 3
  expect would_join_set(each("cards", "cards-journal"), name => name == "cards-wal")
  expect not would_join_set(each("cards-wal", "deck"), name => name == "cards-wal")
}
