import ./doubts { Doubts }
import ./made_up {
  arrived, at_destination, copied, cut_off, edited, file, files, folder, folders, in_source,
  next_day, set,
}
import ./timeline
import ./tree { Node }

// Plans from the first findings alone, which no story has revised.
fn plan_for(all: [Pair]) -> Checklist {
  move = timeline.infer(all)
  plan(findings.explain(copy all, move, Doubts(all, move)), Places(all))
}

fn planned(below: [Pair]) -> Checklist { plan_for([folders("", folder(0))] + copy below) }

test "each kind of path gets its step" {
  expect planned([
    folders("a", folder(1)),
    folders("a/b", folder(1)),
    arrived("a/b/done", 2),
    at_destination("a/b/new", edited(file(2))),
    folders("c", folder(3, 0o700)),
    files("c/edited.txt", :different, edited(copied(4))),
    cut_off("c/half", 5),
    in_source("c/later", folder(mode: 0o555)),
    in_source("c/later/waiting"),
  ])
    == Checklist {
      folders_to_make: ["c/later"],
      owners_to_set: [OwnerChange { path: "c/later", from: none, to: (1000, 1000) }],
      to_finish: [Partial { path: "c/half", size: 40 }],
      to_copy: ["c/later/waiting"],
      to_keep_both: [
        SecondVersion { path: "c/edited.txt", new_path: "c/edited (from source).txt" },
      ],
      modes_to_set: [
        ModeChange { path: "c/later", from: 0o700, to: 0o555 },
        ModeChange { path: "c", from: 0o700, to: 0o755 },
      ],
      removable: [Removal { path: "a/b/done", replica_path: "a/b/done" }],
      emptied_folders: ["a/b", "a"],
      left_to_people: [],
    }
}

test "a folder stays while it holds something that couldn't be judged" {
  steps = planned([folders("a", folder(1)), Pair { path: "a/pipe", ends: :blocked(:special) }])
  expect steps.emptied_folders.is_empty()
  expect steps.left_to_people.map(entry => entry.pair.path) == ["a/pipe"]
}

test "a second version never takes a name that's in use" {
  steps = planned([
    files("a", :different, file(1)),
    in_source("a (from source)"),
    at_destination("a (from source 2)", file(1)),
  ])
  expect steps.to_keep_both == [SecondVersion { path: "a", new_path: "a (from source 3)" }]
}

test "long names that are cut to the same stem still differ" {
  stem = "ŋ".repeat(124)
  steps =
    planned([files("{stem}1.wav", :different, file(1)), files("{stem}2.wav", :different, file(1))])
  expect steps.to_keep_both.map(version => version.new_path)
    == ["{"ŋ".repeat(118)} (from source).wav", "{"ŋ".repeat(117)} (from source 2).wav"]
}

expect marked("a.b/.notes", :from_source, 1) == "a.b/.notes (from source)"
expect marked("a.{"x".repeat(250)}", :from_source, 1).size == 255

test "a short copy that may be someone's work isn't replaced" {
  // It was trimmed by a program that keeps a file's time, or was given a tag or a mode.
  touched = set(each(copied(2, 40), file(2, 40)))

  // Or someone copied c by hand, and then shortened b and saved it anew.
  steps = planned(
    each(
      [arrived("a", 1), files("b.wav", :beginning, touched), in_source("c")],
      [arrived("a", 1), cut_off("b.wav", next_day + 30), arrived("c", next_day)],
    )
  )
  expect steps.to_finish.is_empty()
  expect steps.to_keep_both
    == [SecondVersion { path: "b.wav", new_path: "b (short copy).wav", mark: :short_copy }]
  expect steps.left_to_people.map(entry => entry.pair.path) == ["b.wav"]
}

test "the second round doesn't undo a folder's mode that the first round left" {
  // Someone made it private. Then the first round copied b into it, which hides that.
  steps = planned([
    folders("songs", Node { ..edited(folder(1)), mode: 0o700 }),
    at_destination("songs/a", copied(2)),
    files("songs/a2", :identical, copied(3)),
    arrived("songs/b", next_day),
  ])
  expect steps.modes_to_set.is_empty()
}

test "a private folder that someone made and copied into isn't taken for the mover's" {
  steps = planned([
    at_destination("moved", file(1)),
    folders("sacred", folder(next_day, 0o700)),
    arrived("sacred/1", next_day),
  ])
  expect steps.modes_to_set.is_empty()
  expect steps.left_to_people.map(entry => entry.pair.path) == ["sacred"]
}

test "with no birth times, a mode that was set on everything isn't taken for the mover's" {
  private = Node { ..copied(next_day), mode: 0o600, born: none }
  expect planned([files("a", :identical, private), files("b", :identical, private)]).modes_to_set
    .is_empty()
}

test "a folder that someone made private, and then added to, isn't opened up" {
  steps = planned([
    folders("sacred", edited(folder(1, 0o700), 200)),
    arrived("sacred/1", 2),
    arrived("sacred/2", 3),
    in_source("sacred/3"),
    in_source("sacred/4"),
    at_destination("sacred/new.txt", file(200)),
  ])
  expect steps.modes_to_set.is_empty()
  expect steps.left_to_people.map(entry => (entry.pair.path, entry.finding))
    == [("sacred", :folder(:perhaps_unfinished))]
}

fn new_paths(all: [Pair]) -> List<Text> {
  plan_for(all).to_keep_both.map(version => version.new_path)
}

test "an earlier copy gets a number if its name is taken at either end" {
  taken = each(in_source("a (earlier copy).txt"), at_destination("a (earlier copy).txt", file()))
  expect planned([files("a.txt", :different, copied(1), edited(file())), taken]).to_keep_both
    == [SecondVersion { path: "a.txt", new_path: "a (earlier copy 2).txt", mark: :earlier_copy }]
}

test "an edit to a large last copy doesn't pass for the mover's slow write" {
  (top, film) = (folders("", folder(0)), file(2, 1_000_000_000))
  expect new_paths([top, arrived("a", 1), files("film", :different, edited(film, 100))])
    == ["film (earlier copy)"]
  expect new_paths([top, arrived("a", 1), files("film", :different, edited(film, 123))])
    == ["film (from source)"]
}

test "in a folder that's older than the move, an earlier copy needs signs of just one mover" {
  (top, stale) = (folders("", folder(-next_day)), files("b", :different, copied(2), edited(file())))
  expect new_paths([top, arrived("a", 1), stale]) == ["b (earlier copy)"]
  expect new_paths([top, stale]) == ["b (from source)"]
  expect new_paths([top, arrived("a", 1), stale, at_destination("moved", file(-next_day))])
    == ["b (from source)"]
}

test "a folder isn't opened up because a large copy in it makes later work look like the mover's" {
  // Someone ran chmod -R and added a file, or they made the folder private and edited the film.
  film = file(2, 1_000_000_000)
  later: List<Pair> = each(
    [files("sacred/film", :identical, set(film, 200)), at_destination("sacred/new.txt", file(201))],
    [files("sacred/film", :beginning, edited(film, 210))],
  )
  steps = planned([folders("sacred", edited(folder(1, 0o700), 201))] + later)
  expect steps.modes_to_set.is_empty()
}
