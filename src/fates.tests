import ./answered { after_saving, idle_lines, left_paths, saved, surveyed }
import ./answers { Version }
import ./checklist { Aside, Removal }
import ./made_up {
  arrived, at_destination, copied, cut_off, edited, file, files, folder, folders, in_source,
  next_day, set, twinned,
}
import ./questions
import ./report
import ./survey { Survey }
import ./tree { Node, Tag }

fn two_versions(source: Node = edited(file()), replica: Node = edited(copied(2))) -> List<Pair> {
  [folders("", folder(0)), arrived("a", 1), files("words.txt", :different, replica, source)]
}

test "the answered version gets the name, and the other is set aside" {
  (version, side, to_copy) = each<(Str, Side, List<Text>)>(
    ("source", :destination, ["words.txt"]),
    ("destination", :source, []),
  )
  found = surveyed("version {version} words.txt", two_versions())
  expect found.steps.aside_folders == ["Set aside"]
  expect found.steps.to_set_aside
    == [Aside { side, path: "words.txt", place: "Set aside/words.txt" }]
  expect found.steps.to_copy == to_copy and found.steps.to_keep_both.is_empty()
  expect found.steps.removable == [Removal { path: "a", replica_path: "a" }]
  expect questions.write(found).is_empty() and idle_lines(found).is_empty()
}

test "the checklist has a heading for setting aside, and a taken place gets a number" {
  taken = [at_destination("Set aside", folder()), at_destination("Set aside/words.txt", file())]
  expect report.write(surveyed("version source words.txt", two_versions() + taken)).contains(
    "yours alone first.\n  [ ] move the destination's words.txt  ->  Set aside/words (2).txt\n\n"
  )
}

test "both versions are kept as they would be without an answer" {
  found = surveyed("version both words.txt", two_versions())
  expect found.steps == surveyed("", two_versions()).steps
  expect questions.write(found).is_empty() and idle_lines(found).is_empty()
}

test "a half-written copy isn't replaced once an answer has given it the name" {
  found =
    surveyed("version destination b", [folders("", folder(0)), arrived("a", 1), cut_off("b", 2)])
  expect found.steps.to_finish.is_empty() and found.steps.to_set_aside.size == 1
}

test "an unchanged source version is removable once its copy in Set aside has matched" {
  changed = each(saved, after_saving)
  var all = two_versions(set(file(), changed), set(copied(2), after_saving))
  all[2] = twinned(all[2], "Set aside/words.txt")
  all += [at_destination("Set aside", folder()), at_destination("Set aside/words.txt", file())]
  found = surveyed("version destination words.txt", all)
  expect found.steps.to_set_aside.is_empty()
  expect found.steps.removable.has(Removal {
    path: "words.txt",
    replica_path: "Set aside/words.txt",
  }) == (changed == saved)

  expect left_paths(found).is_empty() == (changed == saved)
}

test "neither version is touched if one has changed or gone since the answer" {
  all = each(
    two_versions(source: edited(file(), after_saving)),
    two_versions(replica: set(copied(2), after_saving)),
    [folders("", edited(folder(0), after_saving)), arrived("a", 1), in_source("words.txt")],
  )
  found = surveyed("version {each(Version.all).name} words.txt", all)
  expect found.steps.to_set_aside.is_empty() and found.steps.to_keep_both.is_empty()
  expect found.steps.to_copy.is_empty() and left_paths(found) == ["words.txt"]
}

fn set_aside(found: Survey) -> List<Text> { found.steps.to_set_aside.map(step => step.path) }

// audio/ was deleted at the destination, and someone has added to the source's since.
fn deleted_audio(audio: Node = edited(folder()), w2: Node = file()) -> List<Pair> {
  [
    folders("", edited(folder(0))),
    arrived("a", 1),
    in_source("audio", audio),
    in_source("audio/empty", folder()),
    in_source("audio/new.wav", file(next_day)),
    in_source("audio/w1.wav"),
    in_source("audio/w2.wav", w2),
  ]
}

test "a folder's answer covers what it holds, apart from what's new or has a line of its own" {
  found = surveyed("deleted yes audio\ndeleted no audio/w1.wav", deleted_audio())
  expect set_aside(found) == ["audio/w2.wav"]
  expect found.steps.aside_folders == ["Set aside", "Set aside/audio", "Set aside/audio/empty"]
  expect found.steps.folders_to_make == ["audio"]
  expect found.steps.to_copy == ["audio/new.wav", "audio/w1.wav"]
  expect left_paths(found).is_empty() and idle_lines(found).is_empty()

  kept = surveyed("deleted no audio\ndeleted yes audio/new.wav", deleted_audio())
  expect set_aside(kept) == ["audio/new.wav"]
  expect kept.steps.to_copy == ["audio/w1.wav", "audio/w2.wav"]
}

test "a folder that has changed since its answer waits, with all that it holds" {
  answer = "deleted {each("yes", "no")} audio\ndeleted no audio/w1.wav"
  found = surveyed(answer, deleted_audio(edited(folder(), after_saving)))
  expect found.steps.aside_folders.is_empty() and found.steps.folders_to_make.is_empty()
  expect found.steps.to_copy.is_empty() and found.steps.emptied_folders.is_empty()
  expect left_paths(found).has("audio") and idle_lines(found).is_empty()
}

test "a file that has changed since its folder's answer waits by itself" {
  found = surveyed("deleted yes audio", deleted_audio(w2: set(file(), after_saving)))
  expect set_aside(found) == ["audio/w1.wav"] and found.steps.to_copy == ["audio/new.wav"]
  expect left_paths(found) == ["audio/w2.wav"]
}

test "a folder at the destination goes once it's empty, unless it has a tag" {
  (tags, more) = each<(List<Tag>, List<Pair>)>(
    ([], []),
    ([], [at_destination("b/new", file(next_day))]),
    ([Tag { name: "user.xdg.comment", value: [1] }], []),
  )
  all = [
    folders("", folder(0), edited(folder())),
    arrived("a", 1),
    at_destination("b", Node { ..folder(2), tags }),
    at_destination("b/1", copied(3)),
  ]
  found = surveyed("deleted yes b", all + more)
  expect found.steps.to_set_aside
    == [Aside { side: :destination, path: "b/1", place: "Set aside/b/1" }]
  expect found.steps.old_folders.has("b") == (tags.is_empty() and more.is_empty())
  expect left_paths(found).is_empty() == tags.is_empty()
}

test "new work in such a folder stays, even once the first round is taken for the move" {
  round = each(after_saving, saved - 1000)  // The answers may have been saved again since.
  found = surveyed("deleted yes b", [
    folders("", edited(folder(0), round)),
    at_destination("Set aside", folder(round)),
    at_destination("Set aside/b", folder(round)),
    at_destination("Set aside/b/1", set(copied(3), round)),
    at_destination("b", edited(folder(2), round)),
    at_destination("b/new", file(next_day)),
    arrived("c", round),
  ])
  expect found.move?.0.last == "c"
  expect set_aside(found).is_empty() and left_paths(found).is_empty()
}

test "a source file isn't removable in a round that moves its copy" {
  all = [
    folders("", edited(folder(0))),
    arrived("a", 1),
    twinned(at_destination("heron.txt", set(copied(2))), "story.txt"),
    twinned(in_source("story.txt"), "heron.txt"),
  ]
  expect surveyed("", all).steps.removable.size == 2

  found = surveyed("deleted yes heron.txt", all)
  expect set_aside(found) == ["heron.txt"] and found.steps.to_copy == ["story.txt"]
  expect found.steps.removable == [Removal { path: "a", replica_path: "a" }]
}

test "an answer for a path at both ends does nothing, even once a round has removed the source's" {
  all = [folders("", folder(0)), arrived("a", 1), folders("b", folder(2)), in_source("b/1")]
  first = surveyed("deleted yes a\ndeleted yes b\ndeleted yes .", all)
  expect first.steps == surveyed("", all).steps
  expect idle_lines(first).map(line => line.ends_with("is at both ends")) == [true, true, true]

  top = folders("", folder(0), edited(folder(), after_saving))
  second = surveyed("deleted yes a", [top, at_destination("a", copied(1))])
  expect set_aside(second).is_empty() and left_paths(second) == ["a"]
}

test "but a new file beside an answered one doesn't hold it up" {
  top = folders("", folder(0), edited(folder(), after_saving))
  all = [top, at_destination("a", copied(1)), in_source("new", file(after_saving))]
  expect set_aside(surveyed("deleted yes a", all)) == ["a"]
}

test "a line with nothing to settle doesn't hold up the second round" {
  found = surveyed("deleted yes b\n{each("version both b/1", "renamed no b/1", "renamed yes b")}", [
    folders("", edited(folder(0), after_saving + 60)),
    at_destination("Set aside", folder(after_saving)),
    at_destination("Set aside/b", folder(after_saving)),
    at_destination("Set aside/b/1", copied(after_saving)),
    in_source("b", folder()),
    twinned(in_source("b/1"), "Set aside/b/1"),
  ])
  expect found.steps.removable == [Removal { path: "b/1", replica_path: "Set aside/b/1" }]
  expect found.steps.emptied_folders == ["b"] and idle_lines(found).size == 1
}

test "what's kept by an answer is copied with no word of doubt" {
  all = [folders("", folder(0)), folders("a", edited(folder(1))), in_source("a/1"), cut_off("b", 2)]
  expect report.write(surveyed("", all)).contains("[ ] a/1 (unless it was deleted")
  expect report.write(surveyed("deleted no a/1", all)).contains("[ ] a/1\n")
}
