import ./made_up { at, edited, folder, next_day, set }

// Work on a large copy may have moved this stop from 120.
const move = Timeline { start: at(0), stop: at(500), last: "film", doubtful_after: at(120) }

// The traces for guessing, for doubting, and for answers that were saved at the stop.
fn traces(node: Node, parent: Node = edited(folder())) -> List<Trace> {
  purposes: List<Purpose> = [:guessing(move), :doubting(move), :checking_answers(move.stop)]
  purposes.map(purpose => trace_on(node, parent, purpose))
}

test "a rename changes a folder and writes to its parent, and a later write blurs that" {
  expect traces(set(folder())) == [:clear, :clear, :clear]
  expect traces(edited(folder())) == [:blurred, :blurred, :blurred]
  expect traces(folder()) == [:absent, :absent, :absent]
  expect traces(set(folder()), each(folder(), set(folder()))) == [:absent, :absent, :absent]
}

test "the purposes differ in when later work begins" {
  expect traces(set(folder(), 501)) == [:absent, :clear, :clear]
  expect traces(set(folder(), 200)) == [:absent, :clear, :absent]
}

test "they differ too in which changes they take for writes" {
  expect traces(set(edited(folder()), next_day + 1)) == [:blurred, :clear, :clear]
  expect traces(set(edited(folder(), 1000 * next_day))) == [:clear, :clear, :blurred]
}

test "the climb from two twins stops below the top, and by name where their names differ" {
  expect folders_shown_by_name("a/b/1", "c/1") == ("a/b", "c")
  expect folders_shown_by_name("a/1", "1") is none and folders_shown_by_name("a/1", "b/2") is none
  expect folders_holding("a/1", "b/2") == ("a", "b") and folders_holding("1", "b/2") is none
}
