import ./made_up {
  arrived, at, at_destination, copied, cut_off, edited, file, files, folder, folders, in_source,
  long_ago, next_day, set,
}

const move = Timeline { start: at(0), stop: at(10), last: "last", made_the_top: true }

// The finding for the last of these pairs, which are below a top that nobody has touched.
fn found(below: [Pair]) -> Finding {
  all = [folders("", folder(0))] + copy below
  entries = explain(all, move, Doubts(all, move))
  entries[entries.size - 1].finding
}

test "a short copy is partial if the mover left it so" {
  expect found([cut_off("last", 10)]) == :partial(true)
  expect found([files("emptied by the power cut", :beginning, copied(8, 0))]) == :partial(true)
}

test "a short copy is still partial if its source has a new mode, or a date in the future" {
  (source, is_disposable) =
    each((set(file()), false), (Node { ..file(), modified: at(next_day) }, true))
  expect found([files(each("a", "last"), :beginning, file(10), source)]) == :partial(is_disposable)
}

test "a short copy that people account for isn't partial" {
  expect found([cut_off("from before the move", -next_day)]) == :differs(:unknown)
  expect found([files("a", :beginning, edited(copied(5)))]) == :differs(:one(:destination))
  expect found([files("a", :beginning, copied(next_day))]) == :differs(:one(:destination))
  expect found([files("a", :beginning, file(5), edited(file()))]) == :earlier_copy(:one(:source))
  expect found([files("last", :beginning, copied(10), edited(file()))])
    == :earlier_copy(:one(:source))
  expect found([files("last", :beginning, file(10), edited(file()))])
    == :earlier_copy(:one(:source))
}

test "files that differ say who changed them" {
  expect found([arrived("a", 5)]) == :arrived(:same)
  expect found([files("last", :different, file(10, 40))]) == :earlier_copy(:unknown)
  expect found([files("a", :different, file(next_day), edited(file()))]) == :differs(:both)
}

test "a copy that has changed in any way since the mover left it isn't an earlier copy" {
  // The second time is during the move.
  replica = set(copied(1), each(next_day, 8))
  expect found([files("a", :different, replica, edited(file()))]) == :differs(:one(:source))
  expect found([files("a", :different, edited(file(1), 8))]) == :differs(:unknown)
}

test "nor is a link, a file from before the move, or one with no birth time" {
  replica =
    each(Node { ..file(5), kind: :link([1]) }, file(-next_day), Node { ..file(5), born: none })
  expect found([files("a", :different, replica, edited(file()))]) == :differs(:one(:source))
}

test "a file that's only in the source" {
  expect found([in_source("a")]) == :waiting(true)
  expect found([in_source("a", folder()), in_source("a/b")]) == :waiting(true)
  expect found([in_source("a", edited(file()))]) == :fresh(:source)
  expect found([in_source("a", folder(next_day))]) == :fresh(:source)
  expect found([folders("a", edited(folder(1, 0o700))), in_source("a/b")]) == :waiting(false)
  expect found([folders("a", edited(folder(1))), in_source("a/b")])
    == :perhaps_deleted(:destination)
}

test "a file that's only at the destination" {
  moved = at_destination("a/b", copied(5))
  expect found([folders("a", folder(1), edited(folder(), 6)), moved]) == :moved(true)
  expect found([folders("a", folder(1), edited(folder())), moved]) == :moved(false)
  expect found([folders("a", folder(1), edited(folder(), 4)), moved]) == :moved(false)
  expect found([folders("a", folder(1)), moved]) == :unrelated
  expect found([at_destination("a", file(long_ago))]) == :unrelated
  expect found([at_destination("a", file(next_day))]) == :fresh(:destination)
  expect found([at_destination("a", edited(copied(5)))]) == :fresh(:destination)
}

test "a file in a folder that may have been renamed isn't surely where the mover left it" {
  renamed = each(set(folder(1)), edited(folder(1)))
  expect found([in_source("a", renamed), in_source("a/b", folder()), in_source("a/b/c")])
    == :waiting(false)
  expect found([
    folders("a", folder(1), edited(folder(), 6)),
    at_destination("a/b", renamed),
    at_destination("a/b/c", copied(5)),
  ]) == :moved(false)
}

test "a date in the future isn't an edit" {
  ahead = at(1000 * next_day)
  expect found([in_source("a", Node { ..file(), modified: ahead })]) == :waiting(true)
  expect found([
    folders("a", folder(1), edited(folder(), 6)),
    at_destination("a/b", Node { ..copied(5), modified: ahead }),
  ]) == :moved(true)
}
