import ./answered { surveyed }
import ./made_up {
  arrived, cut_off, edited, folder, folders, in_source, at_destination, copied, next_day, set,
}
import ./pairs { Pair }
import ./tree { Node }

// A folder of Mary's whose copy is root's.
fn marys(path: Str, replica: Node) -> Pair {
  folders(path, Node { ..replica, owner: (0, 0) }, Node { ..folder(), owner: (1234, 1234) })
}

// What's said of the first of these pairs.
fn judged(below: [Pair], top: Pair = folders("", folder(0))) -> Owners {
  surveyed("", [top] + copy below).entries[1].owners
}

test "a folder that the mover was filling is unfinished, even if its mode is right" {
  mary = marys("mary", folder(1, each(0o700, 0o755)))
  expect judged([mary]) == :unfinished
  expect judged([mary, arrived("mary/1", 2)]) == :unfinished
  expect judged([mary, folders("mary/sub", folder(2)), cut_off("mary/sub/1", 3)]) == :unfinished
}

test "so is one that it had begun, though its last write was elsewhere" {
  rest = each(in_source("mary/1"), cut_off("mary/1", 2))
  expect judged([marys("mary", folder(1)), rest, cut_off("z", 3)]) == :unfinished
}

test "a folder that the mover was done with keeps its owner" {
  expect judged([marys("mary", folder(1)), arrived("mary/1", 2), cut_off("z", 3)]) == :settled
}

test "a person chooses if the folder has changed, or the times can't tell" {
  replica = each(
    edited(folder(1)),
    set(folder(1)),
    Node { ..folder(1), born: none },
    folder(-next_day),
    folder(next_day),
  )
  expect judged([marys("mary", replica), arrived("mary/1", 2), cut_off("mary/2", 3)]) == :unclear
  expect judged([marys("mary", Node { ..folder(1), born: none })]) == :unclear
}

test "a person chooses if the folder is full, but the mover may not have been done with it" {
  full = arrived("mary/1", 3)
  expect judged([marys("mary", folder(2, 0o700)), full, cut_off("z", 4)]) == :unclear

  thinned = folders("", folder(0), edited(folder(), 9))
  expect judged(
    [marys("mary", folder(2)), arrived("mary/0", 2), full, at_destination("z", copied(1))],
    thinned,
  ) == :unclear
}
