import ./made_up { at, copied, edited, file, folder, long_ago, next_day, set }

const move = Timeline { start: at(0), stop: at(10), last: "songs/river" }

fn chmodded(node: Node, mode: Int) -> Node { set(Node { ..node, mode }) }

test "a folder that the mover was filling is unfinished, but only perhaps once it has changed" {
  path = each("", "songs")
  expect judge(path, folder(), folder(5, 0o700), move) == :unfinished
  expect judge(path, folder(), edited(folder(5, 0o700)), move) == :perhaps_unfinished
  expect judge(path, chmodded(folder(), 0o710), edited(folder(5, 0o700)), move) == :unclear
}

test "a mode that nobody has touched since is the mover's" {
  expect judge("words", folder(), folder(5), move) == :same
  expect judge("words", folder(mode: 0o2775), folder(5), move) == :unfinished
  expect judge("songs/river", file(), file(10, mode: 0o600), move) == :unfinished
}

test "a mode that someone set since is theirs" {
  expect judge("songs", folder(), chmodded(folder(5), 0o700), move) == :changed_at_destination
  expect judge("a", file(), chmodded(copied(5), 0o600), move) == :changed_at_destination
  expect judge("a", chmodded(file(), 0o600), copied(5), move) == :changed_in_source
  expect judge("songs", chmodded(folder(), 0o710), folder(5), move) == :changed_in_source
  expect judge("a", chmodded(file(), 0o600), chmodded(copied(5), 0o640), move) == :unclear
}

test "a folder that may have been made private on purpose isn't opened up" {
  expect judge("song", folder(), edited(folder(5, 0o700)), move) == :unclear
  expect judge("songs", folder(), edited(folder(5, 0o750)), move) == :unclear
  expect judge("", folder(), folder(each(long_ago + 1, next_day), 0o700), move) == :unclear
  expect judge("", folder(), folder(0, 0o700), none) == :unclear
}

test "a program isn't made to run as a different owner" {
  program = file(mode: 0o4755)
  expect judge("a", program, copied(5), move) == :unfinished
  expect judge("a", program, Node { ..copied(5), owner: (0, 0) }, move) == :unclear
}
