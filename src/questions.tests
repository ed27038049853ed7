import ./made_up {
  arrived, at_destination, copied, cut_off, edited, file, files, folder, folders, in_source,
  next_day,
}
import ./pairs { Pair }
import ./tree { Node }

fn written(all: [Pair]) -> Text {
  write(survey.conclude(survey.Tops { source: "/old", destination: "/new" }, copy all))
}

fn asked(all: [Pair]) -> List<Text> {
  written(all).lines().filter(line => line.contains(" ? ")).map(line => copy line)
}

test "each question is under a line that says what was seen and what can be answered" {
  expect written([
    folders("", Node { ..edited(folder(0, 0o700)), owner: (0, 0) }),
    files("a ", :different, edited(copied(1)), edited(file())),
    cut_off("b", 2),
    in_source("c"),
  ]) == """
    # Its mode is 700 at the destination, 755 in the source. Answer with a mode, such as 750.
    mode ? ./

    # Its owner is 0:0 at the destination, 1000:1000 in the source. Answer with a user's and a group's number, such as 1234:50.
    owner ? ./

    # Two versions: edited on both sides. Answer source or destination to give that one the name and set the other aside, or both.
    version ? 'a '

    """
}

test "an earlier copy and a short copy are each one of two versions" {
  expect asked([
    folders("", folder(0)),
    files("a", :different, copied(1), edited(file())),
    arrived("b", 2),
    files("c", :beginning, Node { ..file(3, 40), changed: made_up.at(next_day) }),
  ]) == ["version ? a", "version ? c"]
}

test "a folder that was deleted at the destination gets one question, even if it's been added to" {
  is_added_to = each(false, true)
  added: List<Pair> = if is_added_to {
    [in_source("unit2/audio/new.wav", file(next_day))]
  } else {
    []
  }

  expect asked(
    [
      folders("", folder(0)),
      folders("unit2", edited(folder(1))),
      in_source("unit2/audio", if is_added_to { edited(folder()) } else { folder() }),
    ]
      + added
      + [in_source("unit2/audio/w1.wav"), cut_off("x", 5), in_source("y")]
  ) == ["deleted ? unit2/audio/"]
}

test "so does one that was deleted in the source" {
  expect asked([
    folders("", folder(0), edited(folder())),
    arrived("a", 1),
    at_destination("b", folder(2)),
    at_destination("b/1", copied(3)),
    arrived("c", 4),
    cut_off("x", 5),
  ]) == ["deleted ? b/"]
}

test "a file that was edited and then renamed at the destination seems deleted there" {
  top = folders("", edited(folder(0)))
  rest = [in_source("words.txt"), cut_off("x", 5)]
  expect asked([top, arrived("a", 1), at_destination("list.txt", edited(copied(2)))] + rest)
    == ["deleted ? words.txt"]
  expect asked([top, arrived("a", 1), at_destination("list.txt", file(next_day))] + rest).is_empty()
}
