import ./answered
import ./answers
import ./made_up {
  arrived, at_destination, copied, cut_off, edited, file, files, folder, folders, in_source,
  next_day, set, twinned,
}
import ./pairs { Pair }
import ./tree { Node }

fn written(all: [Pair]) -> Text { write(answered.surveyed("", all)) }

fn asked(all: [Pair]) -> List<Text> {
  written(all).lines().filter(line => line.contains(" ? ")).map(line => copy line)
}

test "each question is under a line that says what was seen and what can be answered" {
  expect written([
    folders("", Node { ..edited(folder(0, 0o700)), owner: (0, 0) }),
    files("a ", :different, edited(copied(1)), edited(file())),
    cut_off("b", 2),
    in_source("c"),
  ]) == """
    # Its mode is 700 at the destination, 755 in the source. Answer with a mode, such as 750.
    mode ? ./

    # Its owner is 0:0 at the destination, 1000:1000 in the source. Answer with a user's and a group's number, such as 1234:50.
    owner ? ./

    # Two versions: edited on both sides. Answer source or destination to give that one the name and set the other aside, or both.
    version ? 'a '

    """
}

test "an earlier copy and a short copy are each one of two versions" {
  expect asked([
    folders("", folder(0)),
    files("a", :different, copied(1), edited(file())),
    arrived("b", 2),
    files("c", :beginning, set(file(3, 40))),
  ]) == ["version ? a", "version ? c"]
}

test "a folder that was deleted at the destination gets one question, even if it's been added to" {
  is_added_to = each(false, true)
  added: List<Pair> = if is_added_to {
    [in_source("unit2/audio/new.wav", file(next_day))]
  } else {
    []
  }

  expect asked(
    [
      folders("", folder(0)),
      folders("unit2", edited(folder(1))),
      in_source("unit2/audio", if is_added_to { edited(folder()) } else { folder() }),
    ]
      + added
      + [in_source("unit2/audio/w1.wav"), cut_off("x", 5), in_source("y")]
  ) == ["deleted ? unit2/audio/"]
}

test "so does one that was deleted in the source" {
  expect asked([
    folders("", folder(0), edited(folder())),
    arrived("a", 1),
    at_destination("b", folder(2)),
    at_destination("b/1", copied(3)),
    arrived("c", 4),
    cut_off("x", 5),
  ]) == ["deleted ? b/"]
}

test "a file that was edited and then renamed at the destination seems deleted there" {
  top = folders("", edited(folder(0)))
  rest = [in_source("words.txt"), cut_off("x", 5)]
  expect asked([top, arrived("a", 1), at_destination("list.txt", edited(copied(2)))] + rest)
    == ["deleted ? words.txt"]
  expect asked([top, arrived("a", 1), at_destination("list.txt", file(next_day))] + rest).is_empty()
}

// The source has sound/1 and sound/2, and the destination has audio/1 and audio/3.
fn under_two_names(sound: Node, audio: Node, replica: Node = copied(2)) -> List<Pair> {
  [
    folders("", edited(folder(0)), edited(folder())),
    at_destination("audio", audio),
    twinned(at_destination("audio/1", replica), "sound/1"),
    at_destination("audio/3", copied(3)),
    in_source("sound", sound),
    twinned(in_source("sound/1"), "audio/1"),
    in_source("sound/2"),
    cut_off("x", 5),
  ]
}

test "a renamed folder gets one question, by the source's name, even if it's been added to" {
  choices = "Answer yes to keep only the new name, or no to keep both names."
  later = each(set(folder()), edited(folder()))
  expect written(under_two_names(later, folder(1)))
    == "# Perhaps renamed in the source, from audio. {choices}\nrenamed ? sound/\n"
  expect written(under_two_names(folder(), Node { ..later, born: folder(1).born }))
    == "# Perhaps renamed at the destination, to audio. Answer yes to accept the new name, or no to "
      + "keep both names. Even with yes, 1 file will still arrive under the old name.\n"
      + "renamed ? sound/\n"
}

// The mover copied video/a, and the destination now calls that folder films/.
fn films(more: [Pair]) -> List<Pair> {
  all = [
    folders("", edited(folder(0)), edited(folder())),
    arrived("a", 1),
    at_destination("films", set(folder(2))),
    twinned(at_destination("films/a", copied(3)), "video/a"),
    in_source("video", folder()),
    twinned(in_source("video/a"), "films/a"),
    cut_off("x", 9),
  ]
  (all + copy more).sorted_by(pair => pair.path[..])
}

// Gives each count that the questions state, in order.
fn arrivals(all: [Pair], lines: Str = "") -> List<Text> {
  text = write(answered.surveyed(lines, all), answers.parse(lines, made_up.at(answered.saved)))
  text.lines().filter_map(line => copy (try line.cut_text("Even with yes, ").1).cut_text(" will").0)
}

test "a folder that arrived whole keeps the promise of only the new name" {
  expect written(films([in_source("video 2")])) == """
    # Perhaps renamed at the destination, to films. Answer yes to keep only the new name, or no to keep both names.
    renamed ? video/

    """
}

test "each renamed folder counts its own files and links that have no matching copy" {
  expect arrivals(films([
    at_destination("art", set(folder(4))),
    twinned(at_destination("art/1", copied(5)), "photos/1"),
    in_source("photos", folder()),
    twinned(in_source("photos/1"), "art/1"),
    in_source("photos/2"),
    in_source("video/link", Node { ..file(), kind: :link([1]) }),
    in_source("video/more", folder()),
    in_source("video/more/1"),
    in_source("video/new", file(next_day)),
    Pair { path: "video/pipe", ends: :blocked(:special) },
  ])) == ["1 file", "3 files"]
}

test "a file that was moved into the old folder in the source arrives there too" {
  expect arrivals(
    films([
      twinned(at_destination("notes", copied(4)), "video/notes"),
      twinned(in_source("video/notes", set(file())), "notes"),
    ]).map(pair => if pair.path == "video" { in_source("video", edited(folder())) } else { pair })
  ) == ["1 file"]
}

test "the count follows the other answers, as they'll be once they're saved again" {
  all = films([in_source("video/b"), in_source("video/c", set(file(), answered.after_saving))])
  expect arrivals(all) == ["2 files"]
  expect arrivals(all, "deleted yes video/{each("b", "c")}") == ["1 file"]
  expect arrivals(all, "deleted yes video/b\ndeleted yes video/c").is_empty()
  expect arrivals(all, each("renamed no video/a", "deleted yes films/a")) == ["3 files"]
  expect arrivals(all, "renamed yes video").is_empty()
}

test "a duplicate that nobody has touched doesn't seem renamed" {
  expect not written(under_two_names(folder(), folder(1))).contains("renamed ?")
}

test "a folder isn't taken to be renamed because one file was moved out before it was deleted" {
  expect asked([
    folders("", folder(0)),
    folders("a", edited(folder(1))),
    at_destination("a/kept", edited(folder(-next_day))),
    twinned(at_destination("a/kept/1", set(copied(2))), "a/songs/1"),
    in_source("a/songs", folder()),
    twinned(in_source("a/songs/1"), "a/kept/1"),
    in_source("a/songs/2"),
    cut_off("x", 5),
  ]) == ["deleted ? a/songs/"]
}

test "nothing that has been set aside is asked about" {
  expect asked([
    folders("", edited(folder(0)), edited(folder())),
    folders("Set aside", edited(folder(1, 0o700)), edited(folder())),
    at_destination("Set aside/deleted", copied(2)),
    files("Set aside/differs", :different, edited(copied(3))),
    twinned(at_destination("Set aside/story.txt", set(copied(4))), "story.txt"),
    twinned(in_source("story.txt"), "Set aside/story.txt"),
    cut_off("x", 5),
  ]).is_empty()
}
