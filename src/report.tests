import ./answered { surveyed }
import ./made_up {
  arrived, at_destination, copied, cut_off, edited, file, files, folder, folders, in_source,
  next_day,
}
import ./pairs { Pair }
import ./tree { Node, Tag }

fn reported(all: [Pair]) -> Text { write(surveyed("", all)) }

fn lessons() -> List<Pair> {
  [
    folders("", edited(folder(0, 0o700)), edited(folder())),
    files("greetings.txt", :different, edited(copied(1)), edited(file())),
    in_source("kinship.txt", file(next_day)),
    at_destination("plants.txt", file(next_day)),
    folders("songs", folder(2, 0o700)),
    arrived("songs/dawn.wav", 3),
    cut_off("songs/river.wav", 9),
    in_source("stories", folder()),
    in_source("stories/raven.txt"),
  ]
}

test "the report of an interrupted move" {
  expect reported(lessons()) == """
    Source:       /old
    Destination:  /new

    WHAT HAPPENED
    The mover appears to have been copying everything before it removed anything.
    It seems to have stopped while copying.
    The last it's seen to write is songs/river.wav, at 2027-01-15T08:00:09.000Z.

    Files:
            1  arrived whole, and still in the source
            1  half written
            1  different at the two ends
            2  only in the source
            1  only at the destination, and new, edited or from elsewhere

    Half written:
      songs/river.wav  (40 of 100 bytes)

    Never received their final modes:
      ./  (700 at the destination, 755 in the source, unless someone set it)
      songs/  (700 at the destination, 755 in the source)

    WHAT HAS CHANGED SINCE, going by the times
      edited on both sides                    greetings.txt
      new or edited in the source             kinship.txt
      new or edited at the destination        plants.txt

    CHECKLIST
    Close both folders' files first. This holds only until someone changes them again.

    1. Make these folders at the destination, with mode 700 for now.
      [ ] stories/

    2. Give these folders at the destination their source's owner and group.
      [ ] 1000:1000  stories/

    3. Copy these again, over their half-written copies.
      [ ] songs/river.wav

    4. Copy these to the destination.
      [ ] kinship.txt
      [ ] stories/raven.txt

    5. Keep both versions: rename each of these in the source, and then copy it.
      [ ] greetings.txt  ->  greetings (from source).txt

    6. Set these modes at the destination.
      [ ] 755  stories
      [ ] 755  songs

    7. Run `sync`, and remove these from the source. A separate copy matches every byte.
      [ ] songs/dawn.wav

    8. Look at these yourself.
      [ ] ./: choose its mode (700 at the destination, 755 in the source)

    9. Survey again. Nothing is removable until its copy has been compared.

    """
}

test "the last copy isn't called half written because someone added to its source" {
  printed = reported([
    folders("", folder(0), edited(folder(), 4)),
    at_destination("a.txt", file(2)),
    files("b.txt", :identical, file(3)),
    files("c.txt", :beginning, file(4), edited(file(), 184)),
    folders("songs", folder(1)),
    files("songs/river.wav", :identical, file(1)),
  ])
  expect printed.contains("appears to have been copying everything before")
  expect printed.contains("edited in the source                    c.txt\n")
  expect printed.contains("[ ] c.txt  ->  c (earlier copy).txt\n")
  expect not printed.lower_ascii().contains("half")
}

test "it says so when there's nothing to go on" {
  expect reported([folders("", folder(0)), in_source("a")]).contains("nothing can be dated")
  expect reported([folders("", folder(0)), cut_off("a", 0)]).contains("too little to tell")
}

test "an empty source needs no steps" {
  expect reported([folders("", folder(0)), at_destination("a", copied(1))])
    .ends_with("CHECKLIST\nThe source is empty, so the move is finished.\n")
}

test "a file that may have been deleted on purpose is marked" {
  expect reported([
    folders("", folder(0)),
    folders("a", edited(folder(1))),
    in_source("a/b"),
    cut_off("c", 5),
  ]).contains("[ ] a/b (unless it was deleted there on purpose)\n")
}

test "a short copy in a folder that's older than the move is kept, and may have been shortened" {
  printed = reported([folders("", folder(-next_day)), arrived("a", 0), cut_off("b.wav", 1)])
  expect printed.contains("Half written:\n  b.wav  (40 of 100 bytes, unless it was shortened)\n")
  expect printed.contains("and then copy its source.\n  [ ] b.wav  ->  b (short copy).wav\n")
  expect printed.contains("[ ] b.wav: it seems half written, so its short copy can go, unless")
}

test "a mode that may be unfinished or may be someone's is listed, and a person chooses" {
  printed =
    reported([folders("", edited(folder(0, 0o700))), arrived("a", 1), arrived("b", next_day)])
  expect printed.contains("./  (700 at the destination, 755 in the source, unless someone set it)")
  expect printed.contains("[ ] ./: choose its mode") and not printed.contains("Set these modes")
}

test "a folder's tags are left to a person, who may have to choose its mode too" {
  tagged = Node { ..folder(), tags: [Tag { name: "user.xdg.tags", value: [1] }] }
  printed = reported([folders("", folder(0, 0o750), tagged), in_source("a", tagged)])
  expect printed.contains(
    "./: choose its mode (750 at the destination, 755 in the source), and copy"
  )
  expect printed.contains("[ ] a/: copy its tags or other extended attributes, or it stays")
}

test "an owner that a person has to choose is listed with both pairs of numbers" {
  printed = reported([folders("", Node { ..edited(folder(0)), owner: (0, 50) }), arrived("a", 1)])
  expect printed.contains(
    "[ ] ./: choose its owner and group (0:50 at the destination, 1000:1000 in the source)\n"
  )
  expect not printed.contains("Give these folders")
}

test "a broken or stale copy that's as the mover left it doesn't keep the name" {
  words = each(
    files("words.txt", :beginning, file(2, 4096), edited(file(size: 18_895), 200)),
    files("words.txt", :different, file(2)),  // It ends in zeros.
    files("words.txt", :different, copied(2), edited(file(), 200)),
  )
  printed = reported([folders("", folder(0)), arrived("a", 1), words])
  expect printed.contains(
    "each of which may be incomplete or out of date: rename each at the destination, and then "
      + "copy its source.\n  [ ] words.txt  ->  words (earlier copy).txt\n"
  )
  expect not printed.contains("from source") and not printed.contains("Half written")
}
