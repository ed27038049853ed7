import ./made_up {
  arrived, at, at_destination, copied, cut_off, edited, file, files, folder, folders, in_source,
  long_ago, next_day, set,
}

fn span(start: Int, stop: Int, last: Str, may_be_later_work: Bool = false) -> Timeline? {
  Timeline { start: at(start), stop: at(stop), last, may_be_later_work }
}

test "with no sign of a mover there's no timeline" {
  expect infer([]) is none
  expect infer([folders("", folder(0)), in_source("a"), at_destination("b", file(5))]) is none
}

test "the mover stopped at its last write, whatever the order of the names" {
  last = files("a", :beginning, edited(file(20, 5_000_000), 50))
  expect infer([last, arrived("b", 10), arrived("c", 0)]) == span(0, 50, "a")
}

test "in a tie, the short copy is last" {
  expect infer([cut_off("a", 0), arrived("b", 0)]) == span(0, 0, "a")
}

test "in a tie, a copy whose source is still there comes after one whose source has gone" {
  expect infer([arrived("a", 0), at_destination("b", copied(0))]) == span(0, 0, "a")
}

test "later work doesn't move the stop" {
  later = each(
    arrived("copied by hand", next_day),
    cut_off("shortened and saved", next_day),
    at_destination("new", file(60)),
    at_destination("unpacked", copied(next_day)),
    files("shortened in place", :beginning, edited(copied(5))),
    arrived("made with a wrong clock", 1_000_000_000),
  )
  expect infer([arrived("a", 0), arrived("b", 10), later]) == span(0, 10, "b")
}

test "a later change to the last file doesn't move the stop" {
  chmodded = set(copied(10))
  expect infer([arrived("a", 0), files("b", :identical, chmodded)]) == span(0, 10, "b")
}

test "what was copied to the drive before isn't taken for the move" {
  before = List.filled_by(5, n => at_destination("photo {n}", copied(n - next_day)))
  expect infer(before + [arrived("a", 0)]) == span(0, 0, "a", may_be_later_work: true)
}

test "empty folders that are older than the move don't put it in doubt" {
  before = [folders("", folder(-next_day)), at_destination("lost+found", folder(-next_day))]
  expect infer(before + [arrived("a", 0)]) == span(0, 0, "a")
}

test "a large file doesn't break the run" {
  // FAT has no separate time of change.
  changed = each(at(2990), at(long_ago))
  film = files("film", :identical, Node { ..copied(0, 4_000_000_000), changed })
  expect infer([film, arrived("next", 3000)]) == span(0, 3000, "next")
}

test "a mover that paused is found where it was cut off" {
  early = [arrived("a", 0), arrived("b", 1), arrived("c", 2)]
  expect infer(early + [arrived("d", 900), cut_off("e", 901)])
    == span(900, 901, "e", may_be_later_work: true)
}

test "with no birth times, the times of change stand in" {
  expect infer([
    folders("a", Node { ..edited(folder(0)), born: none }),
    files("a/1", :identical, Node { ..copied(1), born: none }),
    files("a/2", :beginning, Node { ..file(7), born: none }),
  ]) == span(1, 7, "a/2")
}

test "files that someone shortened and saved in one sitting aren't taken for the move" {
  expect infer([arrived("a", 0), cut_off("b", next_day), cut_off("c", next_day + 30)])
    == span(0, 0, "a")
}

test "a small file that was shortened soon after the stop doesn't move it" {
  expect infer([files("a", :beginning, edited(copied(0), 30))])
    == span(0, 0, "a", may_be_later_work: true)
}

test "what came straight after the last sure copy is the mover's too" {
  last = each(at_destination("c", file(4)), files("c", :different, file(4), edited(file())))
  expect infer([arrived("a", 0), at_destination("b", file(2)), last, at_destination("d", file(7))])
    == span(0, 4, "c")
}

test "a mover that kept no times is dated by its last removal" {
  moved = [at_destination("a", file(10)), at_destination("b", file(20))]
  expect infer([folders("", folder(0), edited(folder(), 21))] + moved)
    == Timeline { start: at(0), stop: at(20), last: "b", is_doubtful: true, made_the_top: true }
  expect infer([folders("", folder(0), edited(folder(), each(1, 19, 23)))] + moved) is none
  expect infer([folders("", folder(0), edited(folder(), 21)), in_source("new", file(21))] + moved)
    is none
}

test "a mode that's set on a large last copy doesn't move the stop" {
  film = each(file(10, 1_000_000_000), copied(10, 1_000_000_000))
  chmodded = set(Node { ..film, mode: 0o600 }, 600)
  expect infer([arrived("a", 0), files("film", each(:identical, :beginning), chmodded)])
    == span(0, 10, "film")
}

test "a large file that was copied quickly doesn't let in what people save later" {
  film = files("film", :identical, set(copied(0, 4_000_000_000), 40))
  expect infer([film, arrived("next", 40), cut_off("shortened and saved", 1800)])
    == span(0, 40, "next")
}

test "with no birth times, a large file that was cut off is still the last" {
  expect infer([
    files("a", :identical, Node { ..copied(0), born: none }),
    files("film", :beginning, Node { ..file(600, 4_000_000_000), born: none }),
  ]) == span(0, 600, "film")
}

type Megabytes = Int where 0 <= it <= 4000
type MegabytesPerSecond = Int where 1 <= it <= 200
type Copies = List<(Megabytes, MegabytesPerSecond)> where 2 <= it.size <= 5
type QuietSeconds = Int where 125 <= it <= 7200
type Later = set_every_mode | copy_by_hand | shorten_and_save
type Recording = births_and_kept_times | births | no_births

test "a move is dated by the mover's own work, whatever its files' sizes and its speed" (
  copies: Copies,
  is_cut_off: Bool,
  quiet: QuietSeconds,
) {
  (recording, later) = (each(Recording.all), each(Later.all))

  // NOTES.md: with no birth times, setting every mode erases the evidence.
  if recording is :no_births and later is :set_every_mode { return }

  stop = copies.sum(((megabytes, speed)) => megabytes / speed + 1)
  var all = List<Pair>(), begun = 0, finished = 0
  for n, (megabytes, speed) in copies {
    (begun, finished) = (finished, finished + megabytes / speed + 1)
    is_short = is_cut_off and n == copies.size - 1
    var node = edited(file(begun, megabytes * 1_000_000), finished)
    if recording is :births_and_kept_times and not is_short { node.modified = at(long_ago) }
    if recording is :no_births { node.born = none }
    if later is :set_every_mode { node.changed = at(stop + quiet) }
    all.push(files("{n}", if is_short { :beginning } else { :identical }, node))
  }

  if later is :copy_by_hand { all.push(arrived("theirs", stop + quiet)) }
  if later is :shorten_and_save { all.push(cut_off("theirs", stop + quiet)) }

  times = infer(all) else panic("the move wasn't found")
  expect times.last == "{copies.size - 1}" and times.start <= at(copies[0].0 / copies[0].1 + 1)
  expect at(begun) <= times.stop <= at(stop)

  // A copy that was given its source's time no longer says when it was last written.
  if is_cut_off or recording is not :births_and_kept_times { expect times.stop == at(stop) }
}

test "a folder is as the mover left it just if nobody has changed it, whatever its copies' sizes" (
  megabytes: Megabytes,
  speed: MegabytesPerSecond,
  quiet: QuietSeconds,
) {
  stop = 1 + megabytes / speed
  var film = edited(file(1, megabytes * 1_000_000), stop), holder = edited(folder(0), 1)
  var all: List<Pair> = [folders("a", holder)]
  is_changed = each(false, true)
  if is_changed {
    when = stop + quiet
    film = each(film, edited(film, when), set(film, when))
    holder = edited(holder, when)
    all = [folders("a", holder), at_destination("a/new", file(when))]
  }

  all.push(files("a/film", each(:identical, :beginning), film))
  times = infer(all) else panic("the move wasn't found")
  expect times.is_as_left(holder) == not is_changed
}
