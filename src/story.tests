// Plays each kind of mover, stops it at every point, and expects the survey to say what it did.
import ./doubts { Doubts }
import ./findings
import ./made_up {
  arrived, at_destination, copied, cut_off, edited, file, files, folder, folders, in_source,
  next_day, set,
}
import ./pairs { Pair }

const file_count = 6

// The mover takes ten seconds over each file, in the order of their numbers.
fn after_move(finished: Int, has_partial: Bool, is_removed: fn(Int) -> Bool) -> List<Pair> {
  var all = List<Pair>(), source = folder()
  for n in 0..file_count {
    all.push(
      if n < finished and is_removed(n) {
        source = edited(source, 10 * (finished - 1) + 1)
        at_destination("{n}", copied(10 * n))
      } else if n < finished {
        arrived("{n}", 10 * n)
      } else if n == finished and has_partial {
        cut_off("{n}", 10 * n)
      } else {
        in_source("{n}")
      }
    )
  }

  [folders("", folder(0), source)] + all
}

// People add a file on each side, which hides when either top folder lost or gained any other.
fn with_later_work(take all: List<Pair>) -> List<Pair> {
  all[0] = folders("", edited(folder(0)), edited(folder()))
  all + [in_source("new here", file(next_day)), at_destination("new there", file(next_day))]
}

fn told(all: [Pair]) -> (Story, List<Entry>) {
  times = timeline.infer(all) else panic("the mover had begun")
  var entries = findings.explain(copy all, times, Doubts(all, times))
  story = infer(entries, times)
  story.revise(edit entries)
  (story, entries)
}

fn verdict(all: [Pair]) -> (Method, Bool, Stage) {
  (story, _) = told(all)
  (story.method, story.is_certain, story.stage)
}

test "a mover that copies first, stopped while copying" {
  all = after_move(each(2..file_count), each(false, true), _ => false)
  expect verdict(all) == (:copied_first, true, :copying)
  expect verdict(with_later_work(all)) == (:copied_first, true, :copying)
}

test "a mover that copies first, stopped before or while removing" {
  expect verdict(after_move(file_count, false, _ => false)) == (:copied_first, true, :copied)

  kept = each(2..file_count)
  all = after_move(file_count, false, n => n >= kept)
  expect verdict(all) == (:copied_first, true, :removing(""))
  expect verdict(with_later_work(all)) == (:copied_first, false, :removing(""))
}

test "a mover that removes as it goes" {
  all = after_move(each(1..file_count), each(false, true), _ => true)
  expect verdict(all) == (:removed_as_it_went, true, :copying)
  expect verdict(with_later_work(all)) == (:removed_as_it_went, false, :copying)
}

test "a mover whose removals lag behind its copies" {
  expect verdict(after_move(4, true, n => n < 1)) == (:removed_as_it_went, true, :copying)
}

test "at the first file and the last, the two kinds look alike" {
  expect verdict(after_move(0, true, _ => false)) == (:unknown, false, :copying)
  expect verdict(after_move(file_count, false, _ => true)) == (:unknown, false, :copied)
}

test "a person's deletion from the source isn't taken for the mover's" {
  deleted = each(0..4)
  (story, entries) = told(with_later_work(after_move(4, true, n => n == deleted)))
  expect story.method == :copied_first
  expect entries[1 + deleted].finding == :perhaps_deleted(:source)
}

test "a file that's missing after the removals began was deleted by a person" {
  var all = with_later_work(after_move(file_count, false, n => n >= 4))
  all[1] = in_source("0")
  (story, entries) = told(all)
  expect story.stage == :removing("")
  expect entries[1].finding == :perhaps_deleted(:destination)
}

test "a folder that was renamed in the source doesn't show that there was more to copy" {
  (_, is_certain, _) = verdict([
    folders("", folder(0), edited(folder())),
    folders("a", folder(1), edited(folder(), 6)),
    at_destination("a/1", file(2)),
    files("a/2", :identical, file(3)),
    at_destination("b", folder(4)),
    at_destination("b/1", file(5)),
    in_source("c", set(folder())),
    in_source("c/1"),
  ])
  expect not is_certain
}

test "a new file at the destination and a deletion in the source aren't sure to be a mover's work" {
  (_, is_certain, _) = verdict([
    folders("", edited(folder(0)), edited(folder())),
    in_source("a"),
    at_destination("new there", file(next_day)),
  ])
  expect not is_certain
}

test "the removals stopped in the deepest folder that has lost something" {
  thinned = edited(folder(), 9)
  expect verdict([
    folders("", folder(0), thinned),
    at_destination("a", copied(1)),
    folders("b", folder(2), thinned),
    at_destination("b/c", copied(3)),
    arrived("b/d", 4),
    arrived("e", 8),
  ]) == (:copied_first, true, :removing("b"))
}
