// Says what became of each path. Times only choose among the findings that the bytes allow.
import ./doubts { Doubts }
import ./later_work { cutoff, is_untouched, was_written_since }
import ./modes { Modes }
import ./owners { Owners }
import ./pairs { Files, Pair, Side }
import ./renames
import ./rights { Withheld }
import ./rulings { Ruling }
import ./timeline { Timeline }
import ./tree { Node }

pub type Editors = one(Side) | both | unknown

// `is_certain` means that nobody has changed the folder at the other end since the stop, or could
// have given it this path, so the mover left it this way.
//
// A partial copy `is_disposable` if nobody but the mover can have had a hand in it, and, if it's at
// its source's path, neither is in doubt. Otherwise it may be someone's work after all.
pub type Finding =
  | arrived(Modes)
  | folder(Modes)
  | partial(is_disposable: Bool)
  | differs(Editors)
  | earlier_copy(Editors)      // They differ, and the destination's is as the mover left it.
  | waiting(is_certain: Bool)  // It was never copied.
  | moved(is_certain: Bool)    // It was copied, and has gone from the source.
  | fresh(Side)                // It's only on this side, and is new or edited since the stop.
  | perhaps_deleted(from: Side)
  | unrelated          // It's only at the destination, and no part of the move.
  | renamed(on: Side)  // a source file whose twin is its copy
  | part_of_rename     // that twin, or a folder above either of them
  | blocked

pub data Entry {
  pair: Pair,
  finding: Finding,
  owners: Owners = :settled,
  ruling: Ruling = Ruling {},
  withheld: Withheld? = none,
}

// Whether an answer moves this away from its name at the destination.
pub fn Entry.leaves_destination(self) -> Bool {
  @ruling.fate is :set_aside(:destination)
    or (@pair.ends is :destination_only(_) and @ruling.fate.gives_up_name())
}

// Whether no guess sets this path's mode, so that only an answer can.
pub fn Entry.needs_mode_answer(self) -> Bool {
  @withheld is not none or (@finding is :arrived(modes) | :folder(modes) and modes.needs_person())
}

// Only which modes are withheld differs, and each that was still is.
pub spec fn are_only_withheld(after: [Entry], before: [Entry]) -> Bool {
  after.size == before.size and every at, entry in after {
    entry.pair == before[at].pair
      and entry.finding == before[at].finding
      and entry.owners == before[at].owners
      and entry.ruling == before[at].ruling
      and (entry.withheld is not none or before[at].withheld is none)
  }
}

// A guess may relabel a path, but changes no fact, and judges no copy or mode anew.
pub spec fn are_relabeled(after: [Entry], before: [Entry]) -> Bool {
  after.size == before.size and every at, entry in after {
    entry.pair == before[at].pair
      and entry.ruling == before[at].ruling
      and (entry.finding is not :partial(_) | :earlier_copy(_) | :arrived(_) | :folder(_)
        or entry.finding == before[at].finding)
  }
}

pub spec fn are_partials_beginnings(entries: [Entry]) -> Bool {
  every entry in entries {
    entry.finding is not :partial(_) or match entry.pair.ends {
      :files(files) => files.likeness is :beginning
      :destination_only(_) => entry.pair.twin is some(twin) and twin.likeness is :beginning
      else => false
    }
  }
}

// What people have done to a file at both ends since the stop isn't put down to the mover.
pub spec fn respect_later_work(entries: [Entry], times: Timeline) -> Bool {
  every entry in entries {
    if entry.pair.ends is :files(files) and files.replica.kind is :file {
      since = cutoff(times)
      match entry.finding {
        :partial(_) => not was_written_since(files.replica, times)
          and (files.source.modified <= since or files.source.changed <= since)
        :arrived(:unfinished | :changed_in_source) => files.replica.changed <= since
        else => true
      }
    }
  }
}

// Whether each mode that's to follow its source's is on a path that's unchanged since the stop.
pub spec fn are_untouched_modes(entries: [Entry], move: Timeline?) -> Bool {
  every entry in entries {
    match (entry.pair.ends, entry.finding) {
      (:folders(_, replica), :folder(:unfinished | :changed_in_source)) =>
        is_untouched(replica, move)
      (:files(files), :arrived(:unfinished | :changed_in_source)) =>
        is_untouched(files.replica, move)
      else => true
    }
  }
}

pub spec fn are_untouched_earlier_copies(entries: [Entry], move: Timeline?) -> Bool {
  every entry in entries {
    if entry.finding is :earlier_copy(_) {
      entry.pair.ends is :files(files)
        and files.replica.kind is :file
        and is_untouched(files.replica, move)
    }
  }
}

// No copy in doubt is to be replaced, and none below a renamed folder is an earlier copy.
pub spec fn heed_doubts(entries: [Entry], all: [Pair], move: Timeline?) -> Bool {
  every entry in entries {
    path = entry.pair.path
    match (entry.pair.ends, entry.finding) {
      (:files(files), :partial(true)) => doubts.is_undoubted(path, files.source, :source, all, move)
        and doubts.is_undoubted(path, files.replica, :destination, all, move)
      (_, :earlier_copy(_)) =>
        move is some(times) and not doubts.is_below_renamed(path, :destination, all, cutoff(times))
      else => true
    }
  }
}

pub fn explain(take all: List<Pair>, move: Timeline?, doubts: Doubts) -> List<Entry> {
  proved require doubts.cover(all, move)
  claim result.size == (old all).size
  claim every at, entry in result { entry.pair == (old all)[at] }
  claim every entry in result { not entry.ruling.is_answered() }
  claim are_partials_beginnings(result)
  claim are_untouched_modes(result, move)
  claim are_untouched_earlier_copies(result, move)
  claim heed_doubts(result, old all, move)
  claim if move is some(times) { respect_later_work(result, times) }

  roles = renames.find(all, move)
  var holders = Map<Text, Holder>(), entries = List<Entry>()
  for at, pair in take all {
    finding: Finding = match pair.ends {
      _ if roles[at] is :renamed(side) => :renamed(side)
      _ if roles[at] is :involved => :part_of_rename
      :files(files) => judge_files(pair.path, files, move, doubts)
      :folders(source, replica) => {
        holders[pair.path] = Holder { path: pair.path, source, replica }
        :folder(modes.judge(pair.path, source, replica, move))
      }
      :source_only(node) => judge_source_only(node, holder_of(pair.path, holders), move)
      :destination_only(node)
        if pair.is_short_copy() and move is some(times) and times.could_have_left(node) =>
          :partial(times.is_movers_alone(node))
      :destination_only(node) => judge_destination_only(node, holder_of(pair.path, holders), move)
      :blocked(_) => :blocked
    }

    if pair.ends is :source_only(node) | :destination_only(node)
        and node.kind is :folder
        and move is some(times)
        and times.is_since(node.changed) {
      holders[pair.path] = Holder { ..holder_of(pair.path, holders), may_be_renamed: true }
    }

    entries.push(Entry { pair, finding })
  }

  entries
}

// The nearest folder above a path that's at both ends.
data Holder {
  path: Text,
  source: Node,
  replica: Node,
  // A folder in between has changed since the stop. If it was renamed, what it holds only seems to
  // be on one side, and shows no change itself.
  may_be_renamed: Bool = false,
}

fn holder_of(path: Str, holders: Map<Text, Holder>) -> Holder {
  var above = path
  loop {
    above = tree.parent(above) else panic("the top is at both ends, and comes first")
    if holders.get(above) is some(holder) { return holder }
  }
}

fn judge_files(path: Str, files: Files, move: Timeline?, doubts: Doubts) -> Finding {
  claim (result is :arrived(_)) == (files.likeness is :identical)
  claim if result is :partial(_) { files.likeness is :beginning }
  claim if files.likeness is :different { result is :differs(_) | :earlier_copy(_) }

  // Shortening a file is work too.
  claim if move is some(times)
      and files.replica.kind is :file
      and was_written_since(files.replica, times) {
    result is not :partial(_)
  }

  // So is adding to its source.
  claim if move is some(times)
      and files.source.modified > cutoff(times)
      and files.source.changed > cutoff(times) {
    result is not :partial(_)
  }

  if files.likeness is :identical {
    return :arrived(modes.judge(path, files.source, files.replica, move))
  }

  times = move else return :differs(:unknown)
  if files.likeness is :beginning and was_cut_off(files, times) {
    is_in_doubt =
      doubts.has(:source, path, files.source) or doubts.has(:destination, path, files.replica)
    return :partial(times.is_movers_alone(files.replica) and not is_in_doubt)
  }

  editors: Editors = match (times.is_fresh(files.source), times.is_fresh(files.replica)) {
    (true, true) => :both
    (true, false) => :one(:source)
    (false, true) => :one(:destination)
    (false, false) => :unknown
  }

  if times.is_untouched_copy(path, files.replica)
      and not doubts.has_rename_above(:destination, path) {
    :earlier_copy(editors)
  } else {
    :differs(editors)
  }
}

// A whole copy also matches the beginning once someone shortens it, or adds to its source. A power
// cut can leave several short copies, so this needn't be the last one.
fn was_cut_off(files: Files, times: Timeline) -> Bool {
  if not times.could_have_left(files.replica) { return false }

  // A write sets both times, so a date in the future doesn't pass for one.
  written_at = min(files.source.modified, files.source.changed)
  copied_at = max(timeline.arrival_of(files.replica), files.replica.modified)
  not timeline.is_clearly_after(written_at, min(copied_at, times.stop))
}

fn judge_source_only(node: Node, holder: Holder, move: Timeline?) -> Finding {
  times = move else return :waiting(false)
  if times.is_fresh(node) { return :fresh(:source) }

  is_touched = times.is_since(holder.replica.changed)

  // It may have been moved here since.
  if times.is_since(node.changed) or holder.may_be_renamed { return :waiting(false) }
  if is_touched and was_finished(holder.path, holder.source, holder.replica, times) {
    :perhaps_deleted(:destination)
  } else {
    :waiting(not is_touched)
  }
}

// Whether the mover seems to have been done with this folder, so that it lacked nothing.
pub fn was_finished(path: Str, source: Node, replica: Node, times: Timeline) -> Bool {
  not tree.holds(path, times.last) and replica.mode == source.mode and not times.is_fresh(replica)
}

fn judge_destination_only(node: Node, holder: Holder, move: Timeline?) -> Finding {
  times = move else return :unrelated
  if times.is_fresh(node) { return :fresh(:destination) }

  // Removing it from the source would have changed the folder that held it.
  arrival = timeline.arrival_of(node)
  if arrival < times.start or timeline.is_clearly_after(arrival, holder.source.changed) {
    return if times.is_since(node.changed) and arrival >= times.start {
      :fresh(:destination)
    } else {
      :unrelated
    }
  }

  may_have_come_since = times.is_since(node.changed) or holder.may_be_renamed
  was_thinned = arrival <= holder.source.changed and not times.is_since(holder.source.changed)
  :moved(was_thinned and not may_have_come_since)
}
