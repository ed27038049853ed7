// Infers how the mover worked, and how far it got.
//
// One that copies first leaves its finished files at both ends, and removes nothing while there's
// more to copy. One that removes as it goes leaves them only at the destination.
import ./findings { Entry }
import ./timeline { Timeline }
import ./tree

pub type Method = copied_first | removed_as_it_went | unknown

// `removing` holds the deepest source folder that has lost something and is still there.
pub type Stage = copying | copied | removing(folder: Text)

// These count files and links, and not folders.
pub data Evidence {
  left_behind: Int = 0,  // copied and still in the source, apart from the last one begun
  moved: Int = 0,
  waiting: Int = 0,
  was_cut_off: Bool = false,         // There was certainly more to copy.
  was_removing: Bool = false,        // The mover certainly removed something.
  is_removed_in_order: Bool = true,  // All that's gone arrived before all that's left behind.
}

pub data Story { method: Method, is_certain: Bool, stage: Stage, evidence: Evidence }

pub fn infer(entries: [Entry], times: Timeline) -> Story {
  evidence = gather(entries, times)
  (method, is_certain) = evidence.method()
  stage: Stage = if evidence.was_cut_off {
    :copying
  } else if method is :copied_first
      and evidence.moved > 0
      and (evidence.was_removing or evidence.moved > evidence.waiting) {
    :removing(deepest_thinned_folder(entries))
  } else if evidence.waiting > 0 {
    :copying
  } else {
    :copied
  }

  Story { method, is_certain: is_certain and not times.is_doubtful, stage, evidence }
}

fn Evidence.method(self) -> (Method, Bool) {
  if @moved == 0 {
    return if @left_behind > 0 { (:copied_first, true) } else { (:unknown, false) }
  }

  if @was_cut_off and @was_removing { return (:removed_as_it_went, true) }
  if not @was_cut_off and @waiting == 0 {
    return if @left_behind > 0 { (:copied_first, @was_removing) } else { (:unknown, false) }
  }

  // People may have deleted on either side, so choose what asks the fewest deletions of them.
  if @is_removed_in_order and @moved > @left_behind {
    (:removed_as_it_went, false)
  } else {
    (:copied_first, false)
  }
}

fn gather(entries: [Entry], times: Timeline) -> Evidence {
  var evidence = Evidence {}, last_moved = times.start, first_left = times.stop
  for entry in entries {
    // What has been set aside isn't waiting for the mover.
    if entry.finding is :waiting(_) and entry.ruling.fate is :elsewhere { continue }

    match (entry.pair.ends, entry.finding) {
      (_, :partial(_)) => evidence.was_cut_off = true
      (:files(files), _) => if entry.pair.path != times.last {
        arrival = timeline.arrival_of(files.replica)
        if arrival >= times.start and not times.is_since(arrival) {
          evidence.left_behind += 1
          first_left = min(first_left, arrival)
        }
      }
      (_, :renamed(_)) => if entry.pair.twin?.path != times.last { evidence.left_behind += 1 }
      (:source_only(node), :waiting(is_certain)) => {
        if node.kind is not :folder { evidence.waiting += 1 }
        if is_certain { evidence.was_cut_off = true }
      }
      (:destination_only(node), :moved(is_certain)) if node.kind is not :folder => {
        evidence.moved += 1
        last_moved = max(last_moved, timeline.arrival_of(node))
        if is_certain { evidence.was_removing = true }
      }
      else => {}
    }
  }

  Evidence { ..evidence, is_removed_in_order: last_moved <= first_left }
}

fn deepest_thinned_folder(entries: [Entry]) -> Text {
  var at_both_ends = Set<Text>(), deepest = ""
  for entry in entries {
    if entry.finding is :folder(_) { at_both_ends.add(entry.pair.path) }
    if entry.finding is :moved(_)
        and tree.parent(entry.pair.path) is some(parent)
        and at_both_ends.has(parent)
        and tree.holds(deepest, parent) {
      deepest = parent
    }
  }

  deepest
}

// What this mover can't have left missing, a person must have deleted.
pub fn Story.revise(self, edit entries: [Entry]) {
  claim findings.are_relabeled(entries, old entries)

  for edit entry in entries {
    match (entry.finding, @stage) {
      (:moved(_), :copying) if @method is :copied_first => entry.finding = :perhaps_deleted(:source)
      (:waiting(_), :removing(_)) => entry.finding = :perhaps_deleted(:destination)
      else => {}
    }
  }
}
