// Finds the modes that are no guess's to set. A mode says what the group and others may do, and
// not who they are, so the same one can let different people in at each end.
import ./doubts { Doubts }
import ./findings { Entry }
import ./pairs { Pair }
import ./timeline { Timeline }
import ./tree { Node }

pub type Reason =
  | source_in_doubt
  | acl
  | other_group
  | renamed_from(Text)  // at the destination, so the source's has this name
  | old_folder(Text)    // It's to be made, and the destination's has this name until then.

pub data Rights { mode: Int, group: Int }

// A mode that a person has to choose, with what each end has now.
pub data Withheld { reason: Reason, source: Rights, replica: Rights }

pub fn Withheld.new(take reason: Reason, source: Node, replica: Node) -> Withheld {
  Withheld {
    reason,
    source: Rights { mode: source.mode, group: source.owner.1 },
    replica: Rights { mode: replica.mode, group: replica.owner.1 },
  }
}

pub type WithheldByPath = Map<Text, Withheld>

// Whether the group or others gain a right.
pub fn opens(from: Int, to: Int) -> Bool { (to & ~from & 0o077) != 0 }

// Whether each mode that's still to follow its source's opens its path only to the same people.
pub spec fn are_safe(entries: [Entry], all: [Pair], move: Timeline?) -> Bool {
  every entry in entries {
    if entry.withheld is none
        and entry.finding is :arrived(modes) | :folder(modes)
        and modes.follows_source()
        and entry.pair.ends.node_on(:source) is some(source)
        and entry.pair.ends.node_on(:destination) is some(replica)
        and opens(replica.mode, source.mode) {
      not (source.has_acl or replica.has_acl)
        and final_group(entry, source, replica) == source.owner.1
        and (source.kind is not :folder
          or doubts.is_undoubted(entry.pair.path, source, :source, all, move))
    }
  }
}

// Only this sets `withheld`. A path at one end only has its other mode under another name, so the
// code that follows the renames has found those.
pub fn withhold(
  edit entries: [Entry],
  doubts: Doubts,
  for_new_folders: WithheldByPath,
  for_renamed_copies: WithheldByPath,
) {
  claim findings.are_only_withheld(entries, old entries)
  claim every all: List<Pair>, move: Timeline? {
    if doubts.cover(all, move) { are_safe(entries, all, move) }
  }

  for edit entry in entries {
    found: Withheld? = match entry.pair.ends {
      :source_only(_) => for_new_folders.get(entry.pair.path)
      :destination_only(_) => for_renamed_copies.get(entry.pair.path)
      :folders(_, _) | :files(_) => risk_in(entry, doubts)
      :blocked(_) => none
    }

    if found is some(withheld) { entry.withheld = withheld }
  }
}

fn risk_in(entry: Entry, doubts: Doubts) -> Withheld? {
  :arrived(modes) | :folder(modes) = entry.finding else return none
  if not modes.follows_source() { return none }

  source = try entry.pair.ends.node_on(:source)
  replica = try entry.pair.ends.node_on(:destination)
  if not opens(replica.mode, source.mode) { return none }

  reason: Reason = if source.kind is :folder and doubts.has(:source, entry.pair.path, source) {
    :source_in_doubt
  } else if source.has_acl or replica.has_acl {
    :acl
  } else if final_group(entry, source, replica) != source.owner.1 {
    :other_group
  } else {
    return none
  }

  Withheld(reason, source, replica)
}

// Owners are set before modes are.
fn final_group(entry: Entry, source: Node, replica: Node) -> Int {
  match entry.ruling.owner {
    :chosen(owner) => owner.1
    :guessed if entry.owners is :unfinished => source.owner.1
    :guessed | :met | :held => replica.owner.1
  }
}
