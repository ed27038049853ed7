// Says what the answers decide for each path, in place of the guesses.
import ./answers { Answers, Kind }
import ./aside { Places }
import ./changes { Changes }
import ./fates { Fate }
import ./findings { Entry }
import ./pairs { Pair }
import ./rights { WithheldByPath }
import ./timeline { Timeline }
import ./tree { Owner }

pub type Setting<T> =
  | guessed
  | chosen(T)
  | met   // The path has changed since the answer, but it's as asked.
  | held  // It has changed, so neither the answer nor a guess is followed.

// `line` has the answer that decided the fate.
pub data Ruling {
  fate: Fate = :guessed,
  line: Int? = none,
  mode: Setting<Int> = :guessed,
  owner: Setting<Owner> = :guessed,
}

pub fn Ruling.is_answered(self) -> Bool { self != Ruling {} }

// Whether some answer isn't followed here, because the path has changed.
pub fn Ruling.is_held(self) -> Bool { @fate is :held or @mode is :held or @owner is :held }

pub fn Ruling.settles(self, kind: Kind) -> Bool {
  match kind {
    :version | :deleted | :renamed => @fate is not :guessed | :held
    :mode => @mode is :chosen(_) | :met
    :owner => @owner is :chosen(_) | :met
  }
}

// Whether these rulings follow the answers, and alter nothing that has changed since they were
// saved.
pub spec fn follow(answers: Answers, entries: [Entry]) -> Bool {
  (every entry in entries { follows(answers, entry.ruling, entry.pair) })
    and fates.are_copies_given(entries)
    and fates.are_copies_spared(entries)
}

spec fn follows(answers: Answers, ruling: Ruling, pair: Pair) -> Bool {
  is_unchanged = not pair.ends.has_changed_since(answers.saved)
  ruling.fate.fits(pair, answers.saved)
    and (ruling == Ruling {} or not answers.given.is_empty())
    and (not pair.is_left_alone() or (ruling.mode is :guessed and ruling.owner is :guessed))
    and (ruling.owner is :guessed or answers.given.has((:owner, pair.path)))
    and (if ruling.mode is :chosen(mode) {
      is_unchanged
        and (answers.gives(pair.path, :mode, :mode(mode)) or pair.ends is :source_only(_))
    })
    and if ruling.owner is :chosen(owner) {
      is_unchanged and answers.gives(pair.path, :owner, :owner(owner)) and pair.ends.is_folder()
    }
}

// Returns the modes that a person has to choose, for the folders that the renames make.
pub fn apply(
  edit entries: [Entry],
  answers: Answers,
  changes: Changes,
  places: Places,
  move: Timeline?,
) -> WithheldByPath {
  proved require changes.saved == answers.saved
  proved require every entry in entries { not entry.ruling.is_answered() }
  claim entries.size == (old entries).size
  claim every at, entry in entries {
    entry.pair == (old entries)[at].pair and entry.finding == (old entries)[at].finding
  }

  claim follow(answers, entries)

  if answers.given.is_empty() { return WithheldByPath() }

  unsafe_modes = fates.decide(edit entries, answers, changes, places, move)
  for edit entry in entries {
    (path, some(ends)) = (entry.pair.path, entry.pair.workable()) else continue
    if places.holds(path) { continue }

    replica = ends.node_on(:destination)
    if answers.get(:mode, path)?.choice is some(:mode(mode)) {
      entry.ruling.mode = setting(mode, replica?.mode, changes.has(entry.pair))
    }

    if answers.get(:owner, path)?.choice is some(:owner(owner)) and ends.is_folder() {
      entry.ruling.owner = setting(owner, replica?.owner, changes.has(entry.pair))
    }
  }

  unsafe_modes
}

fn setting<T: Equal + Copy>(asked: T, present: T?, has_changed: Bool) -> Setting<T> {
  if not has_changed { return :chosen(asked) }
  if present == asked { :met } else { :held }
}
