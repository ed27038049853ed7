// Says what the answers decide for each path, in place of the guesses.
import ./answers { Answers, Kind }
import ./aside { Places }
import ./changes { Changes }
import ./fates { Fate }
import ./findings { Entry }
import ./timeline { Timeline }
import ./tree { Owner }

pub type Setting<T> =
  | guessed
  | chosen(T)
  | met   // The path has changed since the answer, but it's as asked.
  | held  // It has changed, so neither the answer nor a guess is followed.

// `line` has the answer that decided the fate.
pub data Ruling {
  fate: Fate = :guessed,
  line: Int? = none,
  mode: Setting<Int> = :guessed,
  owner: Setting<Owner> = :guessed,
}

pub fn Ruling.is_answered(self) -> Bool { self != Ruling {} }

// Whether some answer isn't followed here, because the path has changed.
pub fn Ruling.is_held(self) -> Bool { @fate is :held or @mode is :held or @owner is :held }

pub fn Ruling.settles(self, kind: Kind) -> Bool {
  match kind {
    :version | :deleted | :renamed => @fate is not :guessed | :held
    :mode => @mode is :chosen(_) | :met
    :owner => @owner is :chosen(_) | :met
  }
}

pub fn apply(edit entries: [Entry], answers: Answers, move: Timeline?) {
  if answers.given.is_empty() { return }

  (changes, places) = (Changes(entries, answers.saved), Places.among(entries))
  fates.decide(edit entries, answers, changes, places, move)
  for edit entry in entries {
    (path, ends) = (entry.pair.path, entry.pair.ends)
    if ends is :blocked(_) or places.holds(path) { continue }

    replica = ends.node_on(:destination)
    if answers.get(:mode, path)?.choice is some(:mode(mode)) {
      entry.ruling.mode = setting(mode, replica?.mode, changes.has(entry.pair))
    }

    if answers.get(:owner, path)?.choice is some(:owner(owner)) and ends.is_folder() {
      entry.ruling.owner = setting(owner, replica?.owner, changes.has(entry.pair))
    }
  }
}

fn setting<T: Equal + Copy>(asked: T, present: T?, has_changed: Bool) -> Setting<T> {
  if not has_changed { return :chosen(asked) }
  if present == asked { :met } else { :held }
}
