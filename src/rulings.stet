// Says what the answers decide for each path, in place of the guesses.
import ./answers { Answers, Kind, Version }
import ./aside { Places }
import ./changes { Changes }
import ./findings { Entry }
import ./pairs { Pair, Side }
import ./tree { Owner }

pub type Setting<T> =
  | guessed
  | chosen(T)
  | met   // The path has changed since the answer, but it's as asked.
  | held  // It has changed, so neither the answer nor a guess is followed.

// What the `version`, `deleted` and `renamed` answers make of a path.
pub type Fate =
  | guessed
  | kept  // It stays under this name, or is copied to it.
  | held  // It has changed since the answer, so neither that nor a guess is followed.
  | set_aside(Side)
  | elsewhere  // The source's can go, since it has a copy under another name.

// `line` has the answer that decided the fate.
pub data Ruling {
  fate: Fate = :guessed,
  line: Int? = none,
  mode: Setting<Int> = :guessed,
  owner: Setting<Owner> = :guessed,
}

pub fn Ruling.is_answered(self) -> Bool { self != Ruling {} }

// Whether some answer isn't followed here, because the path has changed.
pub fn Ruling.is_held(self) -> Bool { @fate is :held or @mode is :held or @owner is :held }

pub fn Ruling.settles(self, kind: Kind) -> Bool {
  match kind {
    :version | :deleted | :renamed => @fate is not :guessed | :held
    :mode => @mode is :chosen(_) | :met
    :owner => @owner is :chosen(_) | :met
  }
}

pub fn apply(edit entries: [Entry], answers: Answers) {
  if answers.given.is_empty() { return }

  (changes, places) = (Changes(entries, answers.saved), Places.among(entries))
  for edit entry in entries {
    (path, ends) = (entry.pair.path, entry.pair.ends)
    if ends is :blocked(_) or places.holds(path) { continue }

    if answers.get(:version, path) is some(answer)
        and answer.choice is :version(version)
        and fate_of_versions(entry.pair, version, changes, places) is some(fate) {
      (entry.ruling.fate, entry.ruling.line) = (fate, answer.line)
    }

    replica = ends.node_on(:destination)
    if answers.get(:mode, path)?.choice is some(:mode(mode)) {
      entry.ruling.mode = setting(mode, replica?.mode, changes.has(entry.pair))
    }

    if answers.get(:owner, path)?.choice is some(:owner(owner)) and ends.is_folder() {
      entry.ruling.owner = setting(owner, replica?.owner, changes.has(entry.pair))
    }
  }
}

// Returns none if there's nothing to settle.
fn fate_of_versions(pair: Pair, version: Version, changes: Changes, places: Places) -> Fate? {
  :files(files) = pair.ends else {
    was_a_pair = pair.ends is :source_only(node)
      and node.kind is not :folder
      and changes.may_have_lost_an_end(pair.path)
    return if was_a_pair { Fate.held } else { none }
  }

  if files.likeness is :identical {
    return if changes.has(pair) { Fate.kept } else { none }
  }

  if version is :destination and is_set_aside_already(pair, changes, places) {
    return Fate.elsewhere
  }

  if changes.has(pair) { return Fate.held }
  match version {
    :source => Fate.set_aside(:destination)
    :destination => Fate.set_aside(:source)
    :both => Fate.kept
  }
}

// Whether an earlier round has copied the source's file to its place, and it's unchanged itself.
fn is_set_aside_already(pair: Pair, changes: Changes, places: Places) -> Bool {
  pair.ends.node_on(:source) is some(node)
    and node.changed <= changes.saved
    and pair.twin is some(twin)
    and twin.likeness is :identical
    and places.used_for(pair.path).has(twin.path)
}

fn setting<T: Equal + Copy>(asked: T, present: T?, has_changed: Bool) -> Setting<T> {
  if not has_changed { return :chosen(asked) }
  if present == asked { :met } else { :held }
}
