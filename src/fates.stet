// Follows the `version`, `deleted` and `renamed` answers, down through the folders that they're
// for.
//
// The first round changes the very paths that were answered. So it does all that an answer asks,
// and leaves the second round only to remove from the source what has a matching copy by then.
part new_names

import ./answers { Answer, Answers }
import ./aside { Places }
import ./changes { Changes }
import ./databases
import ./findings { Entry }
import ./pairs { Pair, Side }
import ./rights { Withheld, WithheldByPath }
import ./seeming_renames { SeemingRenames }
import ./timeline { Runs, Timeline }
import ./tree { Node }

pub type Fate =
  | guessed
  | kept  // It stays under this name, or is copied to it.
  | held  // It has changed since the answer, so neither that nor a guess is followed.
  | set_aside(Side)
  | elsewhere                  // It's at the destination under another name, so this one can go.
  | renamed_to(Text)           // at the destination, to the name that it has in the source
  | given_its_copy(mode: Int)  // the source's end of such a file

// Whether this name is to go, though a folder's does only once it's empty.
pub fn Fate.gives_up_name(self) -> Bool { self is :set_aside(_) | :elsewhere | :renamed_to(_) }

// Whether this fate suits what's at the two ends, and moves nothing that has changed since `saved`.
pub spec fn Fate.fits(self, pair: Pair, saved: Moment) -> Bool {
  ends = pair.workable() else return self is :guessed
  match (self, ends) {
    (:guessed | :kept | :held, _) => true
    (:set_aside(_), :files(files)) if files.likeness is :identical => false
    (:set_aside(_), :files(_))
      | (:set_aside(:source), :source_only(_))
      | (:set_aside(:destination) | :renamed_to(_), :destination_only(_)) =>
        not ends.has_changed_since(saved)
    (:elsewhere, :destination_only(node)) => node.kind is :folder and node.changed <= saved
    (:elsewhere, :source_only(node)) => node.kind is :folder or node.changed <= saved
    (:elsewhere, :files(files)) => files.source.changed <= saved
    (:given_its_copy(_), :source_only(node)) => node.kind is not :folder
    else => false
  }
}

// No fact or finding differs, and no ruling names an owner. A mode in one is for a new folder.
pub spec fn are_decided(after: [Entry], before: [Entry], saved: Moment) -> Bool {
  after.size == before.size and every at, entry in after {
    entry.pair == before[at].pair
      and entry.finding == before[at].finding
      and entry.ruling.fate.fits(entry.pair, saved)
      and entry.ruling.owner is :guessed
      and (entry.ruling.mode is :guessed
        or (entry.ruling.mode is :chosen(_)
          and entry.pair.workable() is some(:source_only(node))
          and node.kind is :folder
          and node.changed <= saved))
  }
}

pub spec fn are_copies_given(entries: [Entry]) -> Bool {
  every entry in entries {
    if entry.ruling.fate is :given_its_copy(_) {
      any other in entries { other.ruling.fate == :renamed_to(entry.pair.path) }
    }
  }
}

pub spec fn are_copies_spared(entries: [Entry]) -> Bool {
  every entry in entries {
    every other in entries {
      if entry.pair.workable() is some(:source_only(_) | :files(_))
          and entry.pair.twin?.path == other.pair.path
          and other.leaves_destination() {
        entry.ruling.fate is not :guessed | :elsewhere
      }
    }
  }
}

// All that a decision goes by.
data Scene {
  answers: read Answers,
  changes: read Changes,
  places: read Places,
  move: Timeline?,
  runs: Runs,
  renames: SeemingRenames,
  in_renames: Map<Text, Pair>,  // all that is at or below either name of one
}

// An answer as it applies to one path, and for a folder, to what it holds on that side.
data Cover {
  answer: Answer,
  side: Side,
  is_stale: Bool,    // This path has changed, or a folder between it and the answer's has.
  times: Timeline?,  // These say what's too new to be covered.
}

// Returns the modes that a person has to choose, for the folders that the renames make.
pub fn decide(
  edit entries: [Entry],
  answers: Answers,
  changes: Changes,
  places: Places,
  move: Timeline?,
) -> WithheldByPath {
  proved require every entry in entries { not entry.ruling.is_answered() }
  claim are_decided(entries, old entries, changes.saved)
  claim are_copies_given(entries) and are_copies_spared(entries)

  runs = Runs(entries, move)
  renames = seeming_renames.find(entries, runs, places)
  in_renames = Map.of_pairs(entries.filter_map(entry => {
    if renames.apply_to(entry.pair.path) is none { none } else { (entry.pair.path, entry.pair) }
  }))

  scene = Scene { answers, changes, places, move, runs, renames, in_renames }

  // The destination's own paths come second, since a rename is answered by the source's name.
  var progress = Progress {}
  for side in Side.all { scene.decide_side(side, edit entries, edit progress) }
  rename_sets_whole(edit entries)
  unsafe_modes = scene.match_old_names(edit entries, progress.covers)
  give_copies(edit entries)
  spare_moved_copies(edit entries)
  settle_source_folders(edit entries, progress.waiting)
  unsafe_modes
}

fn Scene.decide_side(self, side: Side, edit entries: [Entry], edit progress: Progress) {
  claim entries.size == (old entries).size
  claim every at, entry in entries {
    entry == (old entries)[at]
      or (differs_in_fate(entry, (old entries)[at])
        and entry.ruling.fate.fits(entry.pair, @changes.saved)
        and entry.ruling.fate is not :given_its_copy(_))
  }

  for edit entry in entries {
    if (entry.pair.ends is :destination_only(_)) == (side is :destination)
        and @decision(entry.pair, edit progress) is some((fate, answer)) {
      entry.ruling.fate = fate
      entry.ruling.line = if is_used(answer, entry.pair, fate) { answer.line } else { none }
    }
  }
}

spec fn differs_in_fate(after: Entry, before: Entry) -> Bool {
  after.pair == before.pair
    and after.finding == before.finding
    and after.ruling.mode == before.ruling.mode
    and after.ruling.owner == before.ruling.owner
}

data Progress {
  covers: Map<Text, Cover> = Map(),
  waiting: Set<Text> = Set(),  // the source's folders that have changed, and what they hold
  new_names: Set<Text> = Set(),
}

// Returns none if no answer reaches this path.
fn Scene.decision(self, pair: Pair, edit progress: Progress) -> (Fate, Answer)? {
  claim if result is some((fate, _)) {
    fate.fits(pair, @changes.saved) and fate is not :given_its_copy(_)
  }

  parent = try tree.parent(pair.path)
  if pair.is_left_alone() or @places.holds(pair.path) { return none }
  if @answers.get(:version, pair.path) is some(answer)
      and @fate_of_versions(pair, answer) is some(fate) {
    return (fate, answer)
  }

  var cover = try @cover_for(pair, parent, progress.covers), fate = @fate_under(cover, pair)
  if pair.ends is :source_only(_) {
    // Copying into a folder would bring it back.
    if progress.waiting.has(parent) and fate is :guessed | :kept {
      (fate, cover.is_stale) = (:held, true)
    }

    if progress.waiting.has(parent) or (cover.is_stale and fate is :held | :elsewhere) {
      progress.waiting.add(pair.path)
    }
  }

  // Two folders may have been merged under one name.
  if fate is :renamed_to(new_name) {
    if progress.new_names.has(new_name) { return none }
    progress.new_names.add(new_name)
  }

  // A folder that stays behind keeps what has nowhere else to go.
  if fate is :guessed and cover.side is :destination and cover.answer.kind is :renamed {
    return none
  }

  progress.covers[pair.path] = cover
  (fate, cover.answer)
}

// A `deleted yes` for a folder that's at both ends settles nothing by itself.
fn is_used(answer: Answer, pair: Pair, fate: Fate) -> Bool {
  fate is not :guessed and not (pair.ends is :folders(_, _) and answer.choice == :deleted(true))
}

// Returns none if there's nothing to settle.
fn Scene.fate_of_versions(self, pair: Pair, answer: Answer) -> Fate? {
  :version(version) = answer.choice else return none
  :files(files) = pair.ends else {
    was_a_pair = pair.ends is :source_only(node)
      and node.kind is not :folder
      and @changes.may_have_lost_an_end(pair.path)
      and not (@is_set_aside_already(pair) and @answers.says_deleted(pair.path))
    return if was_a_pair { Fate.held } else { none }
  }

  if files.likeness is :identical {
    return if @changes.has(pair) { Fate.kept } else { none }
  }

  if version is :destination and @is_set_aside_already(pair) { return Fate.elsewhere }
  if @changes.has(pair) { return Fate.held }
  match version {
    :source => Fate.set_aside(:destination)
    :destination => Fate.set_aside(:source)
    :both => Fate.kept
  }
}

// Whether an earlier round has copied the source's file to its place, and it's unchanged itself.
fn Scene.is_set_aside_already(self, pair: Pair) -> Bool {
  pair.ends.node_on(:source) is some(node)
    and node.changed <= @changes.saved
    and pair.twin is some(twin)
    and twin.likeness is :identical
    and @places.used_for(pair.path).has(twin.path)
}

// A path's own answer wins over its folder's.
fn Scene.cover_for(self, pair: Pair, parent: Str, covers: Map<Text, Cover>) -> Cover? {
  claim if result is some(cover) and pair.ends.has_changed_since(@changes.saved) { cover.is_stale }

  usual = @own_cover(pair) else @inherited(covers.get(parent), pair)
  if pair.ends is :destination_only(_) { @cover_by_new_name(pair, usual, covers) } else { usual }
}

// Of two lines for one path, a `yes` wins over a `no`, and then `deleted` over `renamed`.
fn Scene.own_cover(self, pair: Pair) -> Cover? {
  deletion = if @answers.get(:deleted, pair.path) is some(answer) {
    @deletion(answer, pair)
  } else {
    none
  }

  renaming = if @answers.get(:renamed, pair.path) is some(answer) {
    @renaming(answer, pair)
  } else {
    none
  }

  if renaming?.answer.is_yes() == true and deletion?.answer.is_yes() != true {
    renaming
  } else {
    deletion else renaming
  }
}

fn Scene.inherited(self, above: read Cover?, pair: Pair) -> Cover? {
  cover = try above
  if pair.ends is :files(_) or pair.ends.node_on(cover.side) is none { return none }
  Cover { ..cover, is_stale: cover.is_stale or @changes.has(pair) }
}

// Returns none if there's nothing to settle.
fn Scene.deletion(self, answer: Answer, pair: Pair) -> Cover? {
  is_stale = @changes.has(pair) or @changes.may_have_lost_an_end(pair.path)
  cover = Cover { answer, side: :source, is_stale, times: @move }
  counterpart = @places.counterpart_of(pair.path)
  match (pair.ends, counterpart) {
    // What an earlier round left in this folder was too new. That round may pass for the move by
    // now, so this goes by the run that made the folder, and starts nothing anew.
    (:destination_only(node), some(aside)) if node.kind is :folder => Cover {
      answer,
      side: :destination,
      is_stale: is_stale or aside.changed > @changes.saved,
      times: @runs.around(node),
    }
    (:destination_only(_), _) => Cover { ..cover, side: :destination }
    (:source_only(_), _) => cover

    // An earlier round made this folder for what was kept, as it set the rest aside.
    (:folders(_, replica), some(aside)) if timeline.is_no_older(replica, aside) => cover
    else => if is_stale { cover } else { none }
  }
}

fn Scene.fate_under(self, cover: Cover, pair: Pair) -> Fate {
  match (pair.ends, cover.answer.choice) {
    (:source_only(node) | :destination_only(node), :deleted(is_yes)) =>
      @fate_of_deleted(cover, pair, node, is_yes)
    (:source_only(node), _) => @fate_of_renamed(cover, pair, node)
    (:destination_only(replica), _) => @fate_of_old_name(cover, pair, replica)

    // Only an answer that's out of date reaches a file at both ends.
    (:files(files), choice) if choice == :deleted(true) or files.likeness is not :identical => :held
    else => :kept
  }
}

fn Scene.fate_of_deleted(self, cover: Cover, pair: Pair, node: Node, is_yes: Bool) -> Fate {
  if is_yes and @is_set_aside_already(pair) { return :elsewhere }

  is_too_new = cover.times is some(times) and times.is_fresh(node)
  if is_too_new and cover.answer.path != pair.path { return :guessed }

  side: Side = if pair.ends is :source_only(_) { :source } else { :destination }
  if not is_yes {
    return if cover.is_stale and side is :source { :held } else { :kept }
  }

  if node.kind is :folder and @has_had_a_round(pair.path, node) {
    if side is :source { return :elsewhere }
    if cover.is_stale { return :kept }
  }

  if cover.is_stale { :held } else { :set_aside(side) }
}

// A round that has set a folder's files aside has also written to it, if it took any out.
fn Scene.has_had_a_round(self, path: Str, folder: Node) -> Bool {
  @places.counterpart_of(path) is not none
    and folder.changed <= max(folder.modified, @changes.saved)
}

// Each entry is as it was, or is now kept or held. No rename is undone, and nothing starts to move.
spec fn are_only_stopped(after: [Entry], before: [Entry]) -> Bool {
  after.size == before.size and every at, entry in after {
    entry == before[at]
      or (differs_in_fate(entry, before[at])
        and entry.pair.workable() is some(:source_only(_) | :files(_))
        and entry.ruling.fate is :kept | :held)
  }
}

// A source file isn't removable in a round that moves its copy, so it's copied instead.
fn spare_moved_copies(edit entries: [Entry]) {
  claim are_only_stopped(entries, old entries)
  claim are_copies_spared(entries)

  moved = Set.of(entries.filter(entry => entry.leaves_destination()).map(entry => entry.pair.path))
  for edit entry in entries {
    if entry.pair.workable() is some(:source_only(_) | :files(_))
        and entry.pair.twin is some(twin)
        and moved.has(twin.path)
        and entry.ruling.fate is :guessed | :elsewhere {
      entry.ruling.fate = :kept
    }
  }
}

// A folder is made at the destination after all, if anything in it is to go there. One that has
// changed is listed for a person, unless all that it holds is as asked.
fn settle_source_folders(edit entries: [Entry], waiting: Set<Text>) {
  claim are_only_stopped(entries, old entries)

  var needed = Set<Text>(), with_held = Set<Text>()
  for entry in entries {
    if entry.ruling.fate is :renamed_to(new_name) { tree.add_with_parents(edit needed, new_name) }
  }

  for edit entry in reverse entries {
    some(:source_only(_)) = entry.pair.workable() else continue
    path = entry.pair.path
    if needed.has(path) and entry.ruling.fate.gives_up_name() { entry.ruling.fate = :kept }
    if with_held.has(path) and waiting.has(path) { entry.ruling.fate = :held }

    parent = tree.parent(path) else panic("the top is at both ends")
    match entry.ruling.fate {
      :guessed | :kept => needed.add(parent)
      :held => with_held.add(parent)
      :set_aside(_) | :elsewhere | :renamed_to(_) | :given_its_copy(_) => {}
    }
  }
}
