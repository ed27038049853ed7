// Follows the `version` and `deleted` answers, down through the folders that they're given for.
//
// The first round changes the very paths that were answered. So it does all that an answer asks,
// and leaves the second round only to remove from the source what has a matching copy by then.
import ./answers { Answer, Answers }
import ./aside { Places }
import ./changes { Changes }
import ./findings { Entry }
import ./pairs { Pair, Side }
import ./timeline { Runs, Timeline }
import ./tree

pub type Fate =
  | guessed
  | kept  // It stays under this name, or is copied to it.
  | held  // It has changed since the answer, so neither that nor a guess is followed.
  | set_aside(Side)
  | elsewhere  // It has a copy under another name, so the source's can go.

// Whether this name is to go, though a folder's does only once it's empty.
pub fn Fate.gives_up_name(self) -> Bool { self is :set_aside(_) | :elsewhere }

// All that a decision goes by.
data Scene {
  answers: read Answers,
  changes: read Changes,
  places: read Places,
  move: Timeline?,
  runs: Runs,
}

// An answer as it applies to one path, and for a folder, to what it holds on that side.
data Cover {
  answer: Answer,
  side: Side,
  is_stale: Bool,    // This path has changed, or a folder between it and the answer's has.
  times: Timeline?,  // These say what's too new to be covered.
}

pub fn decide(
  edit entries: [Entry],
  answers: Answers,
  changes: Changes,
  places: Places,
  move: Timeline?,
) {
  scene = Scene { answers, changes, places, move, runs: Runs(entries, move) }
  var covers = Map<Text, Cover>(), waiting = Set<Text>()
  for edit entry in entries {
    pair = entry.pair
    parent = tree.parent(pair.path) else continue
    if pair.ends is :blocked(_) or places.holds(pair.path) { continue }

    if answers.get(:version, pair.path) is some(answer)
        and scene.fate_of_versions(pair, answer) is some(fate) {
      rule(edit entry, fate, answer)
    } else if scene.cover_for(pair, covers.get(parent)) is some(cover) {
      var fate = scene.fate_under(cover, pair)

      // Copying into a folder would bring it back.
      if pair.ends is :source_only(_) {
        if waiting.has(parent) and fate is :guessed | :kept { fate = :held }
        if waiting.has(parent) or (cover.is_stale and fate is :held | :elsewhere) {
          waiting.add(pair.path)
        }
      }

      rule(edit entry, fate, cover.answer)
      covers[pair.path] = cover
    }
  }

  spare_moved_copies(edit entries)
  settle_source_folders(edit entries, waiting)
}

// A `yes` for a folder that's at both ends settles nothing by itself.
fn rule(edit entry: Entry, fate: Fate, answer: Answer) {
  is_used = fate is not :guessed and not (entry.pair.ends is :folders(_, _) and answer.is_yes())
  entry.ruling.fate = fate
  entry.ruling.line = if is_used { answer.line } else { none }
}

// Returns none if there's nothing to settle.
fn Scene.fate_of_versions(self, pair: Pair, answer: Answer) -> Fate? {
  :version(version) = answer.choice else return none
  :files(files) = pair.ends else {
    was_a_pair = pair.ends is :source_only(node)
      and node.kind is not :folder
      and @changes.may_have_lost_an_end(pair.path)
    return if was_a_pair { Fate.held } else { none }
  }

  if files.likeness is :identical {
    return if @changes.has(pair) { Fate.kept } else { none }
  }

  if version is :destination and @is_set_aside_already(pair) { return Fate.elsewhere }
  if @changes.has(pair) { return Fate.held }
  match version {
    :source => Fate.set_aside(:destination)
    :destination => Fate.set_aside(:source)
    :both => Fate.kept
  }
}

// Whether an earlier round has copied the source's file to its place, and it's unchanged itself.
fn Scene.is_set_aside_already(self, pair: Pair) -> Bool {
  pair.ends.node_on(:source) is some(node)
    and node.changed <= @changes.saved
    and pair.twin is some(twin)
    and twin.likeness is :identical
    and @places.used_for(pair.path).has(twin.path)
}

// A path's own answer wins over its folder's.
fn Scene.cover_for(self, pair: Pair, above: read Cover?) -> Cover? {
  if @answers.get(:deleted, pair.path) is some(answer) and @deletion(answer, pair) is some(cover) {
    return cover
  }

  cover = try above
  if pair.ends is :files(_) or pair.ends.node_on(cover.side) is none { return none }
  Cover { ..cover, is_stale: cover.is_stale or @changes.has(pair) }
}

// Returns none if there's nothing to settle.
fn Scene.deletion(self, answer: Answer, pair: Pair) -> Cover? {
  is_stale = @changes.has(pair) or @changes.may_have_lost_an_end(pair.path)
  cover = Cover { answer, side: :source, is_stale, times: @move }
  counterpart = @places.counterpart_of(pair.path)
  match (pair.ends, counterpart) {
    // What an earlier round left in this folder was too new. That round may pass for the move by
    // now, so this goes by the run that made the folder, and starts nothing anew.
    (:destination_only(node), some(aside)) if node.kind is :folder => Cover {
      answer,
      side: :destination,
      is_stale: is_stale or aside.changed > @changes.saved,
      times: @runs.around(node),
    }
    (:destination_only(_), _) => Cover { ..cover, side: :destination }
    (:source_only(_), _) => cover

    // An earlier round made this folder for what was kept, as it set the rest aside.
    (:folders(_, replica), some(aside)) if timeline.is_no_older(replica, aside) => cover
    else => if is_stale { cover } else { none }
  }
}

fn Scene.fate_under(self, cover: Cover, pair: Pair) -> Fate {
  is_yes = cover.answer.is_yes()
  node = match pair.ends {
    :source_only(node) | :destination_only(node) => node
    :files(files) if is_yes or files.likeness is not :identical => return :held
    else => return :kept
  }

  if is_yes and @is_set_aside_already(pair) { return :elsewhere }

  is_too_new = cover.times is some(times) and times.is_fresh(node)
  if is_too_new and cover.answer.path != pair.path { return :guessed }
  if not is_yes {
    return if cover.is_stale and cover.side is :source { :held } else { :kept }
  }

  // A round that has set a folder's files aside has also written to it, if it took any out.
  if node.kind is :folder
      and @places.counterpart_of(pair.path) is not none
      and node.changed <= max(node.modified, @changes.saved) {
    if cover.side is :source { return :elsewhere }
    if cover.is_stale { return :kept }
  }

  if cover.is_stale { :held } else { :set_aside(cover.side) }
}

// A source file isn't removable in a round that moves its copy, so it's copied instead.
fn spare_moved_copies(edit entries: [Entry]) {
  moved = Set.of(entries.filter(entry => entry.leaves_destination()).map(entry => entry.pair.path))
  for edit entry in entries {
    if entry.pair.twin is some(twin)
        and moved.has(twin.path)
        and entry.ruling.fate is :guessed | :elsewhere {
      entry.ruling.fate = :kept
    }
  }
}

// A folder is made at the destination after all, if anything in it is to go there. One that has
// changed is listed for a person, unless all that it holds is as asked.
fn settle_source_folders(edit entries: [Entry], waiting: Set<Text>) {
  var needed = Set<Text>(), with_held = Set<Text>()
  for edit entry in reverse entries {
    :source_only(_) = entry.pair.ends else continue
    path = entry.pair.path
    if needed.has(path) and entry.ruling.fate.gives_up_name() { entry.ruling.fate = :kept }
    if with_held.has(path) and waiting.has(path) { entry.ruling.fate = :held }

    parent = tree.parent(path) else panic("the top is at both ends")
    match entry.ruling.fate {
      :guessed | :kept => needed.add(parent)
      :held => with_held.add(parent)
      :set_aside(_) | :elsewhere => {}
    }
  }
}
