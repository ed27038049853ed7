// Says on which side a file with a twin was renamed. Without this, a renamed folder would seem to
// be half removed by the mover, and would be copied a second time.
import ./findings { Finding }
import ./pairs { Pair, Side }
import ./rename_traces
import ./timeline { Timeline }
import ./tree

// `files` has both names of each renamed file, with the side for the source's name alone.
pub type Renames { files: Map<Text, Side?>, folders_above: Set<Text> }

pub fn Renames.new(all: [Pair], move: Timeline?) -> Renames {
  var renames = Renames { files: Map(), folders_above: Set() }
  times = move else return renames

  touches = touches_in(all, times)
  for pair in all {
    (:source_only(_), some(twin)) = (pair.ends, pair.twin) else continue
    if twin.likeness is not :identical { continue }

    side: Side = match (touches.get(pair.path), touches.get(twin.path)) {
      (some(:renamed), none) => :source
      (none, some(:renamed)) => :destination
      else => continue  // The source may have had two such files, of which one was moved.
    }

    renames.add(pair.path, side)
    renames.add(twin.path, none)
  }

  renames
}

fn Renames.add(edit self, path: Str, side: Side?) {
  @files[path] = side
  tree.add_with_parents(edit @folders_above, tree.parent(path) else panic("the top is a folder"))
}

// Returns none if no rename explains why this path is at one end only.
pub fn Renames.finding_for(self, pair: Pair) -> Finding? {
  claim if result is some(finding) { finding is :renamed(_) | :part_of_rename }

  if pair.ends is not :source_only(_) | :destination_only(_) { return none }
  match @files.get(pair.path) {
    some(some(side)) => Finding.renamed(side)
    some(none) => Finding.part_of_rename
    none => if @folders_above.has(pair.path) { Finding.part_of_rename } else { none }
  }
}

// What was done to an old path that's at one end only, or to a folder above it. It was `set` if it
// was given a mode or an owner, and shows no trace of a rename.
type Touch = set | renamed

fn touches_in(all: [Pair], times: Timeline) -> Map<Text, Touch> {
  var touches = Map<Text, Touch>()
  for side in Side.all {
    renamed = rename_traces.clearly_renamed(side, all, :guessing(times), pair => is_lone(pair))
    for pair in all {
      if not is_lone(pair) { continue }

      node = pair.ends.node_on(side) else continue
      if times.is_fresh(node) { continue }

      above = touches.get(tree.parent(pair.path) else panic("the top is at both ends"))
      if above == :renamed or renamed.has(pair.path) {
        touches[pair.path] = :renamed
      } else if above is not none or times.was_set_since(node) {
        touches[pair.path] = :set
      }
    }
  }

  touches
}

fn is_lone(pair: Pair) -> Bool { pair.ends is :source_only(_) | :destination_only(_) }
