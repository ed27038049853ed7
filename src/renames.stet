// Says on which side a file with a twin was renamed. Without this, a renamed folder would seem to
// be half removed by the mover, and would be copied a second time.
import ./pairs { Pair, Side }
import ./rename_traces
import ./timeline { Timeline }
import ./tree

// A source file is `renamed` if its twin is its copy. That twin is `involved`, and so is each
// folder above either of them that's at one end only.
pub type Role = no_part | renamed(on: Side) | involved

// Returns a role for each pair.
pub fn find(all: [Pair], move: Timeline?) -> List<Role> {
  claim result.size == all.size

  var roles = List.filled(all.size, Role.no_part), involved = Set<Text>()
  times = move else return roles

  touches = touches_in(all, times)
  for at, pair in all {
    (:source_only(_), some(twin)) = (pair.ends, pair.twin) else continue
    if twin.likeness is not :identical { continue }

    roles[at] = match (touches.get(pair.path), touches.get(twin.path)) {
      (some(:renamed), none) => :renamed(:source)
      (none, some(:renamed)) => :renamed(:destination)
      else => continue  // The source may have had two such files, of which one was moved.
    }

    tree.add_with_parents(edit involved, pair.path)
    tree.add_with_parents(edit involved, twin.path)
  }

  for at, pair in all {
    if is_lone(pair) and roles[at] is :no_part and involved.has(pair.path) { roles[at] = :involved }
  }

  roles
}

// What was done to an old path that's at one end only, or to a folder above it. It was `set` if it
// was given a mode or an owner, and shows no trace of a rename.
type Touch = set | renamed

fn touches_in(all: [Pair], times: Timeline) -> Map<Text, Touch> {
  var touches = Map<Text, Touch>()
  for side in Side.all {
    renamed = rename_traces.clearly_renamed(side, all, :guessing(times), pair => is_lone(pair))
    for pair in all {
      if not is_lone(pair) { continue }

      node = pair.ends.node_on(side) else continue
      if times.is_fresh(node) { continue }

      above = touches.get(tree.parent(pair.path) else panic("the top is at both ends"))
      if above == :renamed or renamed.has(pair.path) {
        touches[pair.path] = :renamed
      } else if above is not none or times.was_set_since(node) {
        touches[pair.path] = :set
      }
    }
  }

  touches
}

fn is_lone(pair: Pair) -> Bool { pair.ends is :source_only(_) | :destination_only(_) }
