// Looks for the copies that an earlier round made of what the answers set aside.
import ./answers { Answers }
import ./aside { Places }
import ./joins
import ./pairs { End, Pair, Twin }

pub fn find(edit all: [Pair], answers: Answers, source: End, destination: End) {
  claim never uses files except [files.read]
  claim joins.are_true(all, old all, source, destination)

  if answers.given.is_empty() { return }

  for (ours, theirs) in proposals(all, answers) {
    invariant joins.are_true(all, old all, source, destination)

    if all[ours].twin is not none { continue }

    is_match = pairs.is_identical(source, all[ours].path, destination, all[theirs].path) catch e {
      joins.block_if_unreadable(edit all, ours, theirs, e)
      continue
    }

    if is_match {
      all[ours].twin = Twin { path: all[theirs].path, likeness: :identical }
    }
  }
}

// Proposes each file in Set aside that has the place and the size of one that's to go there.
fn proposals(all: [Pair], answers: Answers) -> List<(Size, Size)> {
  claim every proposal in result {
    proposal.0 < all.size
      and all[proposal.0].ends is :source_only(_) | :files(_)
      and not all[proposal.0].ends.is_folder()
      and is_lone_copy(proposal.1, all)
  }

  places = Places(all)
  var there = Map<Text, Size>(), found = List<(Size, Size)>()
  for at, pair in all {
    invariant every _, theirs in there { is_lone_copy(theirs, all) }

    if pair.ends is :destination_only(node)
        and node.kind is not :folder
        and places.holds(pair.path) {
      there[pair.path] = at
    }
  }

  if there.is_empty() { return found }

  for at, pair in all {
    original = match pair.ends {
      :source_only(node) if node.kind is not :folder and answers.says_deleted(pair.path) => node
      :files(files)
        if files.likeness is not :identical
          and answers.get(:version, pair.path)?.choice == :version(:destination) => files.source
      else => continue
    }

    for place in places.used_for(pair.path) {
      if there.get(place) is some(theirs)
          and all[theirs].ends.node_on(:destination)?.size == original.size {
        found.push((at, theirs))
      }
    }
  }

  found
}

spec fn is_lone_copy(at: Size, all: [Pair]) -> Bool {
  at < all.size and all[at].ends is :destination_only(node) and node.kind is not :folder
}
