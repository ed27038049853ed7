// Builds pairs with any times, which no real disk allows. Times are in seconds since the move
// began.
import ./compare { Likeness }
import ./pairs { Files, Pair, Twin }
import ./tree { Identity, Node }

pub const long_ago = -1_000_000
pub const next_day = 86_400

pub fn at(seconds: Int) -> Moment { Moment.from_seconds(1_800_000_000 + seconds) }

// A file that was written where it is.
pub fn file(born: Int = long_ago, size: Int = 100, mode: Int = 0o644) -> Node {
  Node {
    kind: :file,
    size,
    mode,
    owner: (1000, 1000),
    identity: Identity { device: 0, inode: 0 },
    modified: at(born),
    changed: at(born),
    born: at(born),
  }
}

pub fn folder(born: Int = long_ago, mode: Int = 0o755) -> Node {
  Node { ..file(born, mode: mode), kind: :folder }
}

// A finished copy, with its source's time.
pub fn copied(born: Int, size: Int = 100) -> Node {
  Node { ..file(born, size), modified: at(long_ago) }
}

pub fn edited(node: Node, when: Int = next_day) -> Node {
  Node { ..node, modified: at(when), changed: at(when) }
}

pub fn files(path: Str, likeness: Likeness, replica: Node, source: Node = file()) -> Pair {
  Pair { path, ends: :files(Files { source, replica, likeness }) }
}

pub fn arrived(path: Str, born: Int) -> Pair { files(path, :identical, copied(born)) }
pub fn cut_off(path: Str, born: Int) -> Pair { files(path, :beginning, file(born, 40, 0o600)) }

pub fn folders(path: Str, replica: Node, source: Node = folder()) -> Pair {
  Pair { path, ends: :folders(source, replica) }
}

pub fn in_source(path: Str, node: Node = file()) -> Pair { Pair { path, ends: :source_only(node) } }

pub fn at_destination(path: Str, node: Node) -> Pair {
  Pair { path, ends: :destination_only(node) }
}

// A path that has been given a new name, mode or owner.
pub fn set(node: Node, when: Int = next_day) -> Node { Node { ..node, changed: at(when) } }

pub fn twinned(pair: Pair, twin_path: Str) -> Pair {
  Pair { ..pair, twin: Twin { path: twin_path, likeness: :identical } }
}
