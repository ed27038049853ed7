// Sets each path of the source beside the same path of the destination. These are the facts, and
// nothing here is a guess.
import file_details
import io
import system { FsError }
import unix { FileInfo }
import ./compare { Likeness }
import ./tree { Identity, Node, Tree }

pub type Side = source | destination

// Two regular files, or two links, whose targets stand for their bytes.
pub data Files { source: Node, replica: Node, likeness: Likeness }

// Why a path, and all that's below it, has to be left to a person.
pub type Obstacle =
  | unreadable(Side, FsError)
  | shared_storage  // The destination's name leads to something that's in the source.
  | kinds_differ
  | lacks_attributes  // The bytes match, but only the source has some tag or comment.
  | special
  | changing

pub type Ends =
  | source_only(Node)
  | destination_only(Node)
  | folders(source: Node, replica: Node)
  | files(Files)
  | blocked(Obstacle)

// For a file that's on one side only, a separate file on the other side that it was compared with.
pub data Twin { path: Text, likeness: Likeness }

pub data Pair { path: Text, ends: Ends, twin: Twin? = none }

// Whether the destination has this path, and its bytes are only the beginning of a source file's.
pub fn Pair.is_short_copy(self) -> Bool {
  match @ends {
    :files(files) => files.likeness is :beginning
    :destination_only(_) => @twin is some(twin) and twin.likeness is :beginning
    :source_only(_) | :folders(_, _) | :blocked(_) => false
  }
}

// One end of the move.
pub type End { side: Side, top: io.Folder, tree: Tree, identities: Set<Identity> }
  claim every _, node in @tree.nodes { @identities.has(node.identity) }

pub fn End.new(side: Side, take top: io.Folder) -> End {
  scanned = tree.scan(top)
  var identities = Set<Identity>()
  for _, node in scanned.nodes { identities.add(node.identity) }
  End { side, top, tree: scanned, identities }
}

// Any name in the source counts, since mounts could make two files each other's only copy.
spec fn is_separate(replica: Node, source: End) -> Bool {
  every _, node in source.tree.nodes { node.identity != replica.identity }
}

// A folder comes before what it holds. Nothing below a blocked path is listed.
pub fn pair_up(source: End, destination: End) -> List<Pair> {
  claim every pair in result {
    if pair.ends is :files(files) { is_separate(files.replica, source) }
  }

  var paths = Set<Text>()
  paths.extend(source.tree.nodes.keys() + source.tree.unreadable.keys())
  paths.extend(destination.tree.nodes.keys() + destination.tree.unreadable.keys())

  var pairs = List<Pair>(), blocked = Set<Text>()
  for path in paths.keys().sorted() {
    if tree.parent(path) is some(parent) and blocked.has(parent) {
      blocked.add(path)
      continue
    }

    ends = ends_at(path, source, destination) catch obstacle { Ends.blocked(obstacle) }
    if ends is :blocked(_) { blocked.add(path) }
    pairs.push(Pair { path, ends })
  }

  pairs
}

fn ends_at(path: Str, source: End, destination: End) -> Ends {
  match (source.node_at(path), destination.node_at(path)) {
    (none, none) => panic("every path came from one of the trees")
    (none, some(replica)) => :destination_only(replica)
    (some(original), _) if original.kind is :special => fail Obstacle.special
    (some(original), none) => :source_only(original)
    (_, some(replica)) if source.identities.has(replica.identity) => fail Obstacle.shared_storage
    (some(original), some(replica)) => match (original.kind, replica.kind) {
      (:folder, :folder) => :folders(original, replica)
      (:file, :file) => :files(compare_files(source, path, destination, path))
      (:link(a), :link(b)) => {
        :files(Files {
          source: original,
          replica,
          likeness: if a == b { :identical } else { :different },
        })
      }
      else => fail Obstacle.kinds_differ
    }
  }
}

fn End.node_at(self, path: Str) -> Node? {
  if @tree.unreadable.get(path) is some(reason) { fail Obstacle.unreadable(@side, reason) }
  @tree.nodes.get(path)
}

// Every comparison of two regular files is made here.
pub fn compare_files(source: End, path: Str, destination: End, replica_path: Str) -> Files {
  claim never uses files except [files.read]
  claim if succeeds { is_separate(result.replica, source) }
  claim every ours: List<u8>, theirs: List<u8> {
    if succeeds
        and io.holds(source.top.name_of(path), ours)
        and io.holds(destination.top.name_of(replica_path), theirs) {
      (result.likeness == :identical) == (theirs == ours)
        and (result.likeness == :beginning)
          == (theirs.size < ours.size and theirs == ours[..theirs.size])
    }
  }

  if source.identities.has(destination.tree.nodes[replica_path].identity) {
    fail Obstacle.shared_storage
  }

  original = source.open(path)
  replica = destination.open(replica_path)
  likeness = compare.likeness_of(original, replica) catch e {
    fail if e.path == original.name { source.obstacle(e) } else { destination.obstacle(e) }
  }

  if likeness is :identical
      and not destination.attributes_of(replica).has_all(source.attributes_of(original)) {
    fail Obstacle.lacks_attributes
  }

  Files {
    source: source.settled_node(path, original),
    replica: destination.settled_node(replica_path, replica),
    likeness,
  }
}

fn End.open(self, path: Str) -> io.File {
  @top.open(path) catch e { fail @obstacle(e) }
}

// Returns what the scan saw, but fails unless the open file is still just that. A program that has
// it open for writing may hold work that it hasn't saved, so that fails too.
fn End.settled_node(self, path: Str, file: io.File) -> Node {
  node = @tree.nodes[path]
  is_settled = (node.describes(file_details.metadata_of(file))
      and @top.is_open_for_writing(path) != true) catch e {
    fail @obstacle(e)
  }

  if not is_settled { fail Obstacle.changing }
  node
}

// File managers keep people's tags and comments in the `user.` attributes. Returns each name with
// its value.
fn End.attributes_of(self, file: io.File) -> Set<(Text, List<u8>)> {
  var found = Set<(Text, List<u8>)>()
  names = file_details.attributes(file) catch e {
    if e.reason is :unsupported { return found }
    fail @obstacle(e)
  }

  for name in names
      .map(name => system.decode_file_name(name))
      .filter(name => name.starts_with("user.")) {
    match FileInfo.get_attribute(file.handle, name) {
      :ok(value) => found.add((name, value))
      :failed(reason) => fail @obstacle(file.error(reason))
    }
  }

  found
}

fn End.obstacle(self, error: io.Error) -> Obstacle {
  if error.reason is :changed | :missing { :changing } else { :unreadable(@side, error.reason) }
}

// Whether the survey saw everything, and saw it at rest.
pub fn is_complete(pairs: [Pair]) -> Bool {
  not pairs.any(pair => pair.ends is :blocked(:unreadable(_, _) | :changing))
}
