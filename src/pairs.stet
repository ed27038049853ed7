// Sets each path of the source beside the same path of the destination. These are the facts, and
// nothing here is a guess.
import file_details
import io
import system { FsError }
import unix { Metadata }
import xxh { Xxh64 }
import ./compare { Likeness }
import ./tree { Identity, Node, Tree }

pub type Side = source | destination

// Two regular files, or two links, whose targets stand for their bytes.
pub data Files { source: Node, replica: Node, likeness: Likeness }

// Why a path, and all that's below it, has to be left to a person.
pub type Obstacle =
  | unreadable(Side, FsError)
  | shared_storage  // The destination's name leads to something that's in the source.
  | kinds_differ
  | name_in_use       // The destination answers to the name, though its listing lacks it.
  | lacks_attributes  // The bytes match, but only the source has some tag or comment.
  | special
  | changing

pub type Ends =
  | source_only(Node)
  | destination_only(Node)
  | folders(source: Node, replica: Node)
  | files(Files)
  | blocked(Obstacle)

pub fn Ends.is_folder(self) -> Bool {
  match self {
    :folders(_, _) => true
    :source_only(node) | :destination_only(node) => node.kind is :folder
    :files(_) | :blocked(_) => false
  }
}

// Whether this is a source folder with a tag or a comment that the destination lacks.
pub fn Ends.has_stranded_tags(self) -> Bool {
  match self {
    :folders(source, replica) => not replica.has_tags_of(source)
    :source_only(node) => node.kind is :folder and not node.tags.is_empty()
    :destination_only(_) | :files(_) | :blocked(_) => false
  }
}

pub fn Ends.node_on(self, side: Side) -> read Node? {
  match (side, self) {
    (:source, :source_only(node) | :folders(node, _)) => node
    (:destination, :destination_only(node) | :folders(_, node)) => node
    (_, :files(files)) => if side is :source { files.source } else { files.replica }
    else => none
  }
}

pub fn Ends.has_changed_since(self, time: Moment) -> Bool {
  (@node_on(:source) is some(node) and node.changed > time)
    or (@node_on(:destination) is some(replica) and replica.changed > time)
}

// For a file that's on one side only, or that's being set aside, a separate file on the other side
// that it was compared with.
pub data Twin { path: Text, likeness: Likeness }

pub data Pair {
  path: Text,
  ends: Ends,
  twin: Twin? = none,
  // the rest of a database and its logs, if they're left to a person
  belongs_with: List<Text> = [],
}

// What steps and answers may work on. It's none if this path, and all that's below it, is left to
// a person. A database that's left keeps its `ends`, since they still show how far the mover got.
pub fn Pair.workable(self) -> read Ends? {
  if @ends is :blocked(_) or not @belongs_with.is_empty() { none } else { @ends }
}

pub fn Pair.is_left_alone(self) -> Bool { @workable() is none }

// Whether the destination has this path, and its bytes are only the beginning of a source file's.
pub fn Pair.is_short_copy(self) -> Bool {
  match @ends {
    :files(files) => files.likeness is :beginning
    :destination_only(_) => @twin is some(twin) and twin.likeness is :beginning
    :source_only(_) | :folders(_, _) | :blocked(_) => false
  }
}

// One end of the move.
pub type End { side: Side, top: io.Folder, tree: Tree, identities: Set<Identity> }
  claim every _, node in @tree.nodes { @identities.has(node.identity) }

pub fn End.new(side: Side, take top: io.Folder) -> End {
  scanned = tree.scan(top)
  var identities = Set<Identity>()
  for _, node in scanned.nodes { identities.add(node.identity) }
  End { side, top, tree: scanned, identities }
}

// Whether this file or folder is listed at this end, under any name.
pub fn End.includes(self, metadata: Metadata) -> Bool {
  @identities.has(Identity { device: metadata.device, inode: metadata.inode })
}

// Any name in the source counts, since mounts could make two files each other's only copy.
spec fn is_separate(replica: Node, source: End) -> Bool {
  every _, node in source.tree.nodes { node.identity != replica.identity }
}

pub spec fn End.lists(self, path: Str) -> Bool { @tree.nodes.has(path) or @cannot_read(path) }
pub spec fn End.listed(self, path: Str) -> Node? { @tree.nodes.get(path) }
pub spec fn End.cannot_read(self, path: Str) -> Bool { @tree.unreadable.has(path) }

pub spec fn End.has_folder(self, path: Str) -> Bool {
  @tree.nodes.get(path) is some(node) and node.kind is :folder
}

pub spec fn End.has_changed(self, path: Str, since: Moment) -> Bool {
  @tree.nodes.get(path) is some(node) and node.changed > since
}

// Whether this path has changed, or is below a subfolder that has changed along with its parent.
pub spec fn End.is_in_doubt(self, path: Str, since: Moment) -> Bool {
  @has_changed(path, since) or any folder: Text {
    tree.is_below(path, folder)
      and @has_changed(folder, since)
      and tree.parent(folder) is some(above)
      and @has_changed(above, since)
  }
}

// Whether this path is below a subfolder whose last change was no write, and whose parent has been
// written to.
pub spec fn End.is_below_renamed(self, path: Str, since: Moment) -> Bool {
  any folder: Text {
    tree.is_below(path, folder)
      and @tree.nodes.get(folder) is some(node)
      and node.changed > max(since, node.modified)
      and tree.parent(folder) is some(above)
      and @tree.nodes.get(above) is some(holder)
      and holder.modified > since
  }
}

// Whether the destination has, at `replica_path`, each tag that the source has at `path`.
pub spec fn keeps_tags(source: End, path: Str, destination: End, replica_path: Str) -> Bool {
  if source.tree.nodes.get(path) is some(original) {
    every tag in original.tags {
      destination.tree.nodes.get(replica_path) is some(replica) and replica.tags.has(tag)
    }
  }
}

// Whether `likeness` is true of these two paths' bytes, as long as neither file changed meanwhile.
spec fn are_bytes(
  likeness: Likeness,
  source: End,
  path: Str,
  destination: End,
  replica_path: Str,
) -> Bool {
  every ours: List<u8>, theirs: List<u8> {
    if io.holds(source.top.name_of(path), ours)
        and io.holds(destination.top.name_of(replica_path), theirs) {
      (likeness == :identical) == (theirs == ours)
        and (likeness == :beginning) == (theirs.size < ours.size and theirs == ours[..theirs.size])
    }
  }
}

// Whether the destination has a separate file or link at `replica_path`, with this likeness to the
// source's at `path`.
pub spec fn is_copy(
  likeness: Likeness,
  source: End,
  path: Str,
  destination: End,
  replica_path: Str,
) -> Bool {
  source.tree.nodes.get(path) is some(original)
    and destination.tree.nodes.get(replica_path) is some(replica)
    and is_separate(replica, source)
    and match (original.kind, replica.kind) {
      (:file, :file) => are_bytes(likeness, source, path, destination, replica_path)
        and (likeness is not :identical or keeps_tags(source, path, destination, replica_path))
      (:link(a), :link(b)) => likeness == if a == b { Likeness.identical } else { :different }
      else => false
    }
}

// Whether this says truly what the two ends have at `path`.
pub spec fn Ends.are_at(self, path: Str, source: End, destination: End) -> Bool {
  if source.cannot_read(path) or destination.cannot_read(path) {
    self is :blocked(:unreadable(_, _))
  } else {
    match self {
      :source_only(node) => source.tree.nodes.get(path) == node and not destination.lists(path)
      :destination_only(node) => destination.tree.nodes.get(path) == node and not source.lists(path)
      :folders(ours, theirs) => source.tree.nodes.get(path) == ours
        and destination.tree.nodes.get(path) == theirs
        and ours.kind is :folder
        and theirs.kind is :folder
      :files(files) => source.tree.nodes.get(path) == files.source
        and destination.tree.nodes.get(path) == files.replica
        and files.source.kind is not :folder
        and files.replica.kind is not :folder
      :blocked(_) => true
    }
  }
}

pub spec fn Ends.is_likeness_true(self, path: Str, source: End, destination: End) -> Bool {
  if self is :files(files) { is_copy(files.likeness, source, path, destination, path) }
}

pub spec fn Pair.is_twin_true(self, source: End, destination: End) -> Bool {
  match (@ends, @twin) {
    (:source_only(_) | :files(_), some(twin)) =>
      is_copy(twin.likeness, source, @path, destination, twin.path)
    (:destination_only(_), some(twin)) =>
      is_copy(twin.likeness, source, twin.path, destination, @path)
    else => true
  }
}

// Each path comes once, and only a folder has anything below it, which comes later.
pub spec fn are_in_order(all: [Pair]) -> Bool {
  every i, above in all {
    every j, pair in all {
      (pair.path != above.path or i == j)
        and (not tree.is_below(pair.path, above.path) or (i < j and above.ends.is_folder()))
    }
  }
}

pub spec fn covers(all: [Pair], path: Str) -> Bool {
  any pair in all {
    pair.path == path or (pair.ends is :blocked(_) and tree.is_below(path, pair.path))
  }
}

// Whether the pairs are a true and full account of the two ends.
pub spec fn account_for(all: [Pair], source: End, destination: End) -> Bool {
  (every pair in all { pair.ends.are_at(pair.path, source, destination) })
    and are_in_order(all)
    and every path: Text {
      if source.lists(path) or destination.lists(path) { covers(all, path) }
    }
}

pub fn pair_up(source: End, destination: End) -> List<Pair> {
  claim never uses files except [files.read]
  claim account_for(result, source, destination)
  claim every pair in result {
    pair.ends.is_likeness_true(pair.path, source, destination)
      and pair.twin is none
      and pair.belongs_with.is_empty()
  }

  paths = paths_in(source, destination)
  var pairs = List<Pair>(), folders = Set<Text>(), blocked = Set<Text>()
  for done, path in paths {
    invariant every pair in pairs {
      pair.ends.are_at(pair.path, source, destination)
        and pair.twin is none
        and pair.belongs_with.is_empty()
    }

    invariant every pair in pairs { pair.ends.is_likeness_true(pair.path, source, destination) }
    invariant are_in_order(pairs)
    invariant every earlier in paths[..done] { covers(pairs, earlier) }
    invariant every later in paths[done..] {
      not folders.has(later) and every pair in pairs { pair.path != later }
    }

    invariant every pair in pairs { not folders.has(pair.path) or pair.ends.is_folder() }
    invariant every folder in folders {
      any pair in pairs { pair.path == folder }
    }

    invariant every pair in pairs {
      every above: Text { not tree.is_below(pair.path, above) or folders.has(above) }
    }

    invariant every below in blocked {
      any pair in pairs {
        pair.ends is :blocked(_) and (pair.path == below or tree.is_below(below, pair.path))
      }
    }

    if tree.parent(path) is some(parent) and not folders.has(parent) {
      if not blocked.has(parent) { panic("a scan lists each folder that it enters") }
      blocked.add(path)
      continue
    }

    ends = ends_at(path, source, destination) catch obstacle { Ends.blocked(obstacle) }
    if ends.is_folder() { folders.add(path) }
    if ends is :blocked(_) { blocked.add(path) }
    pairs.push(Pair { path, ends })
  }

  pairs
}

// Sorting puts a folder before what it holds.
fn paths_in(source: End, destination: End) -> List<Text> {
  claim every path: Text {
    result.has(path) == (source.lists(path) or destination.lists(path))
  }

  claim every j in 0..result.size {
    every i in 0..j { result[i] != result[j] }
  }

  var paths = Set<Text>()
  paths.extend(source.tree.nodes.keys() + source.tree.unreadable.keys())
  paths.extend(destination.tree.nodes.keys() + destination.tree.unreadable.keys())
  paths.keys().sorted()
}

fn ends_at(path: Str, source: End, destination: End) -> Ends {
  claim never uses files except [files.read]
  claim if succeeds { result.are_at(path, source, destination) }
  claim if succeeds { result.is_likeness_true(path, source, destination) }
  claim if source.cannot_read(path) or destination.cannot_read(path) {
    fails Obstacle.unreadable(_, _)
  }

  match (source.node_at(path), destination.node_at(path)) {
    (none, none) => panic("every path came from one of the trees")
    (none, some(replica)) => :destination_only(replica)
    (some(original), _) if original.kind is :special => fail Obstacle.special
    (some(_), none) if destination.answers_to(path) => fail Obstacle.name_in_use
    (some(original), none) => :source_only(original)
    (_, some(replica)) if source.identities.has(replica.identity) => fail Obstacle.shared_storage
    (some(original), some(replica)) => match (original.kind, replica.kind) {
      (:folder, :folder) => :folders(original, replica)
      (:file, :file) => :files(compare_files(source, path, destination, path))
      (:link(a), :link(b)) => {
        :files(Files {
          source: original,
          replica,
          likeness: if a == b { :identical } else { :different },
        })
      }
      else => fail Obstacle.kinds_differ
    }
  }
}

fn End.node_at(self, path: Str) -> Node? {
  if @tree.unreadable.get(path) is some(reason) { fail Obstacle.unreadable(@side, reason) }
  @tree.nodes.get(path)
}

// Whether the destination has a separate file or link at `replica_path` that's just like this one.
pub fn is_identical(source: End, path: Str, destination: End, replica_path: Str) -> Bool {
  claim never uses files except [files.read]
  claim if succeeds and result { is_copy(:identical, source, path, destination, replica_path) }

  replica = destination.tree.nodes[replica_path]
  match (source.tree.nodes[path].kind, replica.kind) {
    (:file, :file) => compare_files(source, path, destination, replica_path).likeness is :identical
    (:link(a), :link(b)) => a == b and not source.identities.has(replica.identity)
    else => false
  }
}

// Every comparison of two regular files is made here.
pub fn compare_files(source: End, path: Str, destination: End, replica_path: Str) -> Files {
  claim never uses files except [files.read]
  claim if succeeds {
    is_copy(result.likeness, source, path, destination, replica_path)
  }

  require source.tree.nodes[path].kind is :file, destination.tree.nodes[replica_path].kind is :file

  if source.identities.has(destination.tree.nodes[replica_path].identity) {
    fail Obstacle.shared_storage
  }

  original = source.open(path)
  replica = destination.open(replica_path)
  likeness = compare.likeness_of(original, replica) catch e {
    fail if e.path == original.name { source.obstacle(e) } else { destination.obstacle(e) }
  }

  files = Files {
    source: source.settled_node(path, original),
    replica: destination.settled_node(replica_path, replica),
    likeness,
  }

  if likeness is :identical and not files.replica.has_tags_of(files.source) {
    fail Obstacle.lacks_attributes
  }

  files
}

// Adds part of a file to a hash of what comes before it.
pub fn End.hash_of(self, path: Str, before: u64, at: Size, max_bytes: Size) -> u64 {
  var hash = Xxh64.new(before)
  file = @open(path)
  file.read_with(at: at, max_bytes: max_bytes, piece => hash.add(piece)) catch e {
    fail @obstacle(e)
  }

  hash.digest()
}

// A disk that ignores case answers to spellings that it doesn't list.
fn End.answers_to(self, path: Str) -> Bool {
  @top.exists(path) catch e { fail @obstacle(e) }
}

fn End.open(self, path: Str) -> io.File {
  @top.open(path) catch e { fail @obstacle(e) }
}

// Returns what the scan saw, but fails unless the open file is still just that. A program that has
// it open for writing may hold work that it hasn't saved, so that fails too.
fn End.settled_node(self, path: Str, file: io.File) -> Node {
  node = @tree.nodes[path]
  is_settled = (node.describes(file_details.metadata_of(file))
      and @top.is_open_for_writing(path) != true) catch e {
    fail @obstacle(e)
  }

  if not is_settled { fail Obstacle.changing }
  node
}

fn End.obstacle(self, error: io.Error) -> Obstacle {
  if error.reason is :changed | :missing { :changing } else { :unreadable(@side, error.reason) }
}

// Whether the survey saw everything, and saw it at rest.
pub fn is_complete(pairs: [Pair]) -> Bool {
  not pairs.any(pair => pair.ends is :blocked(:unreadable(_, _) | :changing))
}
