// Lists one end of the move: every name in it, and what the system remembers about each.
import file_details
import file_trees { WalkEntry }
import io
import system { FsError }
import unix { FileInfo, Metadata }

// A pipe, a socket or a device is `special`.
pub type Kind = file | folder | link(target: List<u8>) | special

// Two names with the same identity lead to the same stored bytes.
pub data Identity { device: Int, inode: Int }

// File managers keep people's tags and comments in the `user.` attributes.
pub data Tag { name: Text, value: List<u8> }

pub type Owner = (Int, Int)  // the user and the group

pub data Node {
  kind: Kind,
  size: Int,
  mode: Int,
  owner: Owner,
  identity: Identity,
  modified: Moment,  // A mover can set this back, but it can't set the next two.
  changed: Moment,   // the last change to its contents, mode, owner or name
  born: Moment?,     // Some file systems don't record this.
  tags: List<Tag> = [],
  has_acl: Bool = false,
}

// Paths are relative to the top, whose own path is "". A folder comes before what it holds.
pub data Tree { nodes: Map<Text, Node> = Map(), unreadable: Map<Text, FsError> = Map() }

// Whether this is still the same file, with no change since it was scanned.
pub fn Node.describes(self, metadata: Metadata) -> Bool {
  self == node_of(metadata, @kind, @born, Attributes { tags: @tags, has_acl: @has_acl })
}

pub fn Node.has_tags_of(self, other: Node) -> Bool { other.tags.all(tag => @tags.has(tag)) }

// Whether `path` is anywhere below `folder`.
pub spec fn is_below(path: [u8], folder: [u8]) -> Bool {
  opaque
  folder.size < path.size
    and (folder.size == 0 or (path[..folder.size] == folder and path[folder.size] == '/'))
}

// Returns none for the top.
pub fn parent(path: Str) -> Str? {
  claim (result is none) == path.is_empty()
  claim every folder: Text {
    is_below(path, folder)
      == (result is some(above) and (above == folder or is_below(above, folder)))
  }

  if path.is_empty() { return none }
  (folder, rest) = path.cut_last('/')
  if rest is none { "" } else { folder }
}

expect parent("") is none and parent("a") == "" and parent("a/b/c") == "a/b"

pub fn is_below_any(path: Str, folders: Set<Text>) -> Bool {
  claim result or every folder in folders { not is_below(path, folder) }

  above = parent(path) else return false
  folders.has(above) or is_below_any(above, folders)
}

pub spec fn are_in_one_folder(a: Str, b: Str) -> Bool { (parent(a) else "") == (parent(b) else "") }

pub fn name(path: Str) -> Str { path.cut_last('/').1 else path }

expect name("a") == "a" and name("a/b/c") == "c"

const longest_name = 255  // in bytes, on Linux

// Puts a label before the extension, so that the file still opens, and shortens the name to fit.
pub fn labeled(path: Str, label: Str) -> Text {
  claim if not label.has('/') { are_in_one_folder(path, result) }

  old_name = name(path)
  room = longest_name - label.size
  (stem, extension) = match old_name.cut_last('.') {
    (before, some(after)) if not before.is_empty() and after.size < room / 2 =>
      (before, old_name[before.size..])
    else => (old_name, "")
  }

  "{path.trim_suffix(old_name)}{stem.first_bytes(room - extension.size)}{label}{extension}"
}

// Whether `path` is `folder`, or is anywhere below it.
pub fn holds(folder: Str, path: Str) -> Bool {
  folder.is_empty() or path == folder or path.starts_with("{folder}/")
}

expect holds("", "a") and holds("a", "a") and holds("a", "a/b/c") and not holds("a", "ab")

pub fn add_with_parents(edit paths: Set<Text>, path: Str) {
  paths.add(path)
  if parent(path) is some(above) and not paths.has(above) { add_with_parents(edit paths, above) }
}

// Follows no link. A failure below the top is recorded, and the scan goes on.
pub fn scan(top: io.Folder) -> Tree {
  var tree = Tree {}
  attributes = attributes_of(top.handle) catch e { fail top.error("", e) }
  tree.nodes[""] = node_of(file_details.metadata_of(top), :folder, birth_of(top.handle), attributes)
  file_trees.walk_in(top, entry => {
    path = system.decode_file_name(entry.relative_path)
    match entry.event {
      :found(_) => {
        tree.nodes[path] = examine(entry)
      } catch e {
        tree.unreadable[path] = e.reason
        return :skip
      }
      :failed(reason) => tree.unreadable[path] = reason
      :leaving(..) => {}
    }

    :enter
  })

  tree
}

// Works from the walk's open folder, since looking each path up again is slow in a deep tree.
fn examine(entry: WalkEntry) -> Node {
  metadata = file_trees.metadata_of(entry) else fail file_trees.error_at(entry, :changed)
  match metadata.kind {
    :file | :folder => {
      opened = file_trees.open_entry(entry) else fail file_trees.error_at(entry, :changed)
      node_of(
        metadata,
        if metadata.kind is :file { :file } else { :folder },
        birth_of(opened.handle),
        attributes_of(opened.handle) catch e { fail opened.error(e) },
      )
    }
    :link => node_of(metadata, :link(file_trees.link_target_of(entry)), none)
    :pipe | :socket | :char_device | :block_device | :unknown => node_of(metadata, :special, none)
  }
}

fn node_of(
  metadata: Metadata,
  take kind: Kind,
  born: Moment?,
  take attributes: Attributes = Attributes {},
) -> Node {
  Node {
    kind,
    size: metadata.size,
    mode: metadata.mode,
    owner: (metadata.user, metadata.group),
    identity: Identity { device: metadata.device, inode: metadata.inode },
    modified: metadata.modified.moment(),
    changed: metadata.changed.moment(),
    born,
    tags: attributes.tags,
    has_acl: attributes.has_acl,
  }
}

data Attributes { tags: List<Tag> = [], has_acl: Bool = false }

fn attributes_of(handle: system.OpenFile) -> Attributes {
  names = file_details.attributes(handle) catch e {
    if e.reason is :unsupported { return Attributes {} }
    fail e.reason
  }

  tags = names
    .map(name => system.decode_file_name(name))
    .filter(name => name.starts_with("user."))
    .map(name => match FileInfo.get_attribute(handle, name) {
      :ok(value) => Tag { name, value }
      :failed(reason) => fail reason
    })

  Attributes { tags, has_acl: names.any(name => name.starts_with("system.posix_acl_")) }
}

// A birth time only sharpens the guesses, so the survey goes on without one that it can't get.
// Some file systems report 0 in place of none.
fn birth_of(handle: system.OpenFile) -> Moment? {
  :ok(details) = FileInfo.id_of(handle) else return none
  nanos = try details.created
  if nanos == 0 { none } else { system.FileTime.from_nanos(nanos).moment() }
}
