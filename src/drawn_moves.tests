// Plays a random move on the fake disk, lets people work on, and remembers what really happened.
import file_details
import io
import random { Rng }
import system { FileTime }
import tasks
import unix
import ./checklist { Checklist }
import ./pairs { Side }
import ./tree { Owner }

pub data Mover {
  removes_as_it_goes: Bool,
  keeps_times: Bool,  // and owners
  uses_drafts: Bool,
  working_mode: Int,
  pause: Duration,  // before each thing that it makes
}

pub type Step = make_folder(Text) | copy_file(Text) | set_mode(Text) | remove(Text)

pub data Move {
  mover: Mover,
  done: List<Step> = [],
  undone: List<Step> = [],
  last: Text = "",  // the last thing that it made
  stop: Moment = Moment.epoch(),
  partial: (Text, Text)? = none,  // its path, and its source's
  unfinished: Set<Text> = Set(),
  deeds: List<Deed> = [],
  births: Map<Int, Moment> = Map(),  // by inode, since the fake disk records none
  has_births: Bool = true,
}

pub type Work = add | append | alter | shorten | save_anew | delete | rename | chmod | copy_by_hand

pub data Deed { work: Work, side: Side, path: Text }

pub fn top(side: Side) -> io.Folder {
  io.Folder.open_to_edit(if side is :source { "old" } else { "new" })
}

pub fn play(seed: Int, deed_count: Int, has_duplicates: Bool = false) -> Move {
  var rng = random.new(seed)
  mover = Mover {
    removes_as_it_goes: rng.chance(0.4),
    keeps_times: rng.chance(0.5),
    uses_drafts: rng.chance(0.2),
    working_mode: pick(edit rng, [0o700, 0o755]),
    pause: pick(edit rng, [10ms, 1s, 20s]),
  }

  var move = Move { mover }
  io.make_folders("old")
  move.undone = [:make_folder("")] + fill(edit rng, "", 2, mover.removes_as_it_goes)
  move.undone.push(:set_mode(""))
  if has_duplicates { duplicate_one(edit rng) }
  for _, node in tree.scan(top(:source)).nodes { move.births[node.identity.inode] = Clock.now() }
  if not mover.removes_as_it_goes {
    move.undone += move.undone.filter_map(step => match step {
      :copy_file(path) | :set_mode(path) if not path.is_empty() => Step.remove(path)
      else => none
    })
  }

  _ = tasks.sleep(pick(edit rng, [10ms, 24h]))
  for _ in 0..rng.between(1, move.undone.size) { move.take_step(none) }
  if move.undone.first() is some(:copy_file(_)) and rng.chance(0.7) {
    move.take_step(rng.below(file_size))
  }

  move.note_births()
  for _ in 0..deed_count {
    _ = tasks.sleep(if move.deeds.is_empty() { 3m } else { pick(edit rng, [10ms, 10s, 24h]) })
    move.work_on(edit rng)
  }

  move
}

// A power cut leaves the half-written copy at its full size, with zeros at its end.
pub fn Move.pad_partial(self) {
  if @partial is some((path, _)) { top(:destination).open_to_write(path).resize(file_size) }
}

// Someone runs chmod -R at the destination. Returns the paths that it reached.
pub fn Move.set_every_mode(self, mode: Int) -> List<Text> {
  _ = tasks.sleep(3m)
  paths = tree.scan(top(:destination)).nodes.keys()
  for path in paths {
    file_details.set_metadata(top(:destination), path, mode: mode)
  }

  paths
}

pub fn Move.rename(self, side: Side, path: Str, new_path: Str) {
  _ = tasks.sleep(3m)
  top(side).rename(path, new_path)
}

// People rename things at the destination, and make others private in the source. Returns the path
// that each inode at the destination had at first.
pub fn Move.rename_some(self, seed: Int) -> Map<Int, Text> {
  var rng = random.new(seed)
  first_paths = Map.of_pairs(
    tree.scan(top(:destination)).nodes.map((path, node) => (node.identity.inode, copy path))
  )
  for number in 0..rng.between(1, 4) {
    path = pick(edit rng, tree.scan(top(:destination)).nodes.keys())
    if not path.is_empty() { @rename(:destination, path, "{path} renamed {number}") }
    if rng.chance(0.3) and top(:source).exists(path) {
      file_details.set_metadata(top(:source), path, mode: 0o700)
    }
  }

  first_paths
}

// Someone makes a private folder in place of one that hasn't arrived, and copies its files by hand.
pub fn Move.make_private_folder(edit self) {
  _ = tasks.sleep(3m)
  (from, to) = (top(:source), top(:destination))
  nodes = tree.scan(from).nodes
  folder = nodes.keys().first_where(path => nodes[path].kind is :folder and not to.exists(path))
    else return
  to.make_folders(folder)
  file_details.set_metadata(to, folder, mode: 0o700)
  for path, node in nodes {
    if node.kind is :file and tree.parent(path) == folder {
      to.open_to_write(path).add(from.read(path))
    }
  }

  @note_births()
}

// The paths at the destination that have really changed since the mover stopped.
pub fn Move.changed_paths(self) -> List<Text> {
  tree.scan(top(:destination)).nodes.filter_map((path, node) => {
    if node.changed > @stop + 2m { path } else { none }
  })
}

// Whether this path has really changed, or is below a subfolder that has, along with its parent.
pub fn Move.is_in_doubt(self, side: Side, path: Str) -> Bool {
  changed = tree.scan(top(side)).nodes.filter_map((name, node) => {
    if node.changed > @stop + 2m { name } else { none }
  })

  changed.has(path) or changed.any(folder => {
    tree.holds(folder, path) and tree.parent(folder) is some(above) and changed.has(above)
  })
}

// Whether the times show a rename of this path, or of a folder above it.
pub fn Move.seems_renamed(self, side: Side, path: Str) -> Bool {
  nodes = tree.scan(top(side)).nodes
  nodes.any((folder, node) => {
    tree.holds(folder, path)
      and node.changed > max(@stop + 2m, node.modified)
      and tree.parent(folder) is some(above)
      and nodes[above].modified > @stop + 2m
  })
}

// Whether the destination still has a file that the mover made, under any name.
pub fn Move.has_left_a_file(self) -> Bool {
  tree.scan(top(:destination)).nodes
    .any((_, node) => { node.kind is :file and @births[node.identity.inode] <= @stop })
}

// Someone takes the checklist's steps, an hour later.
pub fn Move.follow(edit self, steps: Checklist) {
  _ = tasks.sleep(1h)
  (from, to) = (top(:source), top(:destination))
  var to_copy = copy steps.to_copy
  for path in steps.folders_to_make { to.make_folders(path) }
  for change in steps.owners_to_set { set_owner(:destination, change.path, change.to) }
  for partial in steps.to_finish { to_copy.push(partial.path) }
  for version in steps.to_keep_both {
    top(version.mark.side).rename(version.path, version.new_path)
    to_copy.push(if version.mark.side is :source { version.new_path } else { version.path })
  }

  for path in to_copy {
    to.save(path, from.read(path))
    original = metadata(:source, path)
    file_details.set_metadata(to, path, mode: original.mode, modified: original.modified)
  }

  for change in steps.modes_to_set { file_details.set_metadata(to, change.path, mode: change.to) }
  for removal in steps.removable { from.remove(removal.path) }
  for path in steps.emptied_folders { from.remove(path) }
  @note_births()
}

// Whether someone has worked on this path, or has renamed or deleted a folder above it.
pub fn Move.is_touched(self, path: Str) -> Bool {
  @deeds.any(deed => {
    deed.path == path or (deed.work is :rename | :delete and tree.holds(deed.path, path))
  })
}

pub fn Move.was_done(self, works: [Work], side: Side, path: Str) -> Bool {
  @deeds.any(deed => works.has(deed.work) and deed.side == side and deed.path == path)
}

pub fn Move.copied_files(self) -> List<Text> {
  @done.filter_map(step => if step is :copy_file(path) { path } else { none })
}

pub fn Move.removed_files(self) -> List<Text> {
  @copied_files().filter(path => @done.has(:remove(path)))
}

const file_size = 40

fn pick<T: Copy>(edit rng: Rng, choices: [T]) -> T { choices[rng.below(choices.size)] }

fn join(folder: Str, name: Str) -> Text {
  if folder.is_empty() { name } else { "{folder}/{name}" }
}

// Fills a source folder, and returns the mover's steps for what it holds, in a random order.
fn fill(edit rng: Rng, folder: Str, levels: Int, removes: Bool) -> List<Step> {
  var names: List<Text> = ["1", "2", "3", "a", "b"], steps = List<Step>()
  rng.shuffle(edit names)
  for name in names[..rng.between(if folder.is_empty() { 3 } else { 0 }, 4)] {
    path = join(folder, name)
    if name.to_int() is none and levels > 0 {
      top(:source).make_folders(path)
      file_details.set_metadata(top(:source), path, mode: pick(edit rng, [0o755, 0o750, 0o700]))
      set_owner(:source, path, if name == "a" { (1234, 1234) } else { (0, 50) })
      steps += [:make_folder(path)] + fill(edit rng, path, levels - 1, removes)
      steps.push(:set_mode(path))
    } else {
      top(:source).open_to_write(path).add(rng.bytes(file_size))
      modified = FileTime.from_seconds(rng.below(3_000_000_000))  // 1970 to 2065
      file_details.set_metadata(top(:source), path, modified: modified)
      steps.push(:copy_file(path))
    }

    if removes { steps.push(:remove(path)) }
  }

  steps
}

// Gives one source file the bytes and the time of another.
fn duplicate_one(edit rng: Rng) {
  folder = top(:source)
  files =
    tree.scan(folder).nodes.filter_map((path, node) => if node.kind is :file { path } else { none })
  if files.is_empty() { return }

  (original, other) = (pick(edit rng, files), pick(edit rng, files))
  folder.open_to_write(other).write_at(0, folder.read(original))
  file_details.set_metadata(folder, other, modified: metadata(:source, original).modified)
}

fn metadata(side: Side, path: Str) -> unix.Metadata {
  file_details.metadata_in(top(side), path) else panic("{path} is there")
}

fn owner(side: Side, path: Str) -> Owner {
  found = metadata(side, path)
  (found.user, found.group)
}

fn set_owner(side: Side, path: Str, new_owner: Owner) {
  file_details.set_metadata(top(side), path, user: new_owner.0, group: new_owner.1)
}

// A `size` cuts the step's copy off.
fn Move.take_step(edit self, size: Int?) {
  step = @undone[0]
  if size is none { @done.push(@undone.remove(0)) }
  _ = tasks.sleep(if step is :make_folder(_) | :copy_file(_) { @mover.pause } else { 10ms })
  match step {
    :make_folder(path) => {
      if path.is_empty() { io.make_folders("new") } else { top(:destination).make_folders(path) }
      file_details.set_metadata(top(:destination), path, mode: @mover.working_mode)
      if metadata(:source, path).mode != @mover.working_mode { @unfinished.add(path) }
      @made(path)
    }
    :copy_file(path) => {
      name: Text = if size is not none and @mover.uses_drafts { "{path}.part" } else { path }
      top(:destination).open_to_write(name).add(top(:source).read(path)[..size else file_size])
      if size is not none {
        @partial = (name, path)
      } else if @mover.keeps_times {
        modified = metadata(:source, path).modified
        file_details.set_metadata(top(:destination), path, modified: modified)
      }

      @made(name)
    }
    :set_mode(path) => {
      if @mover.keeps_times { set_owner(:destination, path, owner(:source, path)) }
      file_details.set_metadata(top(:destination), path, mode: metadata(:source, path).mode)
      _ = @unfinished.swap_remove(path)
    }
    :remove(path) => top(:source).remove(path)
  }
}

fn Move.made(edit self, path: Str) {
  (@last, @stop) = (path, Clock.now())
  @births[metadata(:destination, path).inode] = Clock.now()
}

// An inode may be used again, so this also forgets the births of what has gone.
fn Move.note_births(edit self) {
  var births = Map<Int, Moment>()
  for side in Side.all {
    for _, node in tree.scan(top(side)).nodes {
      births[node.identity.inode] = @births.get(node.identity.inode) else Clock.now()
    }
  }

  @births = births
}

fn Move.work_on(edit self, edit rng: Rng) {
  (side, work) = (pick(edit rng, Side.all), pick(edit rng, Work.all))
  folder = top(side)
  nodes = tree.scan(folder).nodes
  var path = pick(edit rng, nodes.keys())
  is_file = nodes[path].kind is :file
  if path.is_empty() and work is :delete | :rename { return }

  match work {
    :add => {
      path = join(if is_file { tree.parent(path) else "" } else { path }, "new {@deeds.size}")
      folder.open_to_write(path).add(rng.bytes(file_size))
    }
    :append if is_file => folder.open_to_write(path).add(rng.bytes(8))
    :alter if is_file => folder.open_to_write(path).write_at(0, rng.bytes(8))
    :shorten if is_file => folder.open_to_write(path).resize(nodes[path].size / 2)
    :save_anew if is_file => folder.save(path, folder.read(path)[..nodes[path].size / 2])
    :delete => folder.remove_tree(path)
    :rename => folder.rename(path, "{path} renamed {@deeds.size}")
    :chmod => file_details.set_metadata(folder, path, mode: 0o710)
    :copy_by_hand
        if is_file
          and side is :source
          and top(:destination).stat(tree.parent(path) else "") is not none
          and not top(:destination).exists(path) => {
      top(:destination).open_to_write(path).add(folder.read(path))
    }
    else => return
  }

  @note_births()
  @deeds.push(Deed { work, side, path })
}
