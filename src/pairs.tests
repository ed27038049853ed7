import system { FakeDisk }

with Fs, Disk, FileInfo, FileControl = FakeDisk.new()

fn write(files: [(Str, Str)]) {
  for (path, text) in files { Fs.files[path] = copy text.bytes }
}

fn scanned() -> (End, End) {
  (End(:source, io.Folder.open_to_read("old")), End(:destination, io.Folder.open_to_read("new")))
}

fn outline(pairs: [Pair]) -> Text {
  pairs[1..]
    .map(pair => match pair.ends {
      :source_only(_) => "{pair.path} source"
      :destination_only(_) => "{pair.path} destination"
      :folders(_, _) => "{pair.path} folders"
      :files(files) => "{pair.path} {files.likeness.name}"
      :blocked(obstacle) => "{pair.path} {obstacle}"
    })
    .join(", ")
}

fn paired() -> List<Pair> {
  (source, destination) = scanned()
  pair_up(source, destination)
}

test "each path is paired once, in order" {
  write([("old/a/1", "one"), ("old/a/2", "two"), ("old/a/3", "three"), ("old/c", "")])
  write([("new/a/1", "one"), ("new/a/2", "t"), ("new/a/3", "tree"), ("new/b", "")])
  expect outline(paired())
    == "a folders, a/1 identical, a/2 beginning, a/3 different, b destination, c source"
  expect is_complete(paired())
}

test "a link to the source is not a copy of it" {
  write([("old/hard", "1"), ("old/other", "1"), ("old/soft/file", "1"), ("new/z", "")])
  file_details.make_hard_link("old/hard", "new/hard")
  file_details.make_hard_link("old/hard", "new/other")
  file_details.make_symlink("../old/soft", "new/soft")
  expect outline(paired())
    == "hard shared_storage, other shared_storage, soft kinds_differ, z destination"
}

test "links are compared by their targets, and a pipe is never opened" {
  write([("old/z", ""), ("new/z", "")])
  for path in ["old/a", "new/a", "old/b"] {
    file_details.make_symlink("zz", "./{path[..3]}/{path[4..]}")
  }

  file_details.make_symlink("z", "new/b")
  file_details.make_pipe("old/c", 0o600)
  file_details.make_pipe("new/c", 0o600)
  expect outline(paired()) == "a identical, b different, c special, z identical"
}

test "what's in an unreadable folder isn't taken to be missing" {
  write([("old/a/b/1", "one"), ("new/a/b/1", "one")])
  file_details.chmod("new/a", 0)
  expect outline(paired()) == "a unreadable(destination, access is denied)"
  expect not is_complete(paired())
}

test "a file that changes after the scan isn't judged" {
  write([("old/a", "one"), ("new/a", "o")])
  (source, destination) = scanned()
  match each(0..3) {
    0 => io.open_to_write("new/a").add("ne")
    1 => io.save("old/a", "o")
    else => io.remove("new/a")
  }

  expect outline(pair_up(source, destination)) == "a changing"
}

test "a file that's open for writing isn't judged" {
  write([("old/a", "one"), ("new/a", "one")])
  writer = io.open_to_write("old/a")
  expect outline(paired()) == "a changing"
  writer.close()
  expect outline(paired()) == "a identical"
}

test "a disk that fails during the comparison is reported on its side" {
  write([("old/a", "one"), ("new/a", "one")])
  (source, destination) = scanned()
  Disk.read_at.answer_next(:failed(:other))
  expect pair_up(source, destination)[1].ends == :blocked(:unreadable(:source, :other))
}

fn tag(path: Path, value: Str) {
  expect FileControl.set_attribute(io.open_to_write(path).handle, "user.xdg.tags", value) == :done
}

test "a source file stays while it has a tag that its copy lacks" {
  write([("old/a", "one"), ("new/a", "one")])
  tag("new/a", "draft")
  expect outline(paired()) == "a identical"
  tag("old/a", "checked")
  expect outline(paired()) == "a lacks_attributes"
  tag("new/a", "checked")
  expect outline(paired()) == "a identical"
}
