import system { FakeDisk }

with Fs, Disk, FileInfo, FileControl = FakeDisk.new()

test "a scan lists folders before what they hold, and follows no link" {
  Fs.files["top/songs/river"] = copy "water".bytes
  Fs.files["outside/secret"] = []
  file_details.chmod("top/songs", 0o750)
  file_details.make_symlink("../outside", "top/away")
  file_details.make_pipe("top/pipe", 0o600)

  tree = scan(io.Folder.open_to_read("top"))
  expect tree.nodes.keys() == ["", "away", "pipe", "songs", "songs/river"]
  expect tree.nodes["away"].kind == :link(copy "../outside".bytes)
  expect tree.nodes["pipe"].kind == :special
  expect tree.nodes["songs"].mode == 0o750
  expect tree.nodes["songs/river"].size == 5
  expect tree.unreadable.is_empty()
}

test "what can't be read is recorded, and the scan goes on" {
  for path in ["top/a/hidden", "top/b", "top/c"] { Fs.files[path] = [] }
  file_details.chmod("top/a", 0)
  file_details.chmod("top/b", 0)

  tree = scan(io.Folder.open_to_read("top"))
  expect tree.unreadable.keys() == ["a", "b"]
  expect tree.nodes.keys() == ["", "c"]
}

test "a file's identity says which disk it's on" {
  io.make_folders("top/drive")
  Fs.mount("top/drive")
  for path in ["top/a", "top/drive/a"] { Fs.files[path] = [] }
  tree = scan(io.Folder.open_to_read("top"))
  expect tree.nodes["a"].identity.device != tree.nodes["drive/a"].identity.device
}
