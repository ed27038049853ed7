import file_details
import io
import system { FakeDisk }
import ./pairs { Side }

with Fs, Disk, FileInfo, FileControl = FakeDisk.new()

// Returns each source file that has a twin, with that twin. The files all have the same time.
fn twins_among(files: [(Str, Str)]) -> List<Text> {
  for (path, text) in files { Fs.files[path] = copy text.bytes }
  found_twins()
}

fn found_twins() -> List<Text> {
  source = End(:source, io.Folder.open_to_read("old"))
  destination = End(:destination, io.Folder.open_to_read("new"))
  var all = pairs.pair_up(source, destination)
  find(edit all, Answers {}, source, destination)
  all
    .filter(pair => pair.ends is :source_only(_))
    .filter_map(pair => "{pair.path} {(try pair.twin).path}")
}

test "a twin has the same bytes" {
  expect twins_among([("old/a", "one"), ("new/b", "one"), ("old/c", "four"), ("new/d", "five")])
    == ["a b"]
}

test "names tell apart the files of a renamed folder" {
  expect twins_among([("old/a/1", "x"), ("old/a/2", "x"), ("new/b/1", "x"), ("new/b/2", "x")])
    == ["a/1 b/1", "a/2 b/2"]
}

test "one copy doesn't stand for two files" {
  expect twins_among([("old/a", "x"), ("old/b", "x"), ("new/c", "x")]).is_empty()
}

test "a hard link is no twin" {
  Fs.files["old/a"] = [1]
  io.make_folders("new")
  file_details.make_hard_link("old/a", "new/b")
  expect found_twins().is_empty()
}

test "a draft has a temporary name, and matches the beginning" {
  draft = each("new/d/.a.wav.Xy12Zq", "new/d/a.wav.part", "new/d/a.wav.partial")
  expect twins_among([("old/d/a.wav", "river"), (draft, "riv")]) == ["d/a.wav {draft[4..]}"]
  expect twins_among([(draft, "rav")]).is_empty()
}

test "a half-written copy is found in a folder that has been renamed" {
  for (path, text) in [("old/songs/river", "river"), ("new/tunes/river", "riv")] {
    Fs.files[path] = copy text.bytes
  }

  expect twins_among([("old/songs/dawn", "dawn"), ("new/tunes/dawn", "dawn")])
    == ["songs/dawn tunes/dawn", "songs/river tunes/river"]
}

// All have one size and date. Some differ at once, and the others only in their last byte.
test "whatever a file looks like, it has its twin if just one at each end has those bytes" (
  files: List<(Side, Bool, u8)>,
) {
  Fs.files["old/top"] = []
  Fs.files["new/top"] = []
  var holders = Map<(Side, Text), List<Text>>()
  for at, (side, has_common_name, kind) in files.first_items(12) {
    path = "{side.name} {at}/{if has_common_name { "words" } else { "{at}" }}"
    filler = "-".repeat(10_000)
    text = if kind % 2 == 0 { "{kind % 10}{filler}" } else { "{filler}{kind % 10}" }
    Fs.files["{if side is :source { "old" } else { "new" }}/{path}"] = copy text.bytes
    holders.get_or_insert((side, text), []).push(path)
  }

  found = found_twins()
  for (side, text), paths in holders {
    (:source, [ours]) = (side, paths[..]) else continue
    match holders.get((:destination, text)) else [] {
      [] => expect not found.any(line => line.starts_with("{ours} "))
      [theirs] => expect found.has("{ours} {theirs}")
      else => {}
    }
  }
}
