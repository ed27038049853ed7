import system { FakeDisk }

with Fs, Disk, FileInfo, FileControl = FakeDisk.new()

fn compared(original: [u8], copied: [u8]) -> Likeness {
  Fs.files["original"] = copy original
  Fs.files["copied"] = copy copied
  likeness_of(io.open("original"), io.open("copied"))
}

test "short files" {
  expect compared("", "") == :identical
  expect compared("river", "river") == :identical
  expect compared("river", "") == :beginning
  expect compared("river", "riv") == :beginning
  expect compared("river", "ver") == :different
  expect compared("river", "rivet") == :different
  expect compared("river", "rivers") == :different
}

test "one wrong byte is found on either side of a piece's edge" {
  original = List.filled_by(2 * piece_bytes + 1, at => u8(at % 251))
  at = each(0, piece_bytes - 1, piece_bytes, 2 * piece_bytes)
  var copied = copy original
  expect compared(original, copied) == :identical
  expect compared(original, copied[..at]) == :beginning

  copied[at] ^= 1
  expect compared(original, copied) == :different
  expect compared(original, copied[..=at]) == :different
}
