// Keeps reports in the file that `--report` names. No other module may change a file.
import file_details
import io
import system { FsError }
import unix { FileInfo }
import ./pairs { End }

pub type BadPlace = in_a_tree | unreachable(FsError)

// Fails if saving a report at `path` would alter the tree that's at `top`.
pub fn check_outside(path: Path, top: Path, end: End) {
  is_inside = leads_into(path, top, end) catch e { fail BadPlace.unreachable(e.reason) }
  if is_inside { fail BadPlace.in_a_tree }
}

// The path finds folders that couldn't be listed, and the identities find hard links and mounts.
fn leads_into(path: Path, top: Path, end: End) -> Bool {
  // A link to a missing file would be followed too.
  target = file_details.resolve_link(path)
  folder = match FileInfo.open_parent(target, :read) {
    :ok(handle) => file_details.metadata_of(handle)
    :failed(reason) => fail io.error(target, reason)
  }

  io.is_within(target, top)
    or end.includes(folder)
    or (file_details.metadata(target, follow: true) is some(file) and end.includes(file))
}

// The report is on the disk when this returns. If it fails, it takes back what it wrote.
pub fn add(path: Path, report: Str) {
  // Rule 12: the file is only ever added to.
  claim never uses files except [io.open_appender, io.Appender.add, io.Appender.sync]
  claim if succeeds {
    any io.Appender.add(_, added) returned _ {
      added == report.bytes or added == "\n{report}".bytes
    }
  }

  claim if succeeds {
    after io.Appender.add returned _ { io.Appender.sync returned _ }
  }

  var file = io.open_appender(path)
  file.add(if file.size == 0 { report } else { "\n{report}" })
  file.sync()
}
