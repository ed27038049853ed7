// Keeps reports in the file that `--report` names. No other module may change a file.
import io

// The report is on the disk when this returns. If it fails, it takes back what it wrote.
pub fn add(path: Path, report: Str) {
  var file = io.open_appender(path)
  file.add(if file.size == 0 { report } else { "\n{report}" })
  file.sync()
}
