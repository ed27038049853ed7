// move-survey [--script | --questions] [--answers FILE] [--report FILE] SOURCE DESTINATION
import cli
import file_details
import io
import ./answers { Answers, BadLine }
import ./pairs { End }
import ./questions
import ./report
import ./report_file { BadPlace }
import ./script
import ./survey { Survey, Tops }

// The survey alters no file but the one that it's asked to keep its report in.
claim never uses files except [files.read, report_file.add]

// Examines both ends of an interrupted folder move, and prints a checklist for finishing it.
// It changes nothing in either folder.
data Options {
  script: Bool,           // print only the checklist, as a bash script
  questions: Bool,        // print only the questions, as a file to fill in
  answers: cli.File?,     // follow the answers in FILE
  report: cli.File?,      // also save the report in FILE, after what it holds
  source: cli.File,       // the folder that was being moved
  destination: cli.File,  // the folder that it was becoming, not the one above that
} where not (script and questions), "--questions can't be used with --script"

Options is cli.Cli {
  answers as "--answers FILE",
  report as "--report FILE",
  source as "SOURCE",
  destination as "DESTINATION"
}

type Overlap {}

fn read_answers(path: Path?) -> Answers {
  file = io.open(path else return Answers {})

  // The time is read first, so that a later save can't vouch for earlier answers. A date that's
  // after the last change comes from a wrong clock.
  metadata = file_details.metadata_of(file)
  answers.parse(file.read_all(), min(metadata.modified.moment(), metadata.changed.moment()))
}

fn examine(
  source_path: Path,
  destination_path: Path,
  given: Answers,
  report_path: Path?,
) -> Survey {
  source = io.Folder.open_to_read(source_path)
  destination = io.Folder.open_to_read(destination_path)
  if io.is_within(source_path, destination_path) or io.is_within(destination_path, source_path) {
    fail Overlap {}
  }

  tops = Tops { source: io.real_path(source_path), destination: io.real_path(destination_path) }
  (ours, theirs) = (End(:source, source), End(:destination, destination))
  if report_path is some(path) {
    report_file.check_outside(path, source_path, ours)
    report_file.check_outside(path, destination_path, theirs)
  }

  survey.examine(tops, ours, theirs, given)
}

fn say_unsaved(file: cli.File?, why: LogLine) -> u8 {
  name = file else panic("only --report saves anything")
  io.report(3, "move-survey: the report can't be saved in {name}: {why}")
}

fn main() -> u8 {
  // Rule 11: there's just one survey, and only `deliver` prints it.
  claim survey.examine.calls.size <= 1
  claim never uses Stdout except [deliver, cli.read, cli.report]
  claim if result == 2 { report_file.add never called }

  options = cli.read<Options>("move-survey") catch e { return cli.report(e) }
  (given, found) = {
    parsed = read_answers(options.answers?.path())
    surveyed =
      examine(options.source.path(), options.destination.path(), parsed, options.report?.path())
    (parsed, surveyed)
  } catch e {
    return match e {
      BadLine(bad) =>
        io.report(2, "move-survey: line {bad.line} of the answers: {bad.mistake.message}")
      Overlap(_) => io.report(2, "move-survey: the folders are the same, or one is in the other")
      io.Error(reason) => io.report(2, "move-survey: {reason}")
      BadPlace(:in_a_tree) => say_unsaved(options.report, "that would alter one of the two folders")
      BadPlace(:unreachable(reason)) => say_unsaved(options.report, "{reason}")
    }
  }

  deliver(options, given, found)
}

fn deliver(options: Options, given: Answers, found: Survey) -> u8 {
  // Rule 11: what's saved is this survey's report, and nobody gets a script without it.
  claim before report_file.add(_, text) {
    options.report is not none and text == report.write(found)
  }

  claim before io.write_stdout(_) { options.report is none or report_file.add returned _ }
  claim never uses Stdout except [io.write_stdout]
  claim if report_file.add failed { result == 3 }
  claim result != 2

  if options.report is some(file) {
    report_file.add(file.path(), report.write(found)) catch e {
      return say_unsaved(file, "{e.reason}")
    }
  }

  output = if options.script {
    script.write(found)
  } else if options.questions {
    questions.write(found, given)
  } else {
    report.write(found)
  }

  io.write_stdout(output) catch e {
    return io.report(3, "move-survey: the output is incomplete: {e}")
  }

  if found.is_complete { 0 } else { 1 }
}
