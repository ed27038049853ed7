// move-survey SOURCE DESTINATION
import cli
import io
import ./pairs { End }

// The survey alters neither tree, nor any other file.
claim never uses files except [files.read]

// Examines both ends of an interrupted folder move, and prints a checklist for finishing it.
// It changes nothing.
data Options {
  source: cli.File,       // the folder that was being moved
  destination: cli.File,  // the folder that it was becoming, not the one above that
}

Options is cli.Cli { source as "SOURCE", destination as "DESTINATION" }

type Overlap {}

// Returns the exit code.
fn survey(source_path: Path, destination_path: Path) -> u8 {
  source = io.Folder.open_to_read(source_path)
  destination = io.Folder.open_to_read(destination_path)
  if io.is_within(source_path, destination_path) or io.is_within(destination_path, source_path) {
    fail Overlap {}
  }

  found = pairs.pair_up(End(:source, source), End(:destination, destination))
  Console.print("{found.size} paths")
  if pairs.is_complete(found) { 0 } else { 1 }
}

fn main() -> u8 {
  options = cli.read<Options>("move-survey") catch e { return cli.report(e) }
  survey(options.source.path(), options.destination.path()) catch e {
    match e {
      Overlap(_) => io.report(2, "move-survey: the folders are the same, or one is in the other")
      io.Error(reason) => io.report(2, "move-survey: {reason}")
    }
  }
}
