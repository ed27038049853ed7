// Looks for the copies that are under another name. Names, sizes and times only propose a pair, and
// the bytes decide.
import ./answers { Answers }
import ./aside_copies
import ./drafts
import ./joins
import ./look_alikes
import ./pairs { End, Pair }

pub fn find(edit all: [Pair], answers: Answers, source: End, destination: End) {
  claim never uses files except [files.read]
  claim joins.are_true(all, old all, source, destination)

  // A copy in Set aside would otherwise pass for a renamed one.
  aside_copies.find(edit all, answers, source, destination)
  joins.by_bytes(edit all, drafts.by_temporary_name(all), :beginning, source, destination)
  look_alikes.find(edit all, source, destination)

  // It's the look-alikes that show which folders were renamed.
  joins.by_bytes(edit all, drafts.in_renamed_folders(all), :beginning, source, destination)
}
