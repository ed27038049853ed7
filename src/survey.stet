// Draws every conclusion from the pairs, with no further look at the disks.
import ./checklist { Checklist }
import ./findings { Entry }
import ./pairs { Pair }
import ./renames
import ./story { Story }
import ./timeline { Timeline }

// The absolute paths of the two folders.
pub data Tops { source: Text, destination: Text }

pub data Survey {
  tops: Tops,
  is_complete: Bool,
  move: (Timeline, Story)?,
  entries: List<Entry>,
  steps: Checklist,
}

pub fn conclude(take tops: Tops, take all: List<Pair>) -> Survey {
  // The guesses change none of the facts that the steps are planned from.
  claim result.entries.size == (old all).size
  claim every at, entry in result.entries { entry.pair == (old all)[at] }
  claim result.steps == checklist.plan(result.entries)
  claim result.is_complete == pairs.is_complete(old all)
  claim findings.are_partials_beginnings(result.entries)

  is_complete = pairs.is_complete(all)
  inferred = timeline.infer(all)
  var entries = findings.explain(all, inferred), move: (Timeline, Story)? = none
  if inferred is some(times) {
    renames.explain(edit entries, times)
    told = story.infer(entries, times)
    told.revise(edit entries)
    move = (times, told)
  }

  steps = checklist.plan(entries)
  Survey { tops, is_complete, move, entries, steps }
}
