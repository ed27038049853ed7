// Says what "since the stop" means in the claims. The code has its own slack, in timeline.stet, and
// the two are kept apart so that one slip can't change both.
import ./timeline { Timeline }
import ./tree { Node }

const promised_slack = 2s  // README.md gives this.

// Any change after this is later work.
pub spec fn cutoff(times: Timeline) -> Moment { times.stop + promised_slack }

// Whether the move was dated, and this hasn't changed in any way since it stopped.
pub spec fn is_untouched(node: Node, move: Timeline?) -> Bool {
  move is some(times) and node.changed <= cutoff(times)
}

// A write sets both times, so a date that's after the last change isn't one.
pub spec fn was_written_since(node: Node, times: Timeline) -> Bool {
  cutoff(times) < node.modified <= node.changed + promised_slack
}
