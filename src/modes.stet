// Explains why a copy's mode isn't its source's. A mover gives each folder a working mode, fills
// it, and only then gives it its final one.
import ./later_work { is_untouched }
import ./timeline { Timeline }
import ./tree { Node }

pub type Modes =
  | same
  | unfinished
  | perhaps_unfinished  // A mode that a person set would have left the same times.
  | changed_in_source
  | changed_at_destination
  | unclear

// Whether the checklist gives the copy its source's mode.
pub fn Modes.follows_source(self) -> Bool { self is :unfinished | :changed_in_source }

pub fn Modes.needs_person(self) -> Bool { self is :perhaps_unfinished | :unclear }

// What mv, cp and rsync make a folder with, and what the common umasks give.
const working_modes = [0o700, 0o755, 0o775]
const set_id_bits = 0o6000

pub fn judge(path: Str, source: Node, replica: Node, move: Timeline?) -> Modes {
  // What has changed in any way since the stop may have been made private on purpose.
  claim if result is :unfinished | :changed_in_source { is_untouched(replica, move) }

  // With no birth time, a new mode looks like an arrival.
  claim if replica.born is none { not result.follows_source() }

  if source.mode == replica.mode or replica.kind is :link(_) { return :same }
  times = move else return :unclear

  runs_as_another =
    replica.kind is :file and (source.mode & set_id_bits) != 0 and source.owner != replica.owner
  if not times.could_have_left(replica) or runs_as_another { return :unclear }

  if times.was_set_since(replica) {
    return if times.was_set_since(source) { :unclear } else { :changed_at_destination }
  }

  was_being_filled =
    replica.kind is :folder and tree.holds(path, times.last) and working_modes.has(replica.mode)

  // A later write hides whether someone also set the mode.
  if times.is_since(replica.changed) and not was_being_filled { return :unclear }

  is_hidden = replica.born is none or (replica.kind is :folder and not times.is_as_left(replica))
  match (times.was_set_since(source), is_hidden) {
    (false, false) => :unfinished
    (false, true) => :perhaps_unfinished
    (true, false) => :changed_in_source
    (true, true) => :unclear
  }
}
