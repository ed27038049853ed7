// Works out when the mover ran, from when things arrived at the destination.
//
// A mover creates one thing straight after another, so its work is an unbroken run of birth times.
// People come back later, and leave other runs.
import ./findings { Entry }
import ./pairs { Pair }
import ./tree { Node }

const clock_slack = 2s    // FAT rounds times to this, and it's the coarsest in common use.
const longest_pause = 2m  // A mover that's quiet for longer has stopped.
const slowest_bytes_per_ms = 1000

pub data Timeline {
  start: Moment,
  stop: Moment,
  last: Text,  // the last path that the mover can be seen to have begun
  is_doubtful: Bool = false,  // People working on both sides at once would leave the same times.
  made_the_top: Bool = false,  // So no earlier run can have been the real move.
  may_be_later_work: Bool = false,  // The real move may have come before this run of copies.
  // Work on a large copy can pass for the mover's slow write, and so move the stop. If the stop is
  // that late, this is when later work could have begun.
  doubtful_after: Moment? = none,
}

pub fn is_clearly_after(later: Moment, earlier: Moment) -> Bool { later > earlier + clock_slack }

pub fn Timeline.is_since(self, time: Moment) -> Bool { is_clearly_after(time, @stop) }

// The same, but allowing that work on a large copy may have moved the stop.
pub fn Timeline.may_be_since(self, time: Moment) -> Bool {
  @is_since(time) or (@doubtful_after is some(earliest) and time > earliest)
}

// Whether this has changed in any way since the stop. Only a file can have taken long to write.
pub fn Timeline.has_changed(self, node: Node) -> Bool {
  if node.kind is :folder { @may_be_since(node.changed) } else { @is_since(node.changed) }
}

// Whether someone has made this since the stop, or for a file, written to it.
pub fn Timeline.is_fresh(self, node: Node) -> Bool {
  (node.born is some(born) and @is_since(born))
    or (node.kind is not :folder and @is_since(node.modified) and not is_postdated(node))
}

// Whether this arrived during the move, and hasn't been written to since.
pub fn Timeline.could_have_left(self, replica: Node) -> Bool {
  arrival_of(replica) >= @start and not @is_fresh(replica)
}

// Whether nobody but the mover can have had a hand in this.
pub fn Timeline.is_movers_alone(self, replica: Node) -> Bool {
  @made_the_top and not @is_since(replica.changed)
}

// Whether the mover appears to have made this, and it hasn't changed in any way since the stop.
pub fn Timeline.is_as_left(self, replica: Node) -> Bool {
  replica.born is not none
    and @could_have_left(replica)
    and not @may_be_since(replica.changed)
    and not @may_be_later_work
}

// Whether this is the mover's copy of a file, unchanged in any way since the mover left it. People
// may have been at work during the move too. An edit to a large file can pass for a slow write, so
// no copy is allowed longer than a pause.
pub fn Timeline.is_untouched_copy(self, path: Str, replica: Node) -> Bool {
  allowed = if path == @last { longest_pause } else { time_to_copy(replica) + clock_slack }
  replica.kind is :file
    and @is_as_left(replica)
    and replica.changed <= arrival_of(replica) + min(allowed, longest_pause)
}

// Whether its last change came after the stop and wasn't a write, as a new mode or name isn't.
pub fn Timeline.was_set_since(self, node: Node) -> Bool {
  @is_since(node.changed) and (is_clearly_after(node.changed, node.modified) or is_postdated(node))
}

// With no birth time, the last change is the best that we have.
pub fn arrival_of(node: Node) -> Moment { node.born else node.changed }

// Whether this arrived in the same run as the other, or later.
pub fn is_no_older(node: Node, other: Node) -> Bool {
  arrival_of(node) + longest_pause >= arrival_of(other)
}

// A write sets both times, so a date that's after the last change comes from a wrong clock.
fn is_postdated(node: Node) -> Bool { is_clearly_after(node.modified, node.changed) }

// Whether its time comes from elsewhere, as that of a finished copy does if the mover kept it.
pub fn is_redated(node: Node) -> Bool {
  is_clearly_after(arrival_of(node), node.modified) or is_postdated(node)
}

// How much something at the destination looks like a mover's work. Only a `strong` sign has a
// counterpart in the source. A `weak` one might have been unpacked or copied from anywhere.
type Sign = absent | weak | strong

data Arrival {
  path: Text,
  at: Moment,
  node: Node,
  sign: Sign,
  is_short: Bool,
  is_in_source: Bool,
  is_match: Bool,  // It's a folder that the source has too, or a file that matches the source's.
}

// Returns none if nothing at the destination looks like a mover's work.
pub fn infer(pairs: [Pair]) -> Timeline? {
  var arrivals = pairs.filter_map(pair => arrival_in(pair))

  // Of those that arrived in one tick of the clock, a half-written file is likeliest to be last,
  // and then one that hasn't been removed from the source yet.
  arrivals.sort_by(arrival => (arrival.at, arrival.is_short, arrival.is_in_source))

  is_doubtful = arrivals.all(arrival => arrival.sign is :absent)
  if is_doubtful { mark_by_removal(edit arrivals, pairs) }

  run = try runs_of(arrivals).max_by(each => rank(each))
  last = try last_begun(run)
  made_the_top = run.any(arrival => arrival.path.is_empty())
  (stop, sure_until) = (last.last_write(), (try last_sign(run)).at + longest_pause)
  Timeline {
    start: run[0].at,
    stop,
    last: last.path,
    is_doubtful,
    made_the_top,
    may_be_later_work: not made_the_top and may_be_later_work(run, arrivals),
    doubtful_after: if stop > sure_until { sure_until } else { none },
  }
}

// It may be if it matches nothing in the source, since that can be just files that people saved, or
// if something came before it that a mover could have left.
fn may_be_later_work(run: [Arrival], all: [Arrival]) -> Bool {
  not run.any(arrival => arrival.is_match)
    or all.any(arrival => arrival.at < run[0].at and arrival.may_be_movers())
}

// A plain copy whose source has gone leaves no sign, so any file may be a mover's. A folder with no
// sign is likelier to be the top, or a new drive's lost+found.
fn Arrival.may_be_movers(self) -> Bool { @sign is not :absent or @node.kind is not :folder }

fn arrival_in(pair: Pair) -> Arrival? {
  (node, sign) = match pair.ends {
    :source_only(_) | :blocked(_) => return none
    :destination_only(replica) if pair.is_short_copy() => (replica, Sign.strong)
    :destination_only(replica) =>
      (replica, if is_redated(replica) { Sign.weak } else { Sign.absent })
    // People often make the top folder themselves.
    :folders(_, replica) => (replica, if pair.path.is_empty() { Sign.absent } else { Sign.strong })
    :files(files) => {
      is_copy = files.likeness is not :different or is_redated(files.replica)
      (files.replica, if is_copy { Sign.strong } else { Sign.absent })
    }
  }

  // A folder changes with each name that's added to it, so only its birth can date it.
  if node.kind is :folder and node.born is none { return none }
  is_in_source = pair.ends is :files(_) or pair.twin is not none
  Arrival {
    path: pair.path,
    at: arrival_of(node),
    node,
    sign,
    is_short: pair.is_short_copy(),
    is_in_source,
    is_match: pair.ends is :folders(_, _)
      or (pair.ends is :files(files) and files.likeness is :identical),
  }
}

// A mover that keeps no times leaves no sign on what it has removed from the source. But if that's
// all there is, its last removal changed the source's top straight after its last copy.
fn mark_by_removal(edit arrivals: [Arrival], pairs: [Pair]) {
  some(:folders(top, _)) = pairs.first()?.ends else return

  // A name that was given in the source would explain that change too.
  var named_at = Moment.epoch()
  for pair in pairs {
    if pair.ends is :source_only(node) and not is_clearly_after(node.changed, top.modified) {
      named_at = max(named_at, node.changed)
    }
  }

  for edit arrival in arrivals {
    is_just_before = named_at < arrival.at <= top.modified
      and not is_clearly_after(top.modified, arrival.finished_at())
    if is_just_before and not arrival.path.is_empty() { arrival.sign = :weak }
  }
}

fn runs_of(arrivals: [Arrival]) -> List<[Arrival]> {
  var runs = List<[Arrival]>(), first = 0, deadline = Moment.epoch()
  for index, arrival in arrivals {
    if index > first and arrival.earliest_start() > deadline {
      runs.push(arrivals[first..index])
      first = index
    }

    deadline = max(deadline, arrival.latest_end() + longest_pause)
  }

  if first < arrivals.size { runs.push(arrivals[first..]) }
  runs
}

// Every run of arrivals, with its start and its end. Once a round of finishing is taken for the
// move, these still say when the mover's own copies were made.
pub type Runs { move: Timeline?, spans: List<(Moment, Moment)> }

pub fn Runs.new(entries: [Entry], take move: Timeline?) -> Runs {
  arrivals = entries.filter_map(entry => arrival_in(entry.pair)).sorted_by(arrival => arrival.at)
  spans = runs_of(arrivals).map(run => (run[0].at, run[run.size - 1].finished_at()))
  Runs { move, spans }
}

// The move's timeline, or if this is older than that, the timeline of the run that it arrived in.
pub fn Runs.around(self, replica: Node) -> Timeline? {
  arrival = arrival_of(replica)
  if @move is some(times) and arrival >= times.start { return times }

  (start, stop) = try @spans.get(@spans.partition_point(span => span.0 <= arrival) - 1)
  Timeline { start, stop, last: "" }
}

// The mover's run is the one that ranks highest. A run that ends in a short copy was cut off, but
// short copies on their own may be files that someone shortened and saved.
fn rank(run: [Arrival]) -> (Bool, Bool, Int, Int) {
  whole_copies = run.count(arrival => arrival.sign is not :absent and not arrival.is_short)
  was_cut_off = whole_copies > 0 and last_sign(run) is some(last) and last.is_short
  (was_cut_off, run.any(arrival => arrival.sign is :strong), whole_copies, -run[0].at.micros())
}

fn last_sign(run: [Arrival]) -> read Arrival? {
  run.last_where(arrival => arrival.sign is not :absent)
}

// What follows the last sign with no pause is the mover's too. It may be a plain copy whose source
// has gone, or one that has been edited.
fn last_begun(run: [Arrival]) -> read Arrival? {
  var last = try run.find_last_where(arrival => arrival.sign is not :absent)
  while run.get(last + 1) is some(next) and not is_clearly_after(next.at, run[last].finished_at()) {
    last += 1
  }

  run[last]
}

fn time_to_copy(node: Node) -> Duration { Duration.from_ms(node.size / slowest_bytes_per_ms) }

// With no birth time, a copy is dated by its end.
fn Arrival.earliest_start(self) -> Moment {
  if @node.born is none and @sign is not :absent { @at - time_to_copy(@node) } else { @at }
}

// No write comes after the last change. But FAT sets that time back along with the other.
fn Arrival.latest_end(self) -> Moment {
  slowest = @at + time_to_copy(@node)
  if @node.changed < @at { slowest } else { min(slowest, @node.changed) }
}

fn Arrival.finished_at(self) -> Moment { @during_copy(@node.changed) }

// Only a write or a birth dates the stop. Any other change may be a mode that a person set.
fn Arrival.last_write(self) -> Moment {
  if is_postdated(@node) { @at } else { @during_copy(@node.modified) }
}

// Returns `time` if the mover could still have been copying this then, and otherwise its arrival.
// A copy that was cut off may have stalled first, though not over a few bytes.
fn Arrival.during_copy(self, time: Moment) -> Moment {
  stall = if @is_short { min(time_to_copy(@node) * 100, longest_pause) } else { 0s }
  if @at <= time <= @at + time_to_copy(@node) + stall + clock_slack { time } else { @at }
}
