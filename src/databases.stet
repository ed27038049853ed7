// Keeps a database with its own logs. SQLite replays whatever log it finds beside one, so a log
// from another version wipes out work, though every byte was copied.
//
// Three questions are asked about sets, and they need different answers:
// - `sets_in` gives the sets that are there. Those may be left to a person, so it's strict, and
//   wants a database that could be a regular file.
// - `possible_sets` gives the names that could form one once a round has added its own. The
//   database may yet come, so it goes by the names alone.
// - `would_join_set` is about one name that's yet to be given, so it looks only at that name's
//   neighbors, and not through every path. steps.bash has the same test, in `is_set_whole`.
import ./findings { Entry }
import ./pairs { Pair, Side }

const log_endings: List<Text> = ["-wal", "-shm", "-journal"]

fn database_of(log: Str) -> Str? {
  log.strip_suffix(try log_endings.first_where(ending => log.ends_with(ending)))
}

// A database and its logs have the same stem.
pub fn stem(path: Str) -> Str {
  var shortest = path
  while database_of(shortest) is some(database) { shortest = database }
  shortest
}

expect stem("a/cards.db-wal") == "a/cards.db" and stem("a-shm/walrus") == "a-shm/walrus"

// Whether a file with this name would have a log, a database or a fellow log beside it.
pub fn would_join_set(path: Str, is_taken: fn(Str) -> Bool) -> Bool {
  var names = log_endings.map(ending => "{path}{ending}")
  if database_of(path) is some(database) {
    names += [copy database] + log_endings.map(ending => "{database}{ending}")
  }

  names.any(name => name != path and is_taken(name))
}

// Groups the files' names, and these others, by their stems. A name that's alone is left out.
pub fn possible_sets(entries: [Entry], others: [Text]) -> Map<Text, Set<Text>> {
  var names = copy others, found = Map<Text, Set<Text>>()
  for entry in entries {
    if not entry.pair.ends.is_folder() { names.push(entry.pair.path) }
  }

  for name in names {
    if stem(name) != name { found.get_or_insert(stem(name), Set()).add(name) }
  }

  for name in names {
    if edit found.get(name) is some(set) { set.add(name) }
  }

  found.retain((_, set) => set.size > 1)
  found
}

// Leaves a set to a person unless it's all at one end, or is the same at both.
pub fn keep_together(edit all: [Pair]) {
  claim all.size == (old all).size
  claim every at, pair in all {
    pair.path == (old all)[at].path
      and pair.ends == (old all)[at].ends
      and (pair.twin is none or pair.twin == (old all)[at].twin)
      and (pair.belongs_with == (old all)[at].belongs_with or not pair.ends.is_folder())
  }

  var left = Map<Text, List<Text>>(), unmatched = Set<Text>()
  for _, members in sets_in(all) {
    paths = members.map(pair => pair.path)
    if not is_renamed_whole(members) { unmatched.extend(paths) }
    if is_mixed(members) {
      for path in paths { left[path] = paths.filter(other => other != path) }
    }
  }

  for edit pair in all {
    if not pair.ends.is_folder() and left.get(pair.path) is some(others) {
      pair.belongs_with = others
    }
  }

  forget_renames(edit all, unmatched)
}

// Each set has its database first.
fn sets_in(all: [Pair]) -> Map<Text, List<Pair>> {
  with_logs = Set.of(all.filter_map(pair => {
    if pair.ends.is_folder() { none } else { copy try database_of(pair.path) }
  }))

  // A log may have logs of its own, and they're all one set.
  var sets = Map<Text, List<Pair>>(), set_of = Map<Text, Text>()
  for pair in all {
    if pair.ends.is_folder() { continue }

    is_database = with_logs.has(pair.path) and may_be_file(pair)
    name: Text = match database_of(pair.path) {
      some(database) if set_of.has(database) => set_of[database]
      _ if is_database => pair.path
      else => continue
    }

    sets.get_or_insert(name, []).push(pair)
    if is_database { set_of[pair.path] = name }
  }

  sets
}

fn may_be_file(pair: Pair) -> Bool {
  if pair.ends is :blocked(obstacle) { return obstacle is not :special }
  Side.all.any(side => pair.ends.node_on(side)?.kind == :file)
}

// What couldn't be compared isn't taken to match.
fn is_mixed(members: [Pair]) -> Bool {
  not members.all(pair => pair.ends is :source_only(_))
    and not members.all(pair => pair.ends is :destination_only(_))
    and not members.all(pair => pair.ends is :files(files) and files.likeness is :identical)
}

// Whether each has a twin, and those belong together in the same way.
fn is_renamed_whole(members: [Pair]) -> Bool {
  database = members[0]
  new_name = (database.twin else return false).path
  members.all(pair => {
    pair.twin is some(twin)
      and twin.likeness is :identical
      and twin.path == "{new_name}{pair.path[database.path.size..]}"
  })
}

// Otherwise part of a set would be removed for its renamed copy, and the rest copied without it.
fn forget_renames(edit all: [Pair], in_source: Set<Text>) {
  claim all.size == (old all).size
  claim every at, pair in all {
    pair == (old all)[at] or pair == Pair { ..(old all)[at], twin: none }
  }

  var parted = Set<Text>()
  for pair in all {
    if pair.ends is :destination_only(_)
        and pair.twin is some(twin)
        and twin.likeness is :identical
        and in_source.has(twin.path) {
      parted.extend([pair.path, twin.path])
    }
  }

  for edit pair in all {
    if parted.has(pair.path) { pair.twin = none }
  }
}
