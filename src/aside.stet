// Says where things go when they're set aside. It goes by the listings alone, so that the next
// round looks in the same places.
import ./databases
import ./pairs { Ends, Pair }
import ./tree { Node }

const top_name = "Set aside"

// This has each path, at either end, that could be in the way.
pub type Places { taken: Map<Text, Ends> = Map(), top: Text = top_name }

pub fn Places.new(all: [Pair]) -> Places {
  var places = Places {}
  for pair in all {
    if pair.path.starts_with(top_name) { places.taken[pair.path] = pair.ends }
  }

  places.top = places.usable_folder(top_name)
  places
}

// Whether this path is among what has been set aside.
pub fn Places.holds(self, path: Str) -> Bool {
  tree.holds(@top, path) or tree.holds(top_name, path)
}

pub fn Places.is_taken(self, place: Str) -> Bool { @taken.has(place) }

// Where a folder's contents go. A folder that's there already is used, and anything else is
// avoided.
pub fn Places.for_folder(self, path: Str) -> Text {
  var place = copy @top
  if path.is_empty() { return place }

  for name in path.split('/') { place = @usable_folder("{place}/{name}") }
  place
}

// The folder in Set aside that stands for this one, if it has been made.
pub fn Places.counterpart_of(self, path: Str) -> Node? {
  (try @taken.get(@for_folder(path))).node_on(:destination)
}

fn Places.usable_folder(self, place: Str) -> Text {
  var number = 1
  while @taken.get(numbered(place, number)) is some(ends) and not ends.is_folder() { number += 1 }
  numbered(place, number)
}

// Where a file goes, unless that's taken.
fn Places.for_file(self, path: Str) -> Text {
  "{@for_folder(tree.parent(path) else panic("the top is a folder"))}/{tree.name(path)}"
}

// Where an earlier round may have put this file.
pub fn Places.used_for(self, path: Str) -> List<Text> {
  first = @for_file(path)
  var used = List<Text>()
  while @is_in_use(numbered(first, used.size + 1)) { used.push(numbered(first, used.size + 1)) }
  used.filter(place => @is_taken(place))
}

// `given` has the places that this round has given so far, each with the path that it's for.
pub fn Places.free_place(self, path: Str, given: Map<Text, Text>) -> Text {
  first = @for_file(path)
  var number = 1
  while @is_in_use(numbered(first, number)) or is_given(numbered(first, number), path, given) {
    number += 1
  }

  numbered(first, number)
}

// A database is put beside none but its own logs.
fn Places.is_in_use(self, place: Str) -> Bool {
  @is_taken(place) or databases.would_join_set(place, other => @is_taken(other))
}

fn is_given(place: Str, path: Str, given: Map<Text, Text>) -> Bool {
  given.has(place) or databases.would_join_set(place, neighbor => {
    given.get(neighbor) is some(other) and databases.stem(other) != databases.stem(path)
  })
}

fn numbered(place: Str, number: Int) -> Text {
  if number == 1 { place } else { tree.labeled(place, " ({number})") }
}
