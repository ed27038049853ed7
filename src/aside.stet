// Says where things go when they're set aside. It goes by the listings alone, so that the next
// round looks in the same places.
import ./findings { Entry }
import ./pairs { Pair }
import ./tree

const top_name = "Set aside"

// For each path at either end that could be in the way, whether it's a folder that can be used.
pub type Places { is_folder: Map<Text, Bool> = Map(), top: Text = top_name }

pub fn Places.new(all: [Pair]) -> Places {
  var places = Places {}
  for pair in all {
    if is_near(pair) { places.is_folder[pair.path] = pair.ends.is_folder() }
  }

  places.top = places.usable_folder(top_name)
  places
}

pub fn Places.among(entries: [Entry]) -> Places {
  Places(entries.filter_map(entry => if is_near(entry.pair) { entry.pair } else { none }))
}

fn is_near(pair: Pair) -> Bool { pair.path.starts_with(top_name) }

// Whether this path is among what has been set aside.
pub fn Places.holds(self, path: Str) -> Bool {
  tree.holds(@top, path) or tree.holds(top_name, path)
}

pub fn Places.is_taken(self, place: Str) -> Bool { @is_folder.has(place) }

// Where a folder's contents go. A folder that's there already is used, and anything else is
// avoided.
pub fn Places.for_folder(self, path: Str) -> Text {
  var place = copy @top
  if path.is_empty() { return place }

  for name in path.split('/') { place = @usable_folder("{place}/{name}") }
  place
}

fn Places.usable_folder(self, place: Str) -> Text {
  var number = 1
  while @is_folder.get(numbered(place, number)) == false { number += 1 }
  numbered(place, number)
}

// Where a file goes, unless that's taken.
pub fn Places.for_file(self, path: Str) -> Text {
  "{@for_folder(tree.parent(path) else panic("the top is a folder"))}/{tree.name(path)}"
}

// Where an earlier round may have put this file.
pub fn Places.used_for(self, path: Str) -> List<Text> {
  first = @for_file(path)
  var used = List<Text>()
  while @is_taken(numbered(first, used.size + 1)) { used.push(numbered(first, used.size + 1)) }
  used
}

pub fn numbered(place: Str, number: Int) -> Text {
  if number == 1 { place } else { tree.labeled(place, " ({number})") }
}
