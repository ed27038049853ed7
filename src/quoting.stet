// A name may hold any byte but NUL, including ones that would fake a line or drive the terminal.
import system

// Quotes a path as one word for bash, on one line and with no control characters.
pub fn for_bash(path: Str) -> Text {
  if not path.chars.any(char => needs_escape(char)) { return "'{path}'" }

  var word = "$'"
  for char in path.chars {
    if needs_escape(char) {
      for byte in system.raw_name_bytes("{char}") { word.add("\\x{byte.hex(2)}") }
    } else {
      word.push_char(char)
    }
  }

  word + "'"
}

fn needs_escape(char: Char) -> Bool { char.is_unsafe_to_print() or char is '\'' | '\\' }

// Shows a path as it is, unless that would be unsafe or misleading.
pub fn for_people(path: Str) -> Text {
  if path.is_empty() { return "." }

  // Two spaces end a name on a line of the report.
  is_plain = path.trim() == path
    and not path.contains("  ")
    and not looks_quoted(path)
    and not path.chars.any(char => char.is_unsafe_to_print())
  if is_plain { path } else { for_bash(path) }
}

fn looks_quoted(text: Str) -> Bool {
  text.starts_with("$'") or (text.starts_with("'") and text.ends_with("'"))
}

// Reads a path as `for_people` shows it. Returns none if its quoting is broken.
pub fn from_people(shown: Str) -> Text? {
  if not looks_quoted(shown) { return shown }

  inside = try (try shown.trim_prefix("$").strip_prefix("'")).strip_suffix("'")
  if inside.has('\'') { return none }
  if not shown.starts_with("$") { return inside }

  pieces = inside.bytes.split('\\').list()
  var bytes = copy pieces[0]
  for piece in pieces[1..] {
    digits = try (try piece.strip_prefix("x")).slice(0, 2)
    bytes.push(u8(try digits.parse_digits(16)))
    bytes.extend(piece[3..])
  }

  system.decode_file_name(bytes)
}

expect for_bash("a $(b) ŋ") == "'a $(b) ŋ'"
expect for_bash("ts'ats\\") == `$'ts\x27ats\x5c'`
expect for_bash(system.decode_file_name([0xff, '\n', 'a'])) == `$'\xff\x0aa'`
expect for_people("ts'ats ŋ") == "ts'ats ŋ"
expect for_people("a ") == "'a '"
expect for_people("a\u{1b}[2J") == `$'a\x1b[2J'`
expect for_people("'a '") == `$'\x27a \x27'` and for_people("'okina") == "'okina"
expect for_people("a  (its copy is b)") == "'a  (its copy is b)'"
