fn read(text: Str) -> List<(Text, Choice)> {
  parse(text, Moment.epoch()).given.map((_, answer) => (answer.path, answer.choice))
}

test "each kind of answer is read, and other lines are ignored" {
  expect read("""
    \u{feff}# agreed on Monday\r

    version destination words.txt\r
    version destination ./words.txt
    version ? words.txt
      deleted \t yes  old songs/ 
    renamed no 'a  b'/
    mode 750 .
    mode 0750 ./
    mode 2770 a//b
    owner 1234:50 $'two\\x0alines'
    """)
    == [
      ("words.txt", :version(:destination)),
      ("old songs", :deleted(true)),
      ("a  b", :renamed(false)),
      ("", :mode(0o750)),
      ("a/b", :mode(0o2770)),
      ("two\nlines", :owner((1234, 50))),
    ]
}

fn refusal(text: Str) -> BadLine? {
  _ = read(text) catch e { return e }
  none
}

test "a line that doesn't fit is refused, by its number" {
  (line, mistake) = each<(Str, Mistake)>(
    ("version newest a", :bad_answer),
    ("deleted maybe a", :bad_answer),
    ("mode 758 a", :bad_answer),
    ("mode 75 a", :bad_answer),
    ("mode 00750 a", :bad_answer),
    ("mode +75 a", :bad_answer),
    ("owner 1234 a", :bad_answer),
    ("owner mary:staff a", :bad_answer),
    ("owner 1:4294967295 a", :bad_answer),
    ("owner -1:0 a", :bad_answer),
    ("colour ? a", :bad_kind),
    ("deleted yes", :bad_form),
    ("deleted yes ''", :bad_form),
    ("deleted yes $'a", :bad_quoting),
    ("deleted yes $'a\\x2'", :bad_quoting),
    ("deleted yes 'a'b'", :bad_quoting),
    ("deleted yes /", :not_below),
    ("deleted yes /etc", :not_below),
    ("deleted yes ../old/a", :not_below),
    ("deleted yes a/../", :not_below),
    ("deleted yes $'\\x2e.'", :not_below),
    ("version both ./words.txt/", :answered_twice),
  )
  expect refusal("version source words.txt\n\n{line}\n") == BadLine { line: 3, mistake }
}

test "any path that the report prints is read back" {
  pieces: List<List<u8>> = [
    "a",
    " ",
    "'",
    "$'",
    "\\x41",
    "#",
    "?",
    "\n",
    "\u{a0}",
    "\u{feff}",
    "a/b",
  ].map(piece => copy piece.bytes) + [[0xff]]
  path = system.decode_file_name(each(pieces) + each(pieces) + each(pieces + [[]]))
  expect read("deleted no {quoting.for_people(path)}{each("", "/")}") == [(path, :deleted(false))]
}

test "no file makes it panic" (bytes: List<u8>, start: Kind) {
  _ = parse(concat(["{start.name} ? $'", bytes, "'"]), Moment.epoch()) catch _ { Answers {} }
}
