// Reads the file in which people answer the survey's questions.
import system
import ./quoting
import ./tree { Owner }

pub table Kind | choices: Str {
  version      | "source or destination to give that one the name and set the other aside, or both"
  deleted      | "yes to set aside what's left, or no to keep it"
  renamed      | "yes to keep only the new name, or no to keep both names"
  mode         | "with a mode, such as 750"
  owner        | "with a user's and a group's number, such as 1234:50"
}

pub type Version = source | destination | both
pub type Choice = version(Version) | deleted(Bool) | renamed(Bool) | mode(Int) | owner(Owner)
pub data Answer { line: Int, kind: Kind, path: Text, choice: Choice }

pub fn Answer.is_yes(self) -> Bool { @choice is :deleted(true) | :renamed(true) }

// `saved` is when the file was last written. An answer is about the trees as they were then.
pub data Answers { saved: Moment = Moment.epoch(), given: Map<(Kind, Text), Answer> = Map() }

pub fn Answers.get(self, kind: Kind, path: Str) -> read Answer? { @given.get((kind, path)) }

pub spec fn Answers.gives(self, path: Text, kind: Kind, choice: Choice) -> Bool {
  @given.get((kind, path))?.choice == choice
}

// Whether any `deleted yes` is for this path or a folder above it.
pub fn Answers.says_deleted(self, path: Str) -> Bool {
  var above = path
  while @get(:deleted, above)?.choice != :deleted(true) {
    above = tree.parent(above) else return false
  }

  true
}

pub table Mistake | message: LogLine {
  bad_form        | "expected KIND ANSWER PATH"
  bad_kind        | "the kind isn't version, deleted, renamed, mode or owner"
  bad_answer      | "that isn't an answer to this kind of question"
  bad_quoting     | "the path isn't quoted as in the report"
  not_below       | "the path is absolute or has a .. part"
  answered_twice  | "an earlier line gives a different answer to this question"
}

pub data BadLine { line: Int, mistake: Mistake }

pub fn parse(bytes: [u8], saved: Moment) -> Answers {
  var answers = Answers { saved }

  // A name needn't be UTF-8, and some editors begin a file with a byte-order mark.
  text = system.decode_file_name(bytes)
  for index, each_line in text.trim_prefix("\u{feff}").lines() {
    line = index + 1
    parsed = parse_line(each_line.trim(), line) catch mistake { fail BadLine { line, mistake } }
    answer = parsed else continue
    if answers.given.get_or_insert((answer.kind, answer.path), answer).choice != answer.choice {
      fail BadLine { line, mistake: :answered_twice }
    }
  }

  answers
}

// Returns none for a line that answers nothing.
fn parse_line(text: Str, line: Int) -> Answer? {
  if text.is_empty() or text.starts_with("#") { return none }

  (kind_word, rest) = first_word(text)
  (word, written_path) = first_word(rest)
  kind = Kind.from_name(kind_word) else fail Mistake.bad_kind
  if written_path.is_empty() { fail Mistake.bad_form }

  path = parse_path(written_path)
  if word == "?" { return none }
  Answer { line, kind, path, choice: parse_choice(kind, word) else fail Mistake.bad_answer }
}

const blank = ascii_set(" \t")

fn first_word(text: Str) -> (Str, Str) {
  end = text.find_in(blank) else text.size
  (text[..end], text[end..].trim_start())
}

fn parse_choice(kind: Kind, word: Str) -> Choice? {
  match kind {
    :version => Choice.version(try Version.from_name(word))
    :deleted => Choice.deleted(try is_yes(word))
    :renamed => Choice.renamed(try is_yes(word))
    :mode => if 3 <= word.size <= 4 { Choice.mode(Int(try word.parse_digits(8))) } else { none }
    :owner => {
      (user, group) = word.cut(':')
      Choice.owner((try parse_id(user), try parse_id(try group)))
    }
  }
}

table is_yes(word: Str) -> Bool? {
  "yes" => true
  "no"  => false
  else  => none
}

const no_id = 0xffff_ffff  // To chown, this means that the owner stays.

fn parse_id(digits: Str) -> Int? {
  id = try digits.parse_digits(10)
  if id < no_id { Int(id) } else { none }
}

// Gives each path one spelling, which is the one that the listings use.
fn parse_path(written: Str) -> Text {
  path = quoting.from_people(written.trim_suffix("/")) else fail Mistake.bad_quoting
  if written == "/" or path.starts_with("/") or path.split('/').has("..") { fail Mistake.not_below }
  if path.is_empty() { fail Mistake.bad_form }
  path.split('/').filter(name => not name.is_empty() and name != ".").join("/")
}
