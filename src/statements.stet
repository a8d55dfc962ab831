// The syntax of a room file and of a record. Each line is a statement, such as
// `tray R1 R2 length=0.6m`: a keyword, some words and some settings. The reader and records modules
// give them their meaning.
import unicode
import ./measures { Count, Grams, Millimeters, Number, Percent, Units, Watts }

pub type FileKind = room | record

// A room's statements are read in this order, so each kind may only use the names of earlier kinds.
pub table Keyword | file: FileKind {
  feed            | :room
  rack            | :room
  strip           | :room
  junction        | :room
  tray            | :room
  device          | :room
  link            | :room
  pair            | :room
  stock           | :room
  cabling         | :room
  mounted         | :record
  cord            | :record
  cable           | :record
}

// Something that's wrong in a file. It has no line if it's about the whole file.
pub data Mistake { line: Int?, message: Text }

// Reading a setting removes it, so those that are left at the end are unknown.
pub type Statement {
  pub readonly line: Int,
  pub readonly keyword: Keyword,
  pub readonly words: List<Text> = [],
  settings: Map<Text, Text> = Map(),
}

pub fn parse(text: Str, file: FileKind = :room) -> List<Statement> {
  var statements = List<Statement>()
  for index, line in text.trim_prefix("\u{feff}").lines() {
    if unicode.trim(line).char_list().any(char => looks_like_line_break(char)) {
      message = "there's a line break in this line that isn't LF or CR LF"
      fail Mistake { line: index + 1, message }
    }

    (code, _comment) = line.cut('#')
    words = unicode.words(code).map(word => Text(word))
    if not words.is_empty() { statements.push(parse_statement(index + 1, words, file)) }
  }

  statements
}

// Some editors start a new line at these and others don't, so a comment could hide a statement.
fn looks_like_line_break(char: Char) -> Bool {
  char is '\r' | '\u{b}' | '\u{c}' | '\u{85}' | '\u{2028}' | '\u{2029}'
}

fn parse_statement(line: Int, words: [Text], file: FileKind) -> Statement {
  if words.any(word => word.char_list().any(char => char.is_unsafe_to_print())) {
    fail Mistake { line, message: "there's a control character in this line" }
  }

  keyword = Keyword.all.first_where(each => each.file == file and each.name == words[0]) else {
    known = Keyword.all.filter(each => each.file == file).map(each => each.name).join(", ")
    fail Mistake { line, message: "a line can't begin with '{words[0]}', only with: {known}" }
  }

  var statement = Statement { line, keyword }
  for word in words[1..] {
    if word.cut('=') is (key, some(value)) {
      if statement.has(key) { fail statement.mistake("{key}= is given twice") }
      statement.settings[key] = value
    } else {
      statement.words.push(word)
    }
  }

  statement
}

pub fn Statement.mistake(self, message: Str) -> Mistake { Mistake { line: @line, message } }

pub fn Statement.name(self) -> Text {
  [name] = @words else fail @mistake("{@keyword.name} takes one name")
  name
}

pub fn Statement.two_names(self) -> (Text, Text) {
  [first, second] = @words else fail @mistake("{@keyword.name} takes two names")
  if first == second { fail @mistake("{@keyword.name} takes two different names") }
  (first, second)
}

pub fn Statement.has(self, key: Str) -> Bool { @settings.has(key) }

pub fn Statement.text(edit self, key: Str) -> Text {
  value = @settings.swap_remove(key) else fail @mistake("{@keyword.name} needs {key}=")
  if value.is_empty() { fail @mistake("{key}= needs a value") }
  value
}

// What a bad value should have been.
const a_height = "a height such as 2U, up to {measures.max_units}U"
const a_number = "a whole number from 1, up to {measures.max_number.with_commas()}"
const a_count = "a whole number from 1, up to {measures.max_count.with_commas()}"
const whole_watts = "whole watts such as 650W, up to {measures.max_number.with_commas()}"
const a_percentage = "a whole percentage such as 10%, up to {measures.max_percent}%"
const a_weight = "a weight such as 7.5kg, up to {measures.max_kilograms.with_commas()} kg"
pub const length_limit = "up to {measures.max_meters.with_commas()} m"
const a_length = "a length such as 0.6m, {length_limit}"

const a_socket_list =
  "counts and connectors such as 8xC13 or 4xrj45,2xsfp, up to {measures.max_count.with_commas()}"

pub fn Statement.height(edit self, key: Str) -> Units {
  text = @text(key)
  measures.parse_height(text) else fail @bad_value(key, text, a_height)
}

pub fn Statement.number(edit self, key: Str) -> Number {
  text = @text(key)
  measures.parse_number(text) else fail @bad_value(key, text, a_number)
}

pub fn Statement.count(edit self, key: Str) -> Count {
  text = @text(key)
  measures.parse_count(text) else fail @bad_value(key, text, a_count)
}

pub fn Statement.watts(edit self, key: Str) -> Watts {
  text = @text(key)
  measures.parse_watts(text) else fail @bad_value(key, text, whole_watts)
}

pub fn Statement.percent(edit self, key: Str) -> Percent {
  text = @text(key)
  measures.parse_percent(text) else fail @bad_value(key, text, a_percentage)
}

pub fn Statement.weight(edit self, key: Str) -> Grams {
  text = @text(key)
  measures.parse_weight(text) else fail @bad_value(key, text, a_weight)
}

pub fn Statement.length(edit self, key: Str) -> Millimeters {
  text = @text(key)
  measures.parse_length(text) else fail @bad_value(key, text, a_length)
}

// Reads the number of an outlet or a port, and returns it counting from 0.
pub fn Statement.socket(edit self, key: Str) -> Size {
  text = @text(key)
  measures.parse_socket(text) else fail @bad_value(key, text, "a whole number from 1")
}

pub fn Statement.two_sockets(edit self, key: Str) -> (Size, Size) {
  text = @text(key)
  [some(first), some(second)] = text.split(',').map(number => measures.parse_socket(number))
    else fail @bad_value(key, text, "two whole numbers from 1, such as 1,5")
  (first, second)
}

// Reads a list such as "2xrj45,1xsfp", and returns the connector of each socket in turn.
pub fn Statement.sockets(edit self, key: Str) -> List<Text> {
  text = @text(key)
  var sockets = List<Text>()
  for group in text.split(',') {
    (count, connector) = parse_group(group) else fail @bad_value(key, text, a_socket_list)
    sockets.grow_by(count, connector)
  }

  sockets
}

fn parse_group(group: Str) -> (Count, Text)? {
  (digits, some(connector)) = group.cut('x') else return none
  if connector.is_empty() { return none }
  (try measures.parse_count(digits), connector)
}

fn Statement.bad_value(self, key: Str, text: Str, expected: Str) -> Mistake {
  @mistake("{key}={text}: expected {expected}")
}

// Refuses a setting that nothing has read, so that a misspelled limit isn't silently ignored.
pub fn Statement.finish(self) {
  if @settings.keys().first() is some(key) {
    fail @mistake("{@keyword.name} has no setting {key}=")
  }
}
