// Splits an agreement's text into statements, and reads the words and numbers on their lines.

import ./bounds { max_whole_number }
import ./water { Level, Minutes }

// Why an agreement was refused. Lines count from 1, and line 0 is the agreement as a whole.
pub data Mistake { line: Int, message: Text }

pub Mistake is Shown {
  fn text(self) -> Text { "line {@line}: {@message}" }
}

// A line that starts at the margin, and the indented lines below it.
pub data Statement { head: Line, body: List<Line> }

// A line's words, which are read from left to right.
pub type Line { pub readonly number: Int, words: List<Str>, next: Size = 0 }
  where next <= words.size

type Meters = Decimal(3)

pub fn statements(source: [u8]) -> List<Statement> {
  var found = List<Statement>()
  without_byte_order_mark = source.strip_prefix("\u{feff}") else source
  for index, bytes in without_byte_order_mark.split('\n').list() {
    number = index + 1
    text = bytes.utf8() else fail Mistake { line: number, message: "this isn't UTF-8 text" }
    line = Line { number, words: text.cut('#').0.words().list() }
    if has_other_break(text) {
      fail line.mistake("this line has a break in it that isn't a newline")
    }

    if line.is_done() { continue }

    if text.starts_with(" ") or text.starts_with("\t") {
      edit statement = found.last() else fail line.mistake("the first line can't be indented")
      statement.body.push(line)
    } else {
      found.push(Statement { head: line, body: [] })
    }
  }

  found
}

// Some editors start a new line at these and some don't. So what follows one could look like a rule
// to the commission, and be read as part of a comment or a title.
fn has_other_break(line: Str) -> Bool {
  ["\r", "\u{b}", "\u{c}", "\u{85}", "\u{2028}", "\u{2029}"].any(mark => line.trim().contains(mark))
}

pub fn Line.mistake(self, message: Str) -> Mistake { Mistake { line: @number, message } }

// Says that the next word isn't what belongs there.
pub fn Line.expected(self, what: Str) -> Mistake {
  found = if @words.get(@next) is some(word) { "'{word}'" } else { "the end of the line" }
  @mistake("expected {what}, but found {found}")
}

pub fn Line.is_done(self) -> Bool { @next >= @words.size }

pub fn Line.is_at(self, word: Str) -> Bool { @words.get(@next) == word }

pub fn Line.finish(self) {
  if not @is_done() { fail @expected("the end of the line") }
}

// Reads the next word only if it's this one.
pub fn Line.accept(edit self, word: Str) -> Bool {
  if not @is_at(word) { return false }
  @next += 1
  true
}

// If the next word ends with this, takes that off and leaves the rest of the word to be read.
pub fn Line.accept_suffix(edit self, suffix: Str) -> Bool {
  word = @words.get(@next) else return false
  @words[@next] = word.strip_suffix(suffix) else return false
  true
}

pub fn Line.keywords(edit self, phrase: Str) {
  for word in phrase.words() {
    if not @accept(word) { fail @expected("'{word}'") }
  }
}

// Reads the next word as whatever `meaning` makes of it. `what` describes it for a mistake.
pub fn Line.read<T: Owned>(edit self, what: Str, meaning: fn(Str) -> T?) -> T {
  word = @words.get(@next) else fail @expected(what)
  value = meaning(word) else fail @expected(what)
  @next += 1
  value
}

pub fn Line.new_name(edit self, kind: Str, is_taken: fn(Str) -> Bool) -> Text {
  name = @read<Text>("a name for the {kind}", word => word)
  if is_taken(name) { fail @mistake("there's already a {kind} named {name}") }
  name
}

pub fn Line.rest(edit self) -> Text {
  text = @words[@next..].join(" ")
  @next = @words.size
  text
}

pub fn Line.whole_number(edit self, least: Int = 0) -> Int {
  @read("a whole number from {least} to {max_whole_number}", word => {
    number = try word.to_int()
    if least <= number <= max_whole_number { some(number) } else { none }
  })
}

pub fn Line.minutes(edit self) -> Minutes {
  minutes = @whole_number(least: 1)
  if not @accept("minute") { @keywords("minutes") }
  minutes
}

pub fn Line.level(edit self) -> Level {
  what = "a level from -10000 to 10000 meters, with at most 3 decimals"
  @read<Level>(what, word => Level.of((try Meters.read(word)).units))
}
