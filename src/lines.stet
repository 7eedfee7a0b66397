// Reads the word-by-word lines that the harvester's file and the price lists are written in.
import unicode
import ./names { is_any_space, trim_name }
import ./units { Distance, Number, Step, Unit }

// Something wrong in an input file. `line` is none if it's about the whole file.
pub data Mistake { line: Int?, message: Text }

pub type Line { pub readonly number: Int, pub readonly text: Text, words: List<Text>, at: Size = 0 }

// Leaves out blank lines and comments. Only a whole line can be a comment, since grades have names
// such as "#2 Saw".
pub fn split(text: Str) -> List<Line> {
  var lines = List<Line>()
  for index, line in text.trim_prefix("\u{feff}").lines() {
    // Editors disagree on whether these end a line, and either guess could raise a price.
    if unicode.trim(line).char_list().any(is_line_break) {
      message = "this line has an unusual line break in it, so type that again with Enter"
      fail Mistake { line: index + 1, message }
    }

    words = line.words().map(word => Text(word))
    if words.is_empty() or words[0].starts_with("#") { continue }
    lines.push(Line { number: index + 1, text: words.join(" "), words })
  }

  lines
}

fn is_line_break(c: Char) -> Bool {
  c is '\r' | '\u{b}' | '\u{c}' | '\u{85}' | '\u{2028}' | '\u{2029}'
}

pub fn Line.mistake(self, message: Str) -> Mistake { Mistake { line: @number, message } }

pub fn Line.expected(self, what: Str) -> Mistake {
  word = @words.get(@at) else return @mistake("expected {what} at the end of the line")
  @mistake("expected {what}, but found '{word}'")
}

pub fn Line.is_finished(self) -> Bool { @at >= @words.size }

pub fn Line.finish(self) {
  if not @is_finished() { fail @expected("the end of the line") }
}

// Moves past `phrase` if it comes next, in any case, and says whether it did.
pub fn Line.accept(edit self, phrase: Str) -> Bool {
  var at = @at
  for wanted in phrase.words() {
    word = @words.get(at) else return false
    if not word.equals_no_case_ascii(wanted) { return false }
    at += 1
  }

  @at = at
  true
}

// Like `accept`, for the words that begin a line of names. It drops any kind of space from around
// the rest of the line.
pub fn Line.accept_label(edit self, label: Str) -> Bool {
  if not @text.first_bytes(label.size).equals_no_case_ascii(label) { return false }
  (gap, rest) = unicode.split_prefix_where(@text[label.size..], is_any_space)
  if gap.is_empty() and not rest.is_empty() { return false }

  (@words, @at) = (trim_name(rest).words().map(word => Text(word)), 0)
  true
}

pub fn Line.read_phrase(edit self, phrase: Str) {
  if not @accept(phrase) { fail @expected("'{phrase}'") }
}

pub fn Line.read_word(edit self, what: Str) -> Text {
  word = @words.get(@at) else fail @expected(what)
  @at += 1
  word
}

// Reads the rest of the line as free text, which can't be empty.
pub fn Line.read_rest(edit self, what: Str) -> Text {
  if @is_finished() { fail @expected(what) }
  rest = @words[@at..].join(" ")
  @at = @words.size
  rest
}

pub fn Line.accept_number(edit self) -> Number? {
  number = try units.read_number(try @words.get(@at))
  @at += 1
  number
}

pub fn Line.read_number(edit self) -> Number {
  @accept_number() else fail @expected("a number from 0 to a billion with at most 4 decimal places")
}

pub fn Line.read_unit(edit self) -> Unit {
  unit = Unit.read((@words.get(@at) else "").lower_ascii())
    else fail @expected("a unit (mm, cm, m, in or ft)")
  @at += 1
  unit
}

pub fn Line.convert(self, number: Number, unit: Unit) -> Distance {
  unit.distance(number) else fail @mistake("a size can't be over 100 m")
}

pub fn Line.read_distance(edit self) -> Distance {
  number = @read_number()
  unit = @read_unit()
  @convert(number, unit)
}

pub fn Line.read_step(edit self) -> Step {
  distance = @read_distance()
  Step.of(distance) else fail @mistake("this size has to be above 0")
}

// Fills in a setting that may be given only once.
pub fn Line.set<T>(self, edit setting: T?, take value: T) {
  if setting is not none { fail @mistake("this was already set on an earlier line") }
  setting = value
}
