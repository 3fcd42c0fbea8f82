// One line of a farm file: some words in order, and some `key=value` settings in any order.
// A reader takes what it expects, and `finish` refuses whatever is left, so a typo is never
// ignored.
import unicode

pub data Mistake { line: Int?, message: Text }

pub Mistake is Shown {
  fn text(self) -> Text {
    if @line is some(line) { "line {line}: {@message}" } else { @message }
  }
}

pub type Statement { pub readonly line: Int, words: Deque<Text>, settings: Map<Text, Text> }

// Leaves out blank lines, and comments, which go from a # to the end of the line.
pub fn split(text: Str) -> List<Statement> {
  var statements = List<Statement>()

  // `lines` drops a byte-order mark at the very start.
  for index, line in with_line_feeds(text).lines() {
    var statement = Statement { line: index + 1, words: Deque(), settings: Map() }
    for word in unicode.words(line.cut('#').0) { statement.add(word) }
    if statement.has_words() or not statement.settings.is_empty() { statements.push(statement) }
  }

  statements
}

// Pasted text can end a line in any of these ways, and a comment mustn't run on into the next.
fn with_line_feeds(take text: Text) -> Text {
  for end in ["\r\n", "\r", "\u{b}", "\u{c}", "\u{85}", "\u{2028}", "\u{2029}"] {
    text = text.replace(end, "\n")
  }

  text
}

fn Statement.add(edit self, word: Str) {
  chars = word.char_list()
  if chars.any(char => char.is_unsafe_to_print()) {
    fail @mistake("there's a control character in it")
  }

  // It would make two names differ that look the same.
  if chars.first_where(unicode.is_default_ignorable) is some(char) {
    fail @mistake("there's an invisible character in it, U+{Int(char).hex(4).upper_ascii()}")
  }

  match word.cut('=') {
    (key, some(value)) => {
      if key.is_empty() or value.is_empty() { fail @mistake("write key=value, with no spaces") }
      if @settings.put(key, value) is not none { fail @mistake("{key}= is given twice") }
    }
    (_, none) => @words.push_back(word)
  }
}

pub fn Statement.mistake(self, message: Str) -> Mistake { Mistake { line: @line, message } }

pub fn Statement.has_words(self) -> Bool { @words.size > 0 }

// Takes the next word. `what` says what it should be, as in "a name".
pub fn Statement.word(edit self, what: Str) -> Text {
  @words.pop_front() else fail @mistake("expected {what}")
}

pub fn Statement.optional_setting(edit self, key: Str) -> Text? { @settings.swap_remove(key) }

pub fn Statement.setting(edit self, key: Str) -> Text {
  @optional_setting(key) else fail @mistake("{key}= is missing")
}

pub fn Statement.finish(self) {
  if @words.first() is some(word) { fail @mistake("didn't expect '{word}'") }
  if @settings.size > 0 { fail @mistake("didn't expect {@settings.key_at(0)}=") }
}

pub type Zero = allowed | refused

// This range is far wider than any fence needs. It keeps the solver's products within a float's.
const smallest = 1e-6
const largest = 1e12

// Reads a measurement, such as a length or a resistance. `what` names it in a mistake.
pub fn Statement.number(self, what: Str, text: Str, zero: Zero) -> F64 {
  if text.to_float() is some(number) {
    if smallest <= number <= largest { return number }
    if number == 0.0 and zero is :allowed { return 0.0 }
  }

  or_zero = if zero is :allowed { "0 or " } else { "" }
  fail @mistake("{what} should be {or_zero}a number from 0.000001 to 1e12, not '{text}'")
}
