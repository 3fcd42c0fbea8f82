fn only(text: Str) -> Statement { split(text)[0] }

fn on_line(line: Int, message: Str) -> Mistake { Mistake { line, message } }

test "words come in order, and settings from anywhere on the line" {
  var statements = split("\u{feff}# A farm\r\n\r\n  run metres=80\trace\u{a0}ōpua # north=1\r\n")
  expect statements.size == 1
  edit statement = statements[0]
  for word in ["run", "race", "ōpua"] { expect statement.word("a word") == word }
  expect statement.setting("metres") == "80"
  statement.finish()
  expect statement.word("a name") fails on_line(3, "expected a name")
  expect statement.setting("north") fails on_line(3, "north= is missing")
}

test "nothing on a line is ignored" {
  expect only("extra").finish() fails on_line(1, "didn't expect 'extra'")
  expect only("weed=2").finish() fails on_line(1, "didn't expect weed=")
  expect split("run a=1 a=2") fails on_line(1, "a= is given twice")
  expect split(each("run a = 1", "run a= 1", "run a =1")) fails on_line(
    1,
    "write key=value, with no spaces",
  )
  expect split("run \u{1b}[2J") fails on_line(1, "there's a control character in it")
}

test "a measurement has to be in range" {
  statement = only("run")
  expect statement.number("weeds=", "2.5", :refused) == 2.5
  expect statement.number("weeds=", "0", :allowed) == 0.0
  text = each("0", "-1", "1e-7", "2e12", "nan", "inf", "1,000", "")
  expect statement.number("ohms=", text, :refused) fails on_line(
    1,
    "ohms= should be a number from 0.000001 to 1e12, not '{text}'",
  )
}

test "a file reads the same however each of its lines ends" {
  // These are all that Unicode says have to end a line.
  ends = ["\n", "\r\n", "\r", "\u{b}", "\u{c}", "\u{85}", "\u{2028}", "\u{2029}"]
  (first, second) = (each(ends), each(ends))
  comment = each("", " # a note")
  expect split("run a{comment}{first}  {second}cow ohms=1{comment}{first}stake b{second}")
    == split("run a\n\ncow ohms=1\nstake b\n")
}

test "an invisible character is refused wherever it is, except in a comment" {
  // These are the ends of the ranges of Unicode's Default_Ignorable_Code_Point.
  code: u32 = each(
    0xad,
    0x34f,
    0x61c,
    0x115f,
    0x1160,
    0x17b4,
    0x17b5,
    0x180b,
    0x180f,
    0x200b,
    0x200f,
    0x202a,
    0x202e,
    0x2060,
    0x206f,
    0x3164,
    0xfe00,
    0xfe0f,
    0xfeff,
    0xffa0,
    0xfff0,
    0xfff8,
    0x1bca0,
    0x1bca3,
    0x1d173,
    0x1d17a,
    0xe0000,
    0xe0fff,
  )

  char = Char.of(code) else panic("it's a character")
  line = "run  race a=1 # a note"
  for at in 0..=line.size {
    text = "cow\n{line[..at]}{char}{line[at..]}"
    if line[..at].has('#') {
      expect split(text) == split("cow\n{line}")
    } else {
      expect split(text) fails Mistake { line: some(2), .. }
    }
  }
}

test "only the very first character may be a byte-order mark" {
  expect split("\u{feff}run") == split("run")
  expect split(
    each("\u{feff}\u{feff}run", " \u{feff}run", "\u{feff}\u{feff}# A farm")
  ) fails on_line(1, "there's an invisible character in it, U+FEFF")
}

test "an accent that's typed after its letter isn't invisible" {
  expect only("to\u{304}tara").has_words()
}
