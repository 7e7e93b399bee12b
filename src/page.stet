// Lays text out as whole lines that fit a terminal.
import unicode { Align }
import unicode/wrapping

const width = 79.0

pub type Page { pub readonly text: Text = "" }

pub fn Page.new() -> Page { Page {} }

pub fn Page.say(edit self, prose: Str) {
  for line in wrapping.at_spaces(prose, width, part => F64(part.char_count())) { @line(line) }
}

pub fn Page.line(edit self, line: Str = "") { @text.add("{line}\n") }

pub fn Page.columns(edit self, rows: [List<Text>], alignments: [Align]) {
  for line in unicode.format_table(rows, alignments).lines() { @line("  {line}") }
}

pub fn signed(dollars: Int) -> Text {
  if dollars < 0 { "-${-dollars}" } else { "+${dollars}" }
}

expect [-3, 0, 12].map(dollars => signed(dollars)) == ["-$3", "+$0", "+$12"]

// Spells out a count under ten, as prose does.
pub fn in_words(count: Int) -> Text {
  words = ["no", "one", "two", "three", "four", "five", "six", "seven", "eight", "nine"]
  if 0 <= count < words.size { words[count] } else { "{count}" }
}

expect [1, 3, 9, 10].map(count => in_words(count)) == ["one", "three", "nine", "10"]
