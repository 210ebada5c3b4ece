// Collects the lines that the program is about to print.
import unicode/wrapping

const width = 79

pub data Page { lines: List<Text> = [] }

// Adds wrapped text after a label, with its later lines indented to match.
pub fn Page.item(edit self, label: Str, text: Str) {
  for at, row in wrapping.at_spaces(text, F64(width - label.size), word => F64(word.size)) {
    @lines.push(if at == 0 { label + row } else { " ".repeat(label.size) + row })
  }
}

pub fn Page.say(edit self, text: Str) { @item("", text) }

// Leaves one blank line between what's here and what comes next.
pub fn Page.gap(edit self) {
  if @lines.last() is some(last) and not last.is_empty() { @lines.push("") }
}

pub fn Page.paragraph(edit self, text: Str) {
  @gap()
  @say(text)
}

pub fn Page.numbered(edit self, number: Int, text: Str) { @item("{number}. ".pad_start(5), text) }

pub fn capitalized(text: Str) -> Text { text[..1].upper_ascii() + text[1..] }

// Joins names as in "a, b and c".
pub fn listed(names: [Text]) -> Text {
  if names.size < 2 { return names.join("") }

  "{names[..names.size - 1].join(", ")} and {names[names.size - 1]}"
}

expect listed(["a"]) == "a" and listed(["a", "b", "c"]) == "a, b and c"

test "a long item wraps under its own text" {
  var page = Page {}
  page.numbered(7, "word ".repeat(16))
  expect page.lines == ["  7. " + "word ".repeat(15).trim(), "     word"]
}
