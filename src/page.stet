// Lays out text as the lines of a page. It knows nothing of the race.
import unicode/wrapping

pub const width = 79

// Whole lines, none wider than `width`.
pub type Page { pub readonly lines: List<Text> = [] }

pub fn Page.new() -> Page { Page {} }

// Wraps text to `columns`, with the label before the first line and an indent before the others.
// The text has single spaces between its words, so one that fits needs no work.
pub fn hanging(label: Str, text: Str, columns: Int) -> List<Text> {
  if label.size + text.size <= columns { return [label + text] }

  var lines = List<Text>()
  for row in wrapping.at_spaces(text, F64(columns - label.size), word => F64(word.size)) {
    lines.push(if lines.is_empty() { label + row } else { " ".repeat(label.size) + row })
  }

  lines
}

// As in "a", "a and b" or "a, b and c".
pub fn in_a_list(items: [Text]) -> Text {
  if items.size <= 2 { return items.join(" and ") }
  "{items[..items.size - 1].join(", ")} and {items[items.size - 1]}"
}

pub fn Page.labeled(edit self, label: Str, text: Str) { @lines.append(hanging(label, text, width)) }

pub fn Page.add(edit self, text: Str) { @labeled("", text) }

// Adds an item of a list. Its first line is indented by two spaces, and any others by four. This
// fills the lines itself, since `hanging` gives every line the same room.
pub fn Page.list_item(edit self, text: Str) {
  var line: Text = "  "
  for word in text.words() {
    if not line.is_blank() and line.size + 1 + word.size > width {
      @lines.push(replace(edit line, "    "))
    }

    if not line.is_blank() { line.push(' ') }
    line.add(word)
  }

  @lines.push(line)
}

pub fn Page.add_verbatim(edit self, line: Str) { @lines.push(line) }

pub fn Page.blank_line(edit self) { @lines.push("") }

// Adds text after a blank line.
pub fn Page.paragraph(edit self, text: Str) {
  @blank_line()
  @add(text)
}
