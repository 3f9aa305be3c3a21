import ./playthrough { flowing }

pub fn expect_item_layout(lines: [Text]) {
  for at, line in lines {
    expect line == (if at == 0 { "  " } else { "    " }) + flowing([line])
    expect line.size <= 79
    if lines.get(at + 1)?.words().first() is some(next) { expect "{line} {next}".size > 79 }
  }
}

// Today's answers never fill a second line, but new wording could.
test "an item of any length keeps its words, and fills each line" (sizes: List<u8>) {
  text = (sizes + [0]).map(size => "x".repeat(1 + size % 20)).join(" ")
  var page = Page.new()
  page.list_item(text)
  expect flowing(page.lines) == text
  expect_item_layout(page.lines)
}
