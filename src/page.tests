import ./playthrough { all_answers, flowing }

pub fn expect_item_layout(lines: [Text]) {
  for at, line in lines {
    expect line == (if at == 0 { "  " } else { "    " }) + flowing([line])
    expect line.size <= 79
    if lines.get(at + 1)?.words().first() is some(next) { expect "{line} {next}".size > 79 }
  }
}

// Today's answers never fill a second line, but new wording could.
test "an item of any length keeps its words, and fills each line" (sizes: List<u8>) {
  text = (sizes + [0]).map(size => "x".repeat(1 + size % 20)).join(" ")
  var page = Page.new()
  page.list_item(text)
  expect flowing(page.lines) == text
  expect_item_layout(page.lines)
}

test "a text that just fits has one line, and one more letter wraps it" {
  expect hanging("A: ", "one two", 10) == ["A: one two"]
  expect hanging("A: ", "one four", 10) == ["A: one", "   four"]
}

test "the words of every answer are single-spaced, as hanging expects" {
  for answer in all_answers() {
    var texts: List<Text> = [answer.line(), answer.retort()]
    if not answer.is_excuse() { texts.push(answer.hint()) }
    for text in texts { expect flowing([text]) == text }
  }
}
