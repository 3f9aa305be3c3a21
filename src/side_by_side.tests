import ./talk { Style }

// Plays up to `turns` turns in one style, with a burrow that carries everything. A player who is
// careful gives the twin's answer where there is one.
fn played(seed: Int, turns: Int, style: Style, is_careful: Bool) -> Race {
  var race = Race.new(seed, 3)
  for _ in 0..turns {
    match race.turn() {
      :question(question) => {
        hers = if is_careful { race.exchange_about(question.topic, :bottom) } else { none }
        _ = race.answer(hers?.said.answer.style else style)
      }
      :burrow => _ = race.send(race.inventions(race.lap))
      :over(_) => break
    }
  }

  race
}

// Expects the column to hold all that was said at that end, in the order that it was said.
fn expect_conversation(column: [Text], race: Race, end: End) {
  flowing = column.join(" ").words().list().join(" ")
  var rest = flowing[..]
  for exchange in race.exchanges.filter(exchange => exchange.said.end == end) {
    remarks = [dialogue.remark(race, exchange.question)].filter_map(remark => remark)
    speeches: List<Text> = [
      exchange.question.topic.question,
      exchange.said.answer.line(),
      dialogue.reaction(race, exchange),
    ]
    for words in remarks + speeches {
      rest = rest.cut_text(words).1 else panic("missing or out of order: {words}")
    }
  }
}

test "each column has one whole conversation, however far the race got" (seed: Int, style: Style) {
  race = played(seed, each(2, 5, 24), style, is_careful: each(true, false))
  var page = Page.new()
  show(race, edit page)

  rows = page.lines[2..].filter(line => not line.starts_with("---"))
  expect rows.all(row => row.size <= 79 and row[38..40] == " |")
  expect_conversation(rows.map(row => "{row[..38]}"), race, :top)
  expect_conversation(rows.map(row => "{row[40..]}"), race, :bottom)
}

test "the two answers to a question face each other" {
  var page = Page.new()
  show(played(7, 4, :gloomy, is_careful: true), edit page)
  expect page.lines.has("YOU:  A lawnmower.                     | HER:  A lawnmower.")
}
