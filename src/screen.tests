// These tests set each page of the sample games beside what really happened in the race.
import ./playthrough { Step, flowing, sample, sample_count }
import ./twin { Twin }

fn spoken_habit(twin: Twin) -> Text {
  Mood.all
    .map(mood => "{Twin.new(twin.habit).reply(:age, mood).answer.style.name} if he's {mood.name}")
    .join(", ")
}

// All that the page should say of the twin's lap, and the heading of the lap after it.
fn news_of_her_lap(step: Step, limit: Int) -> Text {
  race = step.game.race
  hers = race.exchanges[step.before.exchanges.size..]
  subjects = step.sent.map(fact => fact.topic.subject).join(" and ")
  var news: Text = if step.sent.is_empty() {
    "You send nothing."
  } else {
    "You send word of {subjects}."
  }

  news += " Far away, a small voice says \"Already here,\" and there's some murmuring."

  room = if race.hare.is_sure() { 0 } else { limit - step.sent.size }
  invented = hers.filter(exchange => not exchange.question.is_check)
  for exchange in invented.last_items(room).reversed() {
    answer = exchange.said.answer
    news += " BURROW: He asked \"{answer.topic.question}\" I said \"{answer.line()}\""
  }

  for doubt in hers.filter_map(exchange => exchange.doubt) {
    news += " The hare's voice carries up the field. HARE: {dialogue.accusation(doubt)}"
    news += " That's a doubt."
  }

  if race.hare.is_sure() { return "{news} === FOUND OUT ===" }
  doubts = race.exchanges.count(exchange => exchange.doubt is not none)
  "{news} === LAP {step.before.lap + 2} OF 9 === Doubts: {doubts} of 3 === "
    + "Bramble goes {spoken_habit(race.twin)}."
}

test "her lap is reported with her whole reply and no more, his doubts, and a true heading" {
  played = sample(each(0..sample_count))
  expect played.opening.lines.has("=== LAP 1 OF 9 === Doubts: 0 of 3 ===")
  for step in played.steps.filter(step => step.before.turn() is :burrow) {
    news = news_of_her_lap(step, played.limit)
    expect flowing(step.page.lines).first_bytes(news.size) == news
    replies = step.page.lines.count(line => line.starts_with("BURROW:"))
    expect step.sent.size + replies <= played.limit
  }
}

test "the player's answer is printed with the hare's reaction, his doubt and his yawn" {
  for step in sample(each(0..sample_count)).steps
      .filter(step => step.before.turn() is not :burrow) {
    [exchange] = step.game.race.exchanges[step.before.exchanges.size..] else panic("one answer")
    page = flowing(step.page.lines)
    reaction = dialogue.reaction(step.game.race, exchange)
    expect page.starts_with("YOU: {exchange.said.answer.line()} HARE: {reaction}")
    expect page.contains("That's a doubt.") == (exchange.doubt is not none)
    expect page.contains("He yawns.") == exchange.question.is_dull
  }
}

test "the ending says who won, and how many doubts he had" {
  last = sample(each(0..sample_count)).steps.last() else panic("a race has turns")
  page = flowing(last.page.lines)
  words = ["He hasn't one doubt", "just one odd thing", "Something is wrong with you", "TWO of you"]
  doubts = last.game.race.exchanges.count(exchange => exchange.doubt is not none)
  expect words.filter(phrase => page.contains(phrase)) == [words[doubts]]
  expect page.contains("=== YOU WIN ===") == (doubts < 3)
}
