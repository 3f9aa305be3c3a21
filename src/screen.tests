// These tests set each page of the sample games beside what really happened in the race.
import ./hare { Retraction }
import ./page { width }
import ./playthrough {
  Step, facts_to_send, flowing, issue_of, listed_subjects, prompt_after, sample, sample_count,
  standing_after,
}
import ./twin { Twin }

fn spoken_habit(twin: Twin) -> Text {
  Mood.all
    .map(
      mood => "{Twin.new(twin.habit).reply(:chat(:age), mood).answer.style.name} if he's {mood.name}"
    )
    .join(", ")
}

// All that the page should say of the twin's lap, and the heading of the lap after it.
fn news_of_her_lap(step: Step, limit: Int) -> Text {
  race = step.game.race
  hers = race.exchanges[step.before.exchanges.size..]
  subjects = listed_subjects(step.sent.map(fact => fact.topic))
  var news: Text = if step.sent.is_empty() {
    "You send nothing."
  } else {
    "You send word of {subjects}."
  }

  news += " Far away, a small voice says \"Already here,\" and there's some murmuring."

  room = if race.hare.is_sure() { 0 } else { limit - step.sent.size }
  invented = hers.filter(exchange => not exchange.question.is_check)
  for exchange in invented.last_items(room).reversed() {
    answer = exchange.said.answer
    news += " BURROW: He asked \"{answer.topic.question()}\" I said \"{answer.line()}\""
  }

  var doubts = standing_after(step.before.exchanges).size
  for at, exchange in hers {
    doubts = standing_after(step.before.exchanges + hers[..=at]).size
    if exchange.doubt is some(doubt) {
      news += " The hare's voice carries up the field. HARE: {dialogue.accusation(doubt)}"
      news += " That's a doubt."
      if exchange.question.topic() is :excuse(_) { news += " Your bluff has failed." }
    } else if exchange.question.topic() is :excuse(issue) {
      apology = dialogue.apology(Retraction { issue, doubts_left: doubts })
      news += " The hare's voice carries up the field. HARE: {apology}"
    }
  }

  if doubts == 3 { return "{news} === FOUND OUT ===" }
  "{news} === LAP {step.before.lap + 2} OF 9 === Doubts: {doubts} of 3 === "
    + "Bramble goes {spoken_habit(race.twin)}."
}

test "her lap is reported with her whole reply and no more, his doubts, and a true heading" {
  played = sample(each(0..sample_count))
  expect played.opening.lines.has("=== LAP 1 OF 9 === Doubts: 0 of 3 ===")
  for step in played.steps.filter(step => step.before.turn() is :burrow) {
    news = news_of_her_lap(step, played.limit)
    expect flowing(step.page.lines).first_bytes(news.size) == news
    replies = step.page.lines.count(line => line.starts_with("BURROW:"))
    expect step.sent.size + replies <= played.limit
  }
}

test "the player's answer is printed with the hare's reaction, his doubt and his yawn" {
  for step in sample(each(0..sample_count)).steps
      .filter(step => step.before.turn() is not :burrow) {
    [exchange] = step.game.race.exchanges[step.before.exchanges.size..] else panic("one answer")
    page = flowing(step.page.lines)
    reaction = dialogue.reaction(step.game.race, exchange)
    expect page.starts_with("YOU: {exchange.said.answer.line()} HARE: {reaction}")
    expect page.contains("That's a doubt.") == (exchange.doubt is not none)
    expect page.contains("He yawns.") == exchange.question.is_dull
  }
}

test "an answer of hers is printed only in her reply, in a doubt, on a menu or as the player's" {
  for step in sample(each(0..sample_count)).steps {
    race = step.game.race
    latest = race.exchanges[step.before.exchanges.size..]
    doubts = latest.filter_map(exchange => exchange.doubt)
    var shown = doubts.flat_map(doubt => [doubt.earlier.answer, doubt.later.answer])
    for message in race.burrow.messages[step.before.burrow.messages.size..] {
      if message.direction == :from_twin { shown += message.facts }
    }

    if step.before.turn() is not :burrow { shown.push(latest[0].said.answer) }
    page = flowing(step.page.lines)
    for exchange in race.exchanges.filter(exchange => exchange.said.end == :bottom) {
      answer = exchange.said.answer
      is_on_menu = race.turn() is :question(question) and question.topic() == answer.topic
      expect page.count(answer.line())
        == shown.count(fact => fact == answer) + if is_on_menu { 1 } else { 0 }
    }
  }
}

test "the ending says who won, and how many doubts he had" {
  last = sample(each(0..sample_count)).steps.last() else panic("a race has turns")
  page = flowing(last.page.lines)
  words = ["He hasn't one doubt", "just one odd thing", "Something is wrong with you", "TWO of you"]
  doubts = standing_after(last.game.race.exchanges).size
  expect words.filter(phrase => page.contains(phrase)) == [words[doubts]]
  expect page.contains("=== YOU WIN ===") == (doubts < 3)
}

fn expected_menu(answers: [Answer]) -> Text {
  var items = List<Text>()
  for at, answer in answers { items.push("{at + 1} {answer.style.name} {answer.line()}") }
  items.join(" ")
}

// What he could truly say before he checks an answer of the twin's. If he denies a mood, the player
// must be able to rule out the third, as the one that he had been in just before.
fn true_remarks(race: Race, question: Question) -> List<Text> {
  at = race.exchanges.find_where(exchange => exchange.question.topic() == question.topic())
    else panic("she answered a lap ago")
  hers = race.exchanges[at]
  subject = question.topic().subject()
  moods = [hers.question.mood, race.exchanges[at - 1].question.mood]
  [denied] = Mood.all.filter(mood => not moods.has(mood)) else panic("his mood had changed")
  [
    "HARE: I keep thinking about {subject}. {hers.said.answer.hint()}",
    "HARE: Forgive me for being so {hers.question.mood.name} when I asked about {subject}.",
    "HARE: Say what you like, I wasn't {denied.name} when I asked about {subject}.",
  ]
}

// The lines after the last blank one.
fn last_paragraph(page: Page) -> Text {
  blank = page.lines.find_last_where(line => line.is_empty()) else panic("there's no blank line")
  flowing(page.lines[blank..])
}

fn may_bluff(race: Race) -> Bool {
  excuses = race.exchanges.filter(exchange => exchange.said.answer.is_excuse())
  race.turn() is :question(_)
    and race.lap < 9
    and not standing_after(race.exchanges).is_empty()
    and excuses.all(excuse => excuse.said.lap < race.lap and excuse.doubt is none)
}

test "bluff brings the latest standing doubt and its excuses when it's allowed, and else nothing" {
  for step in sample(each(0..sample_count)).steps {
    race = step.game.race
    if race.turn() is :over(_) { break }
    var game = copy step.game
    page = game.respond("bluff")
    expect game.race == race and page.lines.all(line => line.size <= width)
    if not may_bluff(race) {
      expect game == step.game and flowing(page.lines).starts_with("You can't bluff.")
      expect flowing(page.lines).ends_with(prompt_after(step))
      continue
    }

    doubt = standing_after(race.exchanges).last() else panic("a doubt stands")
    issue = issue_of(doubt.earlier.answer, doubt.later.answer)
    expect flowing(page.lines)
      == "You think fast. His doubt is about {issue.subject()}, and this is what he heard. "
        + "{dialogue.quotation(doubt.earlier)} {dialogue.quotation(doubt.later)} You could say: "
        + expected_menu(Style.all.map(style => Answer { topic: :excuse(issue), style }))
        + " Which excuse? (1, 2 or 3, or none)"
  }
}

test "each question has its own menu, and each remark before one is true" {
  for step in sample(each(0..sample_count)).steps {
    race = step.game.race
    :question(question) = race.turn() else continue
    var choices = expected_menu(Style.all.map(style => Answer { topic: question.topic(), style }))
    if may_bluff(race) {
      choices += " You can type bluff to explain away his latest doubt."
    }

    printed = last_paragraph(step.page)
    if not question.is_check {
      expect printed
        == "HARE: {question.topic().question()} {choices} Invent something. (1, 2 or 3)"
      continue
    }

    expect printed.ends_with(
      "{question.topic().question()} {choices} What did Bramble say? (1, 2 or 3)"
    )
    remark = printed.cut_text(" HARE: {dialogue.asking(question)}").0
    if question.remark is none {
      expect remark == "He gives nothing away about this one."
    } else {
      expect true_remarks(race, question).has(remark)
    }
  }
}

test "the burrow offers this lap's inventions and excuse, and gives the mood he'll check them in" {
  played = sample(each(0..sample_count))
  for at, step in played.steps {
    if step.game.race.turn() is not :burrow { continue }
    so_far = step.game.race.exchanges
    offered = expected_menu(facts_to_send(step.game.race))
    room = played.limit.with_noun("fact", "facts")
    expect last_paragraph(step.page)
      .starts_with("You put your nose in the burrow. It carries {room}. {offered} Send which?")

    hers = played.steps[at + 1].game.race.exchanges[so_far.size..]
    for check in hers.filter(exchange => exchange.question.is_check) {
      expect flowing(step.page.lines).contains("He is {check.question.mood.name.upper_ascii()}.")
    }
  }
}

test "the rules give the habit that she has, with the explanation that fits it" {
  descriptions = [
    "grand if he's smug, cosy if he's weary, gloomy if he's cross. She won't be outdone,",
    "gloomy if he's smug, grand if he's weary, cosy if he's cross. She spoils his fun,",
    "cosy if he's smug, gloomy if he's weary, grand if he's cross. She takes smugness for",
  ]
  var told = List<Str>()
  for seed in 0..20 {
    played = sample(seed)
    description = descriptions.first_where(text => text.starts_with(spoken_habit(played.race.twin)))
      else panic("she has a habit that isn't one of the three")
    expect flowing(played.opening.lines).contains("Today it's {description}")
    told.push_unique(description)
  }

  expect told.size == 3
}
