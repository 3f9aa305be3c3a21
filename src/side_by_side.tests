import ./game { Game }
import ./playthrough { Step, first_bluffer, flowing, sample, sample_count }
import ./scripted { game_after, marriage_doubt, play }
import ./talk { Style }

// Plays up to `turns` turns in one style, with a burrow that carries everything. A player who is
// careful gives the twin's answer where there is one.
fn played(seed: Int, turns: Int, style: Style, is_careful: Bool) -> Race {
  var race = Race.new(seed, 3)
  for _ in 0..turns {
    match race.turn() {
      :question(question) => {
        hers = if is_careful { race.exchange_about(question.topic(), :bottom) } else { none }
        _ = race.answer(hers?.said.answer.style else style)
      }
      :burrow => _ = race.send(race.inventions(race.lap))
      :over(_) => break
    }
  }

  race
}

// A row is 38 columns for the player, then " |", and then the rest for Bramble. These don't come
// from column_width and divider, so that a slip in those shows.
const top_ends_at = 38
const bottom_starts_at = 40

// One end's side of each row.
fn column_of(rows: [Text], end: End) -> List<Text> {
  rows.map(row => if end == :top { "{row[..top_ends_at]}" } else { "{row[bottom_starts_at..]}" })
}

// The two cells of each topic in the record.
fn cells_of(page: Page) -> List<(Text, Text)> {
  page.lines
    .split_where(line => line.starts_with("---"))[1..]
    .map(rows => (flowing(column_of(rows, :top)), flowing(column_of(rows, :bottom))))
}

fn record_of(race: Race) -> Page {
  var page = Page.new()
  show(race, edit page)
  page
}

// Expects the column to hold all that was said at that end, in the order that it was said.
fn expect_conversation(column: [Text], race: Race, end: End) {
  conversation = flowing(column)
  var rest = conversation[..]
  for exchange in race.exchanges.filter(exchange => exchange.said.end == end) {
    remarks = [dialogue.remark(race, exchange.question)].filter_map(remark => remark)
    speeches: List<Text> = [
      exchange.question.topic().question(),
      exchange.said.answer.line(),
      dialogue.reaction(race, exchange),
    ]
    for words in remarks + speeches {
      rest = rest.cut_text(words).1 else panic("missing or out of order: {words}")
    }
  }
}

test "each column has one whole conversation, however far the race got" (seed: Int, style: Style) {
  race = played(seed, each(2, 5, 24), style, is_careful: each(true, false))
  rows = record_of(race).lines[2..].filter(line => not line.starts_with("---"))
  expect rows.all(row => row.size <= 79 and row[top_ends_at..bottom_starts_at] == " |")
  for end in End.all { expect_conversation(column_of(rows, end), race, end) }
}

test "the two answers to a question face each other" {
  page = record_of(played(7, 4, :gloomy, is_careful: true))
  expect page.lines.has("YOU, AT THE TOP                        | BRAMBLE, AT THE BOTTOM")
  expect page.lines.has("YOU:  A lawnmower.                     | HER:  A lawnmower.")
}

fn expected_question(race: Race, lap: Int, question: Question) -> Text {
  var text: Text = "(Lap {lap})"
  if question.topic() is :excuse(issue) and lap % 2 == 1 {
    return "{text} (You bluff about {issue.subject()}.)"
  }

  if dialogue.remark(race, question) is some(remark) { text += " HARE: {remark}" }
  "{text} HARE: {dialogue.asking(question)}"
}

// All that one end's column should say about a topic.
fn expected_cell(race: Race, topic: Topic, end: End) -> Text {
  exchange = race.exchanges.first_where(
    past => past.said.answer.topic == topic and past.said.end == end
  ) else {
    if race.turn() is :question(waiting) and waiting.topic() == topic and end == :top {
      return "{expected_question(race, race.lap, waiting)} (Never answered.)"
    }

    return "(Never asked.)"
  }

  mood = exchange.question.mood.name
  var cell = expected_question(race, exchange.said.lap, exchange.question)
  line = exchange.said.answer.line()
  cell += match exchange.reason {
    none => " YOU: {line}"
    some(:knew) => " HER: {line} (She knew this one.)"
    some(:habit) => " HER: {line} (Habit: he was {mood}.)"
    some(:dodged) => " HER: {line} (He was {mood}, but her habit wouldn't have fitted the story.)"
  }

  cell += " HARE: {dialogue.reaction(race, exchange)}"
  if exchange.question.is_dull { cell += " (He yawns.)" }
  cell
}

test "the record has each topic once, with the true lap and reason, wherever the game ends" {
  seed = each(0..sample_count)
  steps = sample(seed).steps
  for step in [steps[seed % steps.size], steps[steps.size - 1]] {
    var game = copy step.game, topics = List<Topic>()
    for lap in 1..=game.race.lap {
      var on_lap =
        game.race.hare.heard.filter(said => said.lap == lap).map(said => said.answer.topic)
      if lap == game.race.lap and game.race.turn() is :question(waiting) {
        on_lap.push(waiting.topic())
      }

      for topic in on_lap.filter(topic => topic is :chat(_)) + on_lap { topics.push_unique(topic) }
    }

    cells = cells_of(game.respond("quit"))
    expect cells.map(pair => pair.0) == topics.map(topic => expected_cell(game.race, topic, :top))
    expect cells.map(pair => pair.1)
      == topics.map(topic => expected_cell(game.race, topic, :bottom))
  }
}

test "a player who quits at a question isn't told that it was never asked" {
  var game = game_after(7, "3, 3, 3")
  expect play(edit game, "1").contains("Remind me. Where were you at midnight")
  expect game.respond("quit").lines.has("(Lap 3)                                | (Lap 2)")
}

test "a player who quits at once sees the one question that was asked" {
  var game = Game.new(7, 2)
  expect game.respond("quit").lines.last_items(3).map(line => flowing([line]))
    == ["(Lap 1) | (Never asked.)", "HARE: Who was your first coach? |", "(Never answered.) |"]
}

// What the hare says on these lines, a speech at a time. A speech goes on while it's indented.
fn hares_speeches(lines: [Text]) -> List<Text> {
  var speeches = List<Text>()
  for at, line in lines {
    if not line.starts_with("HARE: ") { continue }
    var end = at + 1
    while lines.get(end) is some(next) and next.starts_with("      ") { end += 1 }
    speeches.push(flowing(lines[at..end]).trim_suffix(" (He yawns.)"))
  }

  speeches
}

// What carries up the field before he arrives was said to her.
fn said_to_player(step: Step) -> List<Text> {
  lines = step.page.lines
  if step.before.turn() is not :burrow { return hares_speeches(lines) }
  arrival =
    lines.find_where(line => line.starts_with("===")) else panic("a lap or an ending follows")
  hares_speeches(lines[arrival..])
}

fn speeches_in_players_column(step: Step) -> List<Text> {
  var game = copy step.game
  rows = game.respond("quit").lines.filter(line => line.contains(" |"))
  hares_speeches(column_of(rows, :top))
}

test "wherever the player stops, their column has just what the hare had said to them on screen" {
  playthrough = sample(each(0..20))
  var heard = hares_speeches(playthrough.opening.lines)
  for step in playthrough.steps {
    heard += said_to_player(step)
    expect speeches_in_players_column(step) == heard
  }
}

// After a bluff he repeats the waiting question, and the excuse's row comes last in its lap. So
// this asks for the same speeches as the test above, but not for their order or how often they
// come.
test "wherever a player who bluffs stops, their column has just what the hare had said to them" {
  playthrough = sample(first_bluffer + each(0..20))
  var heard = Set.of(hares_speeches(playthrough.opening.lines))
  for step in playthrough.steps {
    if step.offer is some(offer) { expect hares_speeches(offer.lines).is_empty() }
    heard.extend(said_to_player(step))
    expect Set.of(speeches_in_players_column(step)) == heard
  }
}

// The player bluffs about marriage at the first question of lap 3.
const bluff = "{marriage_doubt}, bluff, 1"

const my_excuse = "(Lap 3) (You bluff about marriage.) YOU: She married me. I never married her back. HARE: Has anybody told her?"

test "the excuses face each other after the lap's inventions, and the dropped doubt stays put" {
  cells = cells_of(record_of(game_after(7, "{bluff}, 1, 2, 1, 1, 1, none").race))
  [_, _, _, last_night, _, _, _, first_word, excuses, motto, _] = cells else panic("11 rows")
  expect last_night.1.ends_with("So you have a wife, and you have never married?")
  expect first_word.0.contains("your first word?") and motto.1.contains("your family motto?")
  expect excuses.0 == my_excuse
  expect excuses.1
    == "(Lap 4) HARE: Something has been bothering me. On lap 1, about your spines, you said "
      + "\"Five thousand and two. My wife counts them to get to sleep.\" On lap 2, about last night, "
      + "you said \"At a ball, refusing dukes. I've never married. It would be unfair on the rest.\" "
      + "So you have a wife, and you have never married? What is your excuse? "
      + "HER: She married me. I never married her back. (Habit: he was cross.) "
      + "HARE: The same excuse twice, so it must be true. I drop every doubt about marriage, and I "
      + "beg your pardon. That leaves no doubts."
}

test "an excuse is the last row if the player stops on its lap, even after a waiting question" {
  var game = game_after(7, bluff)
  for line in ["1", "2", "1", "1", "1"][..each(0..=5)] { _ = game.respond(line) }
  expect cells_of(record_of(game.race)).last() == (my_excuse, "(Never asked.)")
}
