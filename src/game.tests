import ./dialogue
import ./playthrough { flowing }
import ./scripted { flawless_to_lap_9, game_after, play }

test "the limit that's stated is the one that's kept" {
  limit: Limit = each(1, 2)
  var game = Game.new(7, limit)
  expect flowing(game.opening().lines).contains("send her up to {limit} fact")
  _ = game.respond("1")
  _ = game.respond("2")
  expect play(edit game, "3").contains("It carries {limit} fact")
  expect play(edit game, "123"[..limit + 1]).contains("That won't fit")
  expect game.race.burrow.messages.is_empty()
  _ = game.respond("123"[..limit])
  expect game.race.burrow.messages[0].facts == game.race.inventions(1)[..limit]
}

test "a mistyped line costs nothing, and the prompt comes again" (seed: Int) {
  var game = each(Game.new(seed, 2), game_after(seed, "1, 2, 3"))
  before = copy game.race
  page = game.respond(each("", "4", "1 1", "1 2 3", "grnd", "help", "story", "\u{fffd}"))
  expect game.race == before and not game.is_over
  expect flowing(page.lines)
    .ends_with(if before.turn() is :burrow { "or none)" } else { "(1, 2 or 3)" })
}

test "q, the key below 1, doesn't end the race" { expect not game_after(7, "1, q").is_over }

test "0, which isn't on the burrow's list, doesn't use up the message" {
  expect game_after(7, "1, 2, 3, 0").race.turn() is :burrow
}

test "a repeated number brings the burrow again, and facts go in the order that they're typed" {
  var game = game_after(7, "3, 3")
  burrow = play(edit game, "3").cut_text("He admires").1 else panic("he leaves smug")
  expect burrow.starts_with(" his own calves and bounds off towards Bramble. He is SMUG. You put")
  expect play(edit game, "1 1")
    == "Nothing was sent. Type numbers from the list, each just once, or none, or help. "
      + "He admires{burrow}"
  expect play(edit game, "3 1").starts_with("You send word of your friend and your coach.")
}

test "a single key changes the game only if it's a number on the menu" {
  before = each(Game.new(7, 2), game_after(7, "1, 2, 3"))
  for code in 0..128 {
    key = "{Char(u8(code))}"
    var game = copy before
    _ = game.respond(key)
    expect (game != before) == (key is "1" | "2" | "3")
  }
}

test "help repeats the rules, with the true numbers of laps, doubts and facts" {
  var game = Game.new(7, 4)
  help = play(edit game, each("help", "?"))
  for words in ["a race of 9 laps", "At 3 doubts", "up to 4 facts"] {
    expect help.contains(words) and flowing(game.opening().lines).contains(words)
  }
}

test "spaces and capitals don't matter" {
  expect game_after(7, "  Cosy ").race == game_after(7, "2").race
  expect game_after(7, "QUIT").is_over
}

// Every line that's printed on the way to lap 9 with no doubt.
fn flawless_pages() -> List<Text> {
  var game = Game.new(7, 2)
  var lines = copy game.opening().lines
  for typed in flawless_to_lap_9.split_text(", ") { lines += game.respond(typed).lines }
  lines
}

test "he arrives in a worse state each time" {
  beginnings = [
    "The hare tears up the field",
    "The hare skids in",
    "The hare arrives with one ear inside out",
    "The hare arrives at a walk",
    "The hare arrives mostly by chin",
  ]
  laps = flawless_pages().split_where(line => line.starts_with("=== LAP"))[1..]
  expect laps.size == beginnings.size
  for at, lap in laps { expect lap[2].starts_with(beginnings[at]) }
}

test "he takes his ten ways of agreeing in turn, counting those at her end, and starts again" {
  lines = flawless_pages()
  var reactions = List<Text>()
  for at, line in lines {
    if not line.starts_with("What did Bramble say?") { continue }
    if lines[at..].first_where(next => next.starts_with("HARE: ")) is some(reaction) {
      reactions.push(reaction)
    }
  }

  expect reactions == [
    "HARE: It's no better the second time.",
    "HARE: Same answer. Same nose. Same awful little smile.",
    "HARE: So you said. And you aren't even damp.",
    "HARE: Nobody would make that up twice.",
    "HARE: Yes, that's what you said. I had hoped I'd dreamt it.",
    "HARE: It's no better the second time.",
  ]
}

test "a race with no doubt ends with a godfather, and then any line brings the record" {
  var game = game_after(7, "{flawless_to_lap_9}, 1")
  expect game.respond("2").lines.last_items(7) == [
    "=== YOU WIN ===",
    "",
    "The hare lies down in a furrow and hands up the gold coin. \"I have never felt",
    "that I knew anyone so well,\" he whispers. He hasn't one doubt, and asks you to",
    "be godfather to his leverets. You take it in turns.",
    "",
    "Press Enter to see both conversations side by side.",
  ]

  var other = copy game
  record = game.respond(each("story", "help", "bluff"))
  expect record.lines[1] == "=== WHAT YOU BOTH SAID ===" and game.is_over
  expect record == other.respond("")
}

table Typed | line: Str {
  one       | "1"
  two       | "2"
  three     | "3"
  two_facts | "1 3"
  no_facts  | "none"
  help      | "help"
  story     | "story"
}

test "every doubt is shown as it arises, and every line fits the screen" (
  seed: Int,
  typed: List<Typed>,
) {
  var game = Game.new(seed, 2)
  expect game.opening().lines.all(line => line.size <= 79)
  for line in typed.map(choice => choice.line) + List.filled(40, "2") {
    if game.race.turn() is :over(_) { break }
    known = game.race.hare.doubts.size
    page = game.respond(line)
    expect page.lines.all(printed => printed.size <= 79)
    raised = game.race.hare.doubts[known..]
    expect page.lines.count(printed => printed == "That's a doubt.") == raised.size
    for doubt in raised {
      expect flowing(page.lines).contains(dialogue.accusation(doubt))
    }
  }

  expect not game.is_over
  expect game.respond("").lines.has("=== WHAT YOU BOTH SAID ===") and game.is_over
}
