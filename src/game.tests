import ./dialogue
import ./playthrough { flowing }
import ./scripted { flawless_to_lap_9, game_after, play }

test "the limit that's stated is the one that's kept" {
  limit: Limit = each(1, 2)
  var game = Game.new(7, limit)
  expect flowing(game.opening().lines).contains("send her up to {limit} fact")
  _ = game.respond("1")
  _ = game.respond("2")
  expect play(edit game, "3").contains("It carries {limit} fact")
  expect play(edit game, "123"[..limit + 1]).contains("That won't fit")
  expect game.race.burrow.messages.is_empty()
  _ = game.respond("123"[..limit])
  expect game.race.burrow.messages[0].facts == game.race.inventions(1)[..limit]
}

test "a mistyped line costs nothing, and the prompt comes again" (seed: Int) {
  var game = each(Game.new(seed, 2), game_after(seed, "1, 2, 3"))
  before = copy game.race
  page = game.respond(each("", "4", "1 1", "1 2 3", "grnd", "help", "story", "\u{fffd}"))
  expect game.race == before and not game.is_over
  expect flowing(page.lines)
    .ends_with(if before.turn() is :burrow { "or none)" } else { "(1, 2 or 3)" })
}

test "q, the key below 1, doesn't end the race" { expect not game_after(7, "1, q").is_over }

test "0, which isn't on the burrow's list, doesn't use up the message" {
  expect game_after(7, "1, 2, 3, 0").race.turn() is :burrow
}

test "a repeated number brings the burrow again, and facts go in the order that they're typed" {
  var game = game_after(7, "3, 3")
  burrow = play(edit game, "3").cut_text("He admires").1 else panic("he leaves smug")
  expect burrow.starts_with(" his own calves and bounds off towards Bramble. He is SMUG. You put")
  expect play(edit game, "1 1")
    == "Nothing was sent. Type numbers from the list, each just once, or none, or help. "
      + "He admires{burrow}"
  expect play(edit game, "3 1").starts_with("You send word of your friend and your coach.")
}

test "a single key changes the game only if it's a number on the menu" {
  before = each(Game.new(7, 2), game_after(7, "1, 2, 3"))
  for code in 0..128 {
    key = "{Char(u8(code))}"
    var game = copy before
    _ = game.respond(key)
    expect (game != before) == (key is "1" | "2" | "3")
  }
}

test "help repeats the rules, with the true numbers of laps, doubts and facts" {
  var game = Game.new(7, 4)
  help = play(edit game, each("help", "?"))
  for words in ["a race of 9 laps", "At 3 doubts", "up to 4 facts"] {
    expect help.contains(words) and flowing(game.opening().lines).contains(words)
  }
}

test "spaces and capitals don't matter" {
  expect game_after(7, "  Cosy ").race == game_after(7, "2").race
  expect game_after(7, "QUIT").is_over
}

test "the story has what was said, sent and received, and keeps the twin's other answer back" {
  var game = game_after(7, "3, 3, 3, 1")
  story = play(edit game, "story")
  expect story.contains("sent About your coach: A lawnmower. not sent About your spines: Eleven.")
  expect story.contains("from her About your book: The big cookery one.")
  expect not story.contains("About last night")
}

test "the story keeps a fact that she sent, even after the player has contradicted it" {
  var game = game_after(7, "3, 3, 3, 1, 1, 3")
  story = play(edit game, "story")
  expect story.contains("About your book: The Highway Code.")
  expect story.contains("from her About your book: The big cookery one. I can't read,")
}

// The story's lines, without its heading or the prompt that follows it.
fn story_after(seed: Int, lines: Str) -> List<Text> {
  var game = game_after(seed, lines)
  game.respond("story").lines.split_where(line => line.is_empty())[1][1..]
}

test "the story ends with the answers of hers that he quoted, at her end or at the player's" {
  expect story_after(1, "2, 1, 2, 2 3, 3, 3") == [
    "  not sent  About your best day: The day I fell into a trifle.",
    "  sent      About your first word: 'Checkmate.'",
    "  sent      About your job: I read bedtime stories to dormice. We've never",
    "            reached page two.",
    "  checked   About your treasure: A lucky hare's foot. Nobody you know.",
    "  checked   About your birthplace: Down a drain. It was raining. It still is,",
    "            down there.",
    "  quoted    About your best day: My near-wedding. I never did marry. She was a",
    "            hairbrush.",
    "  quoted    About your treasure: A medal from the Pope. I popped over to Rome",
    "            for it.",
  ]
}

test "an answer that he has only hinted at stays out of the story" {
  expect story_after(49, "1, 2, 2, 1 2") == [
    "  sent      About your coach: A cheetah, in my years abroad. I soon had to let",
    "            him go.",
    "  sent      About the prize money: All of it on an anniversary supper for my",
    "            wife.",
    "  not sent  About last night: In bed, under a pancake.",
    "  quoted    About last night: At the bottom of the pond. I can't swim, so I",
    "            walked.",
  ]
}

test "an answer that was both sent and quoted is listed once, as from her" {
  expect story_after(7, "3, 3, 3, 1, 1, 3") == [
    "  sent      About your coach: A lawnmower.",
    "  not sent  About your spines: Eleven. The rest are painted on.",
    "  not sent  About your friend: A conker. He's gone very quiet since the autumn.",
    "  checked   About last night: At a ball, refusing dukes. I've never married. It",
    "            would be unfair on the rest.",
    "  checked   About your book: The Highway Code. It has pictures of where I last",
    "            saw everyone.",
    "  from her  About your book: The big cookery one. I can't read, but the pages",
    "            taste of jam.",
    "  quoted    About your friend: A flea called Gerald. We go everywhere together.",
  ]
}

test "a quoted answer that the player gave, before or since, keeps the player's label" {
  first_lap: List<Text> = [
    "  sent      About your coach: My big sister. She ran ahead with a biscuit.",
    "  not sent  About your spines: Five thousand and two. My wife counts them to",
    "            get to sleep.",
    "  sent      About your friend: The Moon. She follows me everywhere. It's a bit",
    "            much.",
  ]
  expect story_after(7, "2, 2, 1, 1 3")
    == first_lap + [
      "  quoted    About last night: At a ball, refusing dukes. I've never married. It",
      "            would be unfair on the rest.",
    ]
  expect story_after(7, "2, 2, 1, 1 3, 1")
    == first_lap + [
      "  checked   About last night: At a ball, refusing dukes. I've never married. It",
      "            would be unfair on the rest.",
    ]
}

test "an answer that he has quoted in two doubts is listed once" {
  story = flowing(story_after(16, "3, 1, 2, 2 3, 3, 3, 1"))
  expect story.ends_with(
    "Abroad comes to me. quoted About your treasure: A medal from the Pope. I popped over to Rome "
      + "for it."
  )
}

test "with no doubt and no reply, the story has just the player's answers" {
  expect story_after(7, "3, 3, 3, 1 3") == [
    "  sent      About your coach: A lawnmower.",
    "  not sent  About your spines: Eleven. The rest are painted on.",
    "  sent      About your friend: A conker. He's gone very quiet since the autumn.",
  ]
}

// Every line that's printed on the way to lap 9 with no doubt.
fn flawless_pages() -> List<Text> {
  var game = Game.new(7, 2)
  var lines = copy game.opening().lines
  for typed in flawless_to_lap_9.split_text(", ") { lines += game.respond(typed).lines }
  lines
}

test "he arrives in a worse state each time" {
  beginnings = [
    "The hare tears up the field",
    "The hare skids in",
    "The hare arrives with one ear inside out",
    "The hare arrives at a walk",
    "The hare arrives mostly by chin",
  ]
  laps = flawless_pages().split_where(line => line.starts_with("=== LAP"))[1..]
  expect laps.size == beginnings.size
  for at, lap in laps { expect lap[2].starts_with(beginnings[at]) }
}

test "he takes his ten ways of agreeing in turn, counting those at her end, and starts again" {
  lines = flawless_pages()
  var reactions = List<Text>()
  for at, line in lines {
    if not line.starts_with("What did Bramble say?") { continue }
    if lines[at..].first_where(next => next.starts_with("HARE: ")) is some(reaction) {
      reactions.push(reaction)
    }
  }

  expect reactions == [
    "HARE: It's no better the second time.",
    "HARE: Same answer. Same nose. Same awful little smile.",
    "HARE: So you said. And you aren't even damp.",
    "HARE: Nobody would make that up twice.",
    "HARE: Yes, that's what you said. I had hoped I'd dreamt it.",
    "HARE: It's no better the second time.",
  ]
}

test "a race with no doubt ends with a godfather, and then any line brings the record" {
  var game = game_after(7, "{flawless_to_lap_9}, 1")
  expect game.respond("2").lines.last_items(7) == [
    "=== YOU WIN ===",
    "",
    "The hare lies down in a furrow and hands up the gold coin. \"I have never felt",
    "that I knew anyone so well,\" he whispers. He hasn't one doubt, and asks you to",
    "be godfather to his leverets. You take it in turns.",
    "",
    "Press Enter to see both conversations side by side.",
  ]

  var other = copy game
  record = game.respond(each("story", "help", "bluff"))
  expect record.lines[1] == "=== WHAT YOU BOTH SAID ===" and game.is_over
  expect record == other.respond("")
}

table Typed | line: Str {
  one       | "1"
  two       | "2"
  three     | "3"
  two_facts | "1 3"
  no_facts  | "none"
  help      | "help"
  story     | "story"
}

test "every doubt is shown as it arises, and every line fits the screen" (
  seed: Int,
  typed: List<Typed>,
) {
  var game = Game.new(seed, 2)
  expect game.opening().lines.all(line => line.size <= 79)
  for line in typed.map(choice => choice.line) + List.filled(40, "2") {
    if game.race.turn() is :over(_) { break }
    known = game.race.hare.doubts.size
    page = game.respond(line)
    expect page.lines.all(printed => printed.size <= 79)
    raised = game.race.hare.doubts[known..]
    expect page.lines.count(printed => printed == "That's a doubt.") == raised.size
    for doubt in raised {
      expect flowing(page.lines).contains(dialogue.accusation(doubt))
    }
  }

  expect not game.is_over
  expect game.respond("").lines.has("=== WHAT YOU BOTH SAID ===") and game.is_over
}
