// Whole bluffs, as the player types them and reads them.
import ./excuses
import ./game { Game }
import ./playthrough { flowing }
import ./scripted { flawless_to_lap_9, game_after, marriage_doubt, play }
import ./talk { Issue, Style }

const reminder = "You can type bluff to explain away his latest doubt."

fn excuse_menu(issue: Issue) -> Text {
  items = Style.all.map(style => "{Int(style) + 1} {style.name} {excuses.entry(issue, style).line}")
  "{items.join(" ")} Which excuse? (1, 2 or 3, or none)"
}

fn expect_refusal(before: Game, reason: Str) {
  var game = copy before
  page = play(edit game, "bluff")
  expect page.starts_with("You can't bluff. {reason}") and not page.contains(reminder)
  expect game == before
}

test "the player sees both answers and three excuses, and then returns to the waiting question" {
  var game = game_after(7, "2, 2, 1")
  expect game.respond("1 3").lines.count(line => line == reminder) == 1
  expect play(edit game, " Bluff ")
    == "You think fast. His doubt is about marriage, and this is what he heard. "
      + "On lap 1, about your spines, you said \"Five thousand and two. My wife counts them to get "
      + "to sleep.\" On lap 2, about last night, you said \"At a ball, refusing dukes. I've never "
      + "married. It would be unfair on the rest.\" You could say: {excuse_menu(:matter(:marriage))}"

  page = play(edit game, each("1", "grand"))
  expect page.starts_with(
    "YOU: She married me. I never married her back. HARE: Has anybody told her?"
  )
  expect page.contains("Where were you at midnight last night?") and not page.contains(reminder)
}

test "a slip or a command brings the excuses again, and none leaves the race as it was" {
  before = game_after(7, marriage_doubt)
  var game = game_after(7, "{marriage_doubt}, bluff")
  for line in ["4", "story", "", "1 2", "help", "bluff"] {
    expect play(edit game, line).ends_with(excuse_menu(:matter(:marriage)))
    expect game.race == before.race
  }

  expect play(edit game, "none").contains("Where were you at midnight last night? 1 grand")
  expect game == before
  expect play(edit game, "bluff, 2").starts_with("YOU: We keep meaning to get up for the wedding")
  expect_refusal(game, "You have already made an excuse on this lap.")
}

test "a slip at the excuses is answered, and backing out brings the hint and the reminder again" {
  var game = game_after(7, "{marriage_doubt}, bluff")
  page = play(edit game, "4")
  expect page.starts_with("You haven't said anything yet. Type 1, 2 or 3, or none, or help.")
  expect page.ends_with(excuse_menu(:matter(:marriage)))

  page_after = play(edit game, "none")
  expect page_after.starts_with("You think better of it. HARE: I keep thinking about last night.")
  expect page_after.contains("Where were you at midnight last night? 1 grand")
  expect page_after.ends_with("{reminder} What did Bramble say? (1, 2 or 3)")
}

test "a player who quits at the excuses has said nothing" {
  var bluffer = game_after(7, "{marriage_doubt}, bluff"), quitter = game_after(7, marriage_doubt)
  expect play(edit bluffer, "quit") == play(edit quitter, "quit") and bluffer.is_over
}

test "bluff is refused as the first line of any race" (seed: Int) {
  expect_refusal(Game.new(seed, 2), "He has no doubt")
}

test "bluff is refused at a burrow" {
  lines =
    each("2, 2, 1", "{marriage_doubt}, 1, 2, 1, 1, 1", "{marriage_doubt}, bluff, 2, 1, 2, 1, 1, 1")
  expect_refusal(game_after(7, lines), "He has gone")
}

test "bluff is refused on lap 9" {
  game =
    game_after(7, "{marriage_doubt}, 1, 2, 1, 1, 1, none, 2, 1, 1, 2, 1, 1 3, 3, 2, 2, 2, 3, 3")
  expect game.race.lap == 9 and game.race.hare.standing().size == 1
  expect_refusal(game, "This is the last lap")
}

test "at a burrow after a failed bluff, the failure is the reason that's given" {
  game = game_after(7, "{marriage_doubt}, bluff, 2, 1, 2, 1, 1, 1, none, 2, 1, 1, 2, 1")
  expect game.race.lap == 5 and game.race.turn() is :burrow
  expect_refusal(game, "One bluff has failed, and he won't listen to another.")
}

test "on lap 9 with no doubt, the lap is the reason that's given" {
  game = game_after(7, flawless_to_lap_9)
  expect game.race.lap == 9 and game.race.hare.doubts.is_empty()
  expect_refusal(game, "This is the last lap, so Bramble couldn't back you up.")
}

test "the excuse is number 4 at the burrow, and takes room like any other fact" {
  var game = game_after(7, "{marriage_doubt}, bluff, 2, 1, 2, 1, 1")
  expect play(edit game, "1").ends_with(
    "3 grand 'Checkmate.' 4 cosy {excuses.entry(:matter(:marriage), :cosy).line} Send which? "
      + "(numbers with spaces between, or none)"
  )
  expect play(edit game, "1 2 4").starts_with("That won't fit")

  page = play(edit game, "4")
  expect page.starts_with("You send word of your excuse for marriage.")
  expect page.count("BURROW:") == 1 and page.contains("BURROW: He asked \"What made your legs")
}

test "the rules explain bluffing, with the order of his checks" {
  expect flowing(Game.new(7, 2).opening().lines).contains(
    "He checks your inventions with Bramble first, then your excuse, quoting her both answers in "
      + "the mood he left you in, and then asks his new questions."
  )
}

test "an excuse that was sent is backed up, and he never doubts that matter again" {
  var game = game_after(7, "{marriage_doubt}, bluff, 2, 1, 2, 1, 1, 1")
  expect play(edit game, "4").contains(
    "I drop every doubt about marriage, and I beg your pardon. That leaves no doubts. "
      + "=== LAP 5 OF 9 === Doubts: 0 of 3 ==="
  )
  expect play(edit game, "2, 1, 1, 1, 2").starts_with(
    "YOU: All of it on an anniversary supper for my wife. HARE: Don't make me like you."
  )
  expect game.race.hare.standing().is_empty()
}

test "an excuse that she doesn't share is a second doubt, and the end of bluffing" {
  var game = game_after(7, "{marriage_doubt}, bluff, 2, 1, 2, 1, 1, 1")
  page = play(edit game, "none")
  expect page.count("BURROW:") == 2
  expect page.contains("BURROW: He asked \"What made your legs")
  expect page.contains("BURROW: He asked \"What is your family motto?")
  expect page.contains(
    "HARE: Hold on. On lap 3, as your excuse for marriage, you said \"We keep meaning to get up for "
      + "the wedding, but it's so warm in bed.\" On lap 4, as your excuse for marriage, you said "
      + "\"She married me. I never married her back.\" Well, which is it? That's a doubt. Your bluff "
      + "has failed. === LAP 5 OF 9 === Doubts: 2 of 3 ==="
  )
  expect not page.contains(reminder)
  expect_refusal(game, "One bluff has failed")
}

// Two doubts stand: one about the best friend, and then one over the cookery book and the memoirs.
const two_doubts = "3, 3, 3, 1, 1, 1"

test "a bluff takes on the latest doubt, and the next one takes on the doubt that's left" {
  var game = game_after(7, two_doubts)
  expect play(edit game, "bluff").ends_with(excuse_menu(:question(:book)))
  expect play(edit game, "2, 3, 3, 1, 2 4").contains(
    "I drop every doubt about your book, and I beg your pardon. That leaves 1 doubt. "
      + "=== LAP 5 OF 9 === Doubts: 1 of 3 ==="
  )
  expect play(edit game, "bluff").ends_with(excuse_menu(:question(:friend)))
}

test "a third doubt ends the race before he gets to the excuse" {
  var game = game_after(7, "{two_doubts}, bluff, 2, 3, 3, 3")
  page = play(edit game, "2 4")
  expect page.contains("about your first word") and page.contains("=== FOUND OUT ===")
  expect not page.contains("I drop")

  last_row = game.respond("").lines.split_where(line => line.starts_with("---")).last()
    else panic("the record has rows")
  expect flowing(last_row).starts_with("(Lap 3) | (Never asked.) (You bluff about your book.) |")
}

test "she has heard both answers of the doubt that she explained, and avoids both sides" {
  var bluffer = Game.new(219, 2), other = Game.new(219, 2)
  page = play(edit bluffer, "1, 2, bluff, 1, 1, 3 4")
  expect page.contains("I drop every doubt about siblings")
  expect page.contains("=== LAP 3 OF 9 === Doubts: 0 of 3 ===")
  legs = bluffer.race.exchange_about(:chat(:legs), :bottom) else panic("he asked her")
  expect legs.said.answer.line().starts_with("They were made to measure") and legs.reason == :dodged

  page_without = play(edit other, "1, 2, 1, 3")
  expect page_without.contains("Carrying my little brothers up to bed. There are nine.")
  expect page_without.contains("=== LAP 3 OF 9 === Doubts: 2 of 3 ===")
}
