// Whole bluffs, as the player types them and reads them.
import ./excuses
import ./game { Game }
import ./playthrough { flowing }
import ./talk { Issue, Style }

// With seed 7, this reaches lap 3 with one doubt, about marriage. He'll leave that lap cross, for
// which her habit is grand.
const start = "2, 2, 1, 1 3"

const reminder = "You can type bluff to explain away his latest doubt."

// Types lines that have commas between them, and returns the last one's page.
fn Game.play(edit self, lines: Str) -> Text {
  var page: Text = ""
  for line in lines.split(',') { page = flowing(@respond(line).lines) }
  page
}

fn game_after(seed: Int, lines: Str) -> Game {
  var game = Game.new(seed, 2)
  _ = game.play(lines)
  game
}

fn excuse_menu(issue: Issue) -> Text {
  items = Style.all.map(style => "{Int(style) + 1} {style.name} {excuses.entry(issue, style).line}")
  "{items.join(" ")} Which excuse? (1, 2 or 3, or none)"
}

fn expect_refusal(before: Game, reason: Str) {
  var game = copy before
  page = game.play("bluff")
  expect page.starts_with("You can't bluff. {reason}") and not page.contains(reminder)
  expect game == before
}

test "the player sees both answers and three excuses, and then returns to the waiting question" {
  var game = game_after(7, "2, 2, 1")
  expect game.respond("1 3").lines.count(line => line == reminder) == 1
  expect game.play(" Bluff ")
    == "You think fast. His doubt is about marriage, and this is what he heard. "
      + "On lap 1, about your spines, you said \"Five thousand and two. My wife counts them to get "
      + "to sleep.\" On lap 2, about last night, you said \"At a ball, refusing dukes. I've never "
      + "married. It would be unfair on the rest.\" You could say: {excuse_menu(:matter(:marriage))}"

  page = game.play(each("1", "grand"))
  expect page.starts_with(
    "YOU: She married me. I never married her back. HARE: Has anybody told her?"
  )
  expect page.contains("Where were you at midnight last night?") and not page.contains(reminder)
}

test "a slip or a command brings the excuses again, and none leaves the race as it was" {
  before = game_after(7, start)
  var game = game_after(7, "{start}, bluff")
  for line in ["4", "story", "", "1 2", "help", "bluff"] {
    expect game.play(line).ends_with(excuse_menu(:matter(:marriage)))
    expect game.race == before.race
  }

  expect game.play("none").contains("Where were you at midnight last night? 1 grand")
  expect game == before
  expect game.play("bluff, 2").starts_with("YOU: We keep meaning to get up for the wedding")
  expect_refusal(game, "You have already made an excuse on this lap.")
}

test "a player who quits at the excuses has said nothing" {
  var bluffer = game_after(7, "{start}, bluff"), quitter = game_after(7, start)
  expect bluffer.play("quit") == quitter.play("quit") and bluffer.is_over
}

test "bluff is refused as the first line of any race" (seed: Int) {
  expect_refusal(Game.new(seed, 2), "He has no doubt")
}

test "bluff is refused at a burrow" {
  lines = each("2, 2, 1", "{start}, 1, 2, 1, 1, 1", "{start}, bluff, 2, 1, 2, 1, 1, 1")
  expect_refusal(game_after(7, lines), "He has gone")
}

test "bluff is refused on lap 9" {
  game = game_after(7, "{start}, 1, 2, 1, 1, 1, none, 2, 1, 1, 2, 1, 1 3, 3, 2, 2, 2, 3, 3")
  expect game.race.lap == 9 and game.race.hare.standing().size == 1
  expect_refusal(game, "This is the last lap")
}

test "the excuse is number 4 at the burrow, and takes room like any other fact" {
  var game = game_after(7, "{start}, bluff, 2, 1, 2, 1, 1")
  expect game.play("1").ends_with(
    "3 grand 'Checkmate.' 4 cosy {excuses.entry(:matter(:marriage), :cosy).line} Send which? "
      + "(numbers with spaces between, or none)"
  )
  expect game.play("1 2 4").starts_with("That won't fit")

  page = game.play("4")
  expect page.starts_with("You send word of your excuse for marriage.")
  expect page.count("BURROW:") == 1 and page.contains("BURROW: He asked \"What made your legs")
}

test "the rules explain bluffing, with the order of his checks" {
  expect flowing(Game.new(7, 2).opening().lines).contains(
    "He checks your inventions with Bramble first, then your excuse, quoting her both answers in "
      + "the mood he left you in, and then asks his new questions."
  )
}
