// The printed rules, set beside what a player has to work out from them.
import ./game { Game }
import ./playthrough { flowing }

// Types lines that have commas between them, and returns the last one's page.
fn Game.play(edit self, lines: Str) -> Text {
  var page: Text = ""
  for line in lines.split(',') { page = flowing(@respond(line).lines) }
  page
}

const denial_rule =
  "When he tells you a mood that he wasn't in, it's never the one that he had just changed from."

test "HIS MOODS ends with the rule that settles which mood he was in" {
  var game = Game.new(1666, 2)
  expect flowing(game.opening().lines).contains("{denial_rule} BRAMBLE She gives")
  _ = game.play("1, 3, 1, 2, 3, 1, 3, 1, 3, 3, 3, 1, 1, 2, 3, 2 3, 3")
  help = game.play("help")
  expect help.contains("{denial_rule} BRAMBLE She gives")
  expect help.contains("I wasn't smug when I asked about your home.")

  var other = copy game
  expect not game.play("1").contains("That's a doubt.")
  expect other.play("3").contains("That's a doubt.")
}
