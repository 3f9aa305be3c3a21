// Games in which a test chooses every line. The lines are written as one text, with a comma and a
// space between them, as in "2, 2, 1, 1 3".
import ./burrow { Limit }
import ./game { Game }
import ./playthrough { flowing }

// Types the lines, and returns the last one's page as flowing text.
pub fn play(edit game: Game, lines: Str) -> Text {
  var page: Text = ""
  for line in lines.split_text(", ") { page = flowing(game.respond(line).lines) }
  page
}

pub fn game_after(seed: Int, lines: Str, limit: Limit = 2) -> Game {
  var game = Game.new(seed, limit)
  _ = play(edit game, lines)
  game
}

// With seed 7, this reaches lap 3 with one doubt, about marriage. He'll leave that lap cross, for
// which her habit is grand.
pub const marriage_doubt = "2, 2, 1, 1 3"

// With seed 7, this reaches lap 9 with no doubt.
pub const flawless_to_lap_9 =
  "2, 2, 2, 3 2, 2, 2, 3, 1, 3, 3 2, 2, 1, 3, 1, 3, 3 2, 3, 2, 2, 2, 3, 3 2"
