import cli
import io
import ./burrow { Limit }
import ./game { Game }
import ./page { Page }

// You and your twin pose as one hedgehog, and try to keep your small talk straight.
data Options {
  seed: Int?,        // play the race with this number
  limit: Limit = 2,  // how many facts the burrow carries
}

Options is cli.Cli { seed as "--seed N", limit as "--limit N" }

// The game is played with the limit and the seed that were asked for.
claim before Game.new(seed, limit) {
  any cli.read<Options>(_, _, _, _, _) returned options {
    limit == options.limit and (options.seed is none or options.seed == seed)
  }
}

fn print(page: Page) {
  for line in page.lines { Console.print(line) }
}

fn play(seed: Int, limit: Limit) {
  var game = Game.new(seed, limit), input = io.stdin()
  print(game.opening())
  while not game.is_over {
    print(
      if input.read_line() is some(line) { game.respond(line.utf8_lossy()) } else { game.finish() }
    )
  }

  Console.print("\n{game.how_to_repeat()}")
}

fn main() -> u8 {
  options = cli.read<Options>("hedgehog") catch e { return cli.report(e) }
  play(options.seed else Random.below(1_000_000), options.limit) catch e {
    return io.report(1, "hedgehog: {e}")
  }

  0
}
