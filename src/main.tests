// These tests run the real main on a simulated machine.
import unix { SignalKind }
import server/scenarios { becomes_true, run_command, start_command }
import ./playthrough
import ./scripted { flawless_to_lap_9 }

fn with_game(scene: fn()) { scenarios.run(main, autostart: false, scene) }

test "it prints whole lines, and answers each line as it arrives" with scenarios {
  with_game(() => {
    game = start_command("--seed 7")
    expect becomes_true(1s, () => game.stdout().ends_with("Invent something. (1, 2 or 3)\n"))
    game.type_text("3\n")
    expect becomes_true(1s, () => game.stdout().contains("YOU:  A lawnmower.\n"))
    game.type_text("quit\n")
    expect game.wait_for_exit(1s) == 0
  })
}

test "the end of the input ends the game, and a seed repeats it" with scenarios {
  with_game(() => {
    first = run_command("--seed 7", input: "1\r\n2")
    expect first.exit_code == 0 and first.stdout.contains("You curl into a ball.")
    expect first.stdout.ends_with("To run this race again: --seed 7 --limit 2\n")
    expect run_command("--seed 7", input: "1\n2\n") == first
  })
}

test "a mistyped line isn't taken for the end of the input" with scenarios {
  slip = each("", " ", "q", "0", "\u{4}")
  with_game(() => {
    printed = run_command("--seed 7", input: "{slip}\n3\n").stdout
    expect printed.count("The hare waits.") == 1 and printed.contains("YOU:  A lawnmower.\n")
  })
}

test "the limit that's asked for is the one that's stated, kept and given at the end"
    with scenarios {
  (option, limit) = each(("--limit 1", 1), ("", 2), ("--limit 3", 3))
  with_game(() => {
    // The player tries to send three facts, then two and then one, until some fit.
    tries = ["123\n", "12\n", "1\n"].first_items(4 - limit).join("")
    printed = run_command("--seed 7 {option}".trim(), input: "3\n3\n3\n{tries}").stdout
    expect printed.contains("send her up to {limit} fact")
    expect printed.contains("It carries {limit} fact")
    expect printed.count("so nothing was sent. Choose no more than {limit}.") == 3 - limit
    subjects = [
      "your coach",
      "your coach and your spines",
      "your coach, your spines and your friend",
    ]
    expect printed.contains("You send word of {subjects[limit - 1]}.")
    expect printed.ends_with("To run this race again: --seed 7 --limit {limit}\n")
  })
}

test "the last line of a new race repeats that race" with scenarios {
  with_game(() => {
    input = "1\n2\n3\n1\n"
    first = run_command("--limit 1", input: input)
    options = first.stdout.lines().last()?.strip_prefix("To run this race again: ")
      else panic("there's no last line")
    expect run_command(options, input: input) == first
  })
}

test "the seed and the limit come straight under the title, and help doesn't repeat them"
    with scenarios {
  with_game(() => {
    game = start_command("--seed 7 --limit 1")
    expect becomes_true(1s, () => game.stdout().ends_with("(1, 2 or 3)\n"))
    expect game.stdout().starts_with(
      "BOTH OF US ARE HEDGEHOG\nTo run this race again: --seed 7 --limit 1\n\nThe hare laughed"
    )

    game.type_text("help\n")
    expect becomes_true(1s, () => game.stdout().count("(1, 2 or 3)\n") == 2)
    expect game.stdout().count("To run this race again") == 1
  })
}

test "with no options, the second line is the same as the last" with scenarios {
  with_game(() => {
    printed = run_command("", input: "quit\n").stdout
    [_, second, .., last] = printed.lines() else panic("there are many lines")
    expect second == last
    expect second.starts_with("To run this race again: --seed ") and second.ends_with(" --limit 2")
  })
}

// What a game has printed, if it gets the signal while it waits for the line after these.
fn printed_until(signal: SignalKind, options: Str, input: Str) -> Text {
  game = start_command(options)
  game.type_text(input)
  expect game.wait_for_exit(1s) is none
  game.signal(signal)
  expect game.wait_for_exit(1s) == Int(signal.exit_code())
  game.stdout()
}

test "however and whenever a race is stopped, what it has printed gives the same race again"
    with scenarios {
  seed = each("", "--seed -15136", "--seed {Int.min_value()}", "--seed {Int.max_value()}")
  limit = each("", "--limit 1", "--limit {Int.max_value()}")
  input = "2\n".repeat(each(0, 2, 6))
  signal = each(SignalKind.int, SignalKind.kill)
  with_game(() => {
    printed = printed_until(signal, "{seed} {limit}".trim(), input)
    expect not printed.contains("WHAT YOU BOTH SAID")
    expect printed.lines().all(line => line.size <= 79)
    options = printed.lines().filter_map(line => line.strip_prefix("To run this race again: "))
    expect options.size == 1
    expect printed_until(signal, options[0], input) == printed
  })
}

test "a whole game is printed with no line left out, down to the end of the record" with scenarios {
  seed = each(0, playthrough.first_bluffer) + each(0..10)
  played = playthrough.sample(seed)
  var game = copy played.steps[played.steps.size - 1].game
  var pages: List<Page> = [played.opening], input: Text = ""
  for step in played.steps {
    if step.offer is some(offer) {
      input += "bluff\n"
      pages.push(offer)
    }

    input += "{step.typed}\n"
    pages.push(step.page)
  }

  pages.push(game.finish())
  options = "--seed {seed} --limit {played.limit}"
  with_game(() => {
    expect run_command(options, input: input).stdout
      == pages.flat_map(page => page.lines).join("\n") + "\n\nTo run this race again: {options}\n"
  })
}

test "a race that's won exits with 0, whatever line brings the record" with scenarios {
  won = "{flawless_to_lap_9}, 1, 2".replace(", ", "\n")
  line = each("story", "help", "bluff")
  with_game(() => {
    run = run_command("--seed 7", input: "{won}\n{line}\n")
    expect run.exit_code == 0 and run.stdout.contains("=== YOU WIN ===")
    expect run.stdout.contains("=== WHAT YOU BOTH SAID ===")
    expect run == run_command("--seed 7", input: "{won}\n\n")
  })
}

const readme: [u8] = embed "../README.md"

test "the example in README.md runs as shown" with scenarios {
  example = readme.utf8()?.cut_text("## An example").1?.cut_text("\n## ").0
    else panic("README.md has an example")
  shown = example.lines().filter_map(line => line.strip_prefix("    ").map(rest => "{rest}"))
  for step in ["Run `tmp/main --seed 7`", "Type `2`", "Type `1`"] { expect example.contains(step) }
  expect shown.has("That's a doubt.")
  with_game(() => {
    printed = run_command("--seed 7", input: "2\n1\n").stdout
    expect printed.replace("\n\n", "\n").contains(shown.join("\n"))
  })
}

test "--help names the options, and starts no race" with scenarios {
  with_game(() => {
    run = run_command("--help")
    expect run.exit_code == 0 and run.stdout.starts_with("usage: hedgehog [options]")
    expect run.stdout.contains("--seed N") and run.stdout.contains("--limit N")
    expect not run.stdout.contains("BOTH OF US ARE HEDGEHOG")
  })
}

test "a bad option is refused" with scenarios {
  with_game(() => {
    expect run_command("--limit 0").exit_code == 2
    expect run_command("--seed hare").exit_code == 2
  })
}
