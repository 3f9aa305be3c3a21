// These tests run the real main on a simulated machine.
import server/scenarios { becomes_true, run_command, start_command }

fn with_game(scene: fn()) { scenarios.run(main, autostart: false, scene) }

test "it prints whole lines, and answers each line as it arrives" with scenarios {
  with_game(() => {
    game = start_command("--seed 7")
    expect becomes_true(1s, () => game.stdout().ends_with("Invent something. (1, 2 or 3)\n"))
    game.type_text("3\n")
    expect becomes_true(1s, () => game.stdout().contains("YOU:  A lawnmower.\n"))
    game.type_text("quit\n")
    expect game.wait_for_exit(1s) == 0
  })
}

test "the end of the input ends the game, and a seed repeats it" with scenarios {
  with_game(() => {
    first = run_command("--seed 7", input: "1\r\n2")
    expect first.exit_code == 0 and first.stdout.contains("You curl into a ball.")
    expect first.stdout.ends_with("To run this race again: --seed 7 --limit 2\n")
    expect run_command("--seed 7", input: "1\n2\n") == first
  })
}

test "a bad option is refused" with scenarios {
  with_game(() => {
    expect run_command("--limit 0").exit_code == 2
    expect run_command("--seed hare").exit_code == 2
  })
}
