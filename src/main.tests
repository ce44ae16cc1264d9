// These tests run the real main on a simulated machine.
import server/scenarios { becomes_true, run_command, start_command }

fn with_game(scene: fn()) { scenarios.run(main, autostart: false, scene) }

// What a game in valley 7 prints, given these lines.
fn transcript(input: Str) -> Text {
  outcome = run_command("--seed 7", input: input)
  expect outcome.exit_code == 0 and outcome.stderr == ""
  outcome.stdout
}

test "a player who only passes loses" with scenarios {
  with_game(() => {
    printed = transcript("pass\n".repeat(6))
    expect printed.count("You made no offer.") == 6
    expect printed.contains("=== The railway arrives ===")
    expect printed.ends_with(" wins.\n")
  })
}

test "an accepted offer tips its partners, and comes out of the purse" with scenarios {
  with_game(() => {
    printed = transcript("offer garth 9\n")
    expect printed.contains("You paid Garth 9 coins.\n  Garth turns from its own noon to Corve")
    expect printed.contains("  Lydd tips from its own noon to Corve time (benefit 0 -> 2).\n")
    purses = printed.lines().filter(line => line.starts_with("# You"))
    expect purses.map(line => line.words().get(4)) == ["10", "7"]
  })
}

test "nothing but an accepted offer or a pass changes the game" with scenarios {
  with_game(() => {
    moves = "offer garth\n" + "pass\n".repeat(5)
    idle = "help\nmap\nlook g\ntry h\noffer g 5\noffer g 11\noffer ripe\noffer alder\n\nnonsense\n"
    expect transcript(idle + moves).cut_text("You paid").1
      == transcript(moves).cut_text("You paid").1
  })
}

test "the player can quit, or just stop typing" with scenarios {
  with_game(() => {
    printed = transcript(each("", "quit\npass\n"))
    expect printed.ends_with("{help.prompt}\nYou leave the valley to its bells.\n")
    expect not printed.contains("season 2")
  })
}

test "each answer is shown before the next line is read" with scenarios {
  with_game(() => {
    process = start_command("--seed 7", has_terminal: true)
    expect becomes_true(1s, () => process.terminal_output().contains(help.prompt))
    process.type_text("look garth\n")
    expect becomes_true(1s, () => process.terminal_output().contains("Garth has 1 household"))
    process.type_text("quit\n")
    expect process.wait_for_exit(1s) == 0
  })
}

test "a seed is optional, and has to be a number" with scenarios {
  with_game(() => {
    expect run_command("").stdout.starts_with("WHOSE NOON IS IT (valley ")
    expect run_command("--seed soon").exit_code == 2
  })
}
