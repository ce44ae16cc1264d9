// The command line, and the loop that reads commands and answers them. The rules of the game are
// tried through the real main too, in played/, which has a file for each subject.
import server/scenarios { becomes_true, run_command, start_command }
import ./board { Offer }
import ./played/typing { answer_to, answers, transcript }
import ./samples { play_as_computer }

// Runs the scene on a simulated machine that has the real main.
pub fn with_main(scene: fn()) { scenarios.run(main, autostart: false, scene) }

test "a seed is optional, and has to be a number" with scenarios {
  with_main(() => {
    expect run_command("").stdout.starts_with("WHOSE NOON IS IT (valley ")
    refused = run_command("--seed soon")
    expect refused.exit_code == 2 and refused.stdout == "" and refused.stderr.contains("integer")
  })
}

test "each answer is shown before the next line is read" with scenarios {
  with_main(() => {
    process = start_command("--seed 7", has_terminal: true)
    expect becomes_true(1s, () => process.terminal_output().contains(help.prompt))
    process.type_text("look garth\n")
    expect becomes_true(1s, () => process.terminal_output().contains("Garth has 1 household"))
    process.type_text("quit\n")
    expect process.wait_for_exit(1s) == 0
  })
}

test "the player can quit, or just stop typing" with scenarios {
  printed = transcript(7, each("", "quit\npass\n"))
  expect printed.ends_with("{help.prompt}\nYou leave the valley to its bells.\n")
  expect not printed.contains("season 2")
}

test "a mistyped line is told what's wrong with it, and costs no move" with scenarios {
  no_command = "\ndance\nq\ndang\npass garth\n"
  no_village = "offer\noffer zeal\nlook a b\nsign hythe 3\n"
  bad_terms = "offer garth -1\noffer garth 1 2\n"
  told = answers(7, no_command + no_village + bad_terms + "pass\n")
  for answer in told[..5] {
    expect answer == "That isn't a command. Type help to see them."
  }

  for answer in told[5..9] {
    expect answer == "Name one village from the map. Its first letter will do."
  }

  for answer in told[9..11] {
    expect answer
      == "After the village, give coins, the word right or both. The word pact goes last."
  }

  expect told[11..] == [answer_to(7, "", "pass"), "You leave the valley to its bells."]
}

test "nothing but a pact, an accepted offer or a pass changes the game" with scenarios {
  moves = "offer garth\n" + "pass\n".repeat(5)
  idle = "help\nmap\nd\nlook g\ntry h\noffer g 5\noffer g 11\noffer ripe\noffer alder\n\nnonsense\n"
  refused_pacts = "sign garth\nsign corve\nsign\n"
  expect transcript(7, idle + refused_pacts + moves).cut_text("You paid").1
    == transcript(7, moves).cut_text("You paid").1
}

test "map, look, try and a refusal all answer about the game as it stands" with scenarios {
  // In the second season, only what's left of its gift holds Garth.
  var game = Game.new(survey.new_valley(7))
  _ = game.play(:offer(Offer { village: 6, coins: 10 }))
  while game.leader() != :player { play_as_computer(edit game) }
  expect game.board.households(:player) != game.board.without_gifts().households(:player)

  (command, answer) = each(
    ("map", views.situation(game.board).join("\n")),
    ("look garth", views.accounts(game.board, 6).join("\n")),
    ("try marden 2", views.preview(game.board, Offer { village: 12, coins: 2 }).join("\n")),
    ("offer garth", "Garth already keeps your time."),
    ("help", help.rules()),
  )
  expect transcript(7, "offer garth 10\n{command}\n").split_text(help.prompt).get(2)
    == "\n{answer}\n\n"
}
