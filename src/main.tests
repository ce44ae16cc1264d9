// These tests run the real main on a simulated machine.
import server/scenarios { becomes_true, run_command, start_command }
import ./played/audit
import ./board { Offer }
import ./samples { play_as_computer }
import ./valley { VillageId }

pub fn with_main(scene: fn()) { scenarios.run(main, autostart: false, scene) }

fn with_game(scene: fn()) { with_main(scene) }

// What a game in valley 7 prints, given these lines.
fn transcript(input: Str) -> Text {
  outcome = run_command("--seed 7", input: input)
  expect outcome.exit_code == 0 and outcome.stderr == ""
  outcome.stdout
}

test "a player who only passes loses" with scenarios {
  with_game(() => {
    printed = transcript("pass\n".repeat(6))
    expect printed.count("You made no offer.") == 6
    expect printed.contains("=== The railway arrives ===")
    expect printed.ends_with(" wins.\n")
  })
}

type Coins = Int where 0 <= it <= 20

// A pact and an offer as they're typed. Many are refused, and the player then goes on to the next.
data Bid { pact: VillageId?, village: VillageId, coins: Coins?, has_right: Bool, has_pact: Bool }

fn Bid.line(self) -> Text {
  coins = @coins.map(count => " {count}") else ""
  pact = @pact.map(village => "sign {survey.plot(village).name}\n") else ""
  words = (if @has_right { " right" } else { "" }) + if @has_pact { " pact" } else { "" }
  "{pact}offer {survey.plot(@village).name}{coins}{words}\n"
}

fn audit_game(seed: Int, offers: Str) -> Text {
  outcome = run_command("--seed {seed}", input: offers + "pass\n".repeat(6))
  expect outcome.exit_code == 0 and outcome.stderr == ""
  audit.check_game(survey.new_valley(seed), outcome.stdout)
  outcome.stdout
}

test "every map, score and verdict is what the story told" (seed: Int, bids: [Bid; 40])
    with scenarios {
  with_game(() => { _ = audit_game(seed, bids.map(bid => bid.line()).join("")) })
}

test "any of the leaders can win, or they can tie" with scenarios {
  (seed, offers, verdict) = each(
    (7, "o garth right\no elham\no quarley\no garth\no elham\no quarley\n", "Corve time. You win!"),
    (2, "", "Orton time. The Abbess wins."),
    (1, "", "Ripe time. The Squire wins."),
    (38, "", "Orton time and Ripe time. It's a tie."),
  )
  with_game(() => {
    expect audit_game(seed, offers).ends_with("The timetable is printed in {verdict}\n")
  })
}

const season_ends =
  "The season ends. Villages spend half their gifts, and each leader gets 6 coins."

test "nothing but a pact, an accepted offer or a pass changes the game" with scenarios {
  with_game(() => {
    moves = "offer garth\n" + "pass\n".repeat(5)
    idle =
      "help\nmap\nd\nlook g\ntry h\noffer g 5\noffer g 11\noffer ripe\noffer alder\n\nnonsense\n"
    refused_pacts = "sign garth\nsign corve\nsign\n"
    expect transcript(idle + refused_pacts + moves).cut_text("You paid").1
      == transcript(moves).cut_text("You paid").1
  })
}

test "map, look, try and a refusal all answer about the game as it stands" with scenarios {
  // In the second season, only what's left of its gift holds Garth.
  var game = Game.new(survey.new_valley(7))
  _ = game.play(:offer(Offer { village: 6, coins: 10 }))
  while game.leader() != :player { play_as_computer(edit game) }
  expect game.board.households(:player) != game.board.without_gifts().households(:player)

  (command, answer) = each(
    ("map", views.situation(game.board).join("\n")),
    ("look garth", views.accounts(game.board, 6).join("\n")),
    ("try marden 2", views.preview(game.board, :half, Offer { village: 12, coins: 2 }).join("\n")),
    ("offer garth", "Garth already keeps your time."),
    ("help", help.rules()),
  )
  with_game(() => {
    expect transcript("offer garth 10\n{command}\n").split_text(help.prompt).get(2)
      == "\n{answer}\n\n"
  })
}

// What's printed after each line of the input, up to the next prompt.
fn answers(seed: Int, input: Str) -> List<Text> {
  outcome = run_command("--seed {seed}", input: input)
  expect outcome.exit_code == 0 and outcome.stderr == ""
  outcome.stdout.split_text(help.prompt).list()[1..].map(answer => "{answer.trim()}")
}

test "try refuses or tells of the switches just as offer then does" (seed: Int, bids: [Bid; 20])
    with scenarios {
  var lines = List<Text>()
  for line in bids.map(bid => bid.line()).join("").lines() {
    if line.strip_prefix("offer ") is some(terms) { lines.push("try {terms}") }
    lines.push(line)
  }

  with_game(() => {
    told = answers(seed, lines.join("\n") + "\n")
    for at in 1..min(lines.size, told.size) {
      if not lines[at].starts_with("offer ") { continue }
      tried = told[at - 1].lines()
      made = told[at].cut_text("\n\n").0.lines()
      if tried[0].starts_with("If you paid ") {
        expect tried[0].replace(", and 3 coins for a pact", "")
          == "If you {made[0][4..made[0].size - 1]}:"
        var expected = made[1..].map(line => "{line}")
        is_signed = told[at].cut_text("\n\n").1?.starts_with("You paid ") == true
        if lines[at].ends_with(" pact") and not is_signed {
          village = made[0].words().get(2) else panic("no village was paid")
          expected.push("{village} would sign no pact, and you'd keep those 3 coins.")
        }

        expect tried[1..tried.size - 2].map(line => "{line}") == expected
      } else {
        expect tried == made
      }
    }
  })
}

test "the prompt names every command" with scenarios {
  with_game(() => {
    expect transcript("")
      .lines()
      .has("Your move: offer, try, sign or look VILLAGE; danger, pass, map, help or quit.")
  })
}

test "the computer leaders play the moves that they choose, to the end" with scenarios {
  var game = Game.new(survey.new_valley(7))
  while not game.is_over() {
    if game.leader() == :player { _ = game.play(:pass) } else { play_as_computer(edit game) }
  }

  with_game(() => {
    expect transcript("pass\n".repeat(6)).ends_with(story.ending(game).join("\n") + "\n")
  })
}

test "the seasons are counted off in order" with scenarios {
  with_game(() => {
    expect transcript("pass\n".repeat(6)).lines().filter(line => line.starts_with("=== ")) == [
      "=== Spring 1846, season 1 of 6 ===",
      "=== Summer 1846, season 2 of 6 ===",
      "=== Autumn 1846, season 3 of 6 ===",
      "=== Winter 1846, season 4 of 6 ===",
      "=== Spring 1847, season 5 of 6 ===",
      "=== Summer 1847, season 6 of 6 ===",
      "=== The railway arrives ===",
    ]
  })
}

test "the player can quit, or just stop typing" with scenarios {
  with_game(() => {
    printed = transcript(each("", "quit\npass\n"))
    expect printed.ends_with("{help.prompt}\nYou leave the valley to its bells.\n")
    expect not printed.contains("season 2")
  })
}

test "each answer is shown before the next line is read" with scenarios {
  with_game(() => {
    process = start_command("--seed 7", has_terminal: true)
    expect becomes_true(1s, () => process.terminal_output().contains(help.prompt))
    process.type_text("look garth\n")
    expect becomes_true(1s, () => process.terminal_output().contains("Garth has 1 household"))
    process.type_text("quit\n")
    expect process.wait_for_exit(1s) == 0
  })
}

test "a seed is optional, and has to be a number" with scenarios {
  with_game(() => {
    expect run_command("").stdout.starts_with("WHOSE NOON IS IT (valley ")
    expect run_command("--seed soon").exit_code == 2
  })
}
