// The Squire's move ends the season, so he has rules of his own for which deals to make.
import server/scenarios
import ./typing { answers, audited_game, season_ends }

// The Squire's move and the season's end, as they're told to a player who has only passed.
fn squire_in_season(seed: Int, season: Int) -> List<Text> {
  paragraphs = audited_game(seed, "").split_text("\n\n").list()
  var told = List<Text>()
  for at, paragraph in paragraphs {
    if paragraph.starts_with("The Squire ") and not paragraph.ends_with(" to sign a pact.") {
      told.push("{paragraph}\n{paragraphs[at + 1]}")
    }
  }

  told[season - 1].lines().map(line => "{line}")
}

// Before the last season.

test "the Squire passes rather than pay a village that would leave at once" with scenarios {
  // Marden would take 3 coins, and be back on its own noon as the season ends.
  expect squire_in_season(52, 3) == ["The Squire made no offer.", season_ends]
}

test "if the Squire's best deal would come to nothing, he makes the next best" with scenarios {
  // In both valleys, Lydd would take his payment and leave again as the season ends.
  expect squire_in_season(145, 2) == [
    "The Squire paid Dunmow a market right.",
    "  Dunmow turns from its own noon to Ripe time (benefit 0 -> 1).",
    "  Elham tips from its own noon to Ripe time (benefit 0 -> 1).",
    season_ends,
  ]
  expect squire_in_season(49, 5) == [
    "The Squire paid Elham 2 coins.",
    "  Elham turns from its own noon to Ripe time (benefit 0 -> 1).",
    season_ends,
  ]
}

test "the Squire makes his next best deal rather than one that weakens him" with scenarios {
  // Pluck would take his payment, and leave as the season ends, with Quarley.
  told = answers(925, "offer garth\noffer kersey right pact\n")[1]
  expect told.contains("\nThe Squire paid Lydd a market right.\n")
  expect told.lines().has("~ The Squire          18             18     13       1")
}

test "the Squire may pay just to make a village forfeit a rival's right" with scenarios {
  // The map ends as it would after a pass, but Pluck no longer has the Abbess's market right.
  expect squire_in_season(493, 4) == [
    "The Squire paid Pluck 13 coins.",
    "  Pluck turns from Orton time to Ripe time (benefit 4 -> 5).",
    season_ends,
    "  Pluck turns from Ripe time to Orton time (benefit -2 -> 0).",
  ]
}

test "the Squire may pay just to end a rival's pact" with scenarios {
  // Every time, gift and right ends as it would after a pass, but Brill is no longer under a pact.
  expect squire_in_season(1388, 4) == [
    "The Squire paid Garth 19 coins.",
    "  Garth turns from Orton time to Ripe time (benefit 10 -> 11).",
    season_ends,
    "  Brill turns from Orton time to its own noon (benefit -1 -> 0).",
    "  Garth turns from Ripe time to Orton time (benefit 1 -> 4).",
    "  Brill turns from its own noon to Orton time (benefit 0 -> 5).",
  ]
}

// The game's last move.

test "the Squire passes rather than make a last deal that would come to nothing" with scenarios {
  // Lydd would take his 18 coins, and be back on Orton time as the railway comes.
  expect squire_in_season(0, 6) == [
    "The Squire made no offer.",
    "A whistle sounds down the valley, and the last of the gifts is spent.",
    "  Quarley turns from Orton time to its own noon (benefit -1 -> 0).",
  ]
}

test "the Squire passes rather than give the player's win to the Abbess for nothing"
    with scenarios {
  // Ickle would take his 36 coins and leave him again, and Dunmow would leave the player.
  moves = "offer garth\noffer marden right pact\noffer lydd pact\noffer quarley pact\npass\n"
    + "offer dunmow\n"
  printed = audited_game(270, moves)
  expect printed.contains("\nThe Squire made no offer.\n\nA whistle sounds ")
  expect printed.contains("\nCorve time  12:00  # You                7          28\n")
  expect printed.contains("\nOrton time  12:07  + The Abbess         8          26\n")
  expect printed.ends_with(" You win!\n")
}

test "the Squire makes a last deal that wins, even if its village leaves him" with scenarios {
  moves = "offer hythe right\noffer marden right\n" + "offer dunmow\n".repeat(3) + "offer hythe\n"
  printed = audited_game(212, moves)
  expect printed.contains("\nThe Squire paid Quarley 7 coins.\n")
  expect printed.contains(
    "\n  Quarley turns from Ripe time to its own noon (benefit -2 -> 0).\n\n=== The railway "
  )
  expect printed.ends_with(" The Squire wins.\n")
}

test "the Squire doesn't throw the game away with the last move" with scenarios {
  (seed, offers) = each(
    // He wins by passing, and wouldn't by buying Lydd, which looks the most promising.
    (259, "o brill\no brill right\no garth\no lydd right\no fenny\no alder\n"),
    // He wins by buying Lydd, which costs Orton Garth too. Quarley is larger, but wouldn't win.
    (1880, ""),
  )
  expect audited_game(seed, offers).ends_with(" The Squire wins.\n")
}

test "the Squire takes a tie if no last move would win" with scenarios {
  expect audited_game(2393, "").ends_with(" It's a tie.\n")
}
