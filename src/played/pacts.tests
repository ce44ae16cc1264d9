// Pacts that are signed before a move, by the player or by a computer leader, and how a pact ends.
import server/scenarios
import ./typing { answers, audited_game, openings, signed_on_last_map }

test "sign makes one pact a season, or gives the first reason why not" with scenarios {
  expect answers(7, "sign garth\nsign orton\nsign corve\n")[..3] == [
    "Garth doesn't keep your time.",
    "Orton doesn't keep your time.",
    "Corve is your seat, and needs no pact.",
  ]
  told = answers(
    7,
    "offer garth\ns h\nsign hythe\nsign lydd\nsign corve\nsign brill\noffer hythe\npass\nsign dunmow\n",
  )
  expect told[1..7] == [
    "You paid Hythe 3 coins to sign a pact.",
    "Hythe has already signed.",
    "You can sign only one pact a season.",
    "Corve is your seat, and needs no pact.",
    "Brill doesn't keep your time.",
    "Hythe already keeps your time.",
  ]
  expect told[7].starts_with("You made no offer.\n")
  expect told[8] == "You paid Dunmow 3 coins to sign a pact."
}

test "a pact takes its village out of the danger table, and shows on the map" with scenarios {
  told = answers(7, "offer garth\nsign lydd\ndanger\nmap\n")
  expect told[2].lines() == [
    "Rival         Village  Payment                      You'd lose",
    "~ The Squire  Hythe    10 coins and a market right          13",
    "+ The Abbess  Garth    3 coins                               1",
  ]
  expect told[3].lines()
    .has("++12:06++       ++12:06++       #[12:00]#       ~~11:54~~         11:52")
  expect told[3].lines().has("# You                 16             15      7       2")
}

test "a pact ends when its village tips or drifts, even if it comes straight back" with scenarios {
  (seed, moves, switches, signed) = each(
    (
      94,
      "offer brill\nsign brill\noffer dunmow\n",
      "Brill tips from Corve time to Orton time (benefit 2 -> 4).",
      "+Kersey",
    ),
    (
      36,
      "offer hythe\nsign garth\noffer kersey right\n",
      "Garth turns from Corve time to its own noon (benefit -2 -> 0).",
      "+Fenny",
    ),
    (
      1019,
      "offer brill\nsign garth\noffer fenny right\noffer lydd right\noffer dunmow\n",
      "Garth tips from Orton time to Corve time (benefit 2 -> 3).",
      "+Fenny +Kersey",
    ),
    (
      59,
      "offer garth\nsign lydd\noffer fenny right\nsign brill\noffer fenny right\n",
      "Jevon tips from its own noon to Orton time (benefit 0 -> 2).",
      "#Brill ~Hythe ~Marden",
    ),
  )
  last = answers(seed, moves)[moves.count("\n") - 1]
  expect last.contains("\n  {switches}\n")
  expect signed_on_last_map(last).join(" ") == signed
  _ = audited_game(seed, moves)
}

test "all three leaders can sign in the same season" with scenarios {
  told = answers(28, "offer brill\nsign hythe\noffer alder right\n")
  expect signed_on_last_map(told[2]) == ["#Hythe", "~Ickle", "+Kersey"]
}

test "pacts can win the game, and the final map marks them" with scenarios {
  moves = "offer brill right\nsign brill\noffer marden right\nsign marden\noffer dunmow\n"
    + "sign hythe\noffer quarley\nsign quarley\noffer garth\noffer pluck\n"
  printed = audited_game(54, moves)
  expect signed_on_last_map(printed) == ["#Hythe", "#Marden", "#Quarley"]
  expect printed.contains("\nCorve time  12:00  # You                6          20\n")
  expect printed.ends_with(" You win!\n")
}

// The computer leaders' pacts.

test "the computer leaders sign before they move, and their pacts bar the player" with scenarios {
  told = answers(
    59,
    "offer garth\nsign lydd\noffer fenny right\noffer jevon\ntry marden\noffer marden 99 right\nsign marden\n",
  )
  expect openings(told[2])[1..5] == [
    "The Abbess paid Jevon 3 coins to sign a pact.",
    "The Abbess paid Fenny a market right.",
    "The Squire paid Marden 3 coins to sign a pact.",
    "The Squire paid Hythe a market right.",
  ]
  expect told[2].contains("\n+[12:06]+       ++12:06++       #[12:00]#       ~[11:55]~   ")
  expect told[3..7] == [
    "Jevon has signed a pact with the Abbess.",
    "Marden has signed a pact with the Squire.",
    "Marden has signed a pact with the Squire.",
    "Marden doesn't keep your time.",
  ]
}

test "the rivals' pacts can leave the player no neighbor, and the game goes on" with scenarios {
  refused = "offer brill\noffer dunmow\ntry garth\noffer hythe right\n"
  told = answers(157, "pass\npass\npass\n{refused}danger\npass\nquit\n")
  expect told[2].ends_with("\n\nYou have no neighbor left to bargain with.")
  expect told[3..8] == [
    "Brill has signed a pact with the Abbess.",
    "Dunmow has signed a pact with the Squire.",
    "Garth has signed a pact with the Abbess.",
    "Hythe has signed a pact with the Squire.",
    "No rival offer could cost you a household now.",
  ]
  expect told[8].lines().has("# You                  3              3     34       2")
  expect told[8].ends_with("\n\nYou have no neighbor left to bargain with.")
}

test "the Abbess signs against what the Squire could cost her by the season's end" with scenarios {
  expect answers(113, "offer hythe right\noffer marden right\noffer dunmow\noffer brill\n")[3]
    .contains("\nThe Abbess paid Pluck 3 coins to sign a pact.\n")
}

test "the Abbess doesn't guard against the player after their last move" with scenarios {
  // Only the player could have bought Fenny, and signing it would leave her too few coins for
  // Brill.
  moves = "pass\noffer dunmow 10\noffer dunmow 12 right\noffer garth 2 right\npass\npass\n"
  last = answers(273, moves)[5]
  expect openings(last)[..3]
    == ["You made no offer.", "The Abbess paid Brill 6 coins.", "The Squire made no offer."]
  expect last.contains("\nOrton time    12:07  + The Abbess         8          24\n")
  expect last.ends_with(" The Abbess wins.")
}

test "in the last season, the Abbess still guards against the Squire" with scenarios {
  moves = "offer dunmow\noffer lydd\noffer brill\noffer hythe right\noffer dunmow\n"
  last = answers(1151, "{moves}offer garth right\n")[5]
  expect openings(last)[1..4] == [
    "The Abbess paid Quarley 3 coins to sign a pact.",
    "The Abbess paid Alder 12 coins.",
    "The Squire paid Hythe 14 coins.",
  ]
  expect last.ends_with(" The Abbess wins.")
}
