// Offers that end with the word pact, which buy a village and sign it in one move.
import server/scenarios
import ./typing { answer_to, answers, audited_game, openings, signed_on_last_map }

test "an offer with a pact buys and signs, and the pact is then like any other" with scenarios {
  told = answers(7, "try garth\ntry garth pact\noffer garth pact\ndanger\nsign garth\nsign hythe\n")
  switches = told[0].lines()[1..5].join("\n")
  expect told[1] == told[0].replace(" 6 coins:", " 6 coins, and 3 coins for a pact:")
  expect told[2].starts_with(
    "You paid Garth 6 coins.\n{switches}\n\nYou paid Garth 3 coins to sign a pact.\n\nThe Abbess "
  )
  expect signed_on_last_map(told[2]) == ["#Garth"]
  expect told[2].lines().has("# You                 16             15      7       2")
  expect told[3].lines().size == 4 and not told[3].contains("Garth")
  expect told[4..6] == ["Garth has already signed.", "You paid Hythe 3 coins to sign a pact."]
}

test "an offer of a market right can carry a pact" with scenarios {
  expect answer_to(7, "", each("T G 3 R P", "try garth right 3 pact"))
    .starts_with("If you paid Garth 3 coins and a market right, and 3 coins for a pact:\n")
  told = answer_to(7, "", "o b r p")
  expect openings(told)[..2]
    == ["You paid Brill a market right.", "You paid Brill 3 coins to sign a pact."]
  expect told.lines().has("# You                  7              7     13       1")
}

test "an offer can carry a pact in every season" with scenarios {
  moves = "offer dunmow pact\noffer marden right pact\noffer lydd right pact\n"
    + "offer quarley pact\noffer garth pact\noffer quarley pact\n"
  printed = audited_game(2, moves)
  expect signed_on_last_map(printed) == ["#Dunmow", "#Garth", "#Lydd", "#Marden", "#Quarley"]
  expect printed.contains("\nThe Squire made no offer.\n\nA whistle sounds ")
  expect printed.contains("\nCorve time   12:00  # You               10          30\n")
  expect printed.ends_with(" You win!\n")
}

test "a pact stops a rival from buying the new village back" with scenarios {
  told = answers(29, "offer hythe\ntry pluck\ntry pluck pact\noffer pluck pact\n")
  expect told[1].ends_with("\nThen one rival offer could cost you 8.")
  expect told[2].ends_with("\nThen one rival offer could cost you 6.")
  expect signed_on_last_map(told[3]) == ["#Pluck", "~Quarley"]
}

test "an offer's pact isn't refunded if its village drifts away" with scenarios {
  told = answer_to(7, "", "offer brill pact")
  expect told.contains("\n  Brill turns from Corve time to its own noon (benefit -1 -> 0).\n")
  expect signed_on_last_map(told) == []
  expect told.lines().has("# You                  3              3      6       2")
}

// Refusals.

test "an offer with a pact is refused as any other, or for the pact's coins, at no cost"
    with scenarios {
  verb = each("offer", "try")
  (terms, answer) = each(
    ("garth 8 pact", "That takes 11 coins, and you have 10."),
    ("garth 10 right pact", "That takes 13 coins, and you have 10."),
    ("garth {1 << 56} pact", "That takes 72,057,594,037,927,939 coins, and you have 10."),
    ("garth 5 pact", "Garth would be no better off. It wants 6 coins."),
    ("corve pact", "Corve already keeps your time."),
    ("orton 99 pact", "Orton is a rival's seat, and isn't for sale."),
    ("jevon pact", "Jevon has no road to a village on your time."),
    ("p p", "Pluck has no road to a village on your time."),
    (
      "garth pact 6",
      "After the village, give coins, the word right or both. The word pact goes last.",
    ),
  )
  told = answers(7, "{verb} {terms}\noffer garth 7 pact\n")
  expect told[0] == answer
  expect openings(told[1])[..2]
    == ["You paid Garth 7 coins.", "You paid Garth 3 coins to sign a pact."]
  expect told[1].lines().has("# You                 16             15      6       2")
}

test "after a sign, an offer's pact has to wait for the next season" with scenarios {
  verb = each("offer", "try")
  told = answers(
    7,
    "offer garth\nsign hythe\n{verb} brill 4 pact\n{verb} brill 5 pact\n{verb} brill right pact\npass\noffer ickle pact\n",
  )

  // The second offer is beyond the purse, but saving up wouldn't help.
  expect told[2..5] == [
    "Brill would be no better off. It wants 5 coins.",
    "You can sign only one pact a season.",
    "You can sign only one pact a season.",
  ]
  expect openings(told[6])[..2]
    == ["You paid Ickle 4 coins.", "You paid Ickle 3 coins to sign a pact."]
  expect told[6].lines().has("# You                 18             18     12       2")
}

test "an offer that's refused for a second pact can still be made without one" with scenarios {
  refused = "try brill pact\noffer brill 4 pact\noffer brill pact\noffer brill right pact\n"
  told = answers(7, "offer garth\nsign hythe\n{refused}offer brill\nquit\n")
  expect told[2..6] == [
    "You can sign only one pact a season.",
    "Brill would be no better off. It wants 5 coins.",
    "You can sign only one pact a season.",
    "You can sign only one pact a season.",
  ]
  expect openings(told[6])[..2] == ["You paid Brill 5 coins.", "The Abbess paid Alder 2 coins."]
  expect told[6].lines().has("# You                 15             15      8       2")
}

// A village that has left again by the time that the others have settled.

test "a village that has already left again signs no pact, first or second" with scenarios {
  (sign, terms, payment, purse) = each(
    ("", "lydd pact", "9 coins", " 11 1"),
    ("sign brill\n", "lydd right pact", "3 coins and a market right", " 14 0"),
  )
  moves = "offer garth right\noffer fenny\n{sign}try {terms}\noffer {terms}\n"
  [.., tried, made, _] = answers(1085, moves) else panic("too few answers")
  expect tried.starts_with("If you paid Lydd {payment}, and 3 coins for a pact:\n")
  expect tried.lines()[3] == "  Lydd tips from Corve time to Ripe time (benefit 5 -> 6)."
  expect tried.lines()[4] == "Lydd would sign no pact, and you'd keep those 3 coins."
  expect made.starts_with(
    "You paid Lydd {payment}.\n{tried.lines()[1..4].join("\n")}\n\nThe Abbess "
  )
  expect made.lines()
    .any(line => line.starts_with("# You") and line.words().list().join(" ").ends_with(purse))
  _ = audited_game(1085, moves)
}

test "try says when an offer's village would sign no pact" with scenarios {
  told = answers(1085, "offer garth right\noffer fenny\ntry lydd\ntry lydd pact\ntry jevon pact\n")
  expect told[3].lines() == [
    "If you paid Lydd 9 coins, and 3 coins for a pact:",
    "  Lydd turns from Orton time to Corve time (benefit 4 -> 5).",
    "  Quarley tips from Orton time to Ripe time (benefit -1 -> 1).",
    "  Lydd tips from Corve time to Ripe time (benefit 5 -> 6).",
    "Lydd would sign no pact, and you'd keep those 3 coins.",
    "You'd have 10 households, or 8 without gifts.",
    "Then one rival offer could cost you 2.",
  ]
  expect told[2].lines()[1..] == told[3].lines()[1..4] + told[3].lines()[5..]
  expect told[4].lines() == [
    "If you paid Jevon 8 coins, and 3 coins for a pact:",
    "  Jevon turns from its own noon to Corve time (benefit 0 -> 1).",
    "You'd have 12 households, or 8 without gifts.",
    "Then no rival offer could cost you any.",
  ]
}
