// The danger table, and the last line of a try, which gives the table's greatest loss.
import server/scenarios
import ./typing { answer_to, answers, season_ends }

test "danger lists the offers that would cost the player households" with scenarios {
  expect answer_to(7, "", "danger") == "No rival offer could cost you a household now."
  expect answer_to(7, "offer garth\n", "danger").lines() == [
    "Rival         Village  Payment                      You'd lose",
    "~ The Squire  Hythe    10 coins and a market right          13",
    "+ The Abbess  Lydd     7 coins                               4",
    "~ The Squire  Lydd     7 coins                               3",
    "+ The Abbess  Garth    3 coins                               1",
  ]
}

test "danger orders equal losses by village and then by rival, whoever keeps it" with scenarios {
  // Pluck is the Abbess's, and Quarley the Squire's.
  expect answers(3, "offer dunmow\nd\n")[1].lines() == [
    "Rival         Village  Payment                      You'd lose",
    "+ The Abbess  Garth    6 coins                               7",
    "+ The Abbess  Lydd     4 coins                               3",
    "~ The Squire  Lydd     2 coins                               3",
    "~ The Squire  Pluck    5 coins and a market right            3",
    "+ The Abbess  Quarley  10 coins and a market right           3",
  ]
}

test "try ends with the worst that one rival offer could then do" with scenarios {
  expect answer_to(7, "", each("try garth", "try hythe"))
    .ends_with(" without gifts.\nThen no rival offer could cost you any.")
  expect answer_to(7, "offer garth\n", "try brill").lines() == [
    "If you paid Brill 5 coins:",
    "  Brill turns from its own noon to Corve time (benefit 0 -> 1).",
    "You'd have 20 households, or 15 without gifts.",
    "Then one rival offer could cost you 17.",
  ]
}

test "danger and try give a loss in full, however large" with scenarios {
  told = answers(178, "offer garth\noffer kersey right\ndanger\ntry quarley\ntry fenny\nquit\n")
  expect told[2].lines() == [
    "Rival         Village  Payment                      You'd lose",
    "+ The Abbess  Garth    12 coins and a market right          22",
    "~ The Squire  Garth    12 coins and a market right          22",
    "+ The Abbess  Kersey   9 coins                              12",
    "~ The Squire  Lydd     2 coins                              12",
    "+ The Abbess  Pluck    6 coins                              12",
    "~ The Squire  Pluck    5 coins and a market right           12",
    "+ The Abbess  Brill    7 coins                               5",
  ]
  expect told[3].lines() == [
    "If you paid Quarley 6 coins:",
    "  Quarley turns from Ripe time to Corve time (benefit 1 -> 2).",
    "You'd have 28 households, or 25 without gifts.",
    "Then one rival offer could cost you 25.",
  ]
  expect told[4].lines() == [
    "If you paid Fenny 3 coins:",
    "  Fenny turns from Orton time to Corve time (benefit 6 -> 7).",
    "You'd have 27 households, or 27 without gifts.",
    "Then one rival offer could cost you 12.",
  ]
}

// The Squire's rows count the season's end.

test "try warns of a village that would leave as the Squire's move ends the season" with scenarios {
  told = answers(675, "try hythe\ntry hythe pact\noffer hythe pact\n")
  expect told[2].contains("\nThe Squire paid Nunney 6 coins.\n")
  expect told[2].contains("\n{season_ends}\n  Hythe turns from Corve time to Ripe time ")
  expect told[0].ends_with("\nThen one rival offer could cost you 4.")
  expect told[1].ends_with("\nThen one rival offer could cost you 4.")
}

test "danger lists a Squire's offer that costs nothing until the season ends" with scenarios {
  expect answers(676, "offer brill\noffer fenny\ndanger\n")[2].lines() == [
    "Rival         Village  Payment                      You'd lose",
    "+ The Abbess  Garth    8 coins                              11",
    "~ The Squire  Garth    7 coins                              11",
    "~ The Squire  Kersey   11 coins and a market right           9",
    "+ The Abbess  Fenny    3 coins                               2",
    "+ The Abbess  Jevon    2 coins                               2",
  ]
}

test "in the last season, danger and try count an end that spends every gift" with scenarios {
  moves = "offer dunmow\noffer lydd\noffer brill\noffer hythe right\noffer dunmow\n"
  told = answers(1151, "{moves}danger\ntry garth right\n")
  expect told[5].lines() == [
    "Rival         Village  Payment  You'd lose",
    "~ The Squire  Hythe    2 coins           5",
    "~ The Squire  Elham    1 coin            2",
  ]
  expect told[6].ends_with("\nThen one rival offer could cost you 5.")
}

test "danger and try count the end of the season that's being played" with scenarios {
  // Lydd's row would show 10 if the second season's end spent every gift.
  expect answers(21, "offer garth\ndanger\n")[1].lines().last()
    == "~ The Squire  Lydd     12 coins           4"

  // This would be 8 if the last season's end spent only half of each.
  expect answers(38, "offer garth right\n" + "pass\n".repeat(4) + "try hythe\n")[5]
    .ends_with("\nThen one rival offer could cost you 10.")
}
