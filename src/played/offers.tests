// The player's offers: what one costs, which villages are for sale, and why one is refused.
import server/scenarios
import ./typing { answer_to, audited_game, transcript }

test "an accepted offer tips its partners, and comes out of the purse" with scenarios {
  printed = transcript(7, "offer garth 9\n")
  expect printed.contains("You paid Garth 9 coins.\n  Garth turns from its own noon to Corve")
  expect printed.contains("  Lydd tips from its own noon to Corve time (benefit 0 -> 2).\n")
  purses = printed.lines().filter(line => line.starts_with("# You"))
  expect purses.map(line => line.words().get(4)) == ["10", "7"]
}

test "a neighbor that holds a rival's large gift is still listed" with scenarios {
  // Pluck holds 12 of the Squire's coins.
  moves =
    "o hythe right\ns hythe\no dunmow right\ns dunmow\no quarley\ns lydd\no pluck\ntry pluck\n"
  printed = audited_game(2312, moves)
  expect printed.contains("\nPluck     Ripe time              5      9\n")
  expect printed.contains("\nIf you paid Pluck 9 coins:\n")
}

test "with no right left, a refusal quotes no price that needs one" with scenarios {
  verb = each("offer", "try")
  (terms, answer) = each(
    ("fenny right", "You have no market right left to give."),
    ("fenny 7 right", "You have no market right left to give."),
    ("fenny 10", "Fenny would be no better off. It wants 20 coins."),
    ("fenny", "That takes 20 coins, and you have 6."),
    ("fenny 25", "That takes 25 coins, and you have 6."),
    ("orton 99 right", "Orton is a rival's seat, and isn't for sale."),
    ("jevon 99 right", "Jevon has no road to a village on your time."),
  )
  expect answer_to(7, "offer garth 10 right\noffer elham 6 right\n", "{verb} {terms}") == answer
}

test "an offer under the price is told the price, even if it's beyond the purse" with scenarios {
  verb = each("offer", "try")
  (terms, answer) = each(
    ("kersey 3", "Kersey would be no better off. It wants 20 coins."),
    ("kersey 12", "Kersey would be no better off. It wants 20 coins."),
    ("kersey 19", "Kersey would be no better off. It wants 20 coins."),
    ("kersey 20", "That takes 20 coins, and you have 10."),
    ("kersey 12 right", "Kersey would be no better off. It wants 15 coins and a market right."),
    ("kersey right", "That takes 15 coins, and you have 10."),
    ("garth 99", "Garth already keeps your time."),
  )
  expect answer_to(7, "offer garth\n", "{verb} {terms}") == answer
}
