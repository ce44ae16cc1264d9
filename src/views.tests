import ./board { add_income }
import ./samples { WildOffer, board_after, pass_until, played_until, valley_with }

// Village 3 costs 4 coins, and tips village 4, which then helps to hold it.
fn sample() -> Board {
  Board.new(valley_with([(2, 3, 3), (2, 4, 4), (3, 4, 4), (2, 1, 1), (3, 14, 1)]))
}

test "the tables show each leader's standing and each neighbor's price" {
  var board = sample()
  _ = board.make_offer(:player, Offer { village: 1, coins: 7 })
  expect leaders_table(board).lines() == [
    "Leader        Households  Without gifts  Coins  Rights",
    "# You                  2              1      3       2",
    "+ The Abbess           1              1     10       2",
    "~ The Squire           1              1     10       2",
  ]
  expect neighbors_table(board).lines() == [
    "Neighbor  Keeps         Households  Price  With a right",
    "V3        its own noon           1      4             0",
    "V4        its own noon           1      4             0",
  ]
  expect neighbors_table(Board.new(valley_with([]))) == "You have no neighbor left to bargain with."
}

test "the neighbors' table shows a rival's time, and no price with a right once none is left" {
  var land = valley_with([(2, 0, 4), (2, 1, 4), (2, 12, 1), (12, 14, 4)])
  land.villages[12].households = 5
  var board = Board.new(land)
  _ = board.make_offer(:abbess, Offer { village: 12, coins: 4 })
  _ = board.make_offer(:player, Offer { village: 0, has_right: true })
  _ = board.make_offer(:player, Offer { village: 1, has_right: true })
  expect neighbors_table(board).lines()
    == ["Neighbor  Keeps     Households  Price", "V12       V14 time           5     16"]
  expect preview(board, Offer { village: 12, has_right: true })
    == ["You have no market right left to give."]
}

test "a seat's accounts show the market that holds it" {
  expect accounts(sample(), 14).join("\n").lines() == [
    "V14 has 1 household, and its sun is highest at 12:14.",
    "It's a leader's seat, and has that leader's own market.",
    "                      Trade  Strain  Gift  Market  Benefit",
    "keeping its own noon      0       0     0      50       50",
    "or on V3 time             1     -16     0       0      -15",
  ]
}

test "a village's accounts add up to its benefit on each time in reach" {
  var board = sample()
  _ = board.make_offer(:player, Offer { village: 3, coins: 2, has_right: true })
  expect accounts(board, 3).join("\n").lines() == [
    "V3 has 1 household, and its sun is highest at 12:03.",
    "A market right is worth 4 to it.",
    "                    Trade  Strain  Gift  Market  Benefit",
    "keeping V2 time         7      -6     2       4        7",
    "or on its own noon      0       0     0       0        0",
    "or on V14 time          1     -16     0       0      -15",
  ]
}

test "a preview shows who would follow" {
  expect preview(sample(), Offer { village: 3, coins: 4 }) == [
    "If you paid V3 4 coins:",
    "  V3 turns from its own noon to V2 time (benefit 0 -> 1).",
    "  V4 tips from its own noon to V2 time (benefit 0 -> 1).",
    "You'd have 3 households, or 3 without gifts.",
    "Then no rival offer could cost you any.",
  ]
}

test "a preview names the pact first, and its last line counts it" {
  board = Board.new(valley_with([(2, 13, 9), (13, 14, 1)]))
  offer = Offer { village: 13, coins: 4, has_right: true }
  expect preview(board, offer).last() == "Then one rival offer could cost you 1."
  expect preview(board, Offer { ..offer, has_pact: true }) == [
    "If you paid V13 4 coins and a market right, and 3 coins for a pact:",
    "  V13 turns from its own noon to V2 time (benefit 0 -> 1).",
    "You'd have 2 households, or 1 without gifts.",
    "Then no rival offer could cost you any.",
  ]
}

test "a preview's figure without gifts leaves out every village that only coins would hold" {
  // Village 1 would stay for half of this gift, but not for none of it.
  expect preview(sample(), Offer { village: 1, coins: 10 })[2]
    == "You'd have 2 households, or 1 without gifts."
}

test "a preview's figure without gifts counts a village that a market right would hold" {
  board = Board.new(valley_with([(2, 3, 3)]))
  expect preview(board, Offer { village: 3, has_right: true }) == [
    "If you paid V3 a market right:",
    "  V3 turns from its own noon to V2 time (benefit 0 -> 1).",
    "You'd have 2 households, or 2 without gifts.",
    "Then no rival offer could cost you any.",
  ]
}

test "a preview tells what the offer then does, and what's left if the railway comes" (seed: Int) {
  game = played_until(seed, now => now.board.is_last_season())
  has_pact = each(false, true)
  coins = game.board.purse(:player).coins - if has_pact { 3 } else { 0 }
  for village in game.board.neighbors(:player) {
    offer = Offer { village, coins, has_pact }
    var played = copy game
    turn = played.play(:offer(offer)) catch _ { continue }
    told = story.turn(played, turn).filter(line => line.starts_with("  "))
    at_once = played.board.households(:player)
    warning: Text = if danger_table(played.board).lines().get(1) is some(top_row) {
      "Then one rival offer could cost you {top_row.words().last() else panic("an empty row")}."
    } else {
      "Then no rival offer could cost you any."
    }

    pass_until(edit played, now => now.is_over())
    last = played.board.households(:player)
    expect preview(game.board, offer)[1..]
      == told + ["You'd have {at_once} households, or {last} without gifts.", warning]
  }
}

test "a refusal says why" {
  (offer, reason) = each(
    (Offer { village: 2 }, "V2 already keeps your time."),
    (Offer { village: 14 }, "V14 is a rival's seat, and isn't for sale."),
    (Offer { village: 9 }, "V9 has no road to a village on your time."),
    (Offer { village: 3, coins: 11 }, "That takes 11 coins, and you have 10."),
    (Offer { village: 3, coins: 8, has_pact: true }, "That takes 11 coins, and you have 10."),
    (Offer { village: 3, coins: 3 }, "V3 would be no better off. It wants 4 coins."),
    (
      Offer { village: 3, coins: 3, has_pact: true },
      "V3 would be no better off. It wants 4 coins.",
    ),
    (
      Offer { village: 1, has_right: true },
      "V1 would be no better off. It wants 2 coins and a market right.",
    ),
  )
  expect preview(sample(), offer) == [reason]
}

// Whether the village takes the offer, once the player has saved up for it.
fn is_taken_after_saving(board: Board, offer: Offer) -> Bool {
  var richer = copy board
  while richer.purse(:player).coins < offer.coins { add_income(edit richer) }
  _ = richer.make_offer(:player, offer) catch _ { return false }
  true
}

test "every figure that a refusal quotes is worth saving up for" (
  seed: Int,
  offers: List<WildOffer>,
) {
  board = board_after(seed, offers)
  purse = board.purse(:player).coins
  for village in 0..village_count {
    for has_right in [false, true] {
      for coins in [0, purse + 1, purse + 9] {
        offer = Offer { village, coins, has_right }
        told = preview(board, offer)[0]
        if (told.cut_text("That takes ").1 else told.cut_text("It wants ").1) is some(terms) {
          quoted =
            terms.cut(' ').0.replace(",", "").to_int() else panic("this quotes no coins: {told}")
          expect is_taken_after_saving(board, Offer { ..offer, coins: quoted })
        }
      }
    }
  }
}

test "the table lists just the villages that take their price" (
  seed: Int,
  offers: List<WildOffer>,
) {
  board = board_after(seed, offers)
  var for_sale = List<Text>()
  for village in 0..village_count {
    offer = Offer { village, coins: board.price(:player, village, false) }
    if is_taken_after_saving(board, offer) { for_sale.push(board.land.villages[village].name) }
  }

  expect neighbors_table(board).lines()[1..].map(row => "{row.cut(' ').0}") == for_sale
}
