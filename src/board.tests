import ./samples { valley_with }

// Gives out a new season's income and pacts, as often as a test likes. It's then the second season.
pub fn add_income(edit board: Board) {
  board.seasons_past = 0
  board.begin_season()
}

pub fn in_last_season(board: Board) -> Board { Board { ..board, seasons_past: season_count - 1 } }

// The player's seat is village 2. Village 3 would lose 3 on its time, and 4 and 5 are near to
// tipping.
fn sample() -> Board {
  Board.new(valley_with([
    (2, 3, 3),
    (2, 4, 4),
    (3, 4, 4),
    (2, 5, 5),
    (4, 5, 4),
    (2, 14, 1),
    (3, 14, 1),
  ]))
}

test "an accepted offer is paid for once, however many villages follow" {
  var board = sample()
  deal = board.make_offer(:player, Offer { village: 3, coins: 4 })
  expect deal.tipped.map(switch => Int(switch.village)) == [4, 5]
  expect board.purse(:player) == Purse { coins: 6, rights: 2 }
  expect board.purse(:abbess) == opening_purse and board.purse(:squire) == opening_purse
  expect board.clocks.bells[3] == Bell { standard: 2, gift: 4 }
  expect board.clocks.bells[4] == Bell { standard: 2 }
  expect board.make_offer(:player, Offer { village: 3, coins: 4 }) fails :already_joined
}

test "a leader who offers more than the price pays all of it" {
  var board = sample()
  _ = board.make_offer(:player, Offer { village: 3, coins: 10, has_right: true })
  expect board.purse(:player) == Purse { coins: 0, rights: 1 }
  expect board.clocks.bells[3] == Bell { standard: 2, gift: 10, has_market: true }
}

test "the price is one more than would leave the village even" {
  var board = sample()
  expect board.price(:player, 3, false) == 4 and board.price(:player, 3, true) == 0
  expect board.make_offer(:player, Offer { village: 3, coins: 3 }) fails :declined
  expect board.make_offer(:player, Offer { village: 3, has_right: true }).accepted.after == 1
}

test "the cheapest offer is at the price, and only to a neighbor that the leader can afford" {
  var board = Board.new(valley_with([(2, 0, 4), (2, 1, 4), (2, 7, 1), (2, 8, 1)]))
  expect board.cheapest_offer(:player, 7, false) == Offer { village: 7, coins: 10 }
  expect board.cheapest_offer(:player, 8, false) is none
  expect board.cheapest_offer(:player, 8, true) == Offer { village: 8, coins: 7, has_right: true }
  expect board.cheapest_offer(:player, 3, true) is none
  for village in 0..2 {
    _ = board.make_offer(:player, Offer { village, has_right: true })
  }

  expect board.cheapest_offer(:player, 8, true) is none
}

test "an offer has to be to a neighbor, and within the leader's means" {
  var board = sample()
  expect board.make_offer(:player, Offer { village: 2, coins: 9 }) fails :already_joined
  expect board.make_offer(:player, Offer { village: 14, coins: 9 }) fails :rival_seat
  expect board.make_offer(:player, Offer { village: 1, coins: 9 }) fails :no_road
  expect board.make_offer(:player, Offer { village: 3, coins: 11 }) fails :too_few_coins
  expect board == sample()
}

test "a leader has only two market rights to give" {
  var board = Board.new(valley_with([(2, 0, 4), (2, 1, 4), (2, 3, 4)]))
  _ = board.make_offer(:player, Offer { village: 0, has_right: true })
  _ = board.make_offer(:player, Offer { village: 1, has_right: true })
  expect board.make_offer(:player, Offer { village: 3, has_right: true }) fails :no_right_left
}

test "each leader has one pact to sign, until a new season begins" {
  var board = sample()
  _ = board.make_offer(:player, Offer { village: 3, coins: 4 })
  board.sign(:player, 3)
  expect Leader.all.filter(leader => board.has_signed(leader)) == [:player]
  expect board.pact_obstacle(:player, 4) == :second_pact
  board.begin_season()
  expect board.pact_obstacle(:player, 4) is none
}

test "an offer's pact is signed once the villages have settled, and changes no switch" {
  var plain = sample(), board = sample()
  without = plain.make_offer(:player, Offer { village: 3, coins: 4 })
  deal = board.make_offer(:player, Offer { village: 3, coins: 4, has_pact: true })
  expect deal.is_signed and deal.accepted == without.accepted and deal.tipped == without.tipped
  expect board.purse(:player) == Purse { coins: 3, rights: 2 }
  expect board.clocks.bells[3] == Bell { standard: 2, gift: 7, has_pact: true }
  plain.sign(:player, 3)
  expect board == plain
}

test "the purse has to cover a pact, whose coins don't count toward the price" {
  var board = sample()
  expect board.make_offer(:player, Offer { village: 3, coins: 3, has_pact: true }) fails :declined
  expect board.make_offer(:player, Offer {
    village: 3,
    coins: 8,
    has_pact: true,
  }) fails :too_few_coins

  expect board == sample()
  _ = board.make_offer(:player, Offer { village: 3, coins: 7, has_pact: true })
  expect board.purse(:player).coins == 0
}

test "an offer can't bring a second pact, which is told after the price and before the purse" {
  var board = Board.new(valley_with([(2, 1, 6), (2, 3, 3)]))
  _ = board.make_offer(:player, Offer { village: 1, coins: 1, has_pact: true })
  before = copy board
  expect board.make_offer(:player, Offer { village: 0, has_pact: true }) fails :no_road
  expect board.make_offer(:player, Offer { village: 3, coins: 3, has_pact: true }) fails :declined
  expect board.make_offer(:player, Offer {
    village: 3,
    coins: each(0, 99),
    has_right: true,
    has_pact: true,
  }) fails :second_pact

  expect board == before
  board.begin_season()
  expect board.make_offer(:player, Offer { village: 3, coins: 4, has_pact: true }).is_signed
}
