import ./board { Purse }
import ./clocks { Bell }
import ./samples { pass_until, valley_with }

fn Game.pass_to_end_of(edit self, season: Int) {
  pass_until(edit self, now => now.board.seasons_past == season or now.is_over())
}

test "each leader moves once a season, in the same order" {
  var game = Game.new(valley_with([])), order = ""
  while not game.is_over() { order.push(game.play(:pass).leader.name[0]) }
  expect order == "pas".repeat(6)
  expect game.board.purse(:player) == Purse { coins: 10 + 5 * 6, rights: 2 }
  expect game.winners() == [:player, :abbess, :squire]
}

test "a village that was only bought drifts back as it spends its gift" {
  var game = Game.new(valley_with([(2, 3, 3)]))
  _ = game.play(:offer(Offer { village: 3, coins: 7 }))
  game.pass_to_end_of(1)
  expect game.board.clocks.bells[3] == Bell { standard: 2, gift: 3 }  // A tie, so it stays.
  game.pass_to_end_of(2)
  expect game.board.clocks.bells[3] == Bell { standard: 3 }
  expect game.board.purse(:player).coins == 10 - 7 + 2 * 6
}

test "a market right outlasts the railway's coming, and no gift does" {
  var game = Game.new(valley_with([(2, 3, 3), (14, 13, 3)]))
  _ = game.play(:offer(Offer { village: 3, has_right: true }))
  game.pass_to_end_of(5)
  _ = game.play(:pass)
  _ = game.play(:offer(Offer { village: 13, coins: 40 }))
  expect game.board.households(:abbess) == 2
  expect game.play(:pass).drift?.size == 1
  expect game.is_over() and game.winners() == [:player]
  expect game.board.households(:player) == 2 and game.board.households(:abbess) == 1
}

// The player has bought villages 1 and 3, and it's their turn in the third season. Only its gift
// holds village 3, and the Abbess has a road to it.
fn two_bought() -> Game {
  var game = Game.new(valley_with([(2, 1, 6), (2, 3, 3), (3, 14, 9)]))
  _ = game.play(:offer(Offer { village: 1, coins: 1 }))
  game.pass_to_end_of(1)
  _ = game.play(:offer(Offer { village: 3, coins: 6 }))
  game.pass_to_end_of(2)
  game
}

test "a pact's coins go from the purse to the gift, and the leader still has their move" {
  var game = two_bought()
  expect game.board.purse(:player).coins == 15 and game.board.clocks.bells[3].gift == 3
  game.sign(3)
  expect game.board.purse(:player) == Purse { coins: 12, rights: 2 }
  expect game.board.clocks.bells[3] == Bell { standard: 2, gift: 6, has_pact: true }
  expect game.play(:pass).leader == :player
}

test "a refused pact changes nothing, and gives the first reason that applies" {
  var game = two_bought()
  game.sign(3)
  before = copy game
  expect game.sign(each(0, 14)) fails :not_in_bloc
  expect game.sign(2) fails :own_seat
  expect game.sign(3) fails :already_signed
  expect game.sign(1) fails :second_pact
  expect game == before
}

test "a second pact has to wait for the next season, whatever is refused in between" {
  var game = two_bought()
  game.sign(3)
  expect game.play(:offer(Offer { village: 2 })) fails :already_joined
  expect game.sign(1) fails :second_pact
  game.pass_to_end_of(3)
  expect game.sign(3) fails :already_signed
  game.sign(1)
  expect game.board.clocks.bells[1].has_pact and game.board.clocks.bells[3].has_pact
}

test "a village under a pact can't be bought, and that's told before a missing road" {
  var game = two_bought()
  game.sign(3)
  for _ in 0..2 {
    _ = game.play(:pass)
    expect game.play(:offer(Offer { village: 3, coins: 20, has_right: true })) fails :under_pact
    expect game.board.neighbors(game.leader()) == []
  }
}

test "a pact outlasts its gift, but ends with no refund if its village drifts away" {
  var game = two_bought()
  game.sign(3)
  game.pass_to_end_of(3)
  game.sign(1)
  game.pass_to_end_of(4)
  expect game.board.clocks.bells[3] == Bell { standard: 3 }
  game.pass_to_end_of(6)
  expect game.board.clocks.bells[1] == Bell { standard: 2, has_pact: true }
  expect game.board.purse(:player).coins == 10 + 5 * 6 - 1 - 6 - 2 * 3
}
