import ./samples { valley_with }
import ./survey
import ./valley { Trade, VillageId }

// A new game in which these villages have three households each, and the others one.
fn game_with(roads: [(VillageId, VillageId, Trade)], large: [VillageId]) -> Game {
  var land = valley_with(roads)
  for village in large { land.villages[village].households = 3 }
  Game.new(land)
}

test "a leader passes over a cheap village for one that tips two more" {
  game = Game.new(valley_with([(2, 1, 6), (2, 3, 3), (2, 4, 4), (3, 4, 4), (2, 5, 5), (4, 5, 4)]))
  expect game.board.price(:player, 1, false) == 1
  expect choose_move(game) == :offer(Offer { village: 3, coins: 4 })
}

test "a leader prefers a bloc that would hold without gifts to a larger one that wouldn't" {
  game = game_with([(2, 1, 1), (2, 3, 3), (2, 4, 4), (3, 4, 4)], large: [1])
  expect choose_move(game) == :offer(Offer { village: 3, coins: 4 })
}

test "with nothing better to buy, a leader takes a village that only coins would hold" {
  expect choose_move(game_with([(2, 1, 1)], large: [1])) == :offer(Offer { village: 1, coins: 6 })
}

test "the Abbess buys a village that won't last the season, and the Squire pays enough to keep it" {
  var game = game_with([(14, 13, 1), (17, 16, 1)], large: [13, 16])
  _ = game.play(:pass)
  expect choose_move(game) == :offer(Offer { village: 13, coins: 6 })
  _ = game.play(:pass)
  expect choose_move(game) == :offer(Offer { village: 16, coins: 2, has_right: true })
}

test "a leader gives a market right to hold a large village, and not a small one" {
  expect choose_move(game_with([(2, 3, 3)], large: [3]))
    == :offer(Offer { village: 3, has_right: true })
  expect choose_move(game_with([(2, 3, 3), (2, 1, 6)], large: []))
    == :offer(Offer { village: 1, coins: 1 })
}

test "of two villages that are alike, a leader buys the cheaper" {
  game = game_with([(2, 0, 1), (2, 3, 1)], large: [0, 3])
  expect choose_move(game) == :offer(Offer { village: 3, coins: 6 })
}

test "a leader would rather take a village from the strongest rival" {
  var game = game_with([(2, 13, 9), (14, 13, 1), (14, 12, 1)], large: [12, 13])
  _ = game.play(:offer(Offer { village: 13, coins: 8 }))
  expect game.board.price(:abbess, 13, false) == game.board.price(:abbess, 12, false)
  expect choose_move(game) == :offer(Offer { village: 13, coins: 7 })
}

test "a leader will spend their last coin" {
  expect choose_move(game_with([(2, 7, 1)], large: [7])) == :offer(Offer { village: 7, coins: 10 })
}

test "in the last season, a leader offers the whole purse" {
  var game = game_with([(2, 1, 6)], large: [])
  while not game.is_last_season() { _ = game.play(:pass) }
  expect choose_move(game) == :offer(Offer { village: 1, coins: 10 + 5 * 6 })
}

test "a leader who can afford no neighbor passes" {
  expect choose_move(Game.new(valley_with([(2, 16, 1)]))) == :pass
}

test "a computer leader's offers are never refused" (seed: Int) {
  var game = Game.new(survey.new_valley(seed))
  while not game.is_over() { _ = game.play(choose_move(game)) }
}

// How many of the first `games` valleys each leader wins. A thrifty player just buys whichever
// neighbor is cheapest.
fn wins(games: Int, is_player_thrifty: Bool) -> List<Int> {
  var counts = List.filled(3, 0)
  for seed in 0..games {
    var game = Game.new(survey.new_valley(seed))
    while not game.is_over() {
      move: Move = if is_player_thrifty and game.leader() == :player {
        if affordable_offers(game).min_by(offer => offer.coins) is some(offer) {
          :offer(offer)
        } else {
          :pass
        }
      } else {
        choose_move(game)
      }

      _ = game.play(move)
    }

    for winner in game.winners() { counts[Int(winner)] += 1 }
  }

  counts
}

test "every seat has a fair chance" {
  expect wins(90, is_player_thrifty: false).all(count => count >= 18)
}

test "looking for tipping points beats buying what's cheap" {
  expect wins(90, is_player_thrifty: true)[0] < 15
}
