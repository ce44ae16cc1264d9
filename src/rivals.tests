import ./samples { valley_with }
import ./survey

test "a leader passes over a cheap village for one that tips two more" {
  game = Game.new(valley_with([(2, 1, 6), (2, 3, 3), (2, 4, 4), (3, 4, 4), (2, 5, 5), (4, 5, 4)]))
  expect game.board.price(:player, 1, false) == 1
  expect choose_move(game) == :offer(Offer { village: 3, coins: 4 })
}

test "a leader who can afford no neighbor passes" {
  expect choose_move(Game.new(valley_with([(2, 16, 1)]))) == :pass
}

test "a computer leader's offers are never refused" (seed: Int) {
  var game = Game.new(survey.new_valley(seed))
  while not game.is_over() { _ = game.play(choose_move(game)) }
}

// How many of the first `games` valleys each leader wins. A thrifty player just buys whichever
// neighbor is cheapest.
fn wins(games: Int, is_player_thrifty: Bool) -> List<Int> {
  var counts = List.filled(3, 0)
  for seed in 0..games {
    var game = Game.new(survey.new_valley(seed))
    while not game.is_over() {
      move: Move = if is_player_thrifty and game.leader() == :player {
        if affordable_offers(game).min_by(offer => offer.coins) is some(offer) {
          :offer(offer)
        } else {
          :pass
        }
      } else {
        choose_move(game)
      }

      _ = game.play(move)
    }

    for winner in game.winners() { counts[Int(winner)] += 1 }
  }

  counts
}

test "every seat has a fair chance" {
  expect wins(90, is_player_thrifty: false).all(count => count >= 18)
}

test "looking for tipping points beats buying what's cheap" {
  expect wins(90, is_player_thrifty: true)[0] < 15
}
