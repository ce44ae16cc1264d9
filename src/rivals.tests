import ./samples { pass_until, play_as_computer, played_until, valley_with }
import ./survey
import ./valley { Trade, VillageId }

// A new game in which these villages have three households each, and the others one.
fn game_with(roads: [(VillageId, VillageId, Trade)], large: [VillageId]) -> Game {
  var land = valley_with(roads)
  for village in large { land.villages[village].households = 3 }
  Game.new(land)
}

// Judging an ordinary move. The deals that the Squire rules out are in played/squire.tests.

test "a leader passes over a cheap village for one that tips two more" {
  game = Game.new(valley_with([(2, 1, 6), (2, 3, 3), (2, 4, 4), (3, 4, 4), (2, 5, 5), (4, 5, 4)]))
  expect game.board.price(:player, 1, false) == 1
  expect choose_move(game) == :offer(Offer { village: 3, coins: 4 })
}

test "a leader prefers a bloc that would hold without gifts to a larger one that wouldn't" {
  game = game_with([(2, 1, 1), (2, 3, 3), (2, 4, 4), (3, 4, 4)], large: [1])
  expect choose_move(game) == :offer(Offer { village: 3, coins: 4 })
}

test "with nothing better to buy, a leader takes a village that only coins would hold" {
  expect choose_move(game_with([(2, 1, 1)], large: [1])) == :offer(Offer { village: 1, coins: 6 })
}

test "the Abbess buys a village that won't last the season, and the Squire pays enough to keep it" {
  var game = game_with([(14, 13, 1), (17, 16, 1)], large: [13, 16])
  _ = game.play(:pass)
  expect choose_move(game) == :offer(Offer { village: 13, coins: 6 })
  _ = game.play(:pass)
  expect choose_move(game) == :offer(Offer { village: 16, coins: 2, has_right: true })
}

test "a leader gives a market right to hold a large village, and not a small one" {
  expect choose_move(game_with([(2, 3, 3)], large: [3]))
    == :offer(Offer { village: 3, has_right: true })
  expect choose_move(game_with([(2, 3, 3), (2, 1, 6)], large: []))
    == :offer(Offer { village: 1, coins: 1 })
}

test "of two villages that are alike, a leader buys the cheaper" {
  game = game_with([(2, 0, 1), (2, 3, 1)], large: [0, 3])
  expect choose_move(game) == :offer(Offer { village: 3, coins: 6 })
}

test "a leader would rather take a village from the strongest rival" {
  var game = game_with([(2, 13, 9), (14, 13, 1), (14, 12, 1)], large: [12, 13])
  _ = game.play(:offer(Offer { village: 13, coins: 8 }))
  expect game.board.price(:abbess, 13, false) == game.board.price(:abbess, 12, false)
  expect choose_move(game) == :offer(Offer { village: 13, coins: 7 })
}

test "a leader will spend their last coin" {
  expect choose_move(game_with([(2, 7, 1)], large: [7])) == :offer(Offer { village: 7, coins: 10 })
}

test "in the last season, a leader offers the whole purse" {
  var game = game_with([(2, 1, 6)], large: [])
  pass_until(edit game, now => now.board.is_last_season())
  expect choose_move(game) == :offer(Offer { village: 1, coins: 10 + 5 * 6 })
}

test "a leader who can afford no neighbor passes" {
  expect choose_move(Game.new(valley_with([(2, 16, 1)]))) == :pass
}

// Choosing a pact.

// On the Abbess's second turn, she has bought village 13 with a market right, and it has tipped 12.
// The other leaders have these roads to them.
fn abbess_with(households: [Int; 2], roads: [(VillageId, VillageId, Trade)]) -> Game {
  var land = valley_with([(14, 13, 3), (14, 12, 4), (13, 12, 4)] + roads)
  land.villages[12].households = households[0]
  land.villages[13].households = households[1]
  var game = Game.new(land)
  _ = game.play(:pass)
  _ = game.play(:offer(Offer { village: 13, has_right: true }))
  for _ in 0..2 { _ = game.play(:pass) }
  game
}

test "a leader signs to keep four households from either rival, but not three" {
  rival: VillageId = each(2, 17)
  expect choose_pact(abbess_with([4, 1], [(12, rival, 6)])) == 12
  expect choose_pact(abbess_with([3, 9], [(12, rival, 6)])) is none
}

test "a leader signs the village whose loss would cost the most, with those that would follow" {
  expect choose_pact(abbess_with([4, 1], [(12, 17, 6), (13, 17, 6)])) == 13
}

test "a leader signs in the last season, but not on the last turn" {
  game = played_until(1, now => now.is_last_turn(), player_passes: true)
  expect danger.threats(game.board, :squire).any(threat => {
    threat.loss >= 4 and game.board.is_in_bloc(:squire, threat.offer.village)
  })

  expect choose_pact(game) is none

  var earlier = abbess_with([4, 1], [(12, 17, 6)])
  for _ in 0..4 * 3 { _ = earlier.play(:pass) }
  expect earlier.board.is_last_season() and choose_pact(earlier) == 12
}

test "the Abbess signs against both rivals, but in the last season just the Squire" (seed: Int) {
  var game = Game.new(survey.new_valley(seed))
  while not game.is_over() {
    // From the fifth season, the player saves up, and so has the coins to be a threat.
    if game.leader() == :player and game.board.seasons_past >= 4 { _ = game.play(:pass) }
    if game.leader() == :abbess {
      rows = danger.threats(game.board, :abbess)
        .filter(row => row.rival == :squire or game.board.seasons_past < 5)
        .filter(row => row.loss >= 4 and game.board.is_in_bloc(:abbess, row.offer.village))
      expect choose_pact(game) == rows.first()?.offer.village
    }

    play_as_computer(edit game)
  }
}

// The game's last move.

// The Squire's outcome, from 2 for a win to 0 for a loss, and then his households.
fn squire_ending(game: Game, move: Move) -> (Int, Int) {
  over = game.after(move)
  winners = over.winners()
  (Int(winners.has(:squire)) + Int(winners == [:squire]), over.board.households(:squire))
}

test "the Squire makes the last deal that he'd choose just if it ends better than a pass" (
  seed: Int,
) {
  game = played_until(seed, now => now.is_last_turn())

  // He'd choose the most promising move, or the first with the best outcome if that's better.
  var chosen = most_promising(game), outcome = squire_ending(game, chosen).0
  for move in plain_moves(game) {
    other = squire_ending(game, move).0
    if other > outcome { (chosen, outcome) = (move, other) }
  }

  is_better = squire_ending(game, chosen) > squire_ending(game, :pass)
  expect choose_move(game) == if is_better { chosen } else { :pass }
}

// Whole games.

test "a computer leader adds no pact to an offer, and is never refused" (seed: Int) {
  var game = Game.new(survey.new_valley(seed))
  while not game.is_over() {
    expect choose_move(game) is not :offer(Offer { has_pact: true, .. })
    play_as_computer(edit game)
  }
}

// How many of the first `games` valleys each leader wins. A thrifty player just buys whichever
// neighbor is cheapest.
fn wins(games: Int, is_player_thrifty: Bool) -> List<Int> {
  var counts = List.filled(3, 0)
  for seed in 0..games {
    var game = Game.new(survey.new_valley(seed))
    while not game.is_over() {
      if is_player_thrifty and game.leader() == :player {
        cheapest = affordable_offers(game).min_by(offer => offer.coins)
        _ = game.play(if cheapest is some(offer) { :offer(offer) } else { :pass })
      } else {
        play_as_computer(edit game)
      }
    }

    for winner in game.winners() { counts[Int(winner)] += 1 }
  }

  counts
}

test "every seat has a fair chance" {
  expect wins(90, is_player_thrifty: false).all(count => count >= 18)
}

test "looking for tipping points beats buying what's cheap" {
  expect wins(90, is_player_thrifty: true)[0] < 15
}
