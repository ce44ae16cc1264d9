// How a computer leader judges an ordinary move. It looks for tipping points by trying each offer
// that it can afford on a copy of the board, and watching who follows.
part of rivals

// The coins that a leader would give for one more market right.
const coins_per_right = 12

// The deal with the best outlook for its cost, or a pass if none is worth making. Of equals, it's
// the first.
fn most_promising(game: Game) -> Move {
  claim is_allowed(game, result)
  claim if result is :offer(offer) { not is_ruled_out(game, offer) }

  leader = game.leader()
  seasons_to_come = season_count - 1 - game.board.seasons_past
  var best = Move.pass, best_value = outlook(game.board, leader)
  for offer in affordable_offers(game) {
    board = game.board.after(leader, offer)

    // What's kept in the purse matters less as the seasons run out.
    cost = offer.coins + if offer.has_right { coins_per_right } else { 0 }
    value = outlook(board, leader) - cost * seasons_to_come
    if value > best_value and not is_ruled_out(game, offer) {
      (best, best_value) = (:offer(offer), value)
    }
  }

  best
}

// The Squire's move ends the season, so he alone can see what a deal comes to, and rules out two
// kinds. In the last season, last_move.stet judges by how the game ends, since a deal that costs
// him households may still win it.
fn is_ruled_out(game: Game, offer: Offer) -> Bool {
  leader = game.leader()
  if not leader.ends_season() or game.board.is_last_season() { return false }
  dealt = game.after(:offer(offer)).board
  passed = game.after(:pass).board

  // Gifts, rights and pacts count as well as times, as it's worth paying to end a rival's.
  comes_to_nothing = dealt.clocks == passed.clocks
  leaves_him_weaker = dealt.households(leader) < passed.households(leader)
  comes_to_nothing or leaves_him_weaker
}

// The cheapest offers that each neighbor would take. In the last season there's nothing to save
// for, and a larger gift is harder to outbid, so each is for the whole purse.
fn affordable_offers(game: Game) -> List<Offer> {
  claim every offer in result {
    not offer.has_pact and would_be_taken(game.board, game.leader(), offer)
  }

  // No village that the leader could buy is overlooked, with a right or without.
  claim every village: VillageId {
    is_considered(game, result, village, false) and is_considered(game, result, village, true)
  }

  leader = game.leader()
  purse = game.board.purse(leader)
  var offers = List<Offer>()
  neighbors = game.board.neighbors(leader)
  for at, village in neighbors {
    invariant every done in neighbors[..at] {
      is_considered(game, offers, done, false) and is_considered(game, offers, done, true)
    }

    for has_right in [false, true] {
      cheapest = game.board.cheapest_offer(leader, village, has_right) else continue
      coins = if game.board.is_last_season() { purse.coins } else { cheapest.coins }
      offers.push(Offer { ..cheapest, coins })
    }
  }

  offers
}

// If the leader's whole purse would buy the village on these terms, one of the offers is for it.
spec fn is_considered(game: Game, offers: [Offer], village: VillageId, has_right: Bool) -> Bool {
  coins = game.board.purse(game.leader()).coins
  if would_be_taken(game.board, game.leader(), Offer { village, coins, has_right }) {
    any offer in offers { offer.village == village and offer.has_right == has_right }
  }
}

// A bloc that would hold without gifts counts for twice as much as the one on the map today.
fn outlook(board: Board, leader: Leader) -> Int {
  10 * standing(board, leader) + 20 * standing(board.without_gifts(), leader)
}

// A leader mostly wants households, but would also like to see the strongest rival lose some.
fn standing(board: Board, leader: Leader) -> Int {
  3 * board.households(leader) - strongest_rival(board, leader)
}

// The most households that any other leader has.
fn strongest_rival(board: Board, leader: Leader) -> Int {
  var most = 0
  for rival in Leader.all {
    if rival != leader { most = max(most, board.households(rival)) }
  }

  most
}
