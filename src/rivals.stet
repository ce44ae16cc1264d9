// How a computer leader chooses a move. It looks for tipping points by trying each offer that it
// can afford on a copy of the board, and watching who follows.
import ./board { Board, Offer, would_be_taken }
import ./game { Game, Move, is_allowed, is_sole_winner, is_winner, season_count }
import ./leaders { Leader }

// The coins that a leader would give for one more market right.
const coins_per_right = 12

spec fn ends_no_worse(chosen: Board, other: Board, leader: Leader) -> Bool {
  (if is_sole_winner(other, leader) { is_sole_winner(chosen, leader) })
    and (if is_winner(other, leader) { is_winner(chosen, leader) })
}

pub fn choose_move(game: Game) -> Move {
  // A computer leader's move is never refused, so the game can't stop on its turn.
  claim is_allowed(game, result)

  // Whoever moves last wins if any move would win, and otherwise ties if any move would tie.
  claim every move: Move {
    if game.is_last_turn() and is_allowed(game, move) {
      if game.after(result) returns chosen and game.after(move) returns other {
        ends_no_worse(chosen.board, other.board, game.leader())
      }
    }
  }

  leader = game.leader()
  seasons_to_come = season_count - 1 - game.seasons_past()
  var best = Move.pass, best_value = outlook(game.board, leader)
  for offer in affordable_offers(game) {
    var board = copy game.board
    _ = board.make_offer(leader, offer) catch _ { panic("a neighbor takes an offer of its price") }

    // What's kept in the purse matters less as the seasons run out.
    cost = offer.coins + if offer.has_right { coins_per_right } else { 0 }
    value = outlook(board, leader) - cost * seasons_to_come
    if value > best_value { (best, best_value) = (:offer(offer), value) }
  }

  best
}

// The cheapest offers that each neighbor would take. In the last season there's nothing to save
// for, and a larger gift is harder to outbid, so each is for the whole purse.
fn affordable_offers(game: Game) -> List<Offer> {
  claim every offer in result { would_be_taken(game.board, game.leader(), offer) }

  leader = game.leader()
  purse = game.board.purse(leader)
  var offers = List<Offer>()
  for village in game.board.neighbors(leader) {
    for has_right in [false, true] {
      price = game.board.price(leader, village, has_right)
      if price > purse.coins or (has_right and purse.rights == 0) { continue }
      coins = if game.is_last_season() { purse.coins } else { price }
      offers.push(Offer { village, coins, has_right })
    }
  }

  offers
}

// A bloc that would hold without gifts counts for twice as much as the one on the map today.
fn outlook(board: Board, leader: Leader) -> Int {
  10 * standing(board, leader) + 20 * standing(board.without_gifts(), leader)
}

// A leader mostly wants households, but would also like to see the strongest rival lose some.
fn standing(board: Board, leader: Leader) -> Int {
  var strongest_rival = 0
  for rival in Leader.all {
    if rival != leader {
      strongest_rival = max(strongest_rival, board.households(rival))
    }
  }

  3 * board.households(leader) - strongest_rival
}
