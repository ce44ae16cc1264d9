// How a computer leader chooses a pact and a move. It looks for tipping points by trying each offer
// that it can afford on a copy of the board, and watching who follows.
import ./board { Board, Offer, season_count, would_be_taken }
import ./danger
import ./game {
  Game, Move, is_allowed, is_sole_winner, is_winner, last_pact_changes_no_score, reason_not_to_sign,
}
import ./leaders { Leader }
import ./valley { VillageId, village_count }

part proofs/last_move

// The coins that a leader would give for one more market right.
const coins_per_right = 12

// The fewest households that a leader would sign a pact to keep. The claim below spells it out, to
// check it.
const loss_worth_a_pact = 4

// The village to sign before the move: the first of the leader's own that it would hurt to lose.
// A rival who has made their last move isn't worth guarding against.
pub fn choose_pact(game: Game) -> VillageId? {
  require not game.has_signed()

  // A computer leader's pact is never refused, and is to meet a real threat to that village,
  // from a rival who has a move to come.
  claim if result is some(village) {
    reason_not_to_sign(game, village) is none
      and not game.is_last_turn()
      and any threat in danger.threats(game.board, game.leader()) {
        threat.offer.village == village
          and threat.loss >= 4
          and if game.board.is_last_season() { Int(threat.rival) > Int(game.leader()) }
      }
  }

  leader = game.leader()
  threats = danger.threats(game.board, leader)
  threat = try threats.first_where(each => {
    game.moves_again(each.rival)
      and game.board.is_in_bloc(leader, each.offer.village)
      and each.loss >= loss_worth_a_pact
  })

  threat.offer.village
}

spec fn ends_no_worse(chosen: Board, other: Board, leader: Leader) -> Bool {
  (if is_sole_winner(other, leader) { is_sole_winner(chosen, leader) })
    and (if is_winner(other, leader) { is_winner(chosen, leader) })
}

// A better result, or the same result with more households.
spec fn ends_better(chosen: Board, other: Board, leader: Leader) -> Bool {
  ends_no_worse(chosen, other, leader)
    and if ends_no_worse(other, chosen, leader) {
      chosen.households(leader) > other.households(leader)
    }
}

pub fn choose_move(game: Game) -> Move {
  // A computer leader's move is never refused, so the game can't stop on its turn.
  claim is_allowed(game, result)

  // Whoever moves last wins if any move would win, and otherwise ties if any move would tie.
  claim every move: Move {
    if game.is_last_turn() and is_allowed(game, move) {
      if game.after(result) returns chosen and game.after(move) returns other {
        ends_no_worse(chosen.board, other.board, game.leader())
      }
    }
  }

  // The game's last deal always ends better for its leader than a pass.
  claim if game.is_last_turn() and result is :offer(_) {
    if game.after(result) returns dealt and game.after(:pass) returns passed {
      ends_better(dealt.board, passed.board, game.leader())
    }
  }

  // Before his last move, the Squire pays only if the season then ends with some village's time,
  // gift, market right or pact other than a pass would have left it.
  claim if game.leader() == :squire and not game.is_last_turn() and result is :offer(_) {
    if game.after(result) returns dealt and game.after(:pass) returns passed {
      dealt.board.clocks.bells != passed.board.clocks.bells
    }
  }

  // Nor does he ever pay to end such a season with fewer households than a pass would have left
  // him.
  claim if game.leader() == :squire and not game.board.is_last_season() {
    if game.after(result) returns dealt and game.after(:pass) returns passed {
      dealt.board.households(:squire) >= passed.board.households(:squire)
    }
  }

  promising = most_promising(game)
  if not game.is_last_turn() { return promising }
  best = last_move(game, promising)
  if beats_a_pass(game, best) { best } else { :pass }
}

// Whether the last move would bring a better result than a pass, or the same with more households.
fn beats_a_pass(game: Game, move: Move) -> Bool {
  claim game.after(move) returns _ and game.after(:pass) returns _
  claim result == ends_better(game.after(move).board, game.after(:pass).board, game.leader())

  (outcome(game, move), households_after(game, move))
    > (outcome(game, :pass), households_after(game, :pass))
}

fn households_after(game: Game, move: Move) -> Int {
  game.after(move).board.households(game.leader())
}

// Nothing follows the last move, so there's no need to guess: each move is played to the end. The
// leader keeps to the promising one unless another would end better.
fn last_move(game: Game, promising: Move) -> Move {
  proved require game.is_last_turn() and is_allowed(game, promising)
  claim is_allowed(game, result)
  claim every move: Move {
    if is_allowed(game, move) { ends_as_well(game, result, move) }
  }

  var best = promising
  moves = allowed_moves(game)
  for at, move in moves {
    // No move that has been tried ends better than the best so far.
    invariant every tried in moves[..at] { outcome(game, tried) <= outcome(game, best) }

    if outcome(game, move) > outcome(game, best) { best = move }
  }

  // Only the moves without a pact were tried, and that's enough.
  prove every move in moves {
    game.after(move) returns _ and ends_as_well(game, best, move)
  }

  prove beats_plain_moves(game, best)
  prove every move: Move {
    if is_allowed(game, move) { ends_as_well(game, best, move) }
  } by {
    pacts_need_no_try(game, best, move)
  }

  best
}

spec fn ends_as_well(game: Game, best: Move, move: Move) -> Bool {
  if game.after(best) returns chosen and game.after(move) returns other {
    ends_no_worse(chosen.board, other.board, game.leader())
  }
}

// Whether the move would leave its leader ahead (1), level (0) or behind (-1).
fn outcome(game: Game, move: Move) -> Int {
  claim game.after(move) returns _
  claim (result > 0) == is_sole_winner(game.after(move).board, game.leader())
  claim (result >= 0) == is_winner(game.after(move).board, game.leader())

  board = game.after(move).board
  (board.households(game.leader()) - strongest_rival(board, game.leader())).sign()
}

// The move is allowed, and asks for no pact.
spec fn is_plain_move(game: Game, move: Move) -> Bool {
  is_allowed(game, move) and move is not :offer(Offer { has_pact: true, .. })
}

fn allowed_moves(game: Game) -> List<Move> {
  claim every move: Move { result.has(move) == is_plain_move(game, move) }

  var moves: List<Move> = [:pass]
  for village in 0..village_count {
    for has_right in [false, true] {
      moves.append(offers_to(game.board, game.leader(), village, has_right))
    }
  }

  moves
}

fn offers_to(board: Board, leader: Leader, village: VillageId, has_right: Bool) -> List<Move> {
  claim every move: Move {
    result.has(move)
      == (move is :offer(offer)
        and offer.village == village
        and offer.has_right == has_right
        and not offer.has_pact
        and would_be_taken(board, leader, offer))
  }

  var moves = List<Move>()
  cheapest = board.cheapest_offer(leader, village, has_right) else return moves
  for coins in cheapest.coins..board.purse(leader).coins + 1 {
    invariant every move: Move {
      moves.has(move)
        == (move is :offer(offer)
          and offer.village == village
          and offer.has_right == has_right
          and not offer.has_pact
          and cheapest.coins <= offer.coins < coins)
    }

    moves.push(:offer(Offer { village, coins, has_right }))
  }

  moves
}

fn most_promising(game: Game) -> Move {
  claim is_allowed(game, result)
  claim if result is :offer(offer) { not is_wasted(game, offer) }

  leader = game.leader()
  seasons_to_come = season_count - 1 - game.board.seasons_past
  var best = Move.pass, best_value = outlook(game.board, leader)
  for offer in affordable_offers(game) {
    board = game.board.after(leader, offer)

    // What's kept in the purse matters less as the seasons run out.
    cost = offer.coins + if offer.has_right { coins_per_right } else { 0 }
    value = outlook(board, leader) - cost * seasons_to_come
    if value > best_value and not is_wasted(game, offer) {
      (best, best_value) = (:offer(offer), value)
    }
  }

  best
}

// The Squire's move ends the season, so he can see whether a deal would leave every village as a
// pass would, or leave him fewer households. His last move is judged by how the game ends.
fn is_wasted(game: Game, offer: Offer) -> Bool {
  if not game.leader().ends_season() or game.board.is_last_season() { return false }
  dealt = game.after(:offer(offer)).board
  passed = game.after(:pass).board
  dealt.clocks == passed.clocks
    or dealt.households(game.leader()) < passed.households(game.leader())
}

// The cheapest offers that each neighbor would take. In the last season there's nothing to save
// for, and a larger gift is harder to outbid, so each is for the whole purse.
fn affordable_offers(game: Game) -> List<Offer> {
  claim every offer in result {
    not offer.has_pact and would_be_taken(game.board, game.leader(), offer)
  }

  // No village that the leader could buy is overlooked, with a right or without.
  claim every village: VillageId {
    is_considered(game, result, village, false) and is_considered(game, result, village, true)
  }

  leader = game.leader()
  purse = game.board.purse(leader)
  var offers = List<Offer>()
  neighbors = game.board.neighbors(leader)
  for at, village in neighbors {
    invariant every done in neighbors[..at] {
      is_considered(game, offers, done, false) and is_considered(game, offers, done, true)
    }

    for has_right in [false, true] {
      cheapest = game.board.cheapest_offer(leader, village, has_right) else continue
      coins = if game.board.is_last_season() { purse.coins } else { cheapest.coins }
      offers.push(Offer { ..cheapest, coins })
    }
  }

  offers
}

// If the leader's whole purse would buy the village on these terms, one of the offers is for it.
spec fn is_considered(game: Game, offers: [Offer], village: VillageId, has_right: Bool) -> Bool {
  coins = game.board.purse(game.leader()).coins
  if would_be_taken(game.board, game.leader(), Offer { village, coins, has_right }) {
    any offer in offers { offer.village == village and offer.has_right == has_right }
  }
}

// A bloc that would hold without gifts counts for twice as much as the one on the map today.
fn outlook(board: Board, leader: Leader) -> Int {
  10 * standing(board, leader) + 20 * standing(board.without_gifts(), leader)
}

// A leader mostly wants households, but would also like to see the strongest rival lose some.
fn standing(board: Board, leader: Leader) -> Int {
  3 * board.households(leader) - strongest_rival(board, leader)
}

// The most households that any other leader has.
fn strongest_rival(board: Board, leader: Leader) -> Int {
  var most = 0
  for rival in Leader.all {
    if rival != leader { most = max(most, board.households(rival)) }
  }

  most
}
