// The game's last move. Nothing follows it, so there's no need to guess: each move is played to the
// end.
part of rivals

// A win is 1, a tie 0 and a loss -1.
type Outcome = Int where -1 <= it <= 1

// How the game ends for the leader who moves last. One ending is better than another if it has a
// better outcome, or the same outcome and more households.
data Ending { outcome: Outcome, households: Int }

Ending is Ordered

fn last_move(game: Game) -> Move {
  proved require game.is_last_turn()

  first_choice = deal_or_pass(game, most_promising(game))
  with_best_outcome(game, first_choice)
}

// A deal that gains its leader nothing could only hand the game from one rival to the other. So the
// most promising one has to end better than a pass, if only by some households.
fn deal_or_pass(game: Game, promising: Move) -> Move {
  claim game.after(promising) returns _ and game.after(:pass) returns _
  spec is_better = ends_better(game.after(promising).board, game.after(:pass).board, game.leader())
  claim result == if is_better { promising } else { :pass }

  if ending_after(game, promising) > ending_after(game, :pass) { promising } else { :pass }
}

// The judgment can miss a win or a tie, so every move is tried for one. The leader keeps to their
// first choice unless another has a better outcome. More households are no reason to change.
fn with_best_outcome(game: Game, first_choice: Move) -> Move {
  proved require game.is_last_turn() and is_allowed(game, first_choice)
  claim is_allowed(game, result)
  claim every move: Move {
    if is_allowed(game, move) { has_as_good_an_outcome(game, result, move) }
  }

  claim result == first_choice or not has_as_good_an_outcome(game, first_choice, result)

  var best = first_choice, best_outcome = ending_after(game, best).outcome
  moves = plain_moves(game)
  for at, move in moves {
    // No move that has been tried has a better outcome than the best so far.
    invariant best_outcome == ending_after(game, best).outcome
    invariant every tried in moves[..at] { ending_after(game, tried).outcome <= best_outcome }

    outcome = ending_after(game, move).outcome
    if outcome > best_outcome { (best, best_outcome) = (move, outcome) }
  }

  // Only the moves without a pact were tried, and that's enough.
  prove every move in moves {
    game.after(move) returns _ and has_as_good_an_outcome(game, best, move)
  }

  proof pacts_need_no_try(game, best)
  best
}

fn ending_after(game: Game, move: Move) -> Ending {
  claim game.after(move) returns _
  claim (result.outcome > 0) == is_sole_winner(game.after(move).board, game.leader())
  claim (result.outcome >= 0) == is_winner(game.after(move).board, game.leader())
  claim result.households == game.after(move).board.households(game.leader())

  board = game.after(move).board
  households = board.households(game.leader())
  Ending { outcome: (households - strongest_rival(board, game.leader())).sign(), households }
}

spec fn has_as_good_an_outcome(game: Game, best: Move, move: Move) -> Bool {
  if game.after(best) returns chosen and game.after(move) returns other {
    is_outcome_no_worse(chosen.board, other.board, game.leader())
  }
}

// The move is allowed, and asks for no pact.
spec fn is_plain_move(game: Game, move: Move) -> Bool {
  is_allowed(game, move) and move is not :offer(Offer { has_pact: true, .. })
}

// A pass, and every offer that would be taken, at every sum up to the whole purse.
fn plain_moves(game: Game) -> List<Move> {
  claim every move: Move { result.has(move) == is_plain_move(game, move) }

  var moves: List<Move> = [:pass]
  for village in 0..village_count {
    for has_right in [false, true] {
      moves.append(offers_to(game.board, game.leader(), village, has_right))
    }
  }

  moves
}

fn offers_to(board: Board, leader: Leader, village: VillageId, has_right: Bool) -> List<Move> {
  claim every move: Move {
    result.has(move)
      == (move is :offer(offer)
        and offer.village == village
        and offer.has_right == has_right
        and not offer.has_pact
        and would_be_taken(board, leader, offer))
  }

  var moves = List<Move>()
  cheapest = board.cheapest_offer(leader, village, has_right) else return moves
  for coins in cheapest.coins..board.purse(leader).coins + 1 {
    invariant every move: Move {
      moves.has(move)
        == (move is :offer(offer)
          and offer.village == village
          and offer.has_right == has_right
          and not offer.has_pact
          and cheapest.coins <= offer.coins < coins)
    }

    moves.push(:offer(Offer { village, coins, has_right }))
  }

  moves
}
