// The game's last move. Nothing follows it, so there's no need to guess: each move is played to the
// end.
part of rivals

// The leader keeps to the promising one unless another would end better.
fn last_move(game: Game, promising: Move) -> Move {
  proved require game.is_last_turn() and is_allowed(game, promising)
  claim is_allowed(game, result)
  claim every move: Move {
    if is_allowed(game, move) { ends_as_well(game, result, move) }
  }

  var best = promising
  moves = allowed_moves(game)
  for at, move in moves {
    // No move that has been tried ends better than the best so far.
    invariant every tried in moves[..at] { outcome(game, tried) <= outcome(game, best) }

    if outcome(game, move) > outcome(game, best) { best = move }
  }

  // Only the moves without a pact were tried, and that's enough.
  prove every move in moves {
    game.after(move) returns _ and ends_as_well(game, best, move)
  }

  prove beats_plain_moves(game, best)
  prove every move: Move {
    if is_allowed(game, move) { ends_as_well(game, best, move) }
  } by {
    pacts_need_no_try(game, best, move)
  }

  best
}

// Whether the last move would bring a better result than a pass, or the same with more households.
fn beats_a_pass(game: Game, move: Move) -> Bool {
  claim game.after(move) returns _ and game.after(:pass) returns _
  claim result == ends_better(game.after(move).board, game.after(:pass).board, game.leader())

  (outcome(game, move), households_after(game, move))
    > (outcome(game, :pass), households_after(game, :pass))
}

fn households_after(game: Game, move: Move) -> Int {
  game.after(move).board.households(game.leader())
}

// Whether the move would leave its leader ahead (1), level (0) or behind (-1).
fn outcome(game: Game, move: Move) -> Int {
  claim game.after(move) returns _
  claim (result > 0) == is_sole_winner(game.after(move).board, game.leader())
  claim (result >= 0) == is_winner(game.after(move).board, game.leader())

  board = game.after(move).board
  (board.households(game.leader()) - strongest_rival(board, game.leader())).sign()
}

spec fn ends_as_well(game: Game, best: Move, move: Move) -> Bool {
  if game.after(best) returns chosen and game.after(move) returns other {
    ends_no_worse(chosen.board, other.board, game.leader())
  }
}

// The move is allowed, and asks for no pact.
spec fn is_plain_move(game: Game, move: Move) -> Bool {
  is_allowed(game, move) and move is not :offer(Offer { has_pact: true, .. })
}

fn allowed_moves(game: Game) -> List<Move> {
  claim every move: Move { result.has(move) == is_plain_move(game, move) }

  var moves: List<Move> = [:pass]
  for village in 0..village_count {
    for has_right in [false, true] {
      moves.append(offers_to(game.board, game.leader(), village, has_right))
    }
  }

  moves
}

fn offers_to(board: Board, leader: Leader, village: VillageId, has_right: Bool) -> List<Move> {
  claim every move: Move {
    result.has(move)
      == (move is :offer(offer)
        and offer.village == village
        and offer.has_right == has_right
        and not offer.has_pact
        and would_be_taken(board, leader, offer))
  }

  var moves = List<Move>()
  cheapest = board.cheapest_offer(leader, village, has_right) else return moves
  for coins in cheapest.coins..board.purse(leader).coins + 1 {
    invariant every move: Move {
      moves.has(move)
        == (move is :offer(offer)
          and offer.village == village
          and offer.has_right == has_right
          and not offer.has_pact
          and cheapest.coins <= offer.coins < coins)
    }

    moves.push(:offer(Offer { village, coins, has_right }))
  }

  moves
}
