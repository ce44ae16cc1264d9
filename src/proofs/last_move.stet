// Why the search for the game's last move needn't try offers with a pact.
part of rivals

// Each move without a pact can be played to the end, and none has a better outcome than this one.
spec fn beats_plain_moves(game: Game, best: Move) -> Bool {
  every move: Move {
    if is_plain_move(game, move) {
      game.after(move) returns _ and has_as_good_an_outcome(game, best, move)
    }
  }
}

proof fn pacts_need_no_try(game: Game, best: Move) {
  require game.is_last_turn(), beats_plain_moves(game, best)
  claim every move: Move {
    if is_allowed(game, move) { has_as_good_an_outcome(game, best, move) }
  } by {
    pact_is_no_better(game, best, move)
  }
}

// An offer with a pact ends just as the same offer does without one.
proof fn pact_is_no_better(game: Game, best: Move, move: Move) {
  require game.is_last_turn(), is_allowed(game, move), beats_plain_moves(game, best)
  claim has_as_good_an_outcome(game, best, move)

  if move is :offer(offer) {
    plain = Move.offer(Offer { ..offer, has_pact: false })
    prove game.after(plain) returns _ and has_as_good_an_outcome(game, best, plain)
    last_pact_changes_no_score(game, offer)
  }
}
