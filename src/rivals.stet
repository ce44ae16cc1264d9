// The computer leaders. This file claims what their moves are sure to do, and each of their
// decisions has a part of its own:
// - rivals/pacts.stet chooses a pact.
// - rivals/judgment.stet judges an ordinary move.
// - rivals/last_move.stet searches for the game's last move.
import ./board { Board, Offer, season_count, would_be_taken }
import ./danger
import ./game {
  Game, Move, is_allowed, is_sole_winner, is_winner, last_pact_changes_no_score, reason_not_to_sign,
}
import ./leaders { Leader }
import ./valley { VillageId, village_count }

part rivals/pacts, rivals/judgment, rivals/last_move, proofs/last_move

// A win is a better outcome than a tie, and a tie than a loss. Households don't come into it.
spec fn is_outcome_no_worse(chosen: Board, other: Board, leader: Leader) -> Bool {
  (if is_sole_winner(other, leader) { is_sole_winner(chosen, leader) })
    and (if is_winner(other, leader) { is_winner(chosen, leader) })
}

// A better outcome, or the same outcome with more households.
spec fn ends_better(chosen: Board, other: Board, leader: Leader) -> Bool {
  is_outcome_no_worse(chosen, other, leader)
    and if is_outcome_no_worse(other, chosen, leader) {
      chosen.households(leader) > other.households(leader)
    }
}

pub fn choose_move(game: Game) -> Move {
  // A computer leader's move is never refused, so the game can't stop on its turn.
  claim is_allowed(game, result)

  // Whoever moves last wins if any move would win, and otherwise ties if any move would tie.
  claim every move: Move {
    if game.is_last_turn() and is_allowed(game, move) {
      if game.after(result) returns chosen and game.after(move) returns other {
        is_outcome_no_worse(chosen.board, other.board, game.leader())
      }
    }
  }

  // The game's last deal always ends better for its leader than a pass.
  claim if game.is_last_turn() and result is :offer(_) {
    if game.after(result) returns dealt and game.after(:pass) returns passed {
      ends_better(dealt.board, passed.board, game.leader())
    }
  }

  // Before his last move, the Squire pays only if the season then ends with some village's time,
  // gift, market right or pact other than a pass would have left it.
  claim if game.leader() == :squire and not game.is_last_turn() and result is :offer(_) {
    if game.after(result) returns dealt and game.after(:pass) returns passed {
      dealt.board.clocks.bells != passed.board.clocks.bells
    }
  }

  // Nor does he ever pay to end such a season with fewer households than a pass would have left
  // him.
  claim if game.leader() == :squire and not game.board.is_last_season() {
    if game.after(result) returns dealt and game.after(:pass) returns passed {
      dealt.board.households(:squire) >= passed.board.households(:squire)
    }
  }

  if game.is_last_turn() { last_move(game) } else { most_promising(game) }
}
