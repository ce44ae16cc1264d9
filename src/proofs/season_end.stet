// Why a season's end can be foreseen on a copy of the board. A deal and the drift after it each
// have only one outcome, so the copy ends as the game does.
part of game

// The Squire's move ends the season with the same scores as ending it on `dealt`, which is the
// board after his deal, if he makes one.
pub proof fn season_ends_as_foreseen(game: Game, move: Move, dealt: Board, leader: Leader) {
  require game.leader() == :squire, is_dealt(game, move, dealt)
  claim if game.after(move) returns real and dealt.at_season_end() returns foreseen {
    real.board.households(leader) == foreseen.households(leader)
  }

  if game.after(move) returns real and dealt.at_season_end() returns foreseen {
    spent = after_spending(dealt.clocks.bells, if real.is_over() { :all_of_it } else { :half })
    prove every turn: Turn {
      if turn.leader == :squire
          and tells_of_move(game.board, move, turn)
          and turn.deal is some(made) {
        after_deal(game.board.clocks.bells, made) == dealt.clocks.bells[..]
      }
    } by {
      deal_is_foreseen(game, move, dealt, turn)
    }

    prove every one: [Switch] {
      every other: [Switch] {
        if is_settling(game.board.land, spent, one) and is_settling(game.board.land, spent, other) {
          one == other
        }
      }
    } by {
      alike_valleys_settle_alike(game.board.land, spent, spent, one, other)
    }

    prove real.board.clocks.bells[..] == foreseen.clocks.bells[..]
  }
}

pub spec fn is_dealt(game: Game, move: Move, dealt: Board) -> Bool {
  :offer(offer) = move else return dealt == game.board
  dealt.land == game.board.land
    and dealt.seasons_past == game.board.seasons_past
    and not offer.has_pact
    and any deal: Deal {
      deal.offer == offer
        and is_true_deal(game.board.land, game.board.clocks.bells, game.leader(), deal)
        and dealt.clocks.bells[..] == after_deal(game.board.clocks.bells, deal)
    }
}

proof fn deal_is_foreseen(game: Game, move: Move, dealt: Board, turn: Turn) {
  require is_dealt(game, move, dealt),
    turn.leader == game.leader(),
    tells_of_move(game.board, move, turn)
  claim if turn.deal is some(made) {
    after_deal(game.board.clocks.bells, made) == dealt.clocks.bells[..]
  }

  if turn.deal is some(made) {
    prove every deal: Deal {
      if deal.offer == made.offer
          and is_true_deal(game.board.land, game.board.clocks.bells, game.leader(), deal) {
        deal == made
      }
    } by {
      pact_changes_no_switch(game.board, game.leader(), deal, made)
    }
  }
}
