// Why a pact that comes with the game's last move can't change the score. It moves no village, and
// the railway takes its coins with every other gift.
part of game

pub proof fn last_pact_changes_no_score(game: Game, offer: Offer) {
  require game.is_last_turn(), is_allowed(game, :offer(offer))

  spec plain = Offer { ..offer, has_pact: false }
  claim if game.after(:offer(offer)) returns signed and game.after(:offer(plain)) returns unsigned {
    every leader: Leader {
      signed.board.households(leader) == unsigned.board.households(leader)
    }
  }

  if game.after(:offer(offer)) returns signed and game.after(:offer(plain)) returns unsigned {
    prove every one: Turn {
      every other: Turn {
        if is_last_turn_of(game, offer, one, signed)
            and is_last_turn_of(game, plain, other, unsigned) {
          are_alike(signed.board.clocks.bells, unsigned.board.clocks.bells)
        }
      }
    } by {
      last_turns_end_alike(game, offer, one, signed, other, unsigned)
    }

    prove are_alike(signed.board.clocks.bells, unsigned.board.clocks.bells)
  }
}

spec fn is_last_turn_of(game: Game, offer: Offer, turn: Turn, after: Game) -> Bool {
  turn.leader == game.leader()
    and turn.drift is not none
    and after.is_over()
    and after.board.land == game.board.land
    and tells_of_move(game.board, :offer(offer), turn)
    and tells_of_bells(game.board, turn, after)
}

proof fn last_turns_end_alike(
  game: Game,
  offer: Offer,
  one: Turn,
  signed: Game,
  other: Turn,
  unsigned: Game,
) {
  require is_last_turn_of(game, offer, one, signed)
  require is_last_turn_of(game, Offer { ..offer, has_pact: false }, other, unsigned)
  claim are_alike(signed.board.clocks.bells, unsigned.board.clocks.bells)

  if (one.deal, one.drift, other.deal, other.drift)
      is (some(with_pact), some(ones), some(without), some(others)) {
    pact_changes_no_switch(game.board, game.leader(), with_pact, without)
    bells = game.board.clocks.bells
    alike_valleys_settle_alike(
      game.board.land,
      after_spending(after_deal(bells, with_pact), :all_of_it),
      after_spending(after_deal(bells, without), :all_of_it),
      ones,
      others,
    )
  }
}
