// Turns and seasons, until the railway comes.
import ./board {
  Board, Deal, Offer, PactRefusal, Refusal, after_deal, coins_paid, income, is_first_reason,
  is_paid_pact, is_true_deal, pact_changes_no_switch, pact_price, would_be_taken,
}
import ./clocks {
  Switch, after_spending, alike_valleys_settle_alike, are_alike, are_free_choices, is_settling,
  replayed,
}
import ./leaders { Leader, are_seats_secure }
import ./valley { Valley, VillageId }

part proofs/last_pact, proofs/season_end

pub type Move = offer(Offer) | pass

// What came of a move. `drift` is there if the move ended a season, and has the switches that
// followed as the gifts were spent.
pub data Turn { leader: Leader, deal: Deal?, drift: List<Switch>? }

// The board knows which season it is.
pub type Game { pub readonly board: Board, whose_turn: Leader, has_ended: Bool }
  // A game ends only in its last season, once the turn has come round to the player again.
  claim if @has_ended { @board.is_last_season() and @whose_turn == :player }

  // Whoever may still sign this season can pay for it, so no pact is refused for want of coins.
  claim every leader: Leader {
    if not @has_ended and Int(leader) >= Int(@whose_turn) {
      @board.has_signed(leader) or @board.purse(leader).coins >= pact_price
    }
  }

  // Nobody has signed before their turn of the season.
  claim every leader: Leader {
    if not @has_ended and Int(leader) > Int(@whose_turn) { not @board.has_signed(leader) }
  }

pub fn Game.new(take land: Valley) -> Game {
  proved require are_seats_secure(land)
  claim result.leader() == :player and not result.is_over() and not result.has_signed()
  claim result.board.seasons_past == 0

  // Nobody starts with more than anyone else.
  claim every leader: Leader { result.board.purse(leader) == result.board.purse(:player) }

  Game { board: Board.new(land), whose_turn: :player, has_ended: false }
}

pub fn Game.is_over(self) -> Bool { @has_ended }

pub fn Game.leader(self) -> Leader { @whose_turn }

pub fn Game.is_last_turn(self) -> Bool { @board.is_last_season() and @whose_turn.ends_season() }

// Whether this leader has a turn to come after the present one. Each has one a season, so until the
// last season they all do.
pub fn Game.moves_again(self, leader: Leader) -> Bool {
  not @has_ended and (not @board.is_last_season() or leader.moves_after(@whose_turn))
}

// Whether the leader whose turn it is has signed a pact this season.
pub fn Game.has_signed(self) -> Bool { @board.has_signed(@leader()) }

// The first reason why the leader whose turn it is can't sign this village, if there is one.
pub spec fn reason_not_to_sign(game: Game, village: VillageId) -> PactRefusal? {
  bell = game.board.clocks.bells[village]
  if bell.standard != game.leader().seat { return :not_in_bloc }
  if village == game.leader().seat { return :own_seat }
  if bell.has_pact { return :already_signed }
  if game.has_signed() { :second_pact } else { none }
}

// Every leader signs through here, on their one turn of the season. They still have their move.
pub fn Game.sign(edit self, village: VillageId) {
  require not @is_over()

  claim succeeds == (reason_not_to_sign(old self, village) is none)
  claim if fails PactRefusal(reason) { reason_not_to_sign(old self, village) == reason }
  claim if fails { self == old self }
  claim if succeeds { is_paid_pact(old @board, @board, @leader(), village) }

  // Signing doesn't take the turn, and can't be done twice in one.
  claim @leader() == (old self).leader() and not @is_over()
  claim if succeeds { not (old self).has_signed() and @has_signed() }

  if @board.pact_obstacle(@leader(), village) is some(refusal) { fail refusal }
  @board.sign(@leader(), village)
}

pub spec fn is_allowed(game: Game, move: Move) -> Bool {
  if move is :offer(offer) { would_be_taken(game.board, game.leader(), offer) }
}

spec fn tells_of_move(before: Board, move: Move, turn: Turn) -> Bool {
  deal = turn.deal else return move is :pass
  move == :offer(deal.offer) and is_true_deal(before.land, before.clocks.bells, turn.leader, deal)
}

// The deal comes first. If the season then ends, each village spends half of its gift, or all of it
// as the railway comes, and they drift by their own free choice.
spec fn tells_of_bells(before: Board, turn: Turn, after: Game) -> Bool {
  bells = before.clocks.bells[..]
  dealt = if turn.deal is some(deal) { after_deal(bells, deal) } else { bells }
  drift = turn.drift else return after.board.clocks.bells[..] == dealt
  spent = after_spending(dealt, if after.is_over() { :all_of_it } else { :half })
  are_free_choices(before.land, spent, drift)
    and after.board.clocks.bells[..] == replayed(spent, drift)
}

// Every leader, human or computer, moves through here.
pub fn Game.play(edit self, move: Move) -> Turn {
  require not @is_over()
  claim terminates
  claim @board.land == old @board.land

  // A refused offer doesn't even cost the turn, and a pass is never refused.
  claim succeeds == is_allowed(old self, move)
  claim if fails { self == old self }

  // Each turn may have a pact of its own, and no leader can buy a village that's under one.
  claim if succeeds and not @is_over() { not @has_signed() }
  claim if move is :offer(offer) and (old @board).clocks.bells[offer.village].has_pact { fails }

  // A leader who has signed this season gets no second pact by their move.
  claim if succeeds and (old self).has_signed() and result.deal is some(deal) { not deal.is_signed }

  // The reason that reaches the player is the first that applies.
  claim if fails Refusal(reason) {
    move is :offer(offer) and is_first_reason(old @board, (old self).leader(), offer, reason)
  }

  // The player moves, then the Abbess and then the Squire, whose move ends the season.
  claim if succeeds {
    result.leader == (old self).leader()
      and (result.leader, @leader()) is (:player, :abbess) | (:abbess, :squire) | (:squire, :player)
      and (result.drift is not none) == (result.leader == :squire)
  }

  // The next season then begins, unless that was the last, which ends the game.
  claim if succeeds {
    @is_over() == (result.leader == :squire and (old @board).is_last_season())
      and @board.seasons_past
        == (old @board).seasons_past + Int(result.leader == :squire and not @is_over())
  }

  // No gift outlasts the game, so coins alone can't hold a village when the households are counted.
  claim if succeeds and @is_over() {
    every bell in @board.clocks.bells { bell.gift == 0 }
  }

  // The turn tells of the move that was made, and the bells change only as it tells.
  claim if succeeds { tells_of_move(old @board, move, result) }
  claim if succeeds { tells_of_bells(old @board, result, self) }

  // Nothing enters or leaves a purse but its own leader's payment, and the income between seasons.
  claim if succeeds {
    every leader: Leader {
      before = (old @board).purse(leader)
      gave_right = move is :offer(offer) and offer.has_right and leader == (old self).leader()
      coins = if result.deal is some(deal) and leader == result.leader {
        coins_paid(deal)
      } else {
        0
      }

      earned = if result.leader == :squire and not @is_over() { income } else { 0 }
      @board.purse(leader).coins == before.coins - coins + earned
        and @board.purse(leader).rights == before.rights - if gave_right { 1 } else { 0 }
    }
  }

  leader = @leader()
  deal: Deal? = match move {
    :offer(offer) => @board.make_offer(leader, offer)
    :pass => none
  }

  @whose_turn = leader.next()
  if not leader.ends_season() { return Turn { leader, deal, drift: none } }
  drift = @board.end_season()
  if @board.is_last_season() { @has_ended = true } else { @board.begin_season() }
  Turn { leader, deal, drift }
}

// The game as it would stand after this move, which has to be one that's allowed.
pub fn Game.after(self, move: Move) -> Game {
  claim result.is_over() == @is_last_turn() and result.board.land == @board.land
  claim any turn: Turn {
    turn.leader == @leader()
      and (turn.drift is not none) == (turn.leader == :squire)
      and tells_of_move(@board, move, turn)
      and tells_of_bells(@board, turn, result)
  }

  var game = copy self
  _ = game.play(move) catch _ { panic("only a move that's allowed is tried") }
  game
}

// Nobody has more households than this leader.
pub spec fn is_winner(board: Board, leader: Leader) -> Bool {
  every other: Leader { board.households(other) <= board.households(leader) }
}

pub spec fn is_sole_winner(board: Board, leader: Leader) -> Bool {
  every other: Leader {
    other == leader or board.households(other) < board.households(leader)
  }
}

// The leaders with the most households on their time.
pub fn Game.winners(self) -> List<Leader> {
  claim every leader: Leader { result.has(leader) == is_winner(@board, leader) }

  Leader.all.filter(leader => {
    Leader.all.all(other => @board.households(other) <= @board.households(leader))
  })
}
