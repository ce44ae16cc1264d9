// Which village a computer leader signs before its move.
part of rivals

// The fewest households that a leader would sign a pact to keep. The claim below spells it out, to
// check it.
const loss_worth_a_pact = 4

// The village to sign before the move: the first of the leader's own that it would hurt to lose.
// A rival who has made their last move isn't worth guarding against.
pub fn choose_pact(game: Game) -> VillageId? {
  require not game.has_signed()

  // A computer leader's pact is never refused, and is to meet a real threat to that village,
  // from a rival who has a move to come.
  claim if result is some(village) {
    reason_not_to_sign(game, village) is none
      and not game.is_last_turn()
      and any threat in danger.threats(game.board, game.leader()) {
        threat.offer.village == village
          and threat.loss >= 4
          and if game.board.is_last_season() { Int(threat.rival) > Int(game.leader()) }
      }
  }

  leader = game.leader()
  threats = danger.threats(game.board, leader)
  threat = try threats.first_where(each => {
    game.moves_again(each.rival)
      and game.board.is_in_bloc(leader, each.offer.village)
      and each.loss >= loss_worth_a_pact
  })

  threat.offer.village
}
