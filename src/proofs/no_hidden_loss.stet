// Why the danger table makes no false promise of safety from the Squire.
part of danger

// If an offer that's tried for the Squire would really end the season with fewer
// households for a leader than his pass, it has a row, with at least that loss.
pub proof fn no_loss_to_the_squire_is_hidden(game: Game, leader: Leader, offer: Offer) {
  require game.leader() == :squire, leader != :squire, is_plainest(game.board, :squire, offer)
  claim if game.after(:offer(offer)) returns dealt
      and game.after(:pass) returns passed
      and loss_from(game.board, leader, :squire, offer) returns _
      and threats(game.board, leader) returns rows {
    lost = passed.board.households(leader) - dealt.board.households(leader)
    if lost > 0 {
      any row in rows {
        row.rival == :squire and row.offer == offer and row.loss >= lost
      }
    }
  }

  if loss_from(game.board, leader, :squire, offer) returns loss
      and threats(game.board, leader) returns rows {
    season_ends_as_foreseen(game, :pass, game.board, leader)
    season_ends_as_foreseen(game, :offer(offer), game.board.after(:squire, offer), leader)
    prove if loss > 0 { rows.has(Threat { rival: :squire, offer, loss }) }
  }
}
