// Why an offer's pact moves no village. It's signed only once the villages have settled, and
// settling has only one outcome.
part of board

// An offer that's accepted with a pact would be accepted without one too, and the same villages
// would make the same switches.
pub proof fn pact_changes_no_switch(board: Board, leader: Leader, with_pact: Deal, without: Deal) {
  require without.offer == Offer { ..with_pact.offer, has_pact: false }
  require is_true_deal(board.land, board.clocks.bells, leader, with_pact)
  require is_true_deal(board.land, board.clocks.bells, leader, without)
  claim if would_be_taken(board, leader, with_pact.offer) {
    would_be_taken(board, leader, without.offer)
  }

  claim with_pact.accepted == without.accepted and with_pact.tipped == without.tipped

  bells = after_switch(board.clocks.bells, without.accepted)
  alike_valleys_settle_alike(board.land, bells, bells, with_pact.tipped, without.tipped)
}
