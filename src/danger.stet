// Where a bloc is weak: the offers that its rivals could make now, and what each would cost it.
import ./board { Board, Offer }
import ./leaders { Leader }
import ./valley { VillageId, village_count }

// A rival's offer, and the households that it would cost once the villages have settled.
pub data Threat { rival: Leader, offer: Offer, loss: Int }

// The greatest loss comes first, then the first village in the alphabet, then the rival who moves
// first.
pub fn threats(board: Board, leader: Leader) -> List<Threat> {
  var found = List<Threat>()
  for village in 0..village_count {
    for rival in Leader.all {
      if threat_from(board, leader, rival, village) is some(threat) { found.push(threat) }
    }
  }

  found.sorted_by(threat => (-threat.loss, threat.offer.village, Int(threat.rival)))
}

fn threat_from(board: Board, leader: Leader, rival: Leader, village: VillageId) -> Threat? {
  if rival == leader { return none }
  offer = try plainest_offer(board, rival, village)
  loss = board.households(leader) - board.after(rival, offer).households(leader)
  if loss > 0 { Threat { rival, offer, loss } } else { none }
}

// The village's price, if the rival can pay it, with a market right only if coins alone won't do.
fn plainest_offer(board: Board, rival: Leader, village: VillageId) -> Offer? {
  if board.obstacle(rival, village) is not none { return none }
  purse = board.purse(rival)
  has_right = board.price(rival, village, false) > purse.coins
  coins = board.price(rival, village, has_right)
  if coins > purse.coins or (has_right and purse.rights == 0) { return none }
  Offer { village, coins, has_right }
}
