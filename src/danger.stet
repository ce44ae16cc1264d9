// Where a bloc is weak: the offers that its rivals could make now, and what each would cost it.
import ./board { Board, Offer, would_be_taken }
import ./game { Game, season_ends_as_foreseen }
import ./leaders { Leader }
import ./valley { VillageId, village_count }

part proofs/no_hidden_loss

// A rival's offer, and the households that it would cost.
pub data Threat { rival: Leader, offer: Offer, loss: Int }

// The offer would be taken, and wouldn't with a coin less. If it has a market right, the rival's
// whole purse wouldn't do without one. It asks for no pact.
spec fn is_plainest(board: Board, rival: Leader, offer: Offer) -> Bool {
  coins_alone = Offer { village: offer.village, coins: board.purse(rival).coins }
  would_be_taken(board, rival, offer)
    and not offer.has_pact
    and offer.coins == board.price(rival, offer.village, offer.has_right)
    and offer.has_right != would_be_taken(board, rival, coins_alone)
}

spec fn fewer_households(leader: Leader, before: Board, after: Board) -> Int {
  before.households(leader) - after.households(leader)
}

// A loss is counted once the villages have settled. For the Squire, it's the greater of that and
// how many fewer households there'd be after the season's end than if he passed.
spec fn true_loss(board: Board, leader: Leader, threat: Threat) -> Int {
  dealt = board.after(threat.rival, threat.offer)
  if threat.rival != :squire { return fewer_households(leader, board, dealt) }
  max(
    fewer_households(leader, board, dealt),
    fewer_households(leader, board.at_season_end(), dealt.at_season_end()),
  )
}

spec fn is_threat(board: Board, leader: Leader, threat: Threat) -> Bool {
  threat.rival != leader
    and is_plainest(board, threat.rival, threat.offer)
    and threat.loss > 0
    and threat.loss == true_loss(board, leader, threat)
}

// The greatest loss comes first, then the first village in the alphabet, then the rival who moves
// first.
spec fn rank(threat: Threat) -> (Int, Int, Int) {
  (-threat.loss, threat.offer.village, Int(threat.rival))
}

// The greatest loss comes first. The Squire's rows count the end of the board's own season.
// proofs/no_hidden_loss.stet holds them to what the game really does as he moves.
pub fn threats(board: Board, leader: Leader) -> List<Threat> {
  // Each is an offer that the rival could really make, with its real loss, and none is missing.
  claim every threat: Threat { result.has(threat) == is_threat(board, leader, threat) }

  claim every at in 1..result.size { rank(result[at - 1]) <= rank(result[at]) }

  var found = List<Threat>()
  for village in 0..village_count {
    for at, rival in Leader.all {
      // The threats so far are those to earlier villages, and from earlier rivals to this one.
      invariant every threat: Threat {
        found.has(threat)
          == (is_threat(board, leader, threat)
            and (threat.offer.village, Int(threat.rival)) < (village, at))
      }

      if threat_from(board, leader, rival, village) is some(threat) { found.push(threat) }
    }
  }

  found.sorted_by(threat => (-threat.loss, threat.offer.village, Int(threat.rival)))
}

fn threat_from(board: Board, leader: Leader, rival: Leader, village: VillageId) -> Threat? {
  claim every threat: Threat {
    (result == threat)
      == (threat.rival == rival
        and threat.offer.village == village
        and is_threat(board, leader, threat))
  }

  if rival == leader { return none }
  offer = try plainest_offer(board, rival, village)
  loss = loss_from(board, leader, rival, offer)
  if loss > 0 { Threat { rival, offer, loss } } else { none }
}

// An offer that ends the season, as the Squire's does, may cost more than it does at once.
fn loss_from(board: Board, leader: Leader, rival: Leader, offer: Offer) -> Int {
  proved require would_be_taken(board, rival, offer)

  dealt = board.after(rival, offer)
  at_once = board.households(leader) - dealt.households(leader)
  if not rival.ends_season() { return at_once }
  passed = board.at_season_end()
  max(at_once, passed.households(leader) - dealt.at_season_end().households(leader))
}

// The village's price, if the rival can pay it, with a market right only if coins alone won't do.
fn plainest_offer(board: Board, rival: Leader, village: VillageId) -> Offer? {
  claim every offer: Offer {
    (result == offer) == (offer.village == village and is_plainest(board, rival, offer))
  }

  // No village that the rival could buy on any terms is left untried.
  claim every offer: Offer {
    if offer.village == village and would_be_taken(board, rival, offer) { result is not none }
  }

  board.cheapest_offer(rival, village, has_right: false)
    else board.cheapest_offer(rival, village, has_right: true)
}
