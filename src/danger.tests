import ./board { in_last_season }
import ./samples { WildOffer, board_after, pass_until, play_as_computer, valley_with }
import ./survey
import ./valley { Trade }

// The player has bought village 3 with a market right, and it has tipped village 4.
fn sample(more_roads: [(VillageId, VillageId, Trade)]) -> Board {
  Board.new(valley_with([(2, 3, 3), (2, 4, 4), (3, 4, 4)] + more_roads))
    .after(:player, Offer { village: 3, has_right: true })
}

test "a bloc that no rival has a road to is in no danger" {
  expect threats(sample([]), :player) == []
}

test "a loss counts the villages that would follow, and the greatest comes first" {
  var board = sample([(3, 14, 1), (4, 14, 6), (4, 17, 9)])
  board.begin_season()
  board.begin_season()
  expect threats(board, :player) == [
    Threat { rival: :abbess, offer: Offer { village: 3, coins: 21 }, loss: 2 },
    Threat { rival: :abbess, offer: Offer { village: 4, coins: 11 }, loss: 1 },
    Threat { rival: :squire, offer: Offer { village: 4, coins: 11 }, loss: 1 },
  ]
}

// The offers that threaten the player, if village 4 has this much trade with the Abbess's seat.
fn offers_with_trade(trade: Trade) -> List<Offer> {
  threats(sample([(4, 14, trade)]), :player).map(threat => threat.offer)
}

test "a rival adds a market right only if their coins won't do, and may spend the last of them" {
  expect offers_with_trade(7) == [Offer { village: 4, coins: 10 }]
  expect offers_with_trade(6) == [Offer { village: 4, coins: 7, has_right: true }]
  expect offers_with_trade(3) == [Offer { village: 4, coins: 10, has_right: true }]
  expect offers_with_trade(2) == []
}

// The first offer that the village really takes, as the rival bids up from nothing, with coins
// alone and then with a market right.
fn bid_up(edit board: Board, rival: Leader, village: VillageId) -> Offer? {
  for has_right in [false, true] {
    for coins in 0..=board.purse(rival).coins {
      deal = board.make_offer(rival, Offer { village, coins, has_right }) catch _ { continue }
      return deal.offer
    }
  }

  none
}

test "the threats are what the rivals' real offers would cost" (
  seed: Int,
  offers: List<WildOffer>,
  is_last_season: Bool,
) {
  early = board_after(seed, offers)
  board = if is_last_season { in_last_season(early) } else { early }
  var passed = copy board
  _ = passed.end_season()
  for leader in Leader.all {
    var expected = List<Threat>()
    for rival in Leader.all.filter(other => other != leader) {
      for village in 0..village_count {
        var after = copy board
        offer = bid_up(edit after, rival, village) else continue
        var loss = board.households(leader) - after.households(leader)
        if rival == :squire {
          _ = after.end_season()
          loss = max(loss, passed.households(leader) - after.households(leader))
        }

        if loss > 0 { expected.push(Threat { rival, offer, loss }) }
      }
    }

    expected.sort_by(threat => Int(threat.rival))
    expected.sort_by(threat => board.land.villages[threat.offer.village].name[..])
    expected.sort_by(threat => -threat.loss)
    expect threats(board, leader) == expected
  }
}

test "a Squire's row has the greater of its loss at once and at the season's real end" (seed: Int) {
  var game = Game.new(survey.new_valley(seed))
  while not game.is_over() {
    // The valley stays as it stands until the Squire's turn.
    var waited = copy game
    pass_until(edit waited, now => now.leader() == :squire)
    leader = game.leader()
    rows = threats(game.board, leader).filter(threat => threat.rival == :squire)
    for village in 0..village_count {
      var bought = copy game.board
      offer = bid_up(edit bought, :squire, village) else continue
      at_once = game.board.households(leader) - bought.households(leader)
      at_end = waited.after(:pass).board.households(leader)
        - waited.after(:offer(offer)).board.households(leader)
      loss = if leader == :squire { 0 } else { max(at_once, at_end) }
      expect rows.filter(row => row.offer == offer).map(row => row.loss)
        == [loss].filter(lost => lost > 0)
    }

    play_as_computer(edit game)
  }
}
