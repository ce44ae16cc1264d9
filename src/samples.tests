// Valleys that are small enough to work out by hand, and boards that random play has led to.
import ./board { Board, Offer }
import ./game { Game }
import ./leaders { Leader, seated_at }
import ./rivals
import ./survey
import ./valley { Road, Trade, Valley, Village, VillageId, village_count }

// Each village's midday is its own number, so village 3 suffers 5 + 3 on village 0's time.
pub fn valley_with(roads: [(VillageId, VillageId, Trade)]) -> Valley {
  Valley {
    villages: List.filled_by(village_count, id => Village {
      name: "V{id}",
      midday: id,
      households: 1,
      market: if seated_at(id) is none { 4 } else { 50 },
    }),
    roads: roads.map(((from, to, trade)) => Road { from, to, trade }),
  }
}

// An offer by any leader, in any order. Many are refused. The leader may then sign the village.
pub data Bid {
  leader: Leader,
  village: VillageId,
  coins: Int where 0 <= it <= 40,
  has_right: Bool,
  signs: Bool,
}

// With an income before each bid, purses and gifts grow as large as in any game.
pub fn board_after(seed: Int, bids: [Bid]) -> Board {
  var board = Board.new(survey.new_valley(seed))
  for Bid { leader, village, coins, has_right, signs } in bids {
    board.begin_season()
    _ = board.make_offer(leader, Offer { village, coins, has_right }) catch _ { continue }
    if signs and board.pact_obstacle(leader, village) is none and board.purse(leader).coins >= 3 {
      board.sign(leader, village)
    }
  }

  board
}

// Plays a whole turn as the computer would, whoever's it is.
pub fn play_as_computer(edit game: Game) {
  if rivals.choose_pact(game) is some(village) { game.sign(village) }
  _ = game.play(rivals.choose_move(game))
}
