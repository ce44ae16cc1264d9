// Valleys that are small enough to work out by hand, and boards and games that play has led to.
import ./board { Board, Offer, add_income }
import ./game { Game }
import ./leaders { Leader, seated_at }
import ./rivals
import ./survey
import ./valley { Road, Trade, Valley, Village, VillageId, village_count }

// Each village's midday is its own number, so village 3 suffers 5 + 3 on village 0's time.
pub fn valley_with(roads: [(VillageId, VillageId, Trade)]) -> Valley {
  Valley {
    villages: List.filled_by(village_count, id => Village {
      name: "V{id}",
      midday: id,
      households: 1,
      market: if seated_at(id) is none { 4 } else { 50 },
    }),
    roads: roads.map(((from, to, trade)) => Road { from, to, trade }),
  }
}

// An offer by any leader, out of turn, for boards that games seldom reach. Many are refused. If
// it's taken, the leader may sign its village afterward.
pub data WildOffer {
  leader: Leader,
  village: VillageId,
  coins: Int where 0 <= it <= 40,
  has_right: Bool,
  signs_after: Bool,
}

// With an income before each offer, purses and gifts grow as large as in any game.
pub fn board_after(seed: Int, offers: [WildOffer]) -> Board {
  var board = Board.new(survey.new_valley(seed))
  for WildOffer { leader, village, coins, has_right, signs_after } in offers {
    add_income(edit board)
    _ = board.make_offer(leader, Offer { village, coins, has_right }) catch _ { continue }
    if signs_after
        and board.pact_obstacle(leader, village) is none
        and board.purse(leader).coins >= 3 {
      board.sign(leader, village)
    }
  }

  board
}

// Plays a whole turn as the computer would, whoever's it is. A refusal fails the test.
pub fn play_as_computer(edit game: Game) {
  if rivals.choose_pact(game) is some(village) { game.sign(village) }
  _ = game.play(rivals.choose_move(game))
}

// This valley's game, once the computer has played it up to the turn that's wanted. It takes the
// player's turns too, unless they only pass.
pub fn played_until(seed: Int, is_wanted: fn(Game) -> Bool, player_passes: Bool = false) -> Game {
  var game = Game.new(survey.new_valley(seed))
  while not is_wanted(game) {
    if player_passes and game.leader() == :player {
      _ = game.play(:pass)
    } else {
      play_as_computer(edit game)
    }
  }

  game
}

// Every leader passes, up to the turn that's wanted.
pub fn pass_until(edit game: Game, is_wanted: fn(Game) -> Bool) {
  while not is_wanted(game) { _ = game.play(:pass) }
}
