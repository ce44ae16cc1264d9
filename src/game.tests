import ./board { Purse }
import ./clocks { Bell }
import ./samples { valley_with }
import ./survey
import ./valley { VillageId, village_count }

fn Game.pass_until(edit self, seasons_past: Int) {
  while @seasons_past() < seasons_past { _ = @play(:pass) }
}

test "each leader moves once a season, in the same order" {
  var game = Game.new(valley_with([])), order = ""
  while not game.is_over() { order.push(game.play(:pass).leader.name[0]) }
  expect order == "pas".repeat(6)
  expect game.board.purse(:player) == Purse { coins: 10 + 5 * 6, rights: 2 }
  expect game.winners() == [:player, :abbess, :squire]
}

test "a village that was only bought drifts back as it spends its gift" {
  var game = Game.new(valley_with([(2, 3, 3)]))
  _ = game.play(:offer(Offer { village: 3, coins: 7 }))
  game.pass_until(1)
  expect game.board.clocks.bells[3] == Bell { standard: 2, gift: 3 }  // A tie, so it stays.
  game.pass_until(2)
  expect game.board.clocks.bells[3] == Bell { standard: 3 }
  expect game.board.purse(:player).coins == 10 - 7 + 2 * 6
}

test "a market right outlasts the railway's coming, and no gift does" {
  var game = Game.new(valley_with([(2, 3, 3), (14, 13, 3)]))
  _ = game.play(:offer(Offer { village: 3, has_right: true }))
  game.pass_until(5)
  _ = game.play(:pass)
  _ = game.play(:offer(Offer { village: 13, coins: 40 }))
  expect game.board.households(:abbess) == 2
  expect game.play(:pass).drift?.size == 1
  expect game.is_over() and game.winners() == [:player]
  expect game.board.households(:player) == 2 and game.board.households(:abbess) == 1
}

// The player has bought villages 1 and 3, and it's their turn in the third season. Only its gift
// holds village 3, and the Abbess has a road to it.
fn two_bought() -> Game {
  var game = Game.new(valley_with([(2, 1, 6), (2, 3, 3), (3, 14, 9)]))
  _ = game.play(:offer(Offer { village: 1, coins: 1 }))
  game.pass_until(1)
  _ = game.play(:offer(Offer { village: 3, coins: 6 }))
  game.pass_until(2)
  game
}

test "a pact's coins go from the purse to the gift, and the leader still has their move" {
  var game = two_bought()
  expect game.board.purse(:player).coins == 15 and game.board.clocks.bells[3].gift == 3
  game.sign(3)
  expect game.board.purse(:player) == Purse { coins: 12, rights: 2 }
  expect game.board.clocks.bells[3] == Bell { standard: 2, gift: 6, has_pact: true }
  expect game.play(:pass).leader == :player
}

test "a refused pact changes nothing, and gives the first reason that applies" {
  var game = two_bought()
  game.sign(3)
  before = copy game
  expect game.sign(each(0, 14)) fails :not_in_bloc
  expect game.sign(2) fails :own_seat
  expect game.sign(3) fails :already_signed
  expect game.sign(1) fails :second_this_season
  expect game == before
}

test "a second pact has to wait for the next season, whatever is refused in between" {
  var game = two_bought()
  game.sign(3)
  expect game.play(:offer(Offer { village: 2 })) fails :already_joined
  expect game.sign(1) fails :second_this_season
  game.pass_until(3)
  expect game.sign(3) fails :already_signed
  game.sign(1)
  expect game.board.clocks.bells[1].has_pact and game.board.clocks.bells[3].has_pact
}

test "a village under a pact can't be bought, and that's told before a missing road" {
  var game = two_bought()
  game.sign(3)
  for _ in 0..2 {
    _ = game.play(:pass)
    expect game.play(:offer(Offer { village: 3, coins: 20, has_right: true })) fails :under_pact
    expect game.board.neighbors(game.leader()) == []
  }
}

test "a pact outlasts its gift, but ends with no refund if its village drifts away" {
  var game = two_bought()
  game.sign(3)
  game.pass_until(3)
  game.sign(1)
  game.pass_until(4)
  expect game.board.clocks.bells[3] == Bell { standard: 3 }
  game.pass_until(6)
  expect game.board.clocks.bells[1] == Bell { standard: 2, has_pact: true }
  expect game.board.purse(:player).coins == 10 + 5 * 6 - 1 - 6 - 2 * 3
}

// A slow model of the spec's words, which shares no code with the program.
fn model_benefit(land: Valley, bells: [Bell], village: VillageId, bell: Bell) -> Int {
  var total: Int = bell.gift
  if bell.has_market { total += land.villages[village].market }
  if bell.standard != village {
    total -= 5 + (land.villages[bell.standard].midday - land.villages[village].midday).abs()
  }

  for road in land.roads {
    for (here, there) in [(road.from, road.to), (road.to, road.from)] {
      if here == village and bells[there].standard == bell.standard { total += road.trade }
    }
  }

  total
}

fn model_switch(land: Valley, bells: [Bell], village: VillageId, to: Bell) -> Switch {
  held = bells[village]
  before = model_benefit(land, bells, village, held)
  Switch {
    village,
    from: held.standard,
    to,
    before,
    after: model_benefit(land, bells, village, to),
  }
}

// Of all the switches that would gain, the next is the first village's by name. Of those it's the
// best, and of equals the first time by name.
fn model_next_switch(land: Valley, bells: [Bell]) -> Switch? {
  var gains = List<Switch>()
  for village in 0..village_count {
    for standard in 0..village_count {
      switch = model_switch(land, bells, village, Bell { standard })
      if switch.after > switch.before { gains.push(switch) }
    }
  }

  gains.min_by(switch => {
    (
      land.villages[switch.village].name[..],
      -switch.after,
      land.villages[switch.to.standard].name[..],
    )
  })
}

fn model_settle(land: Valley, edit bells: List<Bell>) -> List<Switch> {
  var switches = List<Switch>()
  while model_next_switch(land, bells) is some(switch) {
    bells[switch.village] = switch.to
    switches.push(switch)
  }

  switches
}

// Bids around the price, so that many offers are taken and many are only just refused.
// Before each, the leader asks a few villages for a pact.
data Bid {
  neighbor: u8,
  over_price: Int where -1 <= it <= 4,
  has_right: Bool,
  has_pact: Bool,
  pacts: [VillageId; 3],
}

fn Game.move_for(self, bid: Bid) -> Move {
  neighbors = @board.neighbors(@leader())
  if neighbors.is_empty() { return :pass }
  village = neighbors[Int(bid.neighbor) % neighbors.size]
  coins = max(@board.price(@leader(), village, bid.has_right) + bid.over_price, 0)
  :offer(Offer { village, coins, has_right: bid.has_right, has_pact: bid.has_pact })
}

fn model_pact_refusal(
  bells: [Bell],
  seat: VillageId,
  village: VillageId,
  signed: Int,
) -> PactRefusal? {
  [
    (bells[village].standard != seat, PactRefusal.not_in_bloc),
    (village == seat, PactRefusal.own_seat),
    (bells[village].has_pact, PactRefusal.already_signed),
    (signed > 0, PactRefusal.second_this_season),
  ].first_where(reason => reason.0)?.1
}

test "the turns tell the whole story of a game, and no seat is lost" (seed: Int, bids: [Bid; 30]) {
  land = survey.new_valley(seed)
  var game = Game.new(land), bells = copy game.board.clocks.bells[..], next = 0
  var pacts_signed = Map<(Int, Leader), Int>()
  while not game.is_over() {
    season = game.seasons_past()
    for village in bids.get(next)?.pacts else [0, 0, 0] {
      edit signed = pacts_signed.get_or_insert((season, game.leader()), 0)
      expected = model_pact_refusal(bells, game.leader().seat, village, signed)
      game.sign(village) catch reason {
        expect reason == expected
        continue
      }

      expect expected is none
      signed += 1
      bells[village] = Bell { ..bells[village], gift: bells[village].gift + 3, has_pact: true }
      expect model_next_switch(land, bells) is none
    }

    move = if bids.get(next) is some(bid) { game.move_for(bid) } else { Move.pass }
    next += 1
    turn = game.play(move) catch _ { continue }
    if move is :offer(offer) {
      paid = Bell { standard: turn.leader.seat, gift: offer.coins, has_market: offer.has_right }
      accepted = model_switch(land, bells, offer.village, paid)
      expect accepted.after > accepted.before and not bells[offer.village].has_pact
      bells[offer.village] = paid
      tipped = model_settle(land, edit bells)
      edit bell = bells[offer.village]
      is_signed = offer.has_pact and bell.standard == turn.leader.seat
      expect turn.deal == Deal { offer, accepted, tipped, is_signed }
      if is_signed {
        bell = Bell { ..bell, gift: bell.gift + 3, has_pact: true }
        pacts_signed.increment((season, turn.leader))
        expect pacts_signed[(season, turn.leader)] == 1
      }
    } else {
      expect turn.deal is none
    }

    if turn.drift is some(drift) {
      for edit bell in bells {
        bell.gift = if game.is_over() { 0 } else { bell.gift / 2 }
      }

      expect drift == model_settle(land, edit bells)
    }

    expect bells[..] == game.board.clocks.bells[..]
    expect Leader.all.all(leader => game.board.is_in_bloc(leader, leader.seat))
  }
}
