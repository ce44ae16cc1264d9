// A slow model of the spec's words, and a test that holds random games to it. The model shares no
// code with the program, on purpose: one slip would then change both.
import ./board { Deal, Offer, PactRefusal }
import ./clocks { Bell, Switch }
import ./game { Game, Move }
import ./leaders { Leader }
import ./survey
import ./valley { Valley, VillageId, village_count }

fn model_benefit(land: Valley, bells: [Bell], village: VillageId, bell: Bell) -> Int {
  var total: Int = bell.gift
  if bell.has_market { total += land.villages[village].market }
  if bell.standard != village {
    total -= 5 + (land.villages[bell.standard].midday - land.villages[village].midday).abs()
  }

  for road in land.roads {
    for (here, there) in [(road.from, road.to), (road.to, road.from)] {
      if here == village and bells[there].standard == bell.standard { total += road.trade }
    }
  }

  total
}

fn model_switch(land: Valley, bells: [Bell], village: VillageId, to: Bell) -> Switch {
  held = bells[village]
  before = model_benefit(land, bells, village, held)
  Switch {
    village,
    from: held.standard,
    to,
    before,
    after: model_benefit(land, bells, village, to),
  }
}

// Of all the switches that would gain, the next is the first village's by name. Of those it's the
// best, and of equals the first time by name.
fn model_next_switch(land: Valley, bells: [Bell]) -> Switch? {
  var gains = List<Switch>()
  for village in 0..village_count {
    for standard in 0..village_count {
      switch = model_switch(land, bells, village, Bell { standard })
      if switch.after > switch.before { gains.push(switch) }
    }
  }

  gains.min_by(switch => {
    (
      land.villages[switch.village].name[..],
      -switch.after,
      land.villages[switch.to.standard].name[..],
    )
  })
}

fn model_settle(land: Valley, edit bells: List<Bell>) -> List<Switch> {
  var switches = List<Switch>()
  while model_next_switch(land, bells) is some(switch) {
    bells[switch.village] = switch.to
    switches.push(switch)
  }

  switches
}

fn model_pact_refusal(
  bells: [Bell],
  seat: VillageId,
  village: VillageId,
  signed: Int,
) -> PactRefusal? {
  [
    (bells[village].standard != seat, PactRefusal.not_in_bloc),
    (village == seat, PactRefusal.own_seat),
    (bells[village].has_pact, PactRefusal.already_signed),
    (signed > 0, PactRefusal.second_pact),
  ].first_where(reason => reason.0)?.1
}

// A try at a turn. The leader asks a few villages to sign, and then makes an offer that's close to
// a neighbor's price, so that many offers are taken and many are only just refused.
data CloseTurn {
  signs_before: [VillageId; 3],
  neighbor: u8,
  over_price: Int where -1 <= it <= 4,
  has_right: Bool,
  has_pact: Bool,
}

fn Game.move_for(self, close: CloseTurn) -> Move {
  neighbors = @board.neighbors(@leader())
  if neighbors.is_empty() { return :pass }
  village = neighbors[Int(close.neighbor) % neighbors.size]
  coins = max(@board.price(@leader(), village, close.has_right) + close.over_price, 0)
  :offer(Offer { village, coins, has_right: close.has_right, has_pact: close.has_pact })
}

test "the turns tell the whole story of a game, and no seat is lost" (
  seed: Int,
  tries: [CloseTurn; 30],
) {
  land = survey.new_valley(seed)
  var game = Game.new(land), bells = copy game.board.clocks.bells[..], next = 0
  var pacts_signed = Map<(Int, Leader), Int>()
  while not game.is_over() {
    season = game.board.seasons_past
    for village in tries.get(next)?.signs_before else [0, 0, 0] {
      edit signed = pacts_signed.get_or_insert((season, game.leader()), 0)
      expected = model_pact_refusal(bells, game.leader().seat, village, signed)
      game.sign(village) catch reason {
        expect reason == expected
        continue
      }

      expect expected is none
      signed += 1
      bells[village] = Bell { ..bells[village], gift: bells[village].gift + 3, has_pact: true }
      expect model_next_switch(land, bells) is none
    }

    move = if tries.get(next) is some(close) { game.move_for(close) } else { Move.pass }
    next += 1
    turn = game.play(move) catch _ { continue }
    if move is :offer(offer) {
      paid = Bell { standard: turn.leader.seat, gift: offer.coins, has_market: offer.has_right }
      accepted = model_switch(land, bells, offer.village, paid)
      expect accepted.after > accepted.before and not bells[offer.village].has_pact
      bells[offer.village] = paid
      tipped = model_settle(land, edit bells)
      edit bell = bells[offer.village]
      is_signed = offer.has_pact and bell.standard == turn.leader.seat
      expect turn.deal == Deal { offer, accepted, tipped, is_signed }
      if is_signed {
        bell = Bell { ..bell, gift: bell.gift + 3, has_pact: true }
        pacts_signed.increment((season, turn.leader))
        expect pacts_signed[(season, turn.leader)] == 1
      }
    } else {
      expect turn.deal is none
    }

    if turn.drift is some(drift) {
      for edit bell in bells {
        bell.gift = if game.is_over() { 0 } else { bell.gift / 2 }
      }

      expect drift == model_settle(land, edit bells)
    }

    expect bells[..] == game.board.clocks.bells[..]
    expect Leader.all.all(leader => game.board.is_in_bloc(leader, leader.seat))
  }
}
