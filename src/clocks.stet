// Which time each village keeps, what that's worth to it, and how it changes its mind.
import arrays
import ./valley { Road, Standard, Valley, VillageId, pride, village_count }

// A village's time, and what it holds for keeping that time. It forfeits those if it switches.
pub data Bell { standard: Standard, gift: Size = 0, has_market: Bool = false }

pub type Bells = [Bell; village_count]

pub type Clocks { pub readonly bells: Bells }

// A village's change of mind, with its benefit on either side of it.
pub data Switch { village: VillageId, from: Standard, to: Bell, before: Int, after: Int }

// The rules' measure of a village's benefit, if it rang `bell` while the others rang `bells`.
pub spec fn worth(land: Valley, bells: [Bell], village: VillageId, bell: Bell) -> Int {
  minutes_astray = (land.villages[village].midday - land.villages[bell.standard].midday).abs()
  strain = if bell.standard == village { 0 } else { pride + minutes_astray }
  payments = bell.gift + if bell.has_market { land.villages[village].market } else { 0 }
  land.roads.sum(road => trade_along(road, bells, village, bell.standard)) - strain + payments
}

spec fn trade_along(road: Road, bells: [Bell], village: VillageId, standard: Standard) -> Int {
  agrees = (road.from == village and keeps(bells, road.to, standard))
    or (road.to == village and keeps(bells, road.from, standard))
  if agrees { road.trade } else { 0 }
}

spec fn keeps(bells: [Bell], village: VillageId, standard: Standard) -> Bool {
  bells.get(village) is some(bell) and bell.standard == standard
}

pub spec fn would_gain(land: Valley, bells: [Bell], village: VillageId, bell: Bell) -> Bool {
  bells.get(village) is some(held)
    and worth(land, bells, village, bell) > worth(land, bells, village, held)
}

// Every village rings its own noon. Those that are listed hold a market right for doing so.
pub fn Clocks.new(market_towns: [VillageId]) -> Clocks {
  Clocks {
    bells: arrays.filled_by(village => {
      Bell { standard: village, has_market: market_towns.has(village) }
    }),
  }
}

// The village's trade with those of its partners that keep this standard.
pub fn Clocks.trade(self, land: Valley, village: VillageId, standard: Standard) -> Int {
  claim result == land.roads.sum(road => trade_along(road, @bells, village, standard))

  var total = 0
  for road in land.roads {
    if road.partner_of(village) is some(partner) and @bells[partner].standard == standard {
      total += road.trade
    }
  }

  total
}

// The village's benefit if it rang this bell, and nobody else changed.
pub fn Clocks.benefit(self, land: Valley, village: VillageId, bell: Bell) -> Int {
  claim result == worth(land, @bells, village, bell)

  market = if bell.has_market { land.villages[village].market } else { 0 }
  @trade(land, village, bell.standard) - land.strain(village, bell.standard) + bell.gift + market
}

// Asks the village whether it would rather ring this bell. No time changes in any other way.
pub fn Clocks.propose(edit self, land: Valley, village: VillageId, bell: Bell) -> Switch? {
  // A village switches exactly when its own benefit, including payments, strictly improves.
  claim (result is not none) == would_gain(land, old @bells, village, bell)
  claim if result is none { @bells == old @bells }
  claim if result is some(switch) {
    switch.village == village
      and switch.to == bell
      and @bells[..] == (old @bells).with_item_at(village, bell)
  }

  held = @bells[village]
  before = @benefit(land, village, held)
  after = @benefit(land, village, bell)
  if after <= before { return none }
  @bells[village] = bell
  Switch { village, from: held.standard, to: bell, before, after }
}
