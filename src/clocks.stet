// Which time each village keeps, what that's worth to it, and how it changes its mind.
import ./valley { Road, Standard, Valley, VillageId, has_rich_market, pride, village_count }

part proofs/markets, proofs/one_outcome, proofs/settling_ends

// A village's time, and what it holds for keeping that time. It forfeits those if it switches.
pub data Bell {
  standard: Standard,
  gift: Size = 0,
  has_market: Bool = false,
  has_pact: Bool = false,
}

pub type Bells = [Bell; village_count]

pub type Clocks { pub readonly bells: Bells }

// A village's change of mind, with its benefit on either side of it.
pub data Switch { village: VillageId, from: Standard, to: Bell, before: Int, after: Int }

// The rules' measure of a village's benefit, if it rang `bell` while the others rang `bells`.
pub spec fn worth(land: Valley, bells: [Bell], village: VillageId, bell: Bell) -> Int {
  trade = land.roads.sum(road => trade_along(road, bells, village, bell.standard))
  trade - strain_of(land, village, bell) + payments_of(land, village, bell)
}

spec fn strain_of(land: Valley, village: VillageId, bell: Bell) -> Int {
  minutes_astray = (land.villages[village].midday - land.villages[bell.standard].midday).abs()
  if bell.standard == village { 0 } else { pride + minutes_astray }
}

spec fn payments_of(land: Valley, village: VillageId, bell: Bell) -> Int {
  bell.gift + if bell.has_market { land.villages[village].market } else { 0 }
}

spec fn trade_along(road: Road, bells: [Bell], village: VillageId, standard: Standard) -> Int {
  agrees = (road.from == village and keeps(bells, road.to, standard))
    or (road.to == village and keeps(bells, road.from, standard))
  if agrees { road.trade } else { 0 }
}

spec fn keeps(bells: [Bell], village: VillageId, standard: Standard) -> Bool {
  bells.get(village) is some(bell) and bell.standard == standard
}

pub spec fn would_gain(land: Valley, bells: [Bell], village: VillageId, bell: Bell) -> Bool {
  bells.get(village) is some(held)
    and worth(land, bells, village, bell) > worth(land, bells, village, held)
}

// No village would gain by taking up any standard, unless someone paid it to.
pub spec fn is_at_rest(land: Valley, bells: [Bell]) -> Bool {
  every village in 0..village_count { is_content(land, bells, village) }
}

spec fn is_content(land: Valley, bells: [Bell], village: VillageId) -> Bool {
  every standard in 0..village_count { not would_gain(land, bells, village, Bell { standard }) }
}

pub spec fn after_switch(bells: [Bell], switch: Switch) -> [Bell] {
  if switch.village < bells.size { bells.with_item_at(switch.village, switch.to) } else { bells }
}

// The bells after these switches, made one at a time.
pub spec fn replayed(bells: [Bell], switches: [Switch]) -> [Bell] {
  claim result.size == bells.size

  last = switches.last() else return bells
  after_switch(replayed(bells, switches[..switches.size - 1]), last)
}

// The switch says truly which time its village left, and what its benefit was before and after.
pub spec fn is_true_account(land: Valley, bells: [Bell], switch: Switch) -> Bool {
  bells.get(switch.village) is some(held)
    and switch.from == held.standard
    and switch.before == worth(land, bells, switch.village, held)
    and switch.after == worth(land, bells, switch.village, switch.to)
}

// No time is better for the village, unpaid, and none before it in the alphabet is as good.
spec fn is_favorite(land: Valley, bells: [Bell], village: VillageId, standard: Standard) -> Bool {
  best = worth(land, bells, village, Bell { standard })
  every other in 0..village_count {
    benefit = worth(land, bells, village, Bell { standard: other })
    if other < standard { benefit < best } else { benefit <= best }
  }
}

// The first village in the alphabet that wants to change takes up its favorite time.
spec fn comes_next(land: Valley, bells: [Bell], switch: Switch) -> Bool {
  is_favorite(land, bells, switch.village, switch.to.standard)
    and every earlier in 0..switch.village { is_content(land, bells, earlier) }
}

// Nobody paid for these switches. Each one came in its turn, left its village strictly better off
// when it was made, and is truly told.
pub spec fn are_free_choices(land: Valley, bells: [Bell], switches: [Switch]) -> Bool {
  last = switches.last() else return true
  earlier = switches[..switches.size - 1]
  rung = replayed(bells, earlier)
  are_free_choices(land, bells, earlier)
    and would_gain(land, rung, last.village, last.to)
    and comes_next(land, rung, last)
    and is_true_account(land, rung, last)
    and last.to.gift == 0
    and not last.to.has_market
    and not last.to.has_pact
}

// These switches are all that happens when the villages are left to themselves.
pub spec fn is_settling(land: Valley, bells: [Bell], switches: [Switch]) -> Bool {
  are_free_choices(land, bells, switches) and is_at_rest(land, replayed(bells, switches))
}

// The village rings its own noon, and holds a market right for doing so.
pub spec fn keeps_own_market(bells: [Bell], village: VillageId) -> Bool {
  bells.get(village) == Bell { standard: village, has_market: true }
}

// Every village rings its own noon. Those that are listed hold a market right for doing so.
pub fn Clocks.new(market_towns: [VillageId]) -> Clocks {
  claim every village in 0..village_count {
    result.bells[village] == Bell { standard: village, has_market: market_towns.has(village) }
  }

  var bells = [Bell { standard: 0 }; village_count]
  for village in 0..village_count {
    bells[village] = Bell { standard: village, has_market: market_towns.has(village) }
  }

  Clocks { bells }
}

// The village's trade with those of its partners that keep this standard.
pub fn Clocks.trade(self, land: Valley, village: VillageId, standard: Standard) -> Int {
  claim result == land.roads.sum(road => trade_along(road, @bells, village, standard))

  var total = 0
  for road in land.roads {
    if road.partner_of(village) is some(partner) and @bells[partner].standard == standard {
      total += road.trade
    }
  }

  total
}

// The village's benefit if it rang this bell, and nobody else changed.
pub fn Clocks.benefit(self, land: Valley, village: VillageId, bell: Bell) -> Int {
  claim result == worth(land, @bells, village, bell)

  market = if bell.has_market { land.villages[village].market } else { 0 }
  @trade(land, village, bell.standard) - land.strain(village, bell.standard) + bell.gift + market
}

// Asks the village whether it would rather ring this bell. No time changes in any other way.
pub fn Clocks.propose(edit self, land: Valley, village: VillageId, bell: Bell) -> Switch? {
  // A village switches exactly when its own benefit, including payments, strictly improves.
  claim (result is not none) == would_gain(land, old @bells, village, bell)
  claim if result is none { @bells == old @bells }
  claim if result is some(switch) {
    switch.village == village
      and switch.to == bell
      and is_true_account(land, old @bells, switch)
      and @bells[..] == (old @bells).with_item_at(village, bell)
  }

  held = @bells[village]
  before = @benefit(land, village, held)
  after = @benefit(land, village, bell)
  if after <= before { return none }
  @bells[village] = bell
  Switch { village, from: held.standard, to: bell, before, after }
}

// The standard that the village would choose unpaid. Of equals, it's the first in the alphabet.
fn Clocks.favorite(self, land: Valley, village: VillageId) -> Standard {
  claim is_favorite(land, @bells, village, result)

  var best: Standard = 0, best_benefit = @benefit(land, village, Bell { standard: 0 })
  for standard in 1..village_count {
    invariant best_benefit == worth(land, @bells, village, Bell { standard: best })

    benefit = @benefit(land, village, Bell { standard })
    if benefit > best_benefit { (best, best_benefit) = (standard, benefit) }
  }

  best
}

// Lets the first village that wants to change do so.
fn Clocks.reconsider(edit self, land: Valley) -> Switch? {
  claim if result is none { @bells == old @bells and is_at_rest(land, @bells) }
  claim if result is some(switch) {
    would_gain(land, old @bells, switch.village, switch.to)
      and comes_next(land, old @bells, switch)
      and is_true_account(land, old @bells, switch)
      and switch.to.gift == 0
      and not switch.to.has_market
      and not switch.to.has_pact
      and @bells[..] == (old @bells).with_item_at(switch.village, switch.to)
  }

  for village in 0..village_count {
    favorite = Bell { standard: @favorite(land, village) }
    if @propose(land, village, favorite) is some(switch) { return switch }
  }

  none
}

// Villages reconsider one at a time until none wants to change. Returns their switches, in order.
pub fn Clocks.settle(edit self, land: Valley) -> List<Switch> {
  claim terminates
  claim is_at_rest(land, @bells)

  // The switches are the whole story, and each was in its village's own interest.
  claim @bells[..] == replayed(old @bells, result)
  claim are_free_choices(land, old @bells, result)

  // Nobody is paid for following others.
  claim every village in 0..village_count { @bells[village].gift <= (old @bells)[village].gift }

  // A pact ends exactly when its village switches, even if it comes back.
  claim every village in 0..village_count {
    @bells[village].has_pact
      == ((old @bells)[village].has_pact and every switch in result { switch.village != village })
  }

  // Nothing tips a village whose own market is worth as much as all of its trade.
  claim every village in 0..village_count {
    if has_rich_market(land, village) and keeps_own_market(old @bells, village) {
      keeps_own_market(@bells, village)
    }
  }

  var switches = List<Switch>()
  loop {
    decreases unrest(land, @bells)

    spec earlier = @bells
    switch = @reconsider(land) else return switches
    proof switching_lowers_unrest(land, earlier, switch.village, switch.to)
    proof rich_market_is_kept(land, earlier, switch.village, switch.to.standard)
    switches.push(switch)
  }
}

// The village has these coins more in its gift, and a pact. Nothing else has changed.
pub spec fn is_signing(before: Bells, after: Bells, village: VillageId, coins: Int) -> Bool {
  every other in 0..village_count {
    if other == village {
      after[other].standard == before[other].standard
        and after[other].gift == before[other].gift + coins
        and after[other].has_market == before[other].has_market
        and after[other].has_pact
    } else {
      after[other] == before[other]
    }
  }
}

// The village takes the coins, and signs a pact with the leader whose time it keeps.
pub fn Clocks.sign(edit self, village: VillageId, coins: Size) {
  claim is_signing(old @bells, @bells, village, coins)

  edit bell = @bells[village]
  bell.gift += coins
  bell.has_pact = true
}

// How much of its gift each village spends. What it has spent no longer holds it to a time.
pub type Spending = half | all_of_it

pub spec fn after_spending(bells: [Bell], spending: Spending) -> [Bell] {
  bells.map(bell => Bell { ..bell, gift: if spending is :half { bell.gift / 2 } else { 0 } })
}

pub fn Clocks.spend_gifts(edit self, spending: Spending) {
  claim @bells[..] == after_spending(old @bells, spending)

  for edit bell in @bells {
    bell.gift = match spending {
      :half => bell.gift / 2
      :all_of_it => 0
    }
  }
}
