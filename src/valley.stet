// The lie of the land: the villages, their suns and the roads between them. No play changes it.

pub const village_count = 18

pub type VillageId = Int where 0 <= it < village_count

// A standard of time goes by the village whose sun it follows, as in "Alder time".
pub type Standard = VillageId

// What a road's trade is worth to each of its ends while they keep the same time.
pub type Trade = Int where 1 <= it <= 9

pub data Village {
  name: Text,
  midday: Int where -30 <= it <= 30,  // Minutes after 12:00 on a railway watch.
  households: Int where 1 <= it <= 9,
  market: Int where 1 <= it <= 99,  // What a market right is worth to it.
}

pub data Road { from: VillageId, to: VillageId, trade: Trade } where from != to

pub data Valley { villages: List<Village> where it.size == village_count, roads: List<Road> }

// What it costs a village to give up its own noon at all, however near the other one is.
pub const pride = 5

// Returns the village at the other end, if the road reaches this one.
pub fn Road.partner_of(self, village: VillageId) -> VillageId? {
  if @from == village { @to } else if @to == village { @from } else { none }
}

// The most that these roads could be worth to the village, which is if all of its partners agreed.
pub spec fn full_trade(roads: [Road], village: VillageId) -> Int {
  roads.sum(road => if road.from == village or road.to == village { road.trade } else { 0 })
}

// The village's market is worth at least as much to it as all of its trade.
pub spec fn has_rich_market(land: Valley, village: VillageId) -> Bool {
  land.villages[village].market >= full_trade(land.roads, village)
}

// What a village suffers by ringing noon on this standard.
pub fn Valley.strain(self, village: VillageId, standard: Standard) -> Int {
  claim if standard == village { result == 0 }
  claim if standard != village {
    result == pride + (@villages[village].midday - @villages[standard].midday).abs()
  }

  if standard == village { return 0 }
  pride + (@villages[village].midday - @villages[standard].midday).abs()
}

// When this standard rings noon, by a railway watch.
pub fn Valley.noon(self, standard: Standard) -> Text {
  minutes = 12 * 60 + @villages[standard].midday
  "{minutes / 60}:{(minutes % 60).zero_pad(2)}"
}
