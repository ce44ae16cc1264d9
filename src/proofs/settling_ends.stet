// Why settling ends. A road is worth the same to both of its ends, so whatever a village gains by
// switching comes off the unrest of the whole valley, which is never negative.
part of clocks

// More than any village could hold in payments.
const ample = 1 << 57

spec fn unrest(land: Valley, bells: [Bell]) -> Int {
  claim result >= 0

  land.roads.sum(road => lost_trade(road, bells)) + shortfalls(land, bells).sum()
}

spec fn lost_trade(road: Road, bells: [Bell]) -> Int {
  claim result >= 0

  if bells.get(road.from) is some(bell) and keeps(bells, road.to, bell.standard) {
    0
  } else {
    road.trade
  }
}

spec fn shortfalls(land: Valley, bells: [Bell]) -> [Int] {
  range_list(0, min(bells.size, village_count))
    .map(village => shortfall(land, village, bells[village]))
}

// The part of a village's unrest that doesn't depend on its partners.
spec fn shortfall(land: Valley, village: VillageId, bell: Bell) -> Int {
  claim result >= 0

  ample + strain_of(land, village, bell) - payments_of(land, village, bell)
}

proof fn switching_lowers_unrest(land: Valley, bells: [Bell], village: VillageId, bell: Bell) {
  require bells.size == village_count, would_gain(land, bells, village, bell)
  claim unrest(land, bells.with_item_at(village, bell)) < unrest(land, bells)

  trade_gained_is_no_longer_lost(land.roads, bells, village, bell)
  prove shortfalls(land, bells.with_item_at(village, bell))
    == shortfalls(land, bells).with_item_at(village, shortfall(land, village, bell))
}

proof fn trade_gained_is_no_longer_lost(
  roads: [Road],
  bells: [Bell],
  village: VillageId,
  bell: Bell,
) {
  require bells.size == village_count
  claim roads.sum(road => lost_trade(road, bells.with_item_at(village, bell)))
      + roads.sum(road => trade_along(road, bells, village, bell.standard))
    == roads.sum(road => lost_trade(road, bells))
      + roads.sum(road => trade_along(road, bells, village, bells[village].standard))

  if roads.size > 0 {
    trade_gained_is_no_longer_lost(roads[..roads.size - 1], bells, village, bell)
  }
}
