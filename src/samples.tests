// Valleys that are small enough to work out by hand.
import ./leaders { seated_at }
import ./valley { Road, Trade, Valley, Village, VillageId, village_count }

// Each village's midday is its own number, so village 3 suffers 5 + 3 on village 0's time.
pub fn valley_with(roads: [(VillageId, VillageId, Trade)]) -> Valley {
  Valley {
    villages: List.filled_by(village_count, id => Village {
      name: "V{id}",
      midday: id,
      households: 1,
      market: if seated_at(id) is none { 4 } else { 50 },
    }),
    roads: roads.map(((from, to, trade)) => Road { from, to, trade }),
  }
}
