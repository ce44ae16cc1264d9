// Why a seat's market is worth more than its roads. A plot has at most six others around it, and
// there's at most one road to each.
part of survey

// How far apart two adjacent plots can be in the list of villages: in the same row, or in the next.
proof fn adjacent_plots_are_near(from: VillageId, to: VillageId) {
  claim if from < to and are_adjacent(plot(from), plot(to)) { to - from is 1 | 4 | 5 }
}

// The survey goes through the pairs of villages in order. This is 1 if it has passed the pair (a,
// b) by the time that it comes to (from, to).
spec fn passed(a: Int, b: Int, from: Int, to: Int) -> Int {
  if a < from or (a == from and b < to) { 1 } else { 0 }
}

// The most roads that the village can have when the survey comes to (from, to).
spec fn most_roads(village: Int, from: Int, to: Int) -> Int {
  passed(village - 5, village, from, to)
    + passed(village - 4, village, from, to)
    + passed(village - 1, village, from, to)
    + passed(village, village + 1, from, to)
    + passed(village, village + 4, from, to)
    + passed(village, village + 5, from, to)
}

spec fn are_seats_lightly_linked(roads: [Road], from: Int, to: Int) -> Bool {
  every leader: Leader {
    full_trade(roads, leader.seat) <= (pride + 1) * most_roads(leader.seat, from, to)
  }
}
