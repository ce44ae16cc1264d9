// Lays out a valley from a seed. The villages always stand on the same plots, in staggered rows,
// and the seed decides their suns, their sizes and their trade.
import random
import ./leaders { Leader, are_seats_secure, seated_at }
import ./valley { Road, Valley, Village, VillageId, full_trade, pride, village_count }

part proofs/seats

// Columns run from west to east. Each row uses every other one.
pub data Plot { name: Text, row: Int, column: Int }

pub const rows = 4
const columns = 9

// The seats are all alike. Each holds its leader's own market, which is worth more than its roads
// could ever be, so a seat weighs its benefit like any village and always stays.
const seat_households = 3
const seat_market = 50

// Each name has its own initial, so that a player can type just that.
const names: List<Text> = [
  "Alder", "Brill", "Corve", "Dunmow", "Elham", "Fenny", "Garth", "Hythe", "Ickle",
  "Jevon", "Kersey", "Lydd", "Marden", "Nunney", "Orton", "Pluck", "Quarley", "Ripe",
]

pub fn plot(village: VillageId) -> Plot {
  // Two rows, of five and then four, fill each column once.
  place = village % columns
  is_short_row = place >= 5
  Plot {
    name: names[village],
    row: 2 * (village / columns) + if is_short_row { 1 } else { 0 },
    column: if is_short_row { 2 * (place - 5) + 1 } else { 2 * place },
  }
}

pub fn new_valley(seed: Int) -> Valley {
  claim are_seats_secure(result)

  var rng = random.new(seed)

  // The sun reaches each column two minutes after the one to its east. A column's two villages are
  // a minute apart, so that no two in the valley share a midday.
  later_half = List.filled_by(columns, _ => rng.below(2))
  villages = List.filled_by(village_count, village => {
    Plot { name, row, column } = plot(village)
    is_seat = seated_at(village) is not none
    Village {
      name,
      midday: 8 - 2 * column + if row / 2 == later_half[column] { 1 } else { 0 },
      households: if is_seat { seat_households } else { rng.between(1, 5) },
      market: if is_seat { seat_market } else { rng.between(4, 9) },
    }
  })

  var roads = List<Road>()
  for from in 0..village_count {
    invariant are_seats_lightly_linked(roads, from, from + 1)

    for to in from + 1..village_count {
      invariant are_seats_lightly_linked(roads, from, to)

      proof adjacent_plots_are_near(from, to)
      if not are_adjacent(plot(from), plot(to)) { continue }

      // No one road is worth more than the least strain, so the valley starts at rest. With richer
      // roads, the first offer of a game tips nearly every village.
      roads.push(Road { from, to, trade: rng.between(2, pride + 1) })
    }
  }

  // Six roads are worth less than a seat's market.
  prove every leader: Leader {
    full_trade(roads, leader.seat) <= 6 * (pride + 1)
      and villages[leader.seat].market == seat_market
  }

  Valley { villages, roads }
}

fn are_adjacent(a: Plot, b: Plot) -> Bool {
  ((a.row - b.row).abs(), (a.column - b.column).abs()) is (0, 2) | (1, 1)
}
