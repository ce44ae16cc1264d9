// What the player is shown to help them choose a move.
import unicode
import ./board { Board, Offer, PactRefusal, Refusal, pact_price, would_be_taken }
import ./clocks { Bell }
import ./danger
import ./leaders { Leader, seated_at }
import ./map
import ./story
import ./valley { VillageId, village_count }

pub fn situation(board: Board) -> List<Text> {
  [map.draw(board), "", leaders_table(board), "", neighbors_table(board)]
}

fn leaders_table(board: Board) -> Text {
  lasting = board.without_gifts()
  var rows: List<List<Text>> = [["Leader", "Households", "Without gifts", "Coins", "Rights"]]
  for leader in Leader.all {
    purse = board.purse(leader)
    rows.push([
      leader.label(),
      "{board.households(leader)}",
      "{lasting.households(leader)}",
      "{purse.coins}",
      "{purse.rights}",
    ])
  }

  unicode.format_table(rows, [:left, :right, :right, :right, :right]).trim_end()
}

fn neighbors_table(board: Board) -> Text {
  // There's a table if there's any neighbor. Below its heading, it has a row for each, and no
  // other.
  claim (unicode.format_table called) == (board.neighbors(:player).size > 0)
  claim before unicode.format_table(rows, _) {
    rows.size == board.neighbors(:player).size + 1
      and every at, village in board.neighbors(:player) {
        rows[at + 1].first() == board.land.villages[village].name
      }
  }

  neighbors = board.neighbors(:player)
  if neighbors.is_empty() { return "You have no neighbor left to bargain with." }
  has_rights = board.purse(:player).rights > 0
  var rows: List<List<Text>> = [["Neighbor", "Keeps", "Households", "Price"]]
  if has_rights { rows[0].push("With a right") }
  for village in neighbors {
    var row: List<Text> = [
      board.land.villages[village].name,
      story.time_for(board.land, village, board.clocks.bells[village].standard),
      "{board.land.villages[village].households}",
      "{board.price(:player, village, false)}",
    ]
    if has_rights { row.push("{board.price(:player, village, true)}") }
    rows.push(row)
  }

  unicode.format_table(rows, [:left, :left, :right, :right, :right]).trim_end()
}

pub fn danger_table(board: Board) -> Text {
  // There's a table if there's any threat. Below its heading, it has a row for each, and no other.
  claim (unicode.format_table called) == (danger.threats(board, :player).size > 0)
  claim before unicode.format_table(rows, _) {
    rows.size == danger.threats(board, :player).size + 1
      and every at, threat in danger.threats(board, :player) {
        rows[at + 1].get(1) == board.land.villages[threat.offer.village].name
      }
  }

  threats = danger.threats(board, :player)
  if threats.is_empty() { return "No rival offer could cost you a household now." }
  var rows: List<List<Text>> = [["Rival", "Village", "Payment", "You'd lose"]]
  for threat in threats {
    rows.push([
      threat.rival.label(),
      board.land.villages[threat.offer.village].name,
      story.payment(threat.offer),
      "{threat.loss}",
    ])
  }

  unicode.format_table(rows, [:left, :left, :left, :right]).trim_end()
}

// One village's accounts: its benefit now, and on each time that it might think of taking up.
pub fn accounts(board: Board, village: VillageId) -> List<Text> {
  land = board.land
  place = land.villages[village]
  held = board.clocks.bells[village]
  var rows: List<List<Text>> = [["", "Trade", "Strain", "Gift", "Market", "Benefit"]]
  rows.push(account_row(board, village, "keeping", held))
  for standard in 0..village_count {
    is_in_reach = standard == village or board.clocks.trade(land, village, standard) > 0
    if is_in_reach and standard != held.standard {
      rows.push(account_row(board, village, "or on", Bell { standard }))
    }
  }

  households = place.households.with_noun("household", "households")
  [
    "{place.name} has {households}, and its sun is highest at {land.noon(village)}.",
    if seated_at(village) is none {
      "A market right is worth {place.market} to it."
    } else {
      "It's a leader's seat, and has that leader's own market."
    },
    unicode.format_table(rows, [:left, :right, :right, :right, :right, :right]).trim_end(),
  ]
}

fn account_row(board: Board, village: VillageId, verb: Str, bell: Bell) -> List<Text> {
  land = board.land
  [
    "{verb} {story.time_for(land, village, bell.standard)}",
    "{board.clocks.trade(land, village, bell.standard)}",
    "{-land.strain(village, bell.standard)}",
    "{bell.gift}",
    "{if bell.has_market { land.villages[village].market } else { 0 }}",
    "{board.clocks.benefit(land, village, bell)}",
  ]
}

// What would come of the player's offer, tried on a copy of the board.
pub fn preview(board: Board, offer: Offer) -> List<Text> {
  // If the offer would be accepted and leave its village without the pact that it asks for, the
  // player is told so, just before the two lines of figures.
  claim if offer.has_pact
      and would_be_taken(board, :player, offer)
      and not board.after(:player, offer).clocks.bells[offer.village].has_pact {
    result.get(result.size - 3)
      == "{board.land.villages[offer.village].name} would sign no pact, and you'd keep those {pact_price} coins."
  }

  var after = copy board
  deal = after.make_offer(:player, offer) catch reason { return [refusal(board, offer, reason)] }
  lasting = after.without_gifts().households(:player)
  name = board.land.villages[offer.village].name
  pact: Text = if offer.has_pact { ", and {pact_price} coins for a pact" } else { "" }
  var lines = ["If you paid {name} {story.payment(offer)}{pact}:"] + story.deal(board.land, deal)
  if offer.has_pact and not deal.is_signed {
    lines.push("{name} would sign no pact, and you'd keep those {pact_price} coins.")
  }

  lines.push("You'd have {after.households(:player)} households, or {lasting} without gifts.")
  lines.push(worst_danger(after))
  lines
}

fn worst_danger(board: Board) -> Text {
  threats = danger.threats(board, :player)
  worst = threats.first() else return "Then no rival offer could cost you any."
  "Then one rival offer could cost you {worst.loss}."
}

const one_pact_a_season = "You can sign only one pact a season."

pub fn refusal(board: Board, offer: Offer, reason: Refusal) -> Text {
  name = board.land.villages[offer.village].name
  match reason {
    :already_joined => "{name} already keeps your time."
    :rival_seat => "{name} is a rival's seat, and isn't for sale."
    :under_pact => {
      standard = board.clocks.bells[offer.village].standard
      rival = seated_at(standard) else panic("a village under a pact keeps a leader's time")
      "{name} has signed a pact with {rival.mid_sentence}."
    }
    :no_road => "{name} has no road to a village on your time."
    :too_few_coins => "That takes {offer.cost().with_noun("coin", "coins")}, and you have {board.purse(:player).coins}."
    :second_pact => one_pact_a_season
    :no_right_left => "You have no market right left to give."
    :declined => {
      price = Offer { ..offer, coins: board.price(:player, offer.village, offer.has_right) }
      "{name} would be no better off. It wants {story.payment(price)}."
    }
  }
}

pub fn pact_refusal(board: Board, village: VillageId, reason: PactRefusal) -> Text {
  name = board.land.villages[village].name
  match reason {
    :not_in_bloc => "{name} doesn't keep your time."
    :own_seat => "{name} is your seat, and needs no pact."
    :already_signed => "{name} has already signed."
    :second_pact => one_pact_a_season
  }
}
