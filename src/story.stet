// Tells what happened: each turn, and how the game ended.
import unicode
import ./board { Board, Deal, Offer, income, pact_price, season_count }
import ./clocks { Switch }
import ./game { Game, Turn, is_sole_winner }
import ./leaders { Leader, seated_at }
import ./map
import ./valley { Standard, Valley, VillageId, village_count }

const seasons: [Str; season_count] = [
  "Spring 1846", "Summer 1846", "Autumn 1846", "Winter 1846", "Spring 1847", "Summer 1847",
]

pub fn season_heading(game: Game) -> Text {
  past = game.board.seasons_past
  "=== {seasons[past]}, season {past + 1} of {season_count} ==="
}

pub fn time_name(land: Valley, standard: Standard) -> Text { "{land.villages[standard].name} time" }

// What this village would call the standard.
pub fn time_for(land: Valley, village: VillageId, standard: Standard) -> Text {
  if standard == village { "its own noon" } else { time_name(land, standard) }
}

pub fn payment(offer: Offer) -> Text {
  coins = offer.coins.with_noun("coin", "coins")
  if not offer.has_right { return coins }
  if offer.coins == 0 { "a market right" } else { "{coins} and a market right" }
}

// Tells of a turn that has just been played in this game.
pub fn turn(game: Game, played: Turn) -> List<Text> {
  land = game.board.land
  var lines = List<Text>()
  if played.deal is some(made) {
    village = land.villages[made.offer.village].name
    lines.push("{played.leader.title} paid {village} {payment(made.offer)}.")
    lines.append(deal(land, made))
    if made.is_signed {
      lines.append(["", pact(land, played.leader, made.offer.village)])
    }
  } else {
    lines.push("{played.leader.title} made no offer.")
  }

  if played.drift is some(drift) {
    lines.append(["", season_end(game)])
    for switch in drift { lines.push(switch_line(land, switch, "turns")) }
  }

  lines
}

pub fn pact(land: Valley, leader: Leader, village: VillageId) -> Text {
  "{leader.title} paid {land.villages[village].name} {pact_price} coins to sign a pact."
}

fn season_end(game: Game) -> Text {
  if game.is_over() {
    return "A whistle sounds down the valley, and the last of the gifts is spent."
  }

  "The season ends. Villages spend half their gifts, and each leader gets {income} coins."
}

pub fn deal(land: Valley, made: Deal) -> List<Text> {
  [switch_line(land, made.accepted, "turns")]
    + made.tipped.map(switch => switch_line(land, switch, "tips"))
}

fn switch_line(land: Valley, switch: Switch, verb: Str) -> Text {
  name = land.villages[switch.village].name
  from = time_for(land, switch.village, switch.from)
  to = time_for(land, switch.village, switch.to.standard)
  "  {name} {verb} from {from} to {to} (benefit {switch.before} -> {switch.after})."
}

// A standard that's still rung somewhere.
data Survivor { standard: Standard, villages: Int, households: Int }

// The households of those villages before `end` that keep this standard.
spec fn households_on(board: Board, standard: Standard, end: Int) -> Int {
  range_list(0, min(end, village_count)).sum(village => {
    if board.clocks.bells[village].standard == standard {
      board.land.villages[village].households
    } else {
      0
    }
  })
}

// The largest comes first.
fn survivors(board: Board) -> List<Survivor> {
  // A standard is listed, once, exactly when some village keeps it.
  claim every standard in 0..village_count {
    result.count(survivor => survivor.standard == standard)
      == if board.clocks.bells.any(bell => bell.standard == standard) { 1 } else { 0 }
  }

  claim every survivor in result {
    survivor.villages == board.clocks.bells.count(bell => bell.standard == survivor.standard)
      and survivor.households == households_on(board, survivor.standard, village_count)
  }

  claim every at in 1..result.size { result[at - 1].households >= result[at].households }

  var all =
    List.filled_by(village_count, standard => Survivor { standard, villages: 0, households: 0 })
  for village, bell in board.clocks.bells {
    invariant all.size == village_count
    invariant every standard in 0..village_count {
      all[standard].standard == standard
        and all[standard].villages
          == board.clocks.bells[..village].count(held => held.standard == standard)
        and all[standard].households == households_on(board, standard, village)
    }

    all[bell.standard].villages += 1
    all[bell.standard].households += board.land.villages[village].households
  }

  rung = all.filter(survivor => survivor.villages > 0)
  prove every standard in 0..village_count {
    rung.count(survivor => survivor.standard == standard) == Int(all[standard].villages > 0)
  } by {
    count_differs_at(
      all,
      standard,
      survivor => survivor.villages > 0 and survivor.standard == standard,
      _ => false,
    )
  }

  rung.sorted_by(survivor => -survivor.households)
}

pub fn ending(game: Game) -> List<Text> {
  proved require game.is_over()

  // The last words name whoever has more households than anyone else, or say that nobody has.
  claim result.last() is some(words)
    and words.ends_with(
      if is_sole_winner(game.board, :player) {
        ". You win!"
      } else if is_sole_winner(game.board, :abbess) {
        ". The Abbess wins."
      } else if is_sole_winner(game.board, :squire) {
        ". The Squire wins."
      } else {
        ". It's a tie."
      }
    )

  // The timetable is in the winner's own time.
  claim every leader: Leader {
    if is_sole_winner(game.board, leader) {
      result.last() is some(words)
        and words.starts_with(
          "The timetable is printed in {game.board.land.villages[leader.seat].name} time."
        )
    }
  }

  // The map is of the valley as the game left it.
  claim result.has(map.draw(game.board))

  land = game.board.land
  survived = survivors(game.board)
  var rows: List<List<Text>> = [["Standard", "Noon", "Leader", "Villages", "Households"]]
  for Survivor { standard, villages, households } in survived {
    leader = seated_at(standard)?.label() else ""
    rows.push([
      time_name(land, standard),
      land.noon(standard),
      leader,
      "{villages}",
      "{households}",
    ])
  }

  [
    "=== The railway arrives ===",
    "",
    map.draw(game.board),
    "",
    "Of the valley's {village_count} noons, {survived.size} survived:",
    unicode.format_table(rows, [:left, :left, :left, :right, :right]).trim_end(),
    "",
    verdict(land, game.winners()),
  ]
}

fn verdict(land: Valley, winners: [Leader]) -> Text {
  times = winners.map(leader => time_name(land, leader.seat)).join(" and ")
  outcome: Text = match winners {
    [:player] => "You win!"
    [rival] => "{rival.title} wins."
    else => "It's a tie."
  }

  "The timetable is printed in {times}. {outcome}"
}
