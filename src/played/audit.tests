// Follows a printed game as a careful player could, by noting each payment and switch that's told.
// Every map, score, list of neighbors and verdict has to agree with those notes. It takes only the
// valley from the program.
import ../valley { Valley }

// What the reader knows of a leader.
data Chief { title: Text, mark: Text, seat: Text, coins: Int = 10, rights: Int = 2 }

// `times` has the name of each village, and that of the village whose time it keeps.
type Notes {
  land: Valley,
  times: Map<Text, Text>,
  chiefs: List<Chief>,
  moves: Int = 0,
  under_pact: Set<Text> = Set(),
  last_pact_move: Int? = none,
  just_bought: Text? = none,  // The village that the paragraph before paid to switch.
}

fn Notes.new(land: Valley) -> Notes {
  Notes {
    land,
    times: Map.of(land.villages, village => (village.name, village.name)),
    chiefs: [
      Chief { title: "You", mark: "#", seat: "Corve" },
      Chief { title: "The Abbess", mark: "+", seat: "Orton" },
      Chief { title: "The Squire", mark: "~", seat: "Ripe" },
    ],
  }
}

fn Notes.households(self, time: Str) -> Int {
  @land.villages.filter(village => @times[village.name] == time).sum(village => village.households)
}

fn Notes.noon(self, time: Str) -> Text {
  village = @land.villages.first_where(each => each.name == time) else panic("no such village")
  if village.midday < 0 { "11:{60 + village.midday}" } else { "12:{village.midday.zero_pad(2)}" }
}

// The lines without the spaces that align them.
fn unaligned(lines: [Str]) -> List<Text> { lines.map(line => line.words().list().join(" ")) }

fn Notes.read_move(edit self, lines: [Str]) {
  edit chief = @chiefs[@moves % 3]
  @moves += 1
  if lines == ["{chief.title} made no offer."] { return }
  terms = lines[0].strip_prefix("{chief.title} paid ") else panic("it's {chief.title}'s turn")
  words = terms.words().list()
  if words[1].to_int() is some(coins) { chief.coins -= coins }
  if terms.ends_with("a market right.") { chief.rights -= 1 }
  expect chief.coins >= 0 and chief.rights >= 0 and not @under_pact.has(words[0])
  expect lines[1].starts_with("  {words[0]} turns ") and lines[1].contains(" to {chief.seat} time ")
  @read_switches(lines[1..])
  @just_bought = words[0]
}

// A pact comes before its leader's move, or straight after it with the village that it bought.
fn Notes.read_pact(edit self, lines: [Str], bought: Text?) {
  is_with_offer =
    bought is some(name) and lines[0].starts_with("{@chiefs[(@moves - 1) % 3].title} paid {name} ")
  move = @moves - Int(is_with_offer)
  edit chief = @chiefs[move % 3]
  terms = lines[0].strip_prefix("{chief.title} paid ") else panic("it's {chief.title}'s turn")
  village = terms.cut(' ').0
  expect lines == ["{chief.title} paid {village} 3 coins to sign a pact."]
  expect @times[village] == chief.seat and village != chief.seat and not @under_pact.has(village)
  expect chief.coins >= 3 and @last_pact_move != move
  chief.coins -= 3
  @under_pact.add(village)
  @last_pact_move = move
}

fn Notes.read_switches(edit self, lines: [Str]) {
  for line in lines {
    words = line.replace("its own noon", "own time").words().list().map(word => "{word}")
    [village, _, "from", from, "time", "to", to, "time", "(benefit", before, "->", after] =
      words else panic("this isn't a switch: {line}")
    expect (after.trim_suffix(").").to_int() else panic("no benefit"))
      > (before.to_int() else panic("no benefit"))
    expect @times[village] == if from == "own" { village } else { from }
    @times[village] = if to == "own" { village } else { to }
    _ = @under_pact.swap_remove(village)
  }
}

// Villages come in the order of the alphabet, and every fourth line has their noons.
fn Notes.check_map(self, lines: [Str]) {
  var labels = List<Text>()
  for village, time in @times {
    mark = @chiefs.first_where(chief => chief.seat == time)?.mark else ""
    labels.push(
      if @under_pact.has(village) {
        "{mark}[{@noon(time)}]{mark}"
      } else {
        "{mark}{mark}{@noon(time)}{mark}{mark}"
      }
    )
  }

  expect unaligned([lines[1], lines[5], lines[9], lines[13]]).join(" ") == labels.join(" ")
}

fn Notes.check_leaders(self, rows: [Text]) {
  expect rows.size == 3
  for at, chief in @chiefs {
    expect rows[at].starts_with("{chief.mark} {chief.title} {@households(chief.seat)} ")
    expect rows[at].ends_with(" {chief.coins} {chief.rights}")
  }
}

// The villages with a road to one on Corve time, unless they keep it already, are seats or are
// under a pact.
fn Notes.neighbors(self) -> List<Text> {
  var reached = Set<Text>()
  for road in @land.roads {
    (one, other) = (@land.villages[road.from].name, @land.villages[road.to].name)
    if @times[one] == "Corve" { reached.add(other) }
    if @times[other] == "Corve" { reached.add(one) }
  }

  @times.keys().filter(name => {
    reached.has(name)
      and @times[name] != "Corve"
      and not @chiefs.any(chief => chief.seat == name)
      and not @under_pact.has(name)
  })
}

fn Notes.check_survivors(self, lines: [Str]) {
  times = @times.keys().filter(time => @times.values().has(time))
  expect lines[0] == "Of the valley's 18 noons, {times.size} survived:"
  expect unaligned(lines[2..]) == times.sorted_by(time => -@households(time)).map(time => {
    leader = @chiefs
        .first_where(chief => chief.seat == time)
        .map(chief => " {chief.mark} {chief.title}")
      else ""
    villages = @times.count((_, kept) => kept == time)
    "{time} time {@noon(time)}{leader} {villages} {@households(time)}"
  })
}

fn Notes.verdict(self) -> Text {
  most = @chiefs.map(chief => @households(chief.seat)).max()
  winners = @chiefs.filter(chief => @households(chief.seat) == most)
  outcome: Text = if winners.size > 1 {
    "It's a tie."
  } else if winners[0].title == "You" {
    "You win!"
  } else {
    "{winners[0].title} wins."
  }

  times = winners.map(chief => "{chief.seat} time").join(" and ")
  "The timetable is printed in {times}. {outcome}"
}

// Checks all that a finished game printed.
pub fn check_game(land: Valley, printed: Str) {
  var notes = Notes(land), maps = 0, lists = 0
  for paragraph in printed.split_text("\n\n") {
    // The prompt has no blank line after it.
    lines = paragraph.lines().filter(line => not line.starts_with("Your move: "))
    first = lines[0]
    bought = notes.just_bought.take()
    if first.ends_with(" to sign a pact.") {
      notes.read_pact(lines, bought)
    } else if first.contains(" paid ") and not first.starts_with("If ")
        or first.ends_with(" made no offer.") {
      notes.read_move(lines)
    } else if first.starts_with("The season ends.") {
      expect notes.moves % 3 == 0 and notes.moves < 18
      for edit chief in notes.chiefs { chief.coins += 6 }
      notes.read_switches(lines[1..])
    } else if first.starts_with("A whistle sounds") {
      expect notes.moves == 18
      notes.read_switches(lines[1..])
    } else if first.contains("CORVE") {
      notes.check_map(lines)
      maps += 1
    } else if first.starts_with("Leader ") {
      notes.check_leaders(unaligned(lines[1..]))
    } else if first.starts_with("Neighbor ") or first.starts_with("You have no neighbor ") {
      expect lines[1..].map(row => "{row.cut(' ').0}") == notes.neighbors()
      lists += 1
    } else if first.starts_with("Of the valley's") {
      notes.check_survivors(lines)
    }
  }

  // There's a map and a list of neighbors for each season, and then the final map.
  expect notes.moves == 18 and maps == 7 and lists == 6
  expect printed.lines().last() == notes.verdict()
}
