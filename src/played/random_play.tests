// Games of random lines, in random valleys.
import server/scenarios
import ../survey
import ../valley { VillageId }
import ./typing { answers, audited_game }

type Coins = Int where 0 <= it <= 20

// A try at a turn, as the player types it: perhaps a sign, and then an offer to any village. Many
// are refused, and the player then goes on to the next.
data TypedTurn {
  signs_before: VillageId?,
  village: VillageId,
  coins: Coins?,
  has_right: Bool,
  has_pact: Bool,
}

fn TypedTurn.text(self) -> Text {
  coins = @coins.map(count => " {count}") else ""
  sign = @signs_before.map(village => "sign {survey.plot(village).name}\n") else ""
  words = (if @has_right { " right" } else { "" }) + if @has_pact { " pact" } else { "" }
  "{sign}offer {survey.plot(@village).name}{coins}{words}\n"
}

test "every map, score and verdict is what the story told" (seed: Int, tries: [TypedTurn; 40])
    with scenarios {
  _ = audited_game(seed, tries.map(turn => turn.text()).join(""))
}

test "try refuses or tells of the switches just as offer then does" (
  seed: Int,
  tries: [TypedTurn; 20],
) with scenarios {
  var lines = List<Text>()
  for line in tries.map(turn => turn.text()).join("").lines() {
    if line.strip_prefix("offer ") is some(terms) { lines.push("try {terms}") }
    lines.push(line)
  }

  told = answers(seed, lines.join("\n") + "\n")
  for at in 1..min(lines.size, told.size) {
    if not lines[at].starts_with("offer ") { continue }
    tried = told[at - 1].lines()
    made = told[at].cut_text("\n\n").0.lines()
    if tried[0].starts_with("If you paid ") {
      expect tried[0].replace(", and 3 coins for a pact", "")
        == "If you {made[0][4..made[0].size - 1]}:"
      var expected = made[1..].map(line => "{line}")
      is_signed = told[at].cut_text("\n\n").1?.starts_with("You paid ") == true
      if lines[at].ends_with(" pact") and not is_signed {
        village = made[0].words().get(2) else panic("no village was paid")
        expected.push("{village} would sign no pact, and you'd keep those 3 coins.")
      }

      expect tried[1..tried.size - 2].map(line => "{line}") == expected
    } else {
      expect tried == made
    }
  }
}
