// The tests in this folder type lines into the real main, and read what it prints. Each file has
// one subject, and these are the helpers that they share. A seed is always the valley's number.
import server/scenarios { run_command }
import ../help
import ../main { with_main }
import ../survey
import ./audit

// All that a game prints, given these lines. The helpers below start their games through here.
pub fn transcript(seed: Int, input: Str) -> Text {
  var printed = ""
  with_main(() => {
    outcome = run_command("--seed {seed}", input: input)
    expect outcome.exit_code == 0 and outcome.stderr == ""
    printed = outcome.stdout
  })

  printed
}

// What's printed after each line of the input, up to the next prompt.
pub fn answers(seed: Int, input: Str) -> List<Text> {
  transcript(seed, input).split_text(help.prompt).list()[1..].map(answer => "{answer.trim()}")
}

// What's said to one more line, after these moves.
pub fn answer_to(seed: Int, moves: Str, line: Str) -> Text {
  answers(seed, "{moves}{line}\n")[moves.count("\n")]
}

// The transcript of a whole game, which has passed the audit. After these moves, the player passes.
pub fn audited_game(seed: Int, moves: Str) -> Text {
  printed = transcript(seed, moves + "pass\n".repeat(6))
  audit.check_game(survey.new_valley(seed), printed)
  printed
}

pub const season_ends =
  "The season ends. Villages spend half their gifts, and each leader gets 6 coins."

// The first line of each paragraph.
pub fn openings(answer: Str) -> List<Text> {
  answer.split_text("\n\n").map(paragraph => "{paragraph.cut('\n').0}")
}

// The villages that the last map shows under a pact, each with its leader's mark.
pub fn signed_on_last_map(printed: Str) -> List<Text> {
  drawn = printed.split_text("\n\n").list().last_where(paragraph => paragraph.contains("CORVE"))
    else panic("there's no map")
  lines = drawn.lines()
  noons = [lines[1], lines[5], lines[9], lines[13]].join(" ")
  var signed = List<Text>()
  for village, noon in noons.words().list() {
    if noon.contains("[") { signed.push("{noon[..1]}{survey.plot(village).name}") }
  }

  signed
}
