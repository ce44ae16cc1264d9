import cli
import ./game { Game }
import ./rivals
import ./story
import ./survey

// Whose Noon Is It: bargain over a valley's clocks before the railway comes.
data Options {
  seed: Int?,  // play the valley with this number, and not a random one
}

Options is cli.Cli { seed as "--seed" }

fn say(lines: [Text]) {
  for line in lines { Console.print(line) }
}

fn play(seed: Int) {
  var game = Game.new(survey.new_valley(seed))
  while not game.is_over() {
    if game.leader() == :player { say([story.season_heading(game), ""]) }
    turn = game.play(rivals.choose_move(game)) catch _ {
      panic("a rival only makes offers that are taken")
    }

    say(story.turn(game, turn) + [""])
  }

  say(story.ending(game))
}

fn main() -> u8 {
  options = cli.read<Options>("noon") catch e { return cli.report(e) }
  seed = options.seed else Random.below(100_000)
  play(seed)
  0
}
