import cli
import io
import ./commands
import ./game { Game, Turn }
import ./help
import ./rivals
import ./story
import ./survey
import ./views

// Whose Noon Is It: bargain over a valley's clocks before the railway comes.
data Options {
  seed: Int?,  // play the valley with this number, and not a random one
}

Options is cli.Cli { seed as "--seed" }

// Prints the lines, and a blank one after them.
fn say(lines: [Text]) {
  for line in lines { Console.print(line) }
  Console.print("")
}

// Answers the player until they've made a move. Returns none if they quit, or the input ends.
fn player_turn(edit game: Game, edit input: io.Reader) -> Turn? {
  say([story.season_heading(game)])
  say(views.situation(game.board))
  loop {
    Console.print(help.prompt)
    line = try input.read_line()
    command = commands.parse(game.board, line.utf8_lossy()) catch mistake {
      say([mistake.message])
      continue
    }

    match command {
      :offer(offer) => return game.play(:offer(offer)) catch reason {
        say([views.refusal(game.board, offer, reason)])
        continue
      }
      :pass => return game.play(:pass) catch _ { panic("a pass is never refused") }
      :sign(village) => {
        game.sign(village) catch reason {
          say([views.pact_refusal(game.board, village, reason)])
          continue
        }

        say([story.pact(game.board.land, game.leader(), village)])
      }
      :preview(offer) => say(views.preview(game.board, offer))
      :look(village) => say(views.accounts(game.board, village))
      :danger => say([views.danger_table(game.board)])
      :map => say(views.situation(game.board))
      :help => say([help.rules()])
      :quit => return none
    }
  }
}

fn rival_turn(edit game: Game) -> Turn {
  if rivals.choose_pact(game) is some(village) {
    game.sign(village) catch _ { panic("a rival only asks for pacts that are allowed") }
    say([story.pact(game.board.land, game.leader(), village)])
  }

  game.play(rivals.choose_move(game)) catch _ { panic("a rival only makes offers that are taken") }
}

fn play(seed: Int) {
  var game = Game.new(survey.new_valley(seed)), input = io.stdin()
  say([help.welcome(seed)])
  while not game.is_over() {
    played: Turn? = if game.leader() == :player {
      player_turn(edit game, edit input)
    } else {
      rival_turn(edit game)
    }

    turn = played else {
      Console.print("You leave the valley to its bells.")
      return
    }

    say(story.turn(game, turn))
  }

  for line in story.ending(game) { Console.print(line) }
}

fn main() -> u8 {
  options = cli.read<Options>("noon") catch e { return cli.report(e) }
  play(options.seed else Random.below(100_000)) catch e { return io.report(1, "noon: {e}") }
  0
}
