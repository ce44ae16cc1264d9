import cli
import ./board { Board }
import ./map
import ./survey

// Whose Noon Is It: bargain over a valley's clocks before the railway comes.
data Options {
  seed: Int?,  // play the valley with this number, and not a random one
}

Options is cli.Cli { seed as "--seed" }

fn main() -> u8 {
  options = cli.read<Options>("noon") catch e { return cli.report(e) }
  seed = options.seed else Random.below(100_000)
  Console.print(map.draw(Board.new(survey.new_valley(seed))))
  0
}
