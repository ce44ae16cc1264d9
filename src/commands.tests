import ./help
import ./survey

fn read_line(line: Str) -> Command { parse(Board.new(survey.new_valley(7)), line) }

test "an offer is of coins, a market right or both" {
  expect read_line("offer Garth 9") == :offer(Offer { village: 6, coins: 9 })
  expect read_line("offer garth 0 right") == :offer(Offer { village: 6, has_right: true })
  expect read_line(" O  gar RIGHT 3 ") == :offer(Offer { village: 6, coins: 3, has_right: true })
  expect read_line("try g 2") == :preview(Offer { village: 6, coins: 2 })
}

test "an offer that names no coins is for the price" {
  expect read_line("offer garth") == :offer(Offer { village: 6, coins: 6 })

  // A market right is worth 5 to Garth.
  expect read_line("offer garth right") == :offer(Offer { village: 6, coins: 1, has_right: true })
}

test "a market right can be given by its first letter" {
  expect read_line("o g r") == read_line("offer garth right")
  expect read_line(each("o g 3 r", "o g r 3")) == read_line("offer garth 3 right")

  // In a village's place, the letter is still Ripe.
  expect read_line("t r 3 r") == :preview(Offer { village: 17, coins: 3, has_right: true })
}

test "the word pact can follow any terms, and leaves them as they are" {
  terms = each("", "9", "right", "3 r", "r 3")
  :offer(plain) = read_line("offer garth {terms}") else panic("this is an offer")
  word = each("pact", "P")
  expect read_line("offer garth {terms} {word}") == :offer(Offer { ..plain, has_pact: true })
  expect read_line("try garth {terms} {word}") == :preview(Offer { ..plain, has_pact: true })
}

test "in a village's place, the letter p is still Pluck" {
  expect read_line("o p 3") == :offer(Offer { village: 15, coins: 3 })
  expect read_line("o p") is :offer(Offer { village: 15, has_pact: false, .. })
  expect read_line("o p p") is :offer(Offer { village: 15, has_pact: true, .. })
  expect read_line(each("offer pact", "offer pact garth")) fails :no_village
}

test "the word pact is a mistake among the terms, or twice" {
  terms = each("pact 6", "p r", "3 pact right", "pact pact", "3 p p", "pac", "lots pact")
  expect read_line("offer garth {terms}") fails :bad_terms
}

test "the other commands" {
  expect read_line("look r") == :look(17)
  expect read_line(each("sign hythe", "S h")) == :sign(7)
  expect ["map", "pass", "help", "quit"].map(read_line) == [:map, :pass, :help, :quit]
  expect read_line(each("danger", "D")) == :danger
}

// The commands that the help lists, each as it would be typed.
fn help_examples() -> List<Text> {
  (_, some(listing)) = help.rules().cut_text("Each season") else panic("the help has no commands")
  listing.lines().filter_map(line => line.strip_prefix("  ").map(row => "{row.cut_text("  ").0}"))
}

test "each word in the help's commands can be cut to its first letter, unless the help says not" {
  examples = help_examples()
  expect examples.size >= 12
  var spelled_out = List<Text>()
  for example in examples {
    command = read_line(example)
    for word in example.words() {
      is_same = (read_line(example.replace(word, word[..1])) == command) catch _ { false }
      if not is_same { spelled_out.push_unique(word) }
    }
  }

  expect spelled_out.filter(word => not help.rules().contains("spell out {word}")) == []
}

test "a slip is never taken for a move" {
  expect read_line(each("", "dance", "pass garth", "q")) fails :unknown_command
  expect read_line(each("danger garth", "dang")) fails :unknown_command
  expect read_line(each("offer", "offer 5", "offer garthe 5", "look", "look a b")) fails :no_village
  expect read_line(each("sign", "sign zeal", "sign hythe 3")) fails :no_village
}

test "coins are a whole number that isn't negative" {
  terms =
    each("-1", "1.5", "five", "1 2", "right right", "1 right 1", "9".repeat(18), "9".repeat(40))
  expect read_line("offer garth {terms}") fails :bad_terms
}

test "no line makes it panic" (start: Text, end: Text) {
  _ = read_line("{start} {end}") catch _ { Command.pass }
  _ = read_line("offer {start} {end}") catch _ { Command.pass }
}
