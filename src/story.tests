import ./rivals
import ./samples { valley_with }
import ./survey

test "a deal is told with each village that it tips" {
  var game = Game.new(valley_with([(2, 3, 1), (2, 4, 4), (3, 4, 4)]))
  played = game.play(:offer(Offer { village: 3, coins: 2, has_right: true }))
  expect turn(game, played) == [
    "You paid V3 2 coins and a market right.",
    "  V3 turns from its own noon to V2 time (benefit 0 -> 1).",
    "  V4 tips from its own noon to V2 time (benefit 0 -> 1).",
  ]
}

test "the end of a season is told with the villages that drift away" {
  var game = Game.new(valley_with([(2, 3, 3)]))
  _ = game.play(:offer(Offer { village: 3, coins: 4 }))
  _ = game.play(:pass)
  played = game.play(:pass)
  expect turn(game, played) == [
    "The Squire made no offer.",
    "",
    "The season ends. Villages spend half their gifts, and each leader gets 6 coins.",
    "  V3 turns from V2 time to its own noon (benefit -1 -> 0).",
  ]
}

test "the verdict names the winner, or a tie" {
  land = survey.new_valley(1)
  expect verdict(land, [:player]) == "The timetable is printed in Corve time. You win!"
  expect verdict(land, [:squire]) == "The timetable is printed in Ripe time. The Squire wins."
  expect verdict(land, [:player, :abbess])
    == "The timetable is printed in Corve time and Orton time. It's a tie."
}

test "the survivors are the standards that are still rung" (seed: Int) {
  var game = Game.new(survey.new_valley(seed))
  while not game.is_over() { _ = game.play(rivals.choose_move(game)) }
  survived = survivors(game.board)
  expect Set.of(survived.map(survivor => survivor.standard))
    == Set.of(game.board.clocks.bells.map(bell => bell.standard))
  expect survived.sum(survivor => survivor.villages) == village_count
  for survivor in survived {
    if seated_at(survivor.standard) is some(leader) {
      expect survivor.households == game.board.households(leader)
    }
  }
}
