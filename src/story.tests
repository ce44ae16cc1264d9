import ./samples { pass_until, played_until, valley_with }
import ./survey

test "a deal is told with each village that it tips" {
  var game = Game.new(valley_with([(2, 3, 1), (2, 4, 4), (3, 4, 4)]))
  played = game.play(:offer(Offer { village: 3, coins: 2, has_right: true }))
  expect turn(game, played) == [
    "You paid V3 2 coins and a market right.",
    "  V3 turns from its own noon to V2 time (benefit 0 -> 1).",
    "  V4 tips from its own noon to V2 time (benefit 0 -> 1).",
  ]
}

test "the end of a season is told with the villages that drift away" {
  var game = Game.new(valley_with([(2, 3, 3)]))
  _ = game.play(:offer(Offer { village: 3, coins: 4 }))
  _ = game.play(:pass)
  played = game.play(:pass)
  expect turn(game, played) == [
    "The Squire made no offer.",
    "",
    "The season ends. Villages spend half their gifts, and each leader gets 6 coins.",
    "  V3 turns from V2 time to its own noon (benefit -1 -> 0).",
  ]
}

test "an offer's pact is told in a paragraph of its own, before the season ends" {
  var game = Game.new(valley_with([(17, 16, 3)]))
  for _ in 0..2 { _ = game.play(:pass) }
  played = game.play(:offer(Offer { village: 16, coins: 4, has_pact: true }))
  expect turn(game, played) == [
    "The Squire paid V16 4 coins.",
    "  V16 turns from its own noon to V17 time (benefit 0 -> 1).",
    "",
    "The Squire paid V16 3 coins to sign a pact.",
    "",
    "The season ends. Villages spend half their gifts, and each leader gets 6 coins.",
  ]
}

test "the verdict names the winner, or a tie" {
  land = survey.new_valley(1)
  expect verdict(land, [:player]) == "The timetable is printed in Corve time. You win!"
  expect verdict(land, [:squire]) == "The timetable is printed in Ripe time. The Squire wins."
  expect verdict(land, [:player, :abbess])
    == "The timetable is printed in Corve time and Orton time. It's a tie."
}

test "the survivors are the standards that are still rung" (seed: Int) {
  game = played_until(seed, now => now.is_over())
  survived = survivors(game.board)
  expect Set.of(survived.map(survivor => survivor.standard))
    == Set.of(game.board.clocks.bells.map(bell => bell.standard))
  expect survived.sum(survivor => survivor.villages) == village_count
  for survivor in survived {
    if seated_at(survivor.standard) is some(leader) {
      expect survivor.households == game.board.households(leader)
    }
  }
}

test "the ending shows the final map, and the most households win, not the most villages" {
  var game = Game.new(survey.new_valley(7))
  _ = game.play(:offer(Offer { village: 6, coins: 6 }))
  _ = game.play(:offer(Offer { village: 10, coins: 1 }))
  _ = game.play(:offer(Offer { village: 16, coins: 6 }))
  pass_until(edit game, now => now.is_over())
  expect ending(game).join("\n").lines() == [
    "=== The railway arrives ===",
    "",
    `  Alder   - 6 -   Brill   - 3 - ##CORVE##===5===#Dunmow## - 6 -   Elham`,
    `  12:08           12:04         ##12:00##       ##12:00##         11:53`,
    `       \         /     \         /     \\       //     \         /`,
    `         6     4         2     2         5     5         5     5`,
    `        ++Fenny++===6===++Garth++ - 5 - ##Hythe## - 4 -   Ickle`,
    `        ++12:06++       ++12:06++       ##12:00##         11:55`,
    `        //     \\       //     \        //     \         /     \`,
    `       3         6     6         2     6         6     2         4`,
    `++Jevon++===6===+Kersey++ - 3 - ##Lydd### - 3 - ~Marden~~ - 2 -  Nunney`,
    `++12:06++       ++12:06++       ##12:00##       ~~11:54~~         11:52`,
    `       \\       //     \\        /     \        //     \\        /`,
    `         5     6         6     3         5     5         3     3`,
    `        ++ORTON++===4===++Pluck++ - 5 - ~Quarley~===5===~~RIPE~~~`,
    `        ++12:06++       ++12:06++       ~~11:54~~       ~~11:54~~`,
    "",
    "Of the valley's 18 noons, 8 survived:",
    "Standard     Noon   Leader        Villages  Households",
    "Corve time   12:00  # You                4          15",
    "Orton time   12:06  + The Abbess         6          14",
    "Ripe time    11:54  ~ The Squire         3           8",
    "Nunney time  11:52                       1           5",
    "Brill time   12:04                       1           4",
    "Elham time   11:53                       1           3",
    "Ickle time   11:55                       1           2",
    "Alder time   12:08                       1           1",
    "",
    "The timetable is printed in Corve time. You win!",
  ]
}
