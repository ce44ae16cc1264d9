// Whole games: how the seasons go by, and who wins.
import server/scenarios
import ../samples { played_until }
import ../story
import ./typing { audited_game, transcript }

test "the seasons are counted off in order" with scenarios {
  expect transcript(7, "pass\n".repeat(6)).lines().filter(line => line.starts_with("=== ")) == [
    "=== Spring 1846, season 1 of 6 ===",
    "=== Summer 1846, season 2 of 6 ===",
    "=== Autumn 1846, season 3 of 6 ===",
    "=== Winter 1846, season 4 of 6 ===",
    "=== Spring 1847, season 5 of 6 ===",
    "=== Summer 1847, season 6 of 6 ===",
    "=== The railway arrives ===",
  ]
}

test "the computer leaders play the moves that they choose, to the end" with scenarios {
  game = played_until(7, now => now.is_over(), player_passes: true)
  expect transcript(7, "pass\n".repeat(6)).ends_with(story.ending(game).join("\n") + "\n")
}

test "a player who only passes loses" with scenarios {
  printed = transcript(7, "pass\n".repeat(6))
  expect printed.count("You made no offer.") == 6
  expect printed.contains("=== The railway arrives ===")
  expect printed.ends_with(" wins.\n")
}

test "any of the leaders can win, or they can tie" with scenarios {
  (seed, offers, verdict) = each(
    (7, "o garth right\no elham\no quarley\no garth\no elham\no quarley\n", "Corve time. You win!"),
    (2, "", "Orton time. The Abbess wins."),
    (1, "", "Ripe time. The Squire wins."),
    (38, "", "Orton time and Ripe time. It's a tie."),
  )
  expect audited_game(seed, offers).ends_with("The timetable is printed in {verdict}\n")
}

test "the player can tie with a rival, and the timetable is printed in both times" with scenarios {
  moves = "offer dunmow right\noffer marden right\noffer lydd\noffer pluck\noffer brill\n"
    + "offer kersey\n"
  expect audited_game(89, moves).lines().last_items(10) == [
    "Of the valley's 18 noons, 6 survived:",
    "Standard    Noon   Leader        Villages  Households",
    "Corve time  12:00  # You                7          14",
    "Ripe time   11:54  ~ The Squire         6          14",
    "Alder time  12:09                       1           5",
    "Orton time  12:06  + The Abbess         2           5",
    "Brill time  12:05                       1           1",
    "Fenny time  12:07                       1           1",
    "",
    "The timetable is printed in Corve time and Ripe time. It's a tie.",
  ]
}
