// What look shows of a village's benefit.
import server/scenarios
import ./typing { answer_to, answers }

test "look shows what each time in reach is worth to a village, or to a seat" with scenarios {
  told = answers(7, "look garth\nlook orton\n")
  expect told[0].lines() == [
    "Garth has 1 household, and its sun is highest at 12:02.",
    "A market right is worth 5 to it.",
    "                      Trade  Strain  Gift  Market  Benefit",
    "keeping its own noon      0       0     0       0        0",
    "or on Brill time          2      -7     0       0       -5",
    "or on Corve time          2      -7     0       0       -5",
    "or on Fenny time          6     -10     0       0       -4",
    "or on Hythe time          5      -9     0       0       -4",
    "or on Kersey time         6      -8     0       0       -2",
    "or on Lydd time           2      -6     0       0       -4",
  ]
  expect told[1].lines() == [
    "Orton has 3 households, and its sun is highest at 12:06.",
    "It's a leader's seat, and has that leader's own market.",
    "                      Trade  Strain  Gift  Market  Benefit",
    "keeping its own noon      0       0     0      50       50",
    "or on Jevon time          5      -8     0       0       -3",
    "or on Kersey time         6      -6     0       0        0",
    "or on Pluck time          4      -8     0       0       -4",
  ]
}

test "look counts an offer's coins, right and pact, and the partners that followed" with scenarios {
  moves = "offer garth 3 right pact\n"
  expect answer_to(7, moves, "LOOK Gar").lines() == [
    "Garth has 1 household, and its sun is highest at 12:02.",
    "A market right is worth 5 to it.",
    "                    Trade  Strain  Gift  Market  Benefit",
    "keeping Corve time      9      -7     3       5       10",
    "or on Brill time        2      -7     0       0       -5",
    "or on its own noon      0       0     0       0        0",
    "or on Orton time       12      -9     0       0        3",
  ]
  expect answer_to(7, moves, "l h").lines() == [
    "Hythe has 4 households, and its sun is highest at 11:58.",
    "A market right is worth 8 to it.",
    "                    Trade  Strain  Gift  Market  Benefit",
    "keeping Corve time     21      -7     0       0       14",
    "or on its own noon      0       0     0       0        0",
    "or on Ickle time        4      -8     0       0       -4",
    "or on Ripe time         6      -9     0       0       -3",
  ]
  expect answer_to(7, moves, "look corve").lines() == [
    "Corve has 3 households, and its sun is highest at 12:00.",
    "It's a leader's seat, and has that leader's own market.",
    "                      Trade  Strain  Gift  Market  Benefit",
    "keeping its own noon     12       0     0      50       62",
    "or on Brill time          3      -9     0       0       -6",
  ]
}
