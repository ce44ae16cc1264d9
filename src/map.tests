import ./board { Offer }

test "the map shows each bloc, each noon and which roads agree" {
  var board = Board.new(survey.new_valley(1))
  _ = board.make_offer(:player, Offer { village: 6, coins: 5 })
  expect draw(board).lines() == [
    `  Alder   - 4 -   Brill   - 2 - ##CORVE##===3===#Dunmow## - 4 -   Elham`,
    `  12:08           12:04         ##12:00##       ##12:00##         11:52`,
    `       \         /     \        //     \\       //     \\        /`,
    `         2     4         5     4         4     6         4     3`,
    `          Fenny   - 5 - ##Garth##===6===##Hythe##===3===##Ickle##`,
    `          12:06         ##12:00##       ##12:00##       ##12:00##`,
    `         /     \        //     \\       //     \\       //     \`,
    `       6         6     3         5     4         5     5         5`,
    `  Jevon   - 3 - #Kersey##===4===##Lydd###===6===#Marden## - 2 -  Nunney`,
    `  12:09         ##12:00##       ##12:00##       ##12:00##         11:53`,
    `       \         /     \\       //     \\       //     \         /`,
    `         6     6         4     4         6     5         4     3`,
    `        ++ORTON++ - 2 - ##Pluck##===6===#Quarley# - 3 - ~~RIPE~~~`,
    `        ++12:07++       ##12:00##       ##12:00##       ~~11:54~~`,
  ]
}
