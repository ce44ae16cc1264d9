import ./samples { valley_with }

test "benefit is trade with those who agree, less strain, plus payments" {
  land = valley_with([(0, 3, 7), (3, 4, 2)])
  clocks = Clocks.new([])
  expect clocks.benefit(land, 3, Bell { standard: 3 }) == 0
  expect clocks.benefit(land, 3, Bell { standard: 0 }) == 7 - 8
  expect clocks.benefit(land, 3, Bell { standard: 4 }) == 2 - 6
  expect clocks.benefit(land, 3, Bell { standard: 0, gift: 10, has_market: true }) == 7 - 8 + 10 + 4
}

test "a tie isn't enough to switch for" {
  land = valley_with([(0, 3, 7)])
  var clocks = Clocks.new([])
  expect clocks.propose(land, 3, Bell { standard: 0, gift: 1 }) is none
  expect clocks.propose(land, 3, Bell { standard: 0, gift: 2 })
    == Switch { village: 3, from: 3, to: Bell { standard: 0, gift: 2 }, before: 0, after: 1 }
}

test "a village that leaves forfeits its gift, and can't go back for it" {
  land = valley_with([(0, 3, 7), (3, 4, 2)])
  var clocks = Clocks.new([])
  expect clocks.propose(land, 3, Bell { standard: 0, gift: 5 }) is not none
  expect clocks.propose(land, 3, Bell { standard: 4, gift: 8 }) is none
  expect clocks.propose(land, 3, Bell { standard: 4, gift: 9 }) is not none
  expect clocks.bells[3] == Bell { standard: 4, gift: 9 }
  expect clocks.propose(land, 3, Bell { standard: 0 }) is none
}
