import ./samples { valley_with }
import ./survey

test "benefit is trade with those who agree, less strain, plus payments" {
  land = valley_with([(0, 3, 7), (3, 4, 2)])
  clocks = Clocks.new([])
  expect clocks.benefit(land, 3, Bell { standard: 3 }) == 0
  expect clocks.benefit(land, 3, Bell { standard: 0 }) == 7 - 8
  expect clocks.benefit(land, 3, Bell { standard: 4 }) == 2 - 6
  expect clocks.benefit(land, 3, Bell { standard: 0, gift: 10, has_market: true }) == 7 - 8 + 10 + 4
}

test "a tie isn't enough to switch for" {
  land = valley_with([(0, 3, 7)])
  var clocks = Clocks.new([])
  expect clocks.propose(land, 3, Bell { standard: 0, gift: 1 }) is none
  expect clocks.propose(land, 3, Bell { standard: 0, gift: 2 })
    == Switch { village: 3, from: 3, to: Bell { standard: 0, gift: 2 }, before: 0, after: 1 }
}

test "a village that leaves forfeits its gift, and can't go back for it" {
  land = valley_with([(0, 3, 7), (3, 4, 2)])
  var clocks = Clocks.new([])
  expect clocks.propose(land, 3, Bell { standard: 0, gift: 5 }) is not none
  expect clocks.propose(land, 3, Bell { standard: 4, gift: 8 }) is none
  expect clocks.propose(land, 3, Bell { standard: 4, gift: 9 }) is not none
  expect clocks.bells[3] == Bell { standard: 4, gift: 9 }
  expect clocks.propose(land, 3, Bell { standard: 0 }) is none
}

fn steps(switches: [Switch]) -> List<(Int, Int)> {
  switches.map(switch => (Int(switch.village), Int(switch.to.standard)))
}

test "one conversion tips several more, one at a time" {
  land = valley_with([(0, 3, 1), (0, 2, 4), (3, 2, 4), (0, 1, 4), (2, 1, 3)])
  var clocks = Clocks.new([])
  expect clocks.settle(land).is_empty()
  expect clocks.propose(land, 3, Bell { standard: 0, gift: 8 }) is not none
  expect steps(clocks.settle(land)) == [(2, 0), (1, 0)]
}

test "two villages that each want the other's time don't swap forever" {
  var clocks = Clocks.new([])
  expect steps(clocks.settle(valley_with([(0, 1, 9)]))) == [(0, 1)]
}

test "a village goes back to its own sun when its partner leaves" {
  land = valley_with([(0, 1, 9)])
  var clocks = Clocks.new([])
  _ = clocks.settle(land)
  expect clocks.propose(land, 1, Bell { standard: 17, gift: 31 }) is not none
  expect steps(clocks.settle(land)) == [(0, 0)]
}

test "of two times that are equally good, a village takes the first in the alphabet" {
  var clocks = Clocks.new([4, 6])
  expect steps(clocks.settle(valley_with([(5, 6, 8), (5, 4, 8)]))) == [(5, 4)]
}

test "a village takes the best time, and not the first that it would gain by" {
  var clocks = Clocks.new([4, 6])
  expect steps(clocks.settle(valley_with([(5, 4, 8), (5, 6, 9)]))) == [(5, 6)]
}

test "after each change, the first village in the alphabet that wants to switch goes next" {
  // Village 9 wants to switch all along, but village 1 only once village 3 has.
  land = valley_with([(9, 10, 7), (3, 2, 8), (1, 2, 4), (1, 3, 4)])
  var clocks = Clocks.new([2, 10])
  expect steps(clocks.settle(land)) == [(3, 2), (1, 2), (9, 10)]
}

test "a new valley is at rest" (seed: Int) {
  var clocks = Clocks.new([])
  expect clocks.settle(survey.new_valley(seed)).is_empty()
}
