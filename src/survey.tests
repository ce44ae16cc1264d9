test "no two villages share a midday or an initial" (seed: Int) {
  villages = new_valley(seed).villages
  expect Set.of(villages.map(village => village.midday)).size == village_count
  expect Set.of(villages.map(village => village.name[0])).size == village_count
}

// The rules break ties by the alphabet, and the code breaks them by these positions.
test "the villages are listed in alphabetical order" (seed: Int) {
  expect new_valley(seed).villages.map(village => village.name).is_sorted()
}

test "the sun comes to the east first" (seed: Int, a: VillageId, b: VillageId) {
  villages = new_valley(seed).villages
  if plot(a).column > plot(b).column { expect villages[a].midday < villages[b].midday }
}

test "a village trades with those around it" {
  land = new_valley(1)
  partners = land.roads.filter_map(road => road.partner_of(6)).map(id => land.villages[id].name)
  expect land.villages[6].name == "Garth"
  expect partners == ["Brill", "Corve", "Fenny", "Hythe", "Kersey", "Lydd"]
  expect land.roads.size == 38
}

test "a seed always gives the same valley" {
  expect new_valley(1) == new_valley(1)
  expect new_valley(1) != new_valley(2)
}
