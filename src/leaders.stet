import ./valley { Valley, VillageId, has_rich_market }

// Each leader's bloc is the villages that keep the time of their seat.
pub table Leader | title: Str   | mid_sentence: Str | seat: VillageId | mark: u8 {
  player         | "You"        | "you"             | 2               | '#'
  abbess         | "The Abbess" | "the Abbess"      | 14              | '+'
  squire         | "The Squire" | "the Squire"      | 17              | '~'
}

pub const leader_count = 3

// Each season, the leaders move in the order of the table above.
pub fn Leader.moves_after(self, other: Leader) -> Bool { Int(self) > Int(other) }

// The last leader's move ends the season. The claims name the Squire outright, to check this.
pub fn Leader.ends_season(self) -> Bool { Int(self) == leader_count - 1 }

pub fn Leader.next(self) -> Leader {
  Leader.all[if @ends_season() { 0 } else { Int(self) + 1 }]
}

// How a table names the leader, with the mark that their bloc has on the map.
pub fn Leader.label(self) -> Text { "{Char(@mark)} {@title}" }

pub fn seated_at(village: VillageId) -> Leader? {
  Leader.all.first_where(leader => leader.seat == village)
}

// No trade could tempt a seat to give up its leader's market. A game needs a valley like this.
pub spec fn are_seats_secure(land: Valley) -> Bool {
  every leader: Leader { has_rich_market(land, leader.seat) }
}
