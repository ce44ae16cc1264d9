// Reads what the player types.
import ./board { Board, Offer }
import ./valley { Valley, VillageId }

pub type Command =
  | offer(Offer)
  | preview(Offer)
  | sign(VillageId)
  | look(VillageId)
  | danger
  | map
  | pass
  | help
  | quit

pub table Mistake | message: Str {
  unknown_command | "That isn't a command. Type help to see them."
  no_village      | "Name one village from the map. Its first letter will do."
  bad_terms       | "After the village, give coins, the word right or both. The word pact goes last."
}

// The board is for the villages' names, and for the price of an offer that names no coins.
pub fn parse(board: Board, line: Str) -> Command {
  lowered = line.lower_ascii()
  words = lowered.words().list()
  [verb, ..] = words else fail Mistake.unknown_command
  rest = words[1..]
  match verb {
    "offer" | "o" => :offer(parse_offer(board, rest))
    "try" | "t" => :preview(parse_offer(board, rest))
    "sign" | "s" => :sign(parse_lone_village(board.land, rest))
    "look" | "l" => :look(parse_lone_village(board.land, rest))
    "danger" | "d" if rest.is_empty() => :danger
    "map" | "m" if rest.is_empty() => :map
    "pass" | "p" if rest.is_empty() => :pass
    "help" | "h" | "?" if rest.is_empty() => :help
    "quit" if rest.is_empty() => :quit
    else => fail Mistake.unknown_command
  }
}

fn parse_offer(board: Board, words: [Str]) -> Offer {
  [name, ..] = words else fail Mistake.no_village
  village = parse_village(board.land, name)
  has_pact = words[1..] is [.., "pact" | "p"]
  Offer { ..parse_terms(board, village, words[1..words.size - Int(has_pact)]), has_pact }
}

fn parse_terms(board: Board, village: VillageId, words: [Str]) -> Offer {
  match words {
    [] => Offer { village, coins: board.price(:player, village, false) }
    ["right" | "r"] => Offer {
      village,
      coins: board.price(:player, village, true),
      has_right: true,
    }
    [coins, "right" | "r"] | ["right" | "r", coins] => Offer {
      village,
      coins: parse_coins(coins),
      has_right: true,
    }
    [coins] => Offer { village, coins: parse_coins(coins) }
    else => fail Mistake.bad_terms
  }
}

fn parse_lone_village(land: Valley, words: [Str]) -> VillageId {
  [name] = words else fail Mistake.no_village
  parse_village(land, name)
}

fn parse_village(land: Valley, word: Str) -> VillageId {
  land.villages.find_where(village => village.name.lower_ascii().starts_with(word))
    else fail Mistake.no_village
}

fn parse_coins(word: Str) -> Size {
  number = word.parse_digits(10) else fail Mistake.bad_terms
  Size.of(number) else fail Mistake.bad_terms
}
