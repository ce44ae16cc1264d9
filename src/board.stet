// The valley as it stands between moves, and the offers that leaders make in it.
import ./clocks {
  Bell, Clocks, Spending, Switch, after_spending, after_switch, are_free_choices, is_at_rest,
  alike_valleys_settle_alike, is_settling, is_signing, is_true_account, keeps_own_market, replayed,
  would_gain,
}
import ./leaders { Leader, are_seats_secure, leader_count, seated_at }
import ./valley { Valley, VillageId, village_count }

part proofs/pacts

pub const season_count = 6

pub data Purse { coins: Size, rights: Size }

const opening_purse = Purse { coins: 10, rights: 2 }

// What each leader gets between seasons. It's the same for all, so that a lead doesn't feed itself.
pub const income = 6

// The claims and spec functions below spell this 3 out, on purpose. They take it from the rules, so
// that a wrong price here fails its proofs.
pub const pact_price = 3

// A price for adopting the leader's time: coins, a market right, or both. It may ask for a pact
// too, which is paid for separately, and which the village doesn't weigh.
pub data Offer {
  village: VillageId,
  coins: Size = 0,
  has_right: Bool = false,
  has_pact: Bool = false,
}

// The coins that the leader's purse has to cover.
pub fn Offer.cost(self) -> Int {
  // The 3 is written out to check pact_price.
  claim result == @coins + if @has_pact { 3 } else { 0 }

  @coins + if @has_pact { pact_price } else { 0 }
}

pub type Refusal =
  | already_joined
  | rival_seat
  | under_pact
  | no_road
  | no_right_left
  | declined
  | second_pact
  | too_few_coins

pub type PactRefusal = not_in_bloc | own_seat | already_signed | second_pact

// An accepted offer, the switches that it set off, and whether its village then signed a pact.
pub data Deal { offer: Offer, accepted: Switch, tipped: List<Switch>, is_signed: Bool = false }

pub type Board {
  pub readonly land: Valley,
  pub readonly clocks: Clocks,
  pub readonly purses: [Purse; leader_count],
  pub readonly seasons_past: Int where 0 <= it < season_count,  // How many came before this one.
  pub readonly signers: [Bool; leader_count],  // Whether each leader has signed a pact this season.
}
  // Play never goes on while a village still wants to change.
  claim is_at_rest(@land, @clocks.bells)

  // A seat never changes its time, which blocs, scores and the map all rest on.
  claim are_seats_secure(@land)
  claim every leader: Leader { keeps_own_market(@clocks.bells, leader.seat) }

pub fn Board.new(take land: Valley) -> Board {
  proved require are_seats_secure(land)

  var clocks = Clocks.new(Leader.all.map(leader => leader.seat))
  _ = clocks.settle(land)
  Board {
    land,
    clocks,
    purses: [opening_purse; leader_count],
    seasons_past: 0,
    signers: [false; leader_count],
  }
}

pub fn Board.is_last_season(self) -> Bool { @seasons_past == season_count - 1 }

pub fn Board.purse(self, leader: Leader) -> Purse { @purses[Int(leader)] }

pub fn Board.has_signed(self, leader: Leader) -> Bool { @signers[Int(leader)] }

pub fn Board.is_in_bloc(self, leader: Leader, village: VillageId) -> Bool {
  @clocks.bells[village].standard == leader.seat
}

// The leader's score.
pub fn Board.households(self, leader: Leader) -> Int {
  claim result == range_list(0, village_count).sum(village => {
    if @clocks.bells[village].standard == leader.seat {
      @land.villages[village].households
    } else {
      0
    }
  })

  var total = 0
  for village in 0..village_count {
    if @is_in_bloc(leader, village) { total += @land.villages[village].households }
  }

  total
}

// Why the leader can't bargain with this village at any price, if they can't.
pub fn Board.obstacle(self, leader: Leader, village: VillageId) -> Refusal? {
  // Leaders may bargain with any village that has a road to their bloc, unless it's in it, is a
  // seat or is under a pact.
  claim (result is none)
    == (@clocks.bells[village].standard != leader.seat
      and (every rival: Leader { rival.seat != village })
      and not @clocks.bells[village].has_pact
      and any road in @land.roads {
        (road.from == village and @clocks.bells[road.to].standard == leader.seat)
          or (road.to == village and @clocks.bells[road.from].standard == leader.seat)
      })

  // Of several obstacles, being in the bloc is told first, then being a seat, then a pact, and then
  // the road.
  claim if result is some(refusal) {
    refusal
      == if @clocks.bells[village].standard == leader.seat {
        :already_joined
      } else if any rival: Leader { rival.seat == village } {
        :rival_seat
      } else if @clocks.bells[village].has_pact {
        :under_pact
      } else {
        :no_road
      }
  }

  if @is_in_bloc(leader, village) { return :already_joined }
  if seated_at(village) is not none { return :rival_seat }
  if @clocks.bells[village].has_pact { return :under_pact }
  if @clocks.trade(@land, village, leader.seat) == 0 { return :no_road }
  none
}

pub fn Board.neighbors(self, leader: Leader) -> List<VillageId> {
  // Every village that the leader may bargain with is listed, once, and no other is.
  claim every village: VillageId { result.has(village) == (@obstacle(leader, village) is none) }
  claim every at in 1..result.size { result[at - 1] < result[at] }

  List.filled_by(village_count, id => VillageId(id)).filter(id => @obstacle(leader, id) is none)
}

// The fewest coins that the village would take, with or without a market right beside them.
pub fn Board.price(self, leader: Leader, village: VillageId, has_right: Bool) -> Size {
  claim every coins: Size {
    would_gain(@land, @clocks.bells, village, bell_for(leader, Offer { village, coins, has_right }))
      == (coins >= result)
  }

  now = @clocks.benefit(@land, village, @clocks.bells[village])
  unpaid = @clocks.benefit(@land, village, bell_for(leader, Offer { village, has_right }))
  max(now - unpaid + 1, 0)
}

// The offer at the village's price, with or without a market right, if the leader may bargain with
// it and can afford that. It asks for no pact.
pub fn Board.cheapest_offer(self, leader: Leader, village: VillageId, has_right: Bool) -> Offer? {
  claim if result is some(offer) {
    offer == Offer { village, coins: @price(leader, village, has_right), has_right }
  }

  // On these terms, an offer is taken exactly when it's for that price or more, up to the purse.
  claim every coins: Size {
    would_be_taken(self, leader, Offer { village, coins, has_right })
      == (result is some(offer) and offer.coins <= coins <= @purse(leader).coins)
  }

  claim if result is some(offer) { would_be_taken(self, leader, offer) }

  purse = @purse(leader)
  if (has_right and purse.rights == 0) or @obstacle(leader, village) is not none { return none }
  coins = @price(leader, village, has_right)
  if coins <= purse.coins { Offer { village, coins, has_right } } else { none }
}

// What the village would ring and hold if it took the offer.
pub fn bell_for(leader: Leader, offer: Offer) -> Bell {
  // This repeats the code on purpose. The claims that a village gets the whole offer call bell_for
  // too, so without this one, a slip in the line below would change them and go unnoticed.
  claim result == Bell { standard: leader.seat, gift: offer.coins, has_market: offer.has_right }

  Bell { standard: leader.seat, gift: offer.coins, has_market: offer.has_right }
}

// Whether the village would take the offer, and still keep the leader's time once the villages had
// settled.
fn Board.would_stay(self, leader: Leader, offer: Offer) -> Bool {
  spec gains = would_gain(@land, @clocks.bells, offer.village, bell_for(leader, offer))
  spec bought = @clocks.bells[..].with_item_at(offer.village, bell_for(leader, offer))
  claim if not gains { not result }
  claim if gains {
    any tipped: [Switch] {
      is_settling(@land, bought, tipped)
        and result == (replayed(bought, tipped)[offer.village].standard == leader.seat)
    }
  }

  var clocks = copy @clocks
  if clocks.propose(@land, offer.village, bell_for(leader, offer)) is none { return false }
  _ = clocks.settle(@land)
  clocks.bells[offer.village].standard == leader.seat
}

spec fn is_second_pact(board: Board, leader: Leader, offer: Offer) -> Bool {
  offer.has_pact and board.has_signed(leader) and board.would_stay(leader, offer)
}

pub spec fn would_be_taken(board: Board, leader: Leader, offer: Offer) -> Bool {
  board.obstacle(leader, offer.village) is none
    and offer.cost() <= board.purse(leader).coins
    and (not offer.has_right or board.purse(leader).rights > 0)
    and would_gain(board.land, board.clocks.bells, offer.village, bell_for(leader, offer))
    and not is_second_pact(board, leader, offer)
}

// The same board, but with this many coins in the leader's purse.
spec fn with_coins(board: Board, leader: Leader, coins: Size) -> Board {
  purse = Purse { ..board.purse(leader), coins }
  Board { ..board, purses: board.purses.with_item_at(Int(leader), purse) }
}

// The reason is true, and no earlier one is: an obstacle, then no right left, then no gain, then a
// second pact, and last the coins.
pub spec fn is_first_reason(board: Board, leader: Leader, offer: Offer, reason: Refusal) -> Bool {
  if board.obstacle(leader, offer.village) is some(obstacle) { return reason == obstacle }
  lacks_right = offer.has_right and board.purse(leader).rights == 0
  gains = would_gain(board.land, board.clocks.bells, offer.village, bell_for(leader, offer))
  is_second = is_second_pact(board, leader, offer)
  match reason {
    :no_right_left => lacks_right
    :declined => not lacks_right and not gains
    :second_pact => not lacks_right and gains and is_second
    :too_few_coins =>
      not lacks_right and gains and not is_second and offer.cost() > board.purse(leader).coins
    else => false
  }
}

// The village that was paid got the whole offer and gained by it, the others followed freely, and
// each switch is truly told. It signed if the offer asked it to and it then kept the leader's time.
pub spec fn is_true_deal(land: Valley, bells: [Bell], leader: Leader, deal: Deal) -> Bool {
  Deal { offer, accepted, tipped, is_signed } = deal
  accepted.village == offer.village
    and accepted.to == bell_for(leader, offer)
    and would_gain(land, bells, accepted.village, accepted.to)
    and is_true_account(land, bells, accepted)
    and is_settling(land, after_switch(bells, accepted), tipped)
    and is_signed
      == (offer.has_pact and once_settled(bells, deal).get(offer.village)?.standard == leader.seat)
}

spec fn once_settled(bells: [Bell], deal: Deal) -> [Bell] {
  replayed(after_switch(bells, deal.accepted), deal.tipped)
}

// A pact comes last, and adds its three coins to the village's gift.
pub spec fn after_deal(bells: [Bell], deal: Deal) -> [Bell] {
  settled = once_settled(bells, deal)
  if deal.is_signed
      and settled.get(deal.offer.village) is some(bell)
      and Size.of(bell.gift + 3) is some(gift) {
    settled.with_item_at(deal.offer.village, Bell { ..bell, gift, has_pact: true })
  } else {
    settled
  }
}

// What the deal took from its leader's coins.
pub spec fn coins_paid(deal: Deal) -> Int {
  deal.offer.coins + if deal.is_signed { 3 } else { 0 }
}

// proofs/pacts.stet adds that an offer moves the same villages with a pact as without one.
pub fn Board.make_offer(edit self, leader: Leader, offer: Offer) -> Deal {
  claim terminates
  claim @land == old @land and @seasons_past == old @seasons_past

  // A neighbor takes any offer that the leader can pay, if and only if it strictly gains by it,
  // unless that would bring a second pact.
  claim succeeds == would_be_taken(old self, leader, offer)

  // No price buys a village that's under a pact.
  claim if (old @clocks.bells)[offer.village].has_pact { fails }

  // An offer that's refused costs nothing and changes nothing.
  claim if fails { self == old self }
  claim if fails Refusal(reason) { is_first_reason(old self, leader, offer, reason) }

  // A leader who's told of too few coins has only to save them up.
  claim if fails :too_few_coins {
    if Size.of(offer.cost()) is some(coins) {
      would_be_taken(with_coins(old self, leader, coins), leader, offer)
    }
  }

  // An offer's pact is the leader's only one of the season.
  claim if succeeds and result.is_signed { not (old self).has_signed(leader) }
  claim if succeeds {
    every other: Leader {
      @has_signed(other) == ((old self).has_signed(other) or (other == leader and result.is_signed))
    }
  }

  // The payment leaves the offering leader's purse once and in full, and no other purse is touched.
  claim if succeeds {
    every other: Leader {
      @purse(other).coins
          == (old self).purse(other).coins - (if other == leader { coins_paid(result) } else { 0 })
        and @purse(other).rights
          == (old self).purse(other).rights
            - (if other == leader and offer.has_right { 1 } else { 0 })
    }
  }

  // The village gets all of it, and whatever else changes is some village's own free choice.
  claim if succeeds {
    result.offer == offer
      and is_true_deal(@land, old @clocks.bells, leader, result)
      and @clocks.bells[..] == after_deal(old @clocks.bells, result)
  }

  if @obstacle(leader, offer.village) is some(refusal) { fail refusal }
  if offer.has_right and @purse(leader).rights == 0 { fail Refusal.no_right_left }

  // Saving up wouldn't help with a second pact, or with an offer under the price, so those are told
  // however short the purse.
  if offer.has_pact and @has_signed(leader) and @would_stay(leader, offer) {
    fail Refusal.second_pact
  }

  if offer.cost() > @purse(leader).coins
      and offer.coins >= @price(leader, offer.village, offer.has_right) {
    fail Refusal.too_few_coins
  }

  accepted =
    @clocks.propose(@land, offer.village, bell_for(leader, offer)) else fail Refusal.declined

  edit purse = @purses[Int(leader)]
  purse.coins -= offer.coins
  if offer.has_right { purse.rights -= 1 }
  tipped = @clocks.settle(@land)
  is_signed = offer.has_pact and @is_in_bloc(leader, offer.village)
  if is_signed { @sign(leader, offer.village) }
  Deal { offer, accepted, tipped, is_signed }
}

// The board as it would stand after this offer, which has to be one that would be taken.
pub fn Board.after(self, leader: Leader, offer: Offer) -> Board {
  proved require would_be_taken(self, leader, offer)
  claim result.land == @land and result.seasons_past == @seasons_past
  claim any deal: Deal {
    deal.offer == offer
      and is_true_deal(@land, @clocks.bells, leader, deal)
      and result.clocks.bells[..] == after_deal(@clocks.bells, deal)
  }

  var board = copy self
  _ = board.make_offer(leader, offer) catch _ { panic("only an offer that's taken is tried") }
  board
}

// Why this village can't sign a pact with the leader, if it can't.
pub fn Board.pact_obstacle(self, leader: Leader, village: VillageId) -> PactRefusal? {
  if not @is_in_bloc(leader, village) { return :not_in_bloc }
  if village == leader.seat { return :own_seat }
  if @clocks.bells[village].has_pact { return :already_signed }
  if @has_signed(leader) { return :second_pact }
  none
}

// Three coins have gone from the leader's purse to the village's gift, and it's under a pact.
// That's the leader's pact for the season, and nothing else has changed.
pub spec fn is_paid_pact(before: Board, after: Board, leader: Leader, village: VillageId) -> Bool {
  after.land == before.land
    and after.seasons_past == before.seasons_past
    and is_signing(before.clocks.bells, after.clocks.bells, village, 3)
    and every other: Leader {
      after.purse(other).coins == before.purse(other).coins - (if other == leader { 3 } else { 0 })
        and after.purse(other).rights == before.purse(other).rights
        and after.has_signed(other) == (before.has_signed(other) or other == leader)
    }
}

// The coins only make the village happier where it is, so nobody has anything to reconsider.
pub fn Board.sign(edit self, leader: Leader, village: VillageId) {
  proved require @pact_obstacle(leader, village) is none and @purse(leader).coins >= pact_price
  claim is_paid_pact(old self, self, leader, village)

  @purses[Int(leader)].coins -= pact_price
  @signers[Int(leader)] = true
  @clocks.sign(village, pact_price)
}

// The villages spend their gifts, and reconsider without what they've spent.
fn Board.spend_gifts(edit self, spending: Spending) -> List<Switch> {
  claim terminates
  claim @land == old @land and @purses == old @purses and @signers == old @signers
  claim @seasons_past == old @seasons_past

  // Here too, a time changes only by its village's own free choice.
  spec spent = after_spending(old @clocks.bells, spending)
  claim are_free_choices(@land, spent, result) and @clocks.bells[..] == replayed(spent, result)

  claim if spending is :all_of_it {
    every bell in @clocks.bells { bell.gift == 0 }
  }

  @clocks.spend_gifts(spending)
  @clocks.settle(@land)
}

// The villages spend half of each gift, and in the last season all of it. If gifts outlasted the
// game, whoever moved last could simply buy it. Returns the switches that follow.
pub fn Board.end_season(edit self) -> List<Switch> {
  @spend_gifts(if @is_last_season() { :all_of_it } else { :half })
}

// Each leader gets their income, and may sign a pact again.
pub fn Board.begin_season(edit self) {
  proved require not @is_last_season()
  claim @land == old @land and @clocks == old @clocks and @seasons_past == old @seasons_past + 1
  claim every leader: Leader {
    @purse(leader).coins == (old self).purse(leader).coins + income
      and @purse(leader).rights == (old self).purse(leader).rights
      and not @has_signed(leader)
  }

  @seasons_past += 1
  for edit purse in @purses { purse.coins += income }
  @signers = [false; leader_count]
}

// How things would stand if this season ended now.
pub fn Board.at_season_end(self) -> Board {
  claim result.land == @land and result.purses == @purses

  // Half of each gift is gone, or all of it in the last season, and the villages have freely
  // reconsidered.
  spec spent = after_spending(@clocks.bells, if @is_last_season() { :all_of_it } else { :half })
  claim any drift: [Switch] {
    are_free_choices(@land, spent, drift) and result.clocks.bells[..] == replayed(spent, drift)
  }

  var board = copy self
  _ = board.end_season()
  board
}

// How things would stand if the railway came now, with nothing but trade and market rights to hold
// each bloc together.
pub fn Board.without_gifts(self) -> Board {
  claim result.land == @land and result.purses == @purses

  // The gifts are gone, and each village that then changed its time did so by its own free choice.
  spec spent = after_spending(@clocks.bells, :all_of_it)
  claim any drift: [Switch] {
    are_free_choices(@land, spent, drift) and result.clocks.bells[..] == replayed(spent, drift)
  }

  var board = copy self
  _ = board.spend_gifts(:all_of_it)
  board
}
