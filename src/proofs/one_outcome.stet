// Why settling has only one outcome. The rules leave no choice about who switches next, and no
// village weighs its pact, so two valleys that are the same but for their pacts settle in the same
// way. The proofs about an offer's pact, the danger table and the last move all rest on this.
part of clocks

// Every village has the same time, gift and market right on both sides.
pub spec fn are_alike(one: [Bell], other: [Bell]) -> Bool {
  one.size == village_count and other.size == village_count and every village in 0..village_count {
    one[village].standard == other[village].standard
      and one[village].gift == other[village].gift
      and one[village].has_market == other[village].has_market
  }
}

pub proof fn alike_valleys_settle_alike(
  land: Valley,
  one: [Bell],
  other: [Bell],
  ones: [Switch],
  others: [Switch],
) {
  require are_alike(one, other), is_settling(land, one, ones), is_settling(land, other, others)
  claim ones == others and are_alike(replayed(one, ones), replayed(other, others))

  both = min(ones.size, others.size)
  start_is_free(land, one, ones, both)
  start_is_free(land, other, others, both)
  switches_agree(land, one, other, ones[..both], others[..both])
  worth_agrees(land, replayed(one, ones[..both]), replayed(other, others[..both]))

  // Once either is at rest, the other has no switch left to make.
  if ones.size > both { start_is_free(land, one, ones, both + 1) }
  if others.size > both { start_is_free(land, other, others, both + 1) }
}

proof fn start_is_free(land: Valley, bells: [Bell], switches: [Switch], size: Int) {
  require are_free_choices(land, bells, switches), 0 <= size <= switches.size
  claim are_free_choices(land, bells, switches[..size])

  if size < switches.size {
    start_is_free(land, bells, switches[..switches.size - 1], size)
  }
}

proof fn switches_agree(
  land: Valley,
  one: [Bell],
  other: [Bell],
  ones: [Switch],
  others: [Switch],
) {
  require are_alike(one, other), ones.size == others.size
  require are_free_choices(land, one, ones), are_free_choices(land, other, others)
  claim ones == others and are_alike(replayed(one, ones), replayed(other, others))

  if ones.size > 0 {
    last = ones.size - 1
    switches_agree(land, one, other, ones[..last], others[..last])
    next_switch_agrees(
      land,
      replayed(one, ones[..last]),
      replayed(other, others[..last]),
      ones[last],
      others[last],
    )
  }
}

proof fn next_switch_agrees(land: Valley, one: [Bell], other: [Bell], a: Switch, b: Switch) {
  require are_alike(one, other)
  require a.to == Bell { standard: a.to.standard }, b.to == Bell { standard: b.to.standard }
  require would_gain(land, one, a.village, a.to),
    comes_next(land, one, a),
    is_true_account(land, one, a)
  require would_gain(land, other, b.village, b.to),
    comes_next(land, other, b),
    is_true_account(land, other, b)
  claim a == b

  worth_agrees(land, one, other)
  prove a.village == b.village
}

proof fn worth_agrees(land: Valley, one: [Bell], other: [Bell]) {
  require are_alike(one, other)
  claim every village: VillageId {
    every bell: Bell {
      worth(land, one, village, bell) == worth(land, other, village, bell)
    }
  }
}
