// Why a seat never switches. It would forfeit its market, and no time could bring it more trade
// than all of its roads carry.
part of clocks

proof fn rich_market_is_kept(land: Valley, bells: [Bell], village: VillageId, standard: Standard) {
  claim if has_rich_market(land, village) and keeps_own_market(bells, village) {
    not would_gain(land, bells, village, Bell { standard })
  }
}
