// The rules and the commands, in the player's words.
import ./board { pact_price, season_count }
import ./valley { pride }

pub fn welcome(seed: Int) -> Text {
  """
    WHOSE NOON IS IT (valley {seed})

    Every village here rings noon by its own sun, and in {season_count} seasons the railway
    comes. You lead Corve. Get more households onto Corve time than the Abbess of
    Orton or the Squire of Ripe get onto theirs, and the timetable is yours.

    The map shows when each village rings noon, and what each road's trade is worth
    to villages that agree. Pay one to switch, and its partners may follow.
    """
}

pub const prompt = "Your move: offer, try, sign or look VILLAGE; danger, pass, map, help or quit."

pub fn rules() -> Text {
  """
    A village's benefit is
      + the trade on each road to a village that keeps the same time
      - its strain: {pride} for giving up its own noon, and 1 a minute from its sun
      + what's left of the coins that it was paid to keep this time, its gift
      + the worth of a market right, if it was given one for keeping this time.
    It switches only if that strictly improves, and forfeits its gift and right.
    Half of a gift is spent each season, and the rest as the railway arrives, so
    only trade and market rights hold a bloc in the end. You get no more rights.

    Each season you can make one deal, with a village that has a road to your bloc.
      offer garth          pay Garth its price, the fewest coins that it would take
      offer garth 9        pay it 9 coins, which makes it harder to win away
      offer garth right    give it a market right, and any coins that it still wants
      offer garth 3 right  give it 3 coins and a market right
      offer garth pact     buy it and sign it: pact goes last, after any terms
      try garth            see what an offer would do, on any of the terms above
      sign hythe           pay Hythe {pact_price} coins for a pact, and still have your move
      look garth           see what each time is worth to a village
      danger               see the rival offers that could cost you households now
      map                  see the map and the prices again
      pass                 save your coins this season
      quit                 leave the game
    First letters will do, as in "o g 3 r", but you have to spell out quit.
    A refused offer doesn't cost your turn.

    Before your move you can sign one pact a season, with a village on your time,
    and so can your rivals. The coins are added to its gift, and the map shows its
    noon in brackets. Nobody may bargain with a village under a pact, but it can
    still be tipped, or drift away. The pact outlasts the gift, and ends as soon as
    the village switches, with no refund.

    Or your pact for the season can come with your offer. The price is the same, but
    your purse has to cover {pact_price} coins more. The village signs once the villages have
    settled. If it has left your time by then, you keep those coins.

    The danger table tries each offer that a rival could afford now, at its price,
    with a market right only if coins won't do. The Squire's move ends the season,
    so his rows show the greater of two losses: what you'd lose at once, and how
    many fewer households you'd have after the season's end than if he passed.
    Both start from the valley as it stands; the last season's end spends every
    gift. A try ends with the greatest loss that the table would then show, and the
    Abbess chooses her pact from a table of her own. It's no forecast: a rival may
    pay more or do something else, and each move and each season's end changes it.
    """
}
