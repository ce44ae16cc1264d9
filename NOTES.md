# Notes

## Open questions about the spec

- **What stops a village from taking the coins and switching straight back?** The spec says that a
  payment is made once, and that it counts toward the village's benefit. Here the village keeps it
  as a gift, which counts for as long as it keeps the time that it was paid for. If it leaves, it
  forfeits what's left, and the leader gets nothing back. Rarely, it leaves within the same move,
  when the switches that it set off make another time better. `try` shows this beforehand. Should a
  paid village have to stay until the season ends?
- **Is a market right a payment?** It's treated as one. It comes out of the same purse, once.
- **Who are a leader's neighbors?** The villages that have a road to a village on the leader's time.
- **How is the game won?** The spec doesn't say. The leader with the most households on their time
  when the railway arrives wins, even if a time that no leader backs has more, which is very rare.
  Should that time get the timetable, and nobody win?
- **Should "without gifts" be a forecast?** It spends every gift at once. In about 1 game in 50,
  spending them season by season would end differently, even with no more deals, and sometimes by
  more than ten households. The alternative is to show that ending.
- **How well should the computer play?** Until the last move it looks one deal ahead, and not at a
  reply or the season's end. So about 1 in 12 of the Squire's earlier deals buys a lone village that
  leaves again as the season ends. Looking further would make the game harder.
- **Should the seats be equally strong?** Played by the computer, Corve wins about 26% of games, Orton
  35% and Ripe 36%, and the rest are ties. The order of turns or the seats' places could be changed.
- **Which reason should a refusal give, when there are several?** Too few coins is told before having
  no right left, or offering under the price. So "That takes 8 coins, and you have 7" can be said of
  an offer that would fail with 8 too. The alternative is to tell of the coins last.

## Rules that must always hold

1. A village switches only when its own benefit, including payments, strictly improves.
2. Villages reconsider one at a time until none wants to change, and that always comes to an end.
3. Every accepted payment is made once and in full from the offering leader's purse.
4. An offer that's refused costs nothing and changes nothing, and nobody spends what they don't have.
5. Computer leaders play by the same rules as I do.
6. The final map and the winner are what the villages really chose.

## Other rules

- The game's `help` gives the formula for a village's benefit, and how gifts are spent.
- Each season you move first, then the Abbess, then the Squire. A move is one deal or a pass.
- Each leader starts with 10 coins and 2 market rights, and gets 6 coins between seasons. Coins that
  are left at the end count for nothing.
- A leader can't pay a village that already keeps their time, or bargain for a rival's seat.
- A seat holds its leader's own market, which is worth so much that it never wants to switch.
- Unpaid, a village may take up any village's time, whether or not a leader backs it.
- After each change, the first village in the alphabet that wants to switch goes next. It takes the
  time that's best for it, or of equals, the first in the alphabet. On a tie with its own, it stays.
- Leaders who tie for the most households share the win.
- Commands ignore case. A village's name can be cut short anywhere. A command, or the word `right`,
  is typed in full or as its first letter, and `quit` only in full.
- If the input ends, the game stops as it does for `quit`, with exit code 0. Games aren't saved.
