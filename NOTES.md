# Notes

## Open questions about the spec

None.

## Rules that must always hold

1. A village switches only when its own benefit, including payments, strictly improves.
2. Villages reconsider one at a time until none wants to change, and that always comes to an end.
3. Every accepted payment is made once and in full from the offering leader's purse.
4. An offer that's refused costs nothing and changes nothing, and nobody spends what they don't have.
5. Computer leaders play by the same rules as I do.
6. The final map and the winner are what the villages really chose.
7. Before the last season, the Squire never pays for a deal that leaves the villages just as a pass
   would.
8. When I'm told "That takes N coins", the same offer would be accepted if I had N coins.
9. The neighbors table lists every village that I may bargain with, and no other.
10. No leader can buy a village that's under a pact, at any price.
11. A leader signs at most one pact a season, and pays for it once and in full.
12. Each row of `danger` is an offer that the rival could really make, with the loss that would really
    follow, and no row is missing.
13. An offer that's accepted with a pact moves the same villages as it would without one.
14. If an offer with a pact is refused, there's neither a deal nor a pact, and I still have my coins
    and my move.
15. `try` tells what the same `offer` would do.
16. If `danger` is empty, no Squire's offer that it tries would end the season with fewer households
    for me than his pass.
17. The Squire's last deal always ends better for him than a pass.
18. Before the last season, no Squire's deal ends the season with fewer households for him than a pass.

## Other rules

- The game's `help` gives the formula for a village's benefit, and how gifts are spent.
- A gift counts toward a village's benefit while it keeps the time that it was paid for. If it leaves,
  even within the same move, it forfeits what's left, and the leader gets nothing back.
- A market right is a payment. It comes out of the same purse as coins, once.
- A leader's neighbors are the villages that have a road to a village on the leader's time. One that's
  under a pact is left out.
- Each season you move first, then the Abbess, then the Squire. A move is one deal or a pass. The
  seats aren't equally strong, and nothing makes up for that. The seats and this order stay for good.
- Until the last move, a computer leader weighs one deal ahead, and doesn't look at a reply.
- In seasons 1 to 5, the Squire leaves out any deal that would end the season with fewer households for
  him than a pass, or with every village on the same time, gift, market right and pact as a pass, and
  makes the best of his other moves. He may still pay just to make a village forfeit a rival's gift,
  right or pact. Any of the Abbess's deals, or anyone's pact, may come to nothing.
- On the game's last turn, the Squire picks his most promising move, unless another would give him a
  better result: a win, then a tie, then a loss. He then passes instead, unless that deal ends with a
  better result than a pass, or the same result with more households of his own.
- Each leader starts with 10 coins and 2 market rights, and gets 6 coins between seasons. Coins that
  are left at the end count for nothing.
- A leader can't pay a village that already keeps their time, or bargain for a rival's seat.
- `offer` and `try` refuse with the first reason that applies: the village already keeps your time,
  is a rival's seat, has signed a pact with a rival, or has no road to your bloc; you have no market
  right left; the village would be no better off; it would bring your second pact this season; you
  have too few coins, counting the 3 for any pact that you asked for.
- `danger` tries each rival's offer to each village that they could buy from their present purse, at
  its price, with a market right only if their coins alone won't do, and with no pact. The village
  needn't be yours.
- A row's loss is counted once the villages have settled. For the Squire, it's the greater of that
  and how many fewer households there'd be after the season's end than if he passed, both from the
  valley as it stands. The last season's end spends every gift. Any loss above 0 is listed. The
  greatest comes first, then by village name, then the Abbess before the Squire.
- A `try` with a pact that would be accepted but sign nothing says so just before "You'd have", as in
  "Lydd would sign no pact, and you'd keep those 3 coins."
- A `try` that would be accepted ends with the loss in the top row that `danger` would then have.
- A pact is signed on a leader's own turn, before the move or as part of an offer. Its 3 coins are
  added to the village's gift, and it adds nothing else to the village's benefit. Before the move, a
  leader always has those coins.
- An offer's pact is signed if the village keeps the leader's time once the villages have settled, even
  if it left and came back on the way. Otherwise there's no pact, so none is paid for or counted as a
  second one, though the purse still has to cover it.
- A computer leader may add a pact to an offer, but never chooses to.
- `sign` refuses, and changes nothing, with the first reason that applies: the village doesn't keep
  your time, is your seat, or has already signed; you've signed a pact this season.
- A pact outlasts the gift, but ends as soon as its village switches, even if it comes back within the
  same move. Nothing is refunded.
- Before its move, a computer leader signs the village in the first row of its own danger table that
  keeps its time and would cost it 4 or more households. Only the rows of a rival who has a move to
  come are counted. So in the last season the Abbess counts the Squire's alone, and he signs none.
- A seat holds its leader's own market, which is worth so much that it never wants to switch.
- Unpaid, a village may take up any village's time, whether or not a leader backs it.
- After each change, the first village in the alphabet that wants to switch goes next. It takes the
  time that's best for it, or of equals, the first in the alphabet. On a tie with its own, it stays.
- The leader with the most households wins, even if a time that no leader backs has more. Leaders
  who tie for the most share the win.
- Commands ignore case. A village's name can be cut short anywhere. A command, or the word `right`
  or `pact`, is typed in full or as its first letter, and `quit` only in full.
- If the input ends, the game stops as it does for `quit`, with exit code 0. Games aren't saved.
