# Notes

## Rules that must always hold

1. A village switches only when its own benefit, including payments, strictly improves.
2. Villages reconsider one at a time until none wants to change, and that always comes to an end.
3. Every accepted payment is made once and in full from the offering leader's purse, and nobody spends
   what they don't have.
4. An offer that's refused costs nothing and changes nothing. There's neither a deal nor a pact, and I
   still have my coins and my move.
5. When I'm told "That takes N coins", the same offer would be accepted if I had N coins.
6. The neighbors table lists every village that I may bargain with, and no other.
7. No leader can buy a village that's under a pact, at any price.
8. A leader signs at most one pact a season, and pays for it once and in full.
9. An offer that's accepted with a pact moves the same villages as it would without one.
10. `try` tells what the same `offer` would do.
11. Each row of `danger` is an offer that the rival could really make, with the loss that would really
    follow, and no row is missing. So if it's empty, no Squire's offer that it tries would end the
    season with fewer households for me than his pass.
12. Computer leaders play by the same rules as I do.
13. Before the last season, the Squire never pays for a deal that ends the season with the villages
    just as a pass would leave them, or with fewer households for him than a pass.
14. The Squire's last deal always ends better for him than a pass.
15. The final map and the winner are what the villages really chose.

## Other rules

### Villages

- The game's `help` gives the formula for a village's benefit.
- A gift counts toward a village's benefit while it keeps the time that it was paid for. If it leaves,
  even within the same move, it forfeits what's left, and the leader gets nothing back.
- Unpaid, a village may take up any village's time, whether or not a leader backs it.
- After each change, the first village in the alphabet that wants to switch goes next. It takes the
  time that's best for it, or of equals, the first in the alphabet. On a tie with its own, it stays.
- A seat holds its leader's own market, which is worth so much that it never wants to switch.

### Purses and the score

- Each leader starts with 10 coins and 2 market rights, and gets 6 coins between seasons. Coins that
  are left at the end count for nothing.
- A market right is a payment. It comes out of the same purse as coins, once.
- A time that no leader backs can't win, even if it has the most households. Leaders who tie for the
  most share the win.

### Refusals

- `offer` and `try` refuse with the first reason that applies: the village already keeps your time,
  is a rival's seat, has signed a pact with a rival, or has no road to your bloc; you have no market
  right left; the village would be no better off; it would bring your second pact this season; you
  have too few coins, counting the 3 for any pact that you asked for.
- `sign` refuses with the first reason that applies: the village doesn't keep your time, is your seat,
  or has already signed; you've signed a pact this season.

### Pacts and `danger`

- An offer's pact is signed even if its village left and came back while the villages settled. One
  that isn't signed doesn't count as a second pact.
- A `try` with a pact that would be accepted but sign nothing says so just before "You'd have", as in
  "Lydd would sign no pact, and you'd keep those 3 coins."
- `danger` tries offers with no pact, to any village that the rival could buy, whether or not it's
  yours. It counts a loss once the villages have settled. The greatest comes first, then by village
  name, then the Abbess before the Squire.

### The computer leaders

- Before its move, a computer leader signs the village in the first row of its own danger table that
  keeps its time and would cost it 4 or more households. Only the rows of a rival who has a move to
  come are counted. So in the last season the Abbess counts the Squire's alone, and he signs none.
- Until the last move, a computer leader weighs one deal ahead, and doesn't look at a reply.
- The Squire leaves out the deals that rule 13 bars, and makes the best of his other moves. That rule
  compares each village's time, gift, market right and pact, so he may pay just to make a village
  forfeit a rival's gift, right or pact. It doesn't bind the Abbess, whose deals may come to nothing.
- On the game's last turn, the Squire makes his most promising deal if it ends better than a pass,
  with a better result or with the same result and more households of his own. Otherwise he passes.
  But if another offer would give him a better result than that, he makes it. A win is better than a
  tie, and a tie than a loss.

### Commands

- Commands ignore case. A village's name can be cut short anywhere. A command, or the word `right`
  or `pact`, is typed in full or as its first letter, and `quit` only in full.
- If the input ends, the game stops as it does for `quit`, with exit code 0. Games aren't saved.
