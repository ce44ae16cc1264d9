# Reviews

## 2027-01-09, after "Let me sign a village as I buy it"

**No bug found.**

### What was tried

- 30,000 random games of the built program, with 2.2 million commands, against a separate model
  written for this review. They agreed on every switch, map, purse, price, refusal, `try`, `look`,
  `danger` row, rival's pact, list of survivors and verdict, two-way and three-way ties included.
  The offers included a coin under the price, the whole purse, and 2 or 3 coins left for a pact.
- In those games, every rival offer was legal, the Squire wasted no deal before the last season, and
  no other last move would have ended better for him, even after signing a pact. The model didn't
  judge the rivals' other choices of move.
- The 15 examples, the ticket's 8 cases and the README's two samples, which all match.
- Odd input: `p` as Pluck and as a pact, terms repeated or out of order, capitals, tabs, CR LF, NUL,
  signed and huge numbers, a 300 MB line, 100,000 tries in one turn (10 s), bad seeds, closed input,
  a full output device, and the game piped into itself. None caused a panic or a wrong move.

### For the owner to decide

README.md or NOTES.md names each of these, so none is counted as a bug.

1. **"No rival offer could cost you any" can be followed by one that does.** With `--seed 675`,
   `try hythe pact` ends with those words. After `offer hythe pact`, the Squire buys Nunney, his move
   ends the season, and Hythe drifts to Ripe time, pact and all. You fall from 7 households to 3. Had
   he passed, you'd have kept 7. A loss is counted before the season's end, though that always comes
   straight after his offer. In the random games, his offer cost households in this way after 2.5% of
   the moves that left `danger` empty. Should his rows count the season's end?
2. **A rival who pays more can cost you more than `try` says.** With `--seed 8652`, type
   `offer dunmow`, `offer fenny`, `sign garth`, `pass` and `try quarley pact`. It says "Then one rival
   offer could cost you 2." By the model, the Squire's 11 coins to Lydd would, but 12 of his 14 would
   cost you 5. He didn't make that offer, and this arose once in 180,000 moves. Should `danger` try
   offers above the price?
3. **After a `sign`, an offer with a pact is refused.** With `--seed 7`, type `offer garth`,
   `sign hythe` and `offer ickle pact`. It says "You can sign only one pact a season." The ticket says
   that any offer can carry a pact, and gives no new reason to refuse one, but an earlier ticket allows
   one pact a season. This is the open question in NOTES.md. The refusal costs nothing.
4. **`try` names a pact that wouldn't be signed.** With `--seed 1085`, type `offer garth right`,
   `offer fenny` and `try lydd pact`. It begins "If you paid Lydd 9 coins, and 3 coins for a pact:", but
   Lydd leaves again, so there'd be no pact and you'd keep the 3 coins. The lines below show it leaving,
   and the ticket asks for this heading. Should `try` also say that there'd be no pact?

## 2027-01-09, a second look: the rivals' judgment, and a real terminal

**No bug found.** The four questions above still stand.

### What was tried

- The rivals' choices, which the last review didn't judge. A new model predicted every pact and move
  of theirs in 30,000 games (seeds 0 to 5,999), against five kinds of player: one who hoards, one who
  plays as they do, one who looks at their replies, a spoiler and a random one. The built program
  matched on every payment, switch, leaders' table and verdict, and no line passed 80 columns. The
  model's weights came from the code, so each rival move was also compared with a pass, to find bad ones.
- A real terminal: Ctrl-D and Ctrl-C on an empty or half-typed line, backspace, an arrow key, pasted
  moves, stop and continue, a resize signal and a hangup. Also pipes fed a byte at a time, input that's
  non-blocking or a folder, a last line with no newline, and two minutes idle at the prompt.
- 300 games with no `--seed`, each replayed exactly from the valley number that it printed.
- Offers with a pact on either side of the largest sum that can be typed, 2^56 coins.

### For the owner to decide

Each follows the rules in NOTES.md or README.md, so none is counted as a bug. What "would" have
happened comes from the model.

5. **A Squire who can't win may take your win and gain nothing.** With `--seed 270`, type
   `offer garth`, `offer marden right pact`, `offer lydd pact`, `offer quarley pact`, `pass` and
   `offer dunmow`. You lead the Abbess 28 to 26. He pays Ickle 36 coins, it leaves him at once, and he
   ends on 4 households, as a pass would have left him. You lose, 20 to 26. His last deal gave the
   player's win to the Abbess in 239 games, and in 82 of those he gained no household. Should he pass
   when his last deal gains him nothing?
6. **Pacts can shut you out of the game.** With `--seed 157`, pass three times. The rivals have signed
   all four of Corve's neighbors, and for the last three seasons you can neither offer nor sign, with
   28 coins or more and both rights. In 242 games the player had no neighbor for at least the last two
   seasons. Most were hoarders, and none was of the two kinds that played to win from the start.
   Should the help warn of this, or a seat always keep one neighbor open?
7. **The Squire still pays for things that the season's end undoes.** With `--seed 925`, type
   `offer garth` and `offer kersey right pact`. He gives Pluck 4 coins and a market right. It turns to
   your time at once, and takes his Quarley along: he has 10 households to your 24, where a pass would
   have left 14 to 16. With `--seed 220`, type `offer garth`, `offer kersey right` and
   `offer marden right pact`. He signs Hythe, passes, and Hythe leaves. His rule bars only deals that
   change nothing. In all, 54 deals left him fewer households than a pass, and 154 pacts
   ended within his own turn. Should he judge both by how the season would end?
8. **The Abbess can lose the game by guarding against you after your last move.** With `--seed 273`,
   type `pass`, `offer dunmow 10`, `offer dunmow 12 right`, `offer garth 2 right`, `pass` and `pass`.
   She spends 3 of her 6 coins to sign Fenny, which the Squire can't reach, makes no offer, and loses
   19 to 21. Without the pact she'd have won. Such a pact cost her 78 games. Should her last pact
   count only the Squire?

One more gap that README.md names was seen just once: the Abbess's move opening the way for the
Squire's. With `--seed 4756`, type `offer dunmow 7 right pact`, `offer marden 4 right`, `offer ickle 1`,
`offer pluck 2`, `sign hythe`, `offer brill 2` and `try hythe 12 pact`. It says that no rival offer
could cost you any. Make that offer, and after her move the Squire tips Hythe away. This goes with 1.
