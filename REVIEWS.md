# Reviews

## 2027-01-09, after "Let me sign a village as I buy it"

**No bug found.**

### What was tried

- 30,000 random games of the built program, with 2.2 million commands, against a separate model
  written for this review. They agreed on every switch, map, purse, price, refusal, `try`, `look`,
  `danger` row, rival's pact, list of survivors and verdict, two-way and three-way ties included.
  The offers included a coin under the price, the whole purse, and 2 or 3 coins left for a pact.
- In those games, every rival offer was legal, the Squire wasted no deal before the last season, and
  no other last move would have ended better for him, even after signing a pact. The model didn't
  judge the rivals' other choices of move.
- The 15 examples, the ticket's 8 cases and the README's two samples, which all match.
- Odd input: `p` as Pluck and as a pact, terms repeated or out of order, capitals, tabs, CR LF, NUL,
  signed and huge numbers, a 300 MB line, 100,000 tries in one turn (10 s), bad seeds, closed input,
  a full output device, and the game piped into itself. None caused a panic or a wrong move.

### For the owner to decide

README.md or NOTES.md names each of these, so none is counted as a bug.

1. **"No rival offer could cost you any" can be followed by one that does.** With `--seed 675`,
   `try hythe pact` ends with those words. After `offer hythe pact`, the Squire buys Nunney, his move
   ends the season, and Hythe drifts to Ripe time, pact and all. You fall from 7 households to 3. Had
   he passed, you'd have kept 7. A loss is counted before the season's end, though that always comes
   straight after his offer. In the random games, his offer cost households in this way after 2.5% of
   the moves that left `danger` empty. Should his rows count the season's end?
2. **A rival who pays more can cost you more than `try` says.** With `--seed 8652`, type
   `offer dunmow`, `offer fenny`, `sign garth`, `pass` and `try quarley pact`. It says "Then one rival
   offer could cost you 2." By the model, the Squire's 11 coins to Lydd would, but 12 of his 14 would
   cost you 5. He didn't make that offer, and this arose once in 180,000 moves. Should `danger` try
   offers above the price?
3. **After a `sign`, an offer with a pact is refused.** With `--seed 7`, type `offer garth`,
   `sign hythe` and `offer ickle pact`. It says "You can sign only one pact a season." The ticket says
   that any offer can carry a pact, and gives no new reason to refuse one, but an earlier ticket allows
   one pact a season. This is the open question in NOTES.md. The refusal costs nothing.
4. **`try` names a pact that wouldn't be signed.** With `--seed 1085`, type `offer garth right`,
   `offer fenny` and `try lydd pact`. It begins "If you paid Lydd 9 coins, and 3 coins for a pact:", but
   Lydd leaves again, so there'd be no pact and you'd keep the 3 coins. The lines below show it leaving,
   and the ticket asks for this heading. Should `try` also say that there'd be no pact?
