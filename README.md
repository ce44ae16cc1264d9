# Whose Noon Is It

A terminal game. Eighteen villages each ring noon by their own sun, and in six seasons the railway
comes. You lead Corve against two computer leaders, and offer your neighbors coins or market rights
to adopt your time. Villages gain by agreeing with their trading partners, and suffer as the bell
strays from their own midday, so one conversion can tip several more. Whoever ends with the most
households on their time wins, and the final map shows which standards survived.

## Playing

    stet build
    tmp/main             # a random valley
    tmp/main --seed 7    # the same valley each time

In valley 7, `offer garth` buys one village and wins four:

    You paid Garth 6 coins.
      Garth turns from its own noon to Corve time (benefit 0 -> 1).
      Hythe tips from its own noon to Corve time (benefit 0 -> 3).
      Dunmow tips from its own noon to Corve time (benefit 0 -> 2).
      Lydd tips from its own noon to Corve time (benefit 0 -> 2).

| Type | To |
|-|-|
| `offer garth` | pay Garth the fewest coins that it would take |
| `offer garth 9`, `offer garth right`, `offer garth 3 right` | pay more, give a market right, or both |
| `offer garth pact`, `o g 3 r p` | buy Garth on any of those terms, and sign it for 3 coins more |
| `try garth` | see who would follow, on any of those terms, and the greatest loss that `danger` would then show |
| `danger` | see the rival offers that could cost you households now |
| `sign hythe` | pay Hythe 3 coins for a pact, and still have your move |
| `look garth` | see what each time is worth to a village |
| `pass`, `map`, `help`, `quit` | save your coins, see the map again, read the rules, or leave |

On the map, `#` is your bloc, `+` the Abbess's and `~` the Squire's, and seats are in capitals. A
road shows its trade, and is doubled where both ends agree. Coins hold a village only until it has
spent them, so use them to tip a cluster that will hold itself.

### Danger and pacts

`danger` is free. It tries each offer that a rival could afford now, at its price, with a market
right only if their coins won't do, and lists those that would leave you fewer households. After
`offer garth` in valley 7:

    Rival         Village  Payment                      You'd lose
    ~ The Squire  Hythe    10 coins and a market right          13
    + The Abbess  Lydd     7 coins                               4
    ~ The Squire  Lydd     7 coins                               3
    + The Abbess  Garth    3 coins                               1

The Squire's move ends the season, so each of his rows shows the greater of two losses: what you'd
lose at once, and how many fewer households you'd have after the season's end than if he passed. Both
start from the valley as it stands, and the last season's end spends every gift. The last line of a
`try` counts in the same way, and so does the table from which the Abbess chooses her pact.

The table is no forecast. A rival may pay more or do something else, and each move and each season's
end changes it.

Before your move you can sign one pact a season, with a village on your time, and so can your rivals.
The 3 coins are added to its gift, and the map shows its noon in brackets: `#[12:00]#`. Nobody may
bargain with a village under a pact, but it can still be tipped, or drift away. The pact outlasts the
gift, and ends as soon as the village switches, with no refund.

To sign a village as you buy it, end the offer with `pact`, or `p`. The village weighs the offer alone,
so its price is the same, but your purse has to cover the 3 coins too. It signs once the villages have
settled. If it has left your time by then, there's no pact and you keep the 3 coins. This is your one
pact for the season, so after a `sign`, an offer that would bring a second is refused. `try garth pact`
counts the pact in its last line, or tells you if there'd be none. Your rivals may add a pact to an
offer too, but don't choose to.

### Limits

- There's one pact a season, so an offer that would bring a second is refused whole.
- `danger` tries no higher offers, nor one rival after the other.
- Your rivals' pacts may leave you no neighbor to bargain with, even for the rest of the game.
- Any pact may come to nothing, whether it's yours or a rival's.
- The seats aren't equally strong, and nothing makes up for that.

## What's proved

These rules hold for the computer leaders as they do for you. The proofs cover what the game works
out. Reading what you type and printing the answers are only tested, as the next section says.

**Villages**

- A village switches only when its own benefit, including payments, strictly improves. That covers
  taking an offer, following others, and drifting away at a season's end.
- Villages reconsider one at a time until none wants to change, and that always comes to an end. The
  first village that wants to switch goes next, and takes its best time, or the first of equals.
- A seat never changes its time, whatever the seed.

**Offers**

- A neighbor takes an offer exactly when it gains by it, the leader can pay for it and for any pact
  that it asks for, and it wouldn't bring a second pact that season.
- A village's price is the fewest coins that it would gain by.
- An accepted payment leaves the offering leader's purse once and in full, and the village gets all
  of it. The purses start equal, and change only by payments and the income between seasons.
- A refused offer changes nothing: there's no deal and no pact, and you keep your coins and your move.
- An offer or a `sign` is refused for the first reason that applies, in the order that NOTES.md gives.
  If that's too few coins, the same offer would be accepted from a purse that held them.
- The neighbors table has a row for each village that you may bargain with, and for no other.

**Pacts**

- No leader can buy a village that's under a pact, at any price.
- A leader signs at most one pact a season, by `sign` or with an offer. Its 3 coins go from their purse
  to the village's gift, once and in full.
- You always have the coins to `sign`, and you keep your move. A refused `sign` changes nothing.
- An offer that's accepted with a pact would be accepted without one, and the same villages would make
  the same switches. The pact is signed, and paid for, exactly when the village keeps the leader's time
  once the villages have settled.
- A pact adds nothing but its coins to a village's benefit. It outlasts the gift, and ends exactly
  when the village switches, even if it comes back.

**Looking ahead**

- Each row of `danger` is an offer that the rival could really make now, with the households that
  you'd have lost once the villages had settled, or for the Squire, the greater of his two losses. The
  rows come in the order that NOTES.md gives.
- `danger` misses no such offer at a village's price, with a market right only if coins won't do.
- If the Squire made such an offer in the valley as it stands, and the season ended with fewer
  households for you than after his pass, then it has a row, with at least that loss. So if the table
  is empty, none would. That doesn't prove that you're safe: it leaves out higher offers, one rival
  following the other, a pact that he signs first, and villages that would leave even if he passed.
- If an offer with a pact would be accepted but sign nothing, `try` says so.
- The valley "without gifts" is what the villages would freely settle on if every gift were spent at
  once. It's no forecast: gifts that run out season by season can leave a different map.

**Turns and the ending**

- You move first, then the Abbess, then the Squire, whose move ends the season. Each gift is then
  halved, rounding down, and no gift outlasts the game.
- The game records every switch that a move brings, and records it truly: who paid what, which time
  each village left, and its benefit before and after. The story is printed from that record.
- The winners are the leaders with the most households on their time. The ending comes only once the
  game is over, and its last words name the winner and their time, or say that it's a tie.
- The final map is drawn from the times that the villages ended on.
- The count of survivors has each time that's still kept, once, with the right number of villages and
  households, and the most households first.

**The computer leaders**

- The pact and the move that a computer leader chooses are never refused.
- It signs only a village that a rival with a move to come could buy, at a loss of 4 households or
  more. So in the last season, the Abbess guards against the Squire alone.
- The offers that it chooses from leave out no neighbor that it could buy.
- Before his last move, the Squire never makes a deal that ends the season with every village on the
  same time, gift, market right and pact as a pass would have, nor one that ends it with fewer
  households for him than a pass.
- On the game's last turn, he signs no pact before his move. He wins if any offer or a pass would win,
  and otherwise ties if any would tie.
- His last deal always ends better for him than a pass: with a better result, or with the same result
  and more households.

Settling and playing a move are proved to end, but the program isn't proved never to crash. Indexes and
arithmetic that the compiler can't prove safe are checked as it runs.

## Where the proofs stop, and what's only tested

- **What's printed.** Apart from the ending's last words, and `try`'s line that there'd be no pact,
  the proofs stop before anything is turned into text. Drawing the map, the story, the table of
  survivors and the figures in every table are only tested. One test follows whole games by their
  printed story, and checks each map, pact, score, purse, list of neighbors and verdict against it.
- **That `try` tells what `offer` would do.** Tests compare it with really making the offer, with a
  pact and without. That includes that it never says there'd be no pact when there would be one.
- **That `danger` and `try` count the right season's end,** with half of each gift spent or all of it.
- **That no row of `danger` is listed twice.** A test compares the rows with really making each
  rival's offers.
- **A refusal's words,** and that `offer`, `try` and `sign` print the proved reason. A test reads the
  figure that each refusal quotes, saves up and makes that offer.
- **Reading commands,** and that each one reaches the game that's being played.
- **The valley's layout.** That includes that its villages are listed in alphabetical order, which is
  what "first" means above, and that each starts on its own noon.
- **The numbers in the rules:** six seasons, the opening purse, the income, and the 5 that it costs a
  village to give up its own noon. The proofs take these from the code.
- **The computer's judgment before the last move:** that it finds tipping points, prefers a bloc that
  would hold without gifts, and weighs what it pays, and that the Squire still makes the best of the
  deals that he doesn't leave out.
- **That the Squire still makes a last deal that gains him only households.**
- **The computer's pacts:** which village it signs, that it signs whenever it should, and that it never
  adds a pact to an offer, even on the last turn.

Random games are also compared, switch by switch, with a slow model of the rules.
