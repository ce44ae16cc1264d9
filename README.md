# Whose Noon Is It

This is a game for the terminal. Eighteen villages each ring noon by their own sun, and in six
seasons the railway comes. You lead the village of Corve against two computer leaders, the Abbess and
the Squire, and offer your neighbors coins or market rights to adopt your time. Villages gain by
agreeing with their trading partners, and suffer as the bell strays from their own midday, so one
conversion can tip several more. Whoever ends with the most households on their time wins, and the
final map shows which standards survived.

## Building and playing

You need the Stet toolchain. Build the game, and then start it:

    stet build
    tmp/main             # a random valley
    tmp/main --seed 7    # the same valley each time

This example buys Garth in valley 7, and then asks what the rivals could do:

    printf 'offer garth\ndanger\nquit\n' | tmp/main --seed 7

After the opening map, it shows that buying one village wins four:

    You paid Garth 6 coins.
      Garth turns from its own noon to Corve time (benefit 0 -> 1).
      Hythe tips from its own noon to Corve time (benefit 0 -> 3).
      Dunmow tips from its own noon to Corve time (benefit 0 -> 2).
      Lydd tips from its own noon to Corve time (benefit 0 -> 2).

The rivals move, the next season begins, and `danger` shows where you're weak:

    Rival         Village  Payment                      You'd lose
    ~ The Squire  Hythe    10 coins and a market right          13
    + The Abbess  Lydd     7 coins                               4
    ~ The Squire  Lydd     7 coins                               3
    + The Abbess  Garth    3 coins                               1

| Type | To |
|-|-|
| `offer garth` | pay Garth its price, which is the fewest coins that it would take |
| `offer garth 9`, `offer garth right`, `offer garth 3 right` | pay more, give a market right, or both |
| `offer garth pact`, `o g 3 r p` | buy Garth on any of those terms, and sign it for 3 coins more |
| `try garth` | see who would follow, on any of those terms, and the greatest loss that `danger` would then show |
| `danger` | see the rival offers that could cost you households now |
| `sign hythe` | pay Hythe 3 coins for a pact, and still have your move |
| `look garth` | see what each time is worth to a village |
| `pass`, `map`, `help`, `quit` | save your coins, see the map again, read the rules, or leave |

### Seasons and the map

Each season you move first, then the Abbess, and then the Squire, whose move ends the season. A move
is a pass, or one deal with a neighbor, which is a village that has a road to one on your time.

The coins that you pay a village are its gift. It spends half of that as each season ends, and all of
it as the railway comes, so use coins to tip a cluster that will hold itself.

On the map, `#` marks your bloc, `+` the Abbess's and `~` the Squire's. The leaders' own villages,
their seats, are in capitals. A road shows its trade, and is doubled where both ends agree.

### Pacts

Before their move, each leader can sign one pact a season with a village on their time. Its 3 coins
are added to the village's gift, and it adds nothing else to the village's benefit. The map shows the
village's noon in brackets, as in `#[12:00]#`. Nobody may bargain with a village under a pact, but it
can still be tipped, or drift away. The pact outlasts the gift. It ends with no refund as soon as the
village switches, even if it comes straight back.

To sign a village as you buy it, end the offer with `pact`. The village weighs the offer alone, so its
price is the same, but your purse has to cover the 3 coins too. It signs once the villages have
settled. If it has left your time by then, there's no pact and you keep the 3 coins. `try garth pact`
counts the pact in its last line, or tells you if there'd be none. Your rivals may add a pact to an
offer too, but they never choose to.

### Danger

`danger` is free. It tries each offer that a rival could afford now, at its price, with a market right
only if their coins won't do, and lists those that would leave you fewer households.

The Squire's move ends the season, so each of his rows shows the greater of two losses: what you'd
lose at once, and how many fewer households you'd have after the season's end than if he passed. Both
start from the valley as it stands. The last line of a `try` counts in the same way, and so does the
table from which the Abbess chooses her pact.

### Limits

- There's one pact a season, so an offer that would bring a second is refused whole.
- Any pact may come to nothing, whether it's yours or a rival's.
- Your rivals' pacts may leave you no neighbor to bargain with, even for the rest of the game.
- `danger` is no forecast, and an empty table doesn't mean that you're safe. It tries no higher
  offers, nor one rival after the other. It leaves out a pact that the Squire signs first, and villages
  that would leave even if he passed.
- The figure "without gifts" is no forecast either. It spends every gift at once, and gifts that run
  out season by season can leave a different map.
- The seats aren't equally strong, and nothing makes up for that.

## What's proved

The brief's three rules are proved, for you and for the computer leaders alike:

1. **A village switches only when its own benefit, including payments, strictly improves.**
2. **Villages reconsider one at a time until none wants to change,** and that always comes to an end.
3. **Every accepted payment is made once and in full from the offering leader's purse.**

The rules below are proved too. The orders that they mention are in [NOTES.md](NOTES.md).

**Villages and turns**

- Villages switch in the right order, each to its best time, and a seat never switches.
- The leaders move in order. A season's end halves each gift, and no gift outlasts the game.
- Purses start equal, and change only by payments and the income between seasons.
- The game keeps a true record of every payment and switch that a move brings.

**Offers and pacts**

- A neighbor takes an offer exactly when it gains, the leader can pay, and no second pact would follow.
- A village's price is the fewest coins that it would gain by.
- A refused offer or `sign` changes nothing, and has the first reason that applies. An offer that's
  refused for too few coins would be accepted from a purse that held them.
- The neighbors table has a row for each village that you may bargain with, and for no other.
- Nobody can buy a village under a pact, and a pact ends exactly when its village switches.
- A leader signs at most one pact a season, and pays for it once and in full. They can always afford
  to `sign`, and they keep their move.
- An offer's pact changes no switch, and is signed exactly when the village ends on the leader's time.
  If it wouldn't be signed, `try` says so.

**Looking ahead**

- Each row of `danger` is an offer that the rival could really make, with its true loss. The rows are
  in order, and none is missing for an offer of the kind that it tries.
- If the Squire made such an offer now, and the season ended with fewer households for you than after
  his pass, then it has a row with at least that loss.
- The valley "without gifts" is what the villages would freely settle on with every gift spent.

**The computer leaders**

- Their pacts and moves are never refused, and they overlook no neighbor that they could buy.
- They sign only a village that a rival with a move to come could buy, at a loss of 4 households or more.
- Before the last season, no deal of the Squire's ends the season just as a pass would, or with fewer
  households for him.
- On the last turn, he wins if any move would win, and otherwise ties if any would tie. He makes a deal
  only if it ends better for him than a pass.

**The ending**

- The leaders with the most households win, and the last words name the winner or say that it's a tie.
- The final map and the count of surviving times come from the times that the villages ended on.

## What's only tested

- **Reading and printing.** The proofs cover what the game works out. Reading commands, drawing the
  map, and the words and figures of the story, the tables and the refusals are tested.
- **`try` and `danger`.** Tests check that `try` tells what `offer` would do, and that `danger` lists no
  row twice.
- **The computer's judgment.** Tests check that it finds tipping points, weighs what it pays, signs the
  right village whenever it should, and adds no pact to an offer.
- **The valley's layout,** which includes that the villages are listed in alphabetical order and start
  on their own noons.
- **The numbers in the rules.** The proofs take the six seasons, the opening purse, the income and the
  cost of giving up a village's own noon from the code.
- **That the game doesn't crash.** Indexes and arithmetic that aren't proved safe are checked as it runs.

Random games are compared, switch by switch, with a slow model of the rules. An audit also follows
whole games by their printed story, and checks each map, pact, score, purse and verdict against it.

## Finding your way in the code

Run `stet prove --thorough` and then `stet test --thorough --scripts` to check a change.

| In src/ | You'll find |
|-|-|
| valley, survey, leaders | the land, how a seed lays it out, and who leads |
| clocks, board, game | the rules for villages, for offers and pacts, and for turns |
| danger, rivals, rivals/ | the danger table, and each of the computer's three decisions |
| main, commands, views, story, map, help | what's read and printed |
| proofs/ | the lemmas, which you can skip when you read the rules |
| played/ | tests that type into the real game, with a file for each subject, and the audit |
| model.tests, samples.tests | the slow model, and the helpers that the other tests share |
