# Whose Noon Is It

A terminal game. Eighteen villages each ring noon by their own sun, and in six seasons the railway
comes. You lead Corve against two computer leaders, and offer your neighbors coins or market rights
to adopt your time. Villages gain by agreeing with their trading partners, and suffer as the bell
strays from their own midday, so one conversion can tip several more. Whoever ends with the most
households on their time wins, and the final map shows which standards survived.

## Playing

    stet build
    tmp/main             # a random valley
    tmp/main --seed 7    # the same valley each time

In valley 7, `offer garth` buys one village and wins four:

    You paid Garth 6 coins.
      Garth turns from its own noon to Corve time (benefit 0 -> 1).
      Hythe tips from its own noon to Corve time (benefit 0 -> 3).
      Dunmow tips from its own noon to Corve time (benefit 0 -> 2).
      Lydd tips from its own noon to Corve time (benefit 0 -> 2).

| Type | To |
|-|-|
| `offer garth` | pay Garth the fewest coins that it would take |
| `offer garth 9`, `offer garth right`, `offer garth 3 right` | pay more, give a market right, or both |
| `try garth` | see who would follow, on any of those terms |
| `look garth` | see what each time is worth to a village |
| `pass`, `map`, `help`, `quit` | save your coins, see the map again, read the rules, or leave |

On the map, `#` is your bloc, `+` the Abbess's and `~` the Squire's, and seats are in capitals. A
road shows its trade, and is doubled where both ends agree. Coins hold a village only until it has
spent them, so use them to tip a cluster that will hold itself.

## What's proved

- A village switches only when its own benefit, including payments, strictly improves. That covers
  taking an offer, following others, and drifting away at a season's end.
- Villages reconsider one at a time, that always ends, and then none wants to change.
- An accepted payment leaves the offering leader's purse once and in full, and the village gets all
  of it. Nothing else enters or leaves a purse, apart from the income between seasons.
- A neighbor takes an offer exactly when the leader can pay it and the village gains by it. Its
  price is the fewest coins that it would gain by. A refused offer changes nothing, not even the turn.
- The winners are the leaders with the most households on their time.

These hold for the computer's moves as they do for yours.

## What's only tested

Reading commands, and all that's printed: the map, the tables and the story. Also the valley's
layout, the order of turns, how much of a gift is spent when, that a seat never changes its time, and
that computer leaders find tipping points. That their offers are accepted is tested, and checked at
run time. Random games are compared with a slow model of the rules.
