#!/bin/sh
# Plays the built program, $PROGRAM, in an empty folder.
set -e

"$PROGRAM" --help | grep -q -e --seed

# Each season the player looks around, signs the first pact that's allowed, and then takes
# the first deal that's accepted, with a pact if they can.
season() {
  printf 'help\nlook corve\ntry garth right\ntry garth 1 right pact\ndanger\n'
  for village in a b d e f g h i j k l m n p q; do echo "sign $village"; done
  for village in a b d e f g h i j k l m n p q; do echo "offer $village pact"; done
  for village in a b d e f g h i j k l m n p q; do echo "offer $village"; done
  echo pass
}

for seed in 0 1 2 3 4 5 6 7 8 9 -9223372036854775808 9223372036854775807; do
  for _ in 1 2 3 4 5 6; do season; done > moves
  "$PROGRAM" --seed "$seed" < moves > game
  tail -n 1 game | grep -q '^The timetable is printed in '
  if grep '.\{81\}' game; then echo "valley $seed has lines over 80 columns"; exit 1; fi
  "$PROGRAM" --seed "$seed" < moves | cmp - game
done

# A huge line, and one that isn't text, are mistakes like any other.
{ head -c 10000000 /dev/zero | tr '\0' x; printf '\n\377\376\n'; } | "$PROGRAM" > game
test "$(grep -c "That isn't a command" game)" = 2
