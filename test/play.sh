#!/bin/sh
# Plays the built game, $PROGRAM, through a pipe.
set -eu

expect_text() {
  grep -qF -- "$1" out || { echo "expected '$1', but got:"; cat out; exit 1; }
}

# A player who never looks at the questions is found out.
yes 2 | head -n 40 | "$PROGRAM" --seed 7 > out
expect_text '=== FOUND OUT ==='
expect_text '| BRAMBLE, AT THE BOTTOM'

# An excuse that's sent through the burrow gets a doubt dropped.
printf '%s\n' 2 2 1 '1 3' bluff 2 1 2 1 1 1 4 | "$PROGRAM" --seed 7 > out
expect_text '=== LAP 5 OF 9 === Doubts: 0 of 3 ==='

# The story has a summary, which knows of an excuse that he has accepted.
printf '%s\n' 2 2 2 none bluff 1 1 2 1 2 1 2 2 1 1 1 2 story | "$PROGRAM" --seed 7 > out
expect_text "    have never married (last night). That's been explained."

# Neither a huge line nor bytes that aren't text cost a turn.
{ head -c 20000000 /dev/zero | tr '\0' '1'; printf '\n\377\376\n3\n'; } | "$PROGRAM" --seed 7 > out
expect_text 'YOU:  A lawnmower.'
test "$(grep -c 'The hare waits' out)" = 2

# Input that can't be read stops the game at its first question, with an error and no record.
status=0
"$PROGRAM" --seed 7 < . > out 2> errors || status=$?
test "$status" = 1
test "$(tail -n 1 out)" = 'Invent something. (1, 2 or 3)'
test "$(grep -c 'WHAT YOU BOTH SAID' out)" = 0
grep -q '^hedgehog: ' errors

# The seed is shown while the game still waits for its first answer, even through a pipe.
mkfifo typed printed
"$PROGRAM" < typed > printed &
exec 3> typed 4< printed
timeout 20 sed '/^Invent something/q' <&4 > out
kill $!
exec 3>&- 4<&-
options=$(sed -n '2s/^To run this race again: //p' out)
"$PROGRAM" $options < /dev/null | sed '/^Invent something/q' | cmp - out

"$PROGRAM" < /dev/null > out
expect_text 'To run this race again: --seed '
