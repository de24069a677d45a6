#!/bin/sh
# Plays the built game, $PROGRAM. It runs in an empty folder.
set -eu

expect_text() {
  grep -qF -- "$2" "$1" || { echo "expected '$2' in $1, but got: $(tail -20 "$1")"; exit 1; }
}

# Prints the moves of a match with this many rounds.
moves() {
  echo random
  yes 'amber
study
beryl' | head -n $(($1 * 3))
  echo done
}

moves 12 | "$PROGRAM" --seed 1 > first
expect_text first 'The comets have passed'
expect_text first "The rivals' code"

# A seed repeats a match.
moves 12 | "$PROGRAM" --seed 1 > second
diff first second

# A very long match, against the rivals who think hardest.
moves 500 | "$PROGRAM" --seed 1 --rounds 500 --rivals ruthless > long
expect_text long 'Round 500 of 500'
expect_text long 'The comets have passed'

# A long match with one draft too many on every turn.
{
  echo random
  yes 'draft a,draft a,draft b,draft b,draft c,draft c,draft a,drafts,send 6,b' | head -n 200 | tr , '\n'
} | "$PROGRAM" --seed 1 --rounds 200 > drafted
expect_text drafted 'The comets have passed'
[ "$(grep -c '^Draft' drafted)" = 2400 ]
[ "$(grep -c 'made all 6 drafts' drafted)" = 200 ]

# Neither a huge line nor one that isn't text stops the game.
{ echo random; head -c 1000000 /dev/zero | tr '\0' '*'; printf '\n\377\376\n'; } | "$PROGRAM" > odd
expect_text odd 'give all ten flickers'
expect_text odd "That isn't a command"
expect_text odd 'Stopped in round 1'
