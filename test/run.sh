#!/bin/sh
# Plays the built game, $PROGRAM. It runs in an empty folder.
set -eu

expect_text() {
  grep -qF -- "$2" "$1" || { echo "expected '$2' in $1, but got: $(tail -20 "$1")"; exit 1; }
}

# Prints the moves of a match with this many rounds.
moves() {
  echo random
  yes 'amber
study
beryl' | head -n $(($1 * 3))
  echo done
}

moves 12 | "$PROGRAM" --seed 1 > first
expect_text first 'The comets have passed'
expect_text first "The rivals' code"

# A seed repeats a match.
moves 12 | "$PROGRAM" --seed 1 > second
diff first second

# A very long match, against the rivals who think hardest.
moves 500 | "$PROGRAM" --seed 1 --rounds 500 --rivals ruthless > long
expect_text long 'Round 500 of 500'
expect_text long 'The comets have passed'

# A long match with one draft too many on every turn.
{
  echo random
  yes 'draft a,draft a,draft b,draft b,draft c,draft c,draft a,drafts,send 6,b' | head -n 200 | tr , '\n'
} | "$PROGRAM" --seed 1 --rounds 200 > drafted
expect_text drafted 'The comets have passed'
[ "$(grep -c '^Draft' drafted)" = 2400 ]
[ "$(grep -c 'made all 6 drafts' drafted)" = 200 ]

# One signal all match, against the rivals who think least, with a done on every turn.
{
  echo '**.* *..* .*.*'
  yes '..**.*...*,done,a,done' | head -n 200 | tr , '\n'
} | "$PROGRAM" --seed 7 --rounds 200 --rivals dozy > repeated
expect_text repeated 'The comets have passed'
[ "$(grep -c 'at Amber already' repeated)" = 199 ]
[ "$(grep -c "isn't over yet" repeated)" = 399 ]

# Every code but the rivals' own is guessed, twice over.
winks='0000 0001 0010 0011 0100 0101 0110 0111 1000 1001 1010 1011 1100 1101 1110 1111'
real=$(echo random | "$PROGRAM" --seed 1 | awk '/from round/ { code = $4 " " $5 " " $6 } END { print code }' | tr '*.' 10)
for amber in $winks; do
  for beryl in $winks; do
    for coral in $winks; do echo "guess $amber $beryl $coral"; done
  done
done | grep -vF "$real" > guesses
{ echo random; cat guesses guesses; echo study; } | "$PROGRAM" --seed 1 > crossed
expect_text crossed 'Only one code fits'
expect_text crossed 'You -6718, Rivals 0.'
expect_text crossed 'never guessed, though only it fit'
[ "$(grep -c 'already guessed that' crossed)" = 3359 ]
[ "$(sed '1,/^Crossed off/d' crossed | grep -c '^  [*.]')" = 3359 ]

# Neither a huge line nor one that isn't text stops the game.
{ echo random; head -c 1000000 /dev/zero | tr '\0' '*'; printf '\n\377\376\n'; } | "$PROGRAM" > odd
expect_text odd 'give all ten flickers'
expect_text odd "That isn't a command"
expect_text odd 'Stopped in round 1'
