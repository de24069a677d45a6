# A Wink Between Planets

This is a terminal game of hiding signals in starlight. You and a computer partner agree on a code,
which gives each of three comets a different *wink* of four flickers, bright (`*`) or dark (`.`).
Each round you bury a wink in ten flickers, and your partner claims the comet whose wink comes
first:

    if Amber is **.*  then  ..**.*...*  reads as  ..[**.*]...*

Two rival planets compare your past signals with your partner's claims. If they pick the same comet,
they get there first and take its points. Then they signal, and you hunt them. The team with more
points wins, and the closing report shows every code and the moment that each was guessed.

## A short match
Build the game with `stet build`, and start it with `tmp/main --seed 7 --rounds 2`. After its
welcome, the match goes like this. You type the lines that are marked `>`, without that mark.

```text
Give your partner three different winks, for Amber, Beryl and Coral,
such as  **.* *..* .*.*  (or type random, or help).
> **.* *..* .*.*

=== Round 1 of 2 ===  You 0, Rivals 0
  Amber  **.*  worth 4
  Beryl  *..*  worth 2
  Coral  .*.*  worth 1
Your code is fresh. A change costs 5 points.
Your signal? (a comet, ten flickers, or draft)
> amber
Your sun flickers   **.*....**
Your partner reads  [**.*]....**  and sets off for Amber.
The rivals lie in wait at Beryl, in vain. You gain 4.

Their sun flickers  .*..*****.
Which comet will you race them to? (or study)
> coral
You wait at Coral, but they claim Beryl. They gain 4.

=== Round 2 of 2 ===  You 4, Rivals 4
  Amber  **.*  worth 3
  Beryl  *..*  worth 1
  Coral  .*.*  worth 4
952 codes fit your signals. A change costs 5 points.
Your signal? (a comet, ten flickers, or draft)
> coral ***
Your sun flickers   **...*.***
Your partner reads  **..[.*.*]**  and sets off for Coral.
The rivals lie in wait at Amber, in vain. You gain 4.

The rivals' past signals:
  Amber  none yet
  Beryl  .*..*****.
  Coral  none yet
Their sun flickers  .**..*.***
Which comet will you race them to? (or study)
> coral
They fly to Coral, and you're there first! You gain 4.

That was the last comet. You can still study their code, and guess it.
Type done to see the result.
> guess **.* **** .**.
That's their code! You gain 6 points.

=== The comets have passed ===
You 18, Rivals 4. Your planets win by 14!

Your code         Amber Beryl Coral
  from round 1    **.*  *..*  .*.*   never guessed (305 codes still fit)

The rivals' code  Amber Beryl Coral
  from round 1    **.*  ****  .**.   guessed in round 2, after 2 signals

The same sky again: --seed 7 --rounds 2 --rivals keen
```

That last guess was a lucky one. In a longer match, `study` helps you to work their code out.

## How to play
A match has 12 rounds unless you give `--rounds`. With `--rivals`, you can play against `dozy` or
`ruthless` rivals in place of `keen` ones. The same `--seed` and moves repeat a match.

Begin by typing a code, or `random`. A code is refused as ambiguous if two comets share a wink.
After that, you have these commands:

| Type | To |
|-|-|
| `amber`, or `a` | signal that comet in random decoys, or on the rivals' turn, race them to it |
| `amber *..*` | signal it, with decoys of your choice somewhere in the signal |
| `..**.*...*` | send exactly these flickers |
| `draft amber`, `draft amber *..*`, `draft ..**.*...*` | see how a signal would look to the rivals, for free, without sending it |
| `drafts`, or `draft` | list this turn's drafts |
| `send 2` | send that draft |
| `study`, `study mine` | see a team's signals, and the winks that still fit them |
| `try **** .... *.*.` | read the rivals' signals by a supposed code, for free |
| `guess **** .... *.*.` | name their code, for +6 points if it's right and -2 if not |
| `change **** .... *.*.`, `change random` | take a new code, for 5 points |
| `look`, `help` | see the prompt again, or list the commands |
| `done` | see the result, after the last race. Any earlier, it changes nothing |
| `quit`, or `exit` | end the match at any time, which reveals the codes |

**Signaling.** Both teams get the same three worths in a round. Decoys may overlap each other or the
wink, and your other winks make good ones, as long as they come after the real one. Don't send the
same ten flickers twice, because the rivals remember every signal since your last change, and will
be waiting at its comet.

**Drafting.** On your turn you can compare up to six signals before you send one:

    Draft 2  *...[*..*].*  means Beryl, worth 4
      Codes that fit read it as Amber 8, Beryl 5, Coral 60. Misleading.

These are the codes that `study mine` counts, each under the comet that it reads in the draft. A
draft is *Misleading* if another comet has more codes than yours, *Even* if yours ties for the most,
and otherwise *Plain*. The counts are odds, and no promise of where the rivals will go. Your own
comet's count is how many codes will still fit once you send it, and a third line warns you if the
rivals will then guess at your code. Drafting a comet again gives a different signal, while there is
one. Sending a signal or changing your code clears the drafts.

**Changing your code.** Once the rivals are on to you, risk a cheap comet or pay for a new code. You
can change on either team's turn, until your last signal is sent. A random change, yours or theirs,
always gives a different code. Typing the same winks is a fair bluff at the same price.

**Guessing theirs.** A code *fits* if it explains every claim since the team's last change, has a
wink in any signal that's on its way, and agrees with the verdicts on your guesses. A wrong guess is
crossed off until the rivals change their code, whatever you do meanwhile. `study` lists it apart,
`try` rules it out, and guessing it again is refused for free. After a right guess, only that code
fits until they change it. Once you know their code, you can take the prize for naming it, or keep
quiet and take their comets until they notice. After the last race, the match ends by itself as soon
as their code is guessed.

The dice are ordinary random numbers, and a seed that the game picks is below a billion. So a
program could find it from the worths, and work out the rivals' code. That spoils only your own
match.

## What's proved
These rules are proved for every match, as long as the game doesn't crash, which no proof rules out.
They're about what the game works out, once it has recognized your command.

- **Your partner** claims exactly the comet whose wink comes first, by the code that you typed. A
  code is refused exactly when it's ambiguous, and any other lets you signal every comet.
- **The rivals** never use your code, in any kind of move that the game has today. They go by your
  signals and your partner's claims, and use the verdict on a guess only to stop once they're right.
  They win the race for any signal that you've already sent since your last change.
- **Their code** stays secret until you guess it. Your prompts, the answers to your questions and
  any draft that you make are the same whichever code it is, among those that fit. The news of a
  move has neither their code nor where their wink was.
- **A code changes** only when its team pays the announced price. Your change is refused, for free,
  exactly when it's ambiguous or you have no signal left. A random change gives a different code.
- **Points** move only by a race, a guess or a change. A race pays the comet's worth to one team,
  and a guess is right exactly when it names the code. A question or a refused line changes nothing,
  not even the dice.
- **The notebook** works from exactly the codes that fit, and the real one always does. You never
  pay twice for a code that's crossed off.
- **A draft** that you send has the comet, the worth, the count for that comet and the warning that
  were worked out for it. Drafting changes nothing in the match or its dice.
- **A line ends the match** exactly when it's `quit` or `exit`, or when the races are over and you
  type `done` or have guessed their code. The closing report comes then and never earlier. It has
  the scores, every code, the round of each right guess, and the winner of a finished match.

## What's only tested
- Examples test that each command is recognized, that the program prints each reply and nothing
  else, and that the match above runs as shown. Every code that can be typed is tried.
- That the printed words and numbers agree with what the game worked out is mostly only tested.
  Whole matches are audited from their text alone, for the scores, the counts and lists in `study`,
  the verdicts of `try`, a draft's counts and warning, and the closing report.
- Generated matches are replayed without their drafts, and without their wrong guesses, to test that
  the rest of the match is the same.
- It's only tested that a list of drafts or a refused draft gives away no secret, when a draft is
  refused, that decoys which fit are accepted, that a seed repeats a match, that your random code is
  unrelated to the rivals', and how well each level plays.

That a random code has three different winks, and that the rivals find a comet to chase and a signal
to send, is checked as the game runs.

## Finding your way in the code
src/session.stet turns each line into a reply, and src/referee.stet keeps the score. In src/rules/,
each kind of rule has a file of claims with a file of tests beside it, such as ending.stet and
ending.tests. A rule that belongs to one module is claimed there, and tested in that module's .tests
file. src/transcripts.tests plays the matches that src/audit.tests audits. NOTES.md has the rules
that must always hold, and the finer ones that this page leaves out.

To check a change, run `stet prove --thorough` and then `stet test --thorough --scripts`.
