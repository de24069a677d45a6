# A Wink Between Planets

A terminal game of hiding signals in starlight. You and a computer partner agree on a code, with
one *wink* of four flickers for each of three comets. Each round you bury a wink in ten flickers,
and your partner claims the comet whose wink comes first:

    if Amber is **.*  then  ..**.*...*  reads as  ..[**.*]...*

Two rival planets compare your past signals with your claims. If they pick the same comet, they get
there first and take its points. Then they signal, and you hunt them. The match ends with the
scores, every code, and the moment that each was guessed.

## Playing

    stet build
    tmp/main
    tmp/main --rivals dozy --rounds 8 --seed 11

The rivals are `dozy`, `keen` (the default) or `ruthless`. A match has 12 rounds unless you say
otherwise, and the same seed and moves repeat it. Begin by typing a code, such as `**.* *..* .*.*`,
or `random`. Then:

| Type | To |
|-|-|
| `amber`, or `a` | signal that comet in random decoys, or on the rivals' turn, race them to it |
| `amber *..*` | signal it, with decoys of your choice somewhere in the signal |
| `..**.*...*` | send exactly these flickers |
| `study`, `study mine` | see a team's signals, and the winks that still fit them |
| `try **** .... *.*.` | read the rivals' signals by a supposed code, for free |
| `guess **** .... *.*.` | name their code, for +6 points if it's right and -2 if not |
| `change **** .... *.*.`, `change random` | take a new code, for 5 points |
| `look`, `help`, `quit` | see the prompt again, list the commands, or end the match |

Your other winks make good decoys, as long as they come after the real one. Once the rivals are on
to you, risk a cheap comet or pay for a new code. And once you know theirs, you can take the prize
for naming it, or keep quiet and take their comets until they notice.

## What's proved
- A partner claims exactly the comet whose wink comes first in the signal. When you name a comet,
  the signal that's sent for you means that comet.
- A code is refused exactly when two comets share a wink. With any other, a signal that begins with
  a comet's wink means that comet.
- The rivals' chase and guess are worked out from your signals, your partner's claims, their level
  and their own dice, and nothing else. That their dice don't depend on your code is only tested.
- A team's code changes only when it pays the price of a change, exactly. That the screen announces
  the same price is only tested.
- A race pays the comet's worth to one team: the chasers if they picked it, and otherwise the
  senders. A move that the referee refuses changes nothing.
- A guess is right exactly when it names the code, and pays or costs the set amount. The round of a
  right guess is recorded, and never changed.
- The codes that `study` works out are exactly those that fit a team's signals, and the real code
  always fits.

## What's only tested
Reading commands, and all that's printed, including the closing report, which tests audit against
whole matches. Also that both teams get the same three worths in a round, that the decoys you ask
for are in the signal, and how well each level plays. That a signal is found for each comet, and
that the rivals' moves are legal, is checked at run time.
