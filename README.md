# A Wink Between Planets

A terminal game of hiding signals in starlight. You and a computer partner agree on a code, with
one *wink* of four flickers for each of three comets. Each round you bury a wink in ten flickers,
and your partner claims the comet whose wink comes first:

    if Amber is **.*  then  ..**.*...*  reads as  ..[**.*]...*

Two rival planets compare your past signals with your claims. If they pick the same comet, they get
there first and take its points. Then they signal, and you hunt them. The match ends with the
scores, every code, and the moment that each was guessed.

## Playing

    stet build
    tmp/main
    tmp/main --rivals dozy --rounds 8 --seed 11

The rivals are `dozy`, `keen` (the default) or `ruthless`. A match has 12 rounds unless you say
otherwise, and the same seed and moves repeat it. Begin by typing a code, such as `**.* *..* .*.*`,
or `random`. Then:

| Type | To |
|-|-|
| `amber`, or `a` | signal that comet in random decoys, or on the rivals' turn, race them to it |
| `amber *..*` | signal it, with decoys of your choice somewhere in the signal |
| `..**.*...*` | send exactly these flickers |
| `draft amber`, `draft amber *..*`, `draft ..**.*...*` | see how a signal would look to the rivals, for free, without sending it |
| `drafts`, or `draft` | list this turn's drafts |
| `send 2` | send that draft |
| `study`, `study mine` | see a team's signals, and the winks that still fit them |
| `try **** .... *.*.` | read the rivals' signals by a supposed code, for free |
| `guess **** .... *.*.` | name their code, for +6 points if it's right and -2 if not |
| `change **** .... *.*.`, `change random` | take a new code, for 5 points, if you still have a signal to send |
| `look`, `help` | see the prompt again, or list the commands |
| `done` | end the match and see the result, after the last race. Any earlier, it changes nothing |
| `quit`, or `exit` | end the match at any time, which reveals the codes |

Your other winks make good decoys, as long as they come after the real one. Don't send the same ten
flickers twice: rivals of any level remember every signal since your last change, and will be
waiting at its comet. Once they're on to you, risk a cheap comet or pay for a new code. And once you
know theirs, you can take the prize for naming it, or keep quiet and take their comets until they
notice.

A random change, yours or the rivals', always gives a different code. Typing the same winks is a
fair bluff at the same price.

A wrong guess is crossed off until the rivals change their code. `study` lists it apart from the
codes that fit, `try` rules it out, and guessing it again is refused for free. After a right guess,
only that code fits until they change it.

### Drafts
On your turn you can compare up to six signals before you send one:

    Draft 2  *...[*..*].*  means Beryl, worth 4
      Codes that fit read it as Amber 8, Beryl 5, Coral 60. Misleading.

These are the codes that `study mine` counts, each under the comet that it reads in the draft. A
draft is *Misleading* if another comet has more codes than yours, *Even* if yours ties for the most,
and otherwise *Plain*. The counts are odds, and no promise of where the rivals will go. Your own
comet's count is how many codes will still fit once you send it, and a third line warns you if the
rivals will then guess at your code.

Drafting a comet again gives a different signal, while there is one. Sending any signal clears the
drafts, and so does a paid change of code.

## What's proved
These rules hold as long as the game doesn't crash, which no proof rules out. Most of them are about
what the game works out. How that's printed is mostly only tested (see "Where the proofs stop").

**Your code**
- A partner claims exactly the comet whose wink comes first in the signal.
- The code that you type, at the start or in a change, is the one that your partner then reads by.
  No line but a change alters it.
- A code is refused exactly when two comets share a wink. With any other, naming a comet on your
  turn sends your partner there. If you ask for decoys and a signal is sent, they're all in it,
  though they may overlap each other or the wink.

**Secrets**
- The rivals' chase and guess are worked out from your signals, your partner's claims, their level
  and their own dice. Replay a match with other codes of yours, but the same flickers, claims and
  moves, and the rivals play just the same. The one difference is that they stop guessing a code
  once they've got it right.
- Until you guess the rivals' code rightly, the prompts and the replies to `study`, `try`, `look`
  and `help` are the same whichever code it is, among those that still fit. The reply to a move is
  just the *news* of its races, guesses and changes, and then the next prompt. The news has neither
  their code nor where their wink was.
- A line ends the match exactly when it's `quit` or `exit`, or when the races are over and you type
  `done` or have rightly guessed their code. The closing report, which reveals the codes, comes then
  and never earlier. Before the races are over, `done` changes nothing.

**Points and rounds**
- A team's code changes only when it pays the price of a change, exactly. That's the price in the
  prompt for your signal, in the help, and in the news of the change.
- Your `change random`, and every change of the rivals', gives a code that differs from the one that
  it replaces.
- No team is sold a code after its last signal. Your change is refused exactly when you have no
  signal left or the code is ambiguous, and then it leaves everything as it was.
- A race pays the comet's worth to one team: the chasers if they picked it, and otherwise the
  senders. Both teams get the same three worths in a round.
- If you send a signal that you've sent since your last change, the rivals win that race, whether
  you typed it, drafted it or left it to your partner.
- A guess is right exactly when it names the code, and pays or costs the set amount. The round of a
  right guess is recorded, and never changed.
- While their code is still secret, each guess of yours is judged and scored once, unless it's
  ambiguous or crossed off.
- Naming a comet on their turn races them, and you score exactly when it's the one that they
  signaled.
- Nothing changes a score but a race, a guess or a change of code.
- A round is one race for each team's signal, and a match that's finished has had all its rounds. A
  guess or a change leaves the round, the turn and any signal on its way as they were.
- A question, or a line that's refused, changes no score, code or turn, and no later roll of the
  dice. The rivals never try a move that's against the rules.
- The closing report has both scores, and a row for each code, with the recorded round if it was
  guessed. If every round was played, it names the team with the higher score, or a draw.

**The notebook**
- A code *fits* a team if it explains every claim since that team's last change, has a wink in any
  signal of theirs that's on its way, and isn't crossed off. Once you've guessed the rivals' code,
  no other fits them until they change it. A team's real code always fits.
- Your wrong guess crosses a code off for the rivals, and nothing else does. It stays crossed off
  until they change their code. Nothing is ever crossed off for your own code.
- Guessing a crossed-off code is refused, and changes nothing.
- `study` works from exactly the codes that fit the rivals, each counted once, and `study mine` from
  those that fit you.
- `try` ends with "That code fits every claim so far." for a code that fits the rivals, and with
  "That can't be their code." for any other that isn't ambiguous. Just above that, it says that
  you've already guessed the code exactly when it's crossed off.

**Drafts**
- A draft has the flickers that you typed, or means the comet that you named and has all your
  decoys. There are never more than six, no two are alike, and each could be sent right now. A
  signal or a paid change clears them, and a guess, a question or a refused line leaves them alone.
- If you send a draft, your partner flies to the comet that was worked out for it, for that worth.
  That comet's count is the number of codes that `study mine` then works from, and the rivals guess
  exactly when the draft called for a warning.
- Drafting and listing change nothing in the match or its dice. No other move's effect on those
  depends on your drafts, and sending a draft has the same effect as typing its flickers.
- The draft that your partner picks, and the lines that show it when you make it, tell you nothing
  of the rivals' code, their comets' worths or their dice.

### Where the proofs stop
- They begin once a line is split into words and recognized as a command. The words of a code, a
  signal or its decoys are proved to spell its flickers, and only `quit` and `exit` to quit. That
  each other command is recognized is only tested.
- They cover a reply's words only where a rule above says what's shown. So it's only tested that the
  news names the right comet, verdict and points, and that a prompt shows the right scores, code and
  worths. The same goes for the text of drafts, the readings in `try`, and the lists and counts in
  `study`.
- That the list of drafts, and the refusal of a draft, give away no secret is only tested.
- That src/main.stet prints each reply and nothing else is only tested.
- That the rivals never use your code is proved a move at a time, for each kind of move that there
  is today (src/rules/blind_rivals.stet).
- The dice are ordinary random numbers, so whoever knows the seed can work out the rivals' code. A
  seed that the game picks is below a billion, so a program can find it from the worths in the
  prompts. That spoils only your own match.

## What's only tested
Every code that can be typed is tried, at the start and as a change. Whole matches are audited from
their printed text alone: the scores, the "codes fit" counts, the codes and winks that `study` lists
and the winks' order, the verdicts of `try`, and the codes, counts and moments in the closing
report. On generated signals, the notebook's page offers every code that fits.

The audits check that `study` lists just the crossed-off codes, in order, and that the closing
report's counts leave them out. They also check that `study` shows only the guessed code after a
right guess. Generated matches are played with and without wrong guesses, to test that the prompts,
`study mine`, the drafts and the rivals' play differ in nothing but your score.

Those audits also check a draft's three counts, its last word and its warning. Generated matches are
replayed with their drafting taken out, to test that every other reply has the same text. When a
draft is refused and with what words, and which one is shown again, are tested by examples.

The rest of the wording is tested by examples. So is it that decoys which fit are accepted, that a
seed repeats a match, that your random code is unrelated to the rivals', and how well each level
plays. Generated seeds test that a repeated signal changes none of the rivals' later rolls, and that
a random change draws again only if the old code comes up, and then finds another.

That a random code has three different winks, and that the rivals find a comet to chase and a signal
to send, is checked at run time.
