# Reviews

## 2027-01-08, at 99b2868
**No bug found.**

### Tried, in the built game
- The six cases of the ticket on crossing off wrong guesses.
- 2,000 random matches of 1 to 25 rounds, at every level, with each reply and the closing report
  compared with a separately written model. They had about 9,300 wrong guesses, 5,000 repeated ones,
  800 right ones, 9,200 drafts, and 1,700 changes of code by the two teams. They included moves out
  of turn, guesses after the last race, and quitting while a signal was on its way.
- Odd text: capitals, tabs, commas, CR LF, a byte-order mark, a NUL, a last line with no newline,
  empty or closed input, and the game's output piped into itself.
- Limits: the largest and smallest seeds, zero rounds and the most allowed, a match of 5,000 rounds
  (3.4 s), and a line with 500,000 decoys (0.3 s).

### For the owner to decide
None of these breaks a rule in SPEC.md, README.md or NOTES.md. The code is `**.* *..* .*.*`.
- **`done` ends a match at any time, without asking.** So does `exit`, and neither is in the help.
  With `--seed 7`, `draft a` and then `done`, meant as "done drafting", stops in round 1 and reveals
  the rivals' code. Should `done` work only after the last race, where it's offered?
- **A seed that the game picks can be found quickly.** README.md and NOTES.md name this gap. The
  worths in the first five prompts gave exactly one seed, in 20 s on one core, and replaying a seed
  shows the rivals' code. That matters only if players compare scores.
- **The notebook keeps wrong guesses, but ignores a right one.** With `--seed 7`, after the right
  `guess **.* **** .**.`, `study` still says "3,360 codes fit", and `try **** .... *.*.` says that
  it fits. The prompt on the rivals' turn does show their code. Should `study` show it too?
- **The rivals can miss after guessing your code,** as NOTES.md says. With `--seed 38` and
  a a b b c c four times over, they crack it in round 9 and wait at the wrong comet in round 12.
  In the random matches they missed 34 of 1,387 such chases. It only helps the player.

## 2027-01-08, second review, at 3120451
**No bug found.** This one looked where the review above didn't.

### Tried, in the built game
- A real terminal: backspace, pasted moves, Ctrl-D at and within a line, Ctrl-C, non-blocking input,
  and suspending and resuming while a line is half typed.
- Leaks through the dice, on 20,000 seeds in a row. The rivals' winks showed no link to the player's
  random code, first worths or draft, to their own next code, or to the next seed's. Nor did their
  first claim or chase to the player's worths.
- 2,700 whole matches, at every level, by bots that play to win: they work out the rivals' code, and
  signal the richest comet or repeat old signals. The rivals changed code exactly when NOTES.md says,
  and never repeated a guess. No line was over 80 columns.
- Seven drafts with random decoys for each of the 3,360 codes, compared with a search of all 1,024
  signals. Decoys were refused just when they don't fit, and the repeats and the limit were right.
- Near misses of commands (a pasted reading with its brackets, `send 01`, `send draft 1`, a no-break
  space, an arrow key), and misspelled, repeated and malformed options.
- The same signal in every round, which keeps hundreds of codes fitting. That takes 0.4 s for 100
  rounds, 9 s for 500 and 145 s for 2,000. The time is quadratic, but even then it averages 0.07 s
  a round, which a player wouldn't notice.

### For the owner to decide
None of these breaks a rule in SPEC.md, README.md or NOTES.md. The code is `**.* *..* .*.*`.
- **A random change can draw the same code again,** once in 3,360. With `--seed 1996`,
  `guess .*.. **.. ****` gains 6. After `a`, the rivals pay 5 to change their code, and the same
  guess gains 6 again. With `--seed 799`, the code `random` and then a a, `change random` sells the
  player their own winks. NOTES.md allows such a change as a bluff, but here nobody chose it. Should
  a random change always differ?
- **A player who repeats one signal for each comet wasn't cracked once** in 900 matches, against 74%
  with random decoys. Dozy rivals miss 45% of the signals that they've already seen claimed, and keen
  ones 23%. With `--seed 7`, and `..**.*...*` and `a` in every round, they wait at Beryl in round 12,
  after that signal has meant Amber eleven times. It raised the bot's wins only against dozy rivals,
  from 72% to 84%. Should the rivals always recognize an exact repeat?
- **Ctrl-C ends a match with no report,** unlike Ctrl-D. A seed that the game picked is shown only
  with the report, so that match can't be replayed.
