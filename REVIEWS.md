# Reviews

## 2027-01-08, at 99b2868
**No bug found.**

### Tried, in the built game
- The six cases of the ticket on crossing off wrong guesses.
- 2,000 random matches of 1 to 25 rounds, at every level, with each reply and the closing report
  compared with a separately written model. They had about 9,300 wrong guesses, 5,000 repeated ones,
  800 right ones, 9,200 drafts, and 1,700 changes of code by the two teams. They included moves out
  of turn, guesses after the last race, and quitting while a signal was on its way.
- Odd text: capitals, tabs, commas, CR LF, a byte-order mark, a NUL, a last line with no newline,
  empty or closed input, and the game's output piped into itself.
- Limits: the largest and smallest seeds, zero rounds and the most allowed, a match of 5,000 rounds
  (3.4 s), and a line with 500,000 decoys (0.3 s).

### For the owner to decide
None of these breaks a rule in SPEC.md, README.md or NOTES.md. The code is `**.* *..* .*.*`.
- **`done` ends a match at any time, without asking.** So does `exit`, and neither is in the help.
  With `--seed 7`, `draft a` and then `done`, meant as "done drafting", stops in round 1 and reveals
  the rivals' code. Should `done` work only after the last race, where it's offered?
- **A seed that the game picks can be found quickly.** README.md and NOTES.md name this gap. The
  worths in the first five prompts gave exactly one seed, in 20 s on one core, and replaying a seed
  shows the rivals' code. That matters only if players compare scores.
- **The notebook keeps wrong guesses, but ignores a right one.** With `--seed 7`, after the right
  `guess **.* **** .**.`, `study` still says "3,360 codes fit", and `try **** .... *.*.` says that
  it fits. The prompt on the rivals' turn does show their code. Should `study` show it too?
- **The rivals can miss after guessing your code,** as NOTES.md says. With `--seed 38` and
  a a b b c c four times over, they crack it in round 9 and wait at the wrong comet in round 12.
  In the random matches they missed 34 of 1,387 such chases. It only helps the player.
