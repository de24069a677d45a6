# Notes

## Open questions about the spec
None.

## Rules that must always hold
1. My partner flies to the comet whose wink comes first in my signal, by the code that we agreed.
2. A code that could mean two things is refused, and any other code lets me signal every comet.
3. The rivals work from my flickers and my partner's claims alone. They never see my code.
4. A change either costs the announced points, or is refused and leaves everything as it was. A code
   changes in no other way.
5. A comet's points go to one team, once. A move that's refused costs nothing.
6. My notebook counts a code exactly when it explains every claim since the rivals' last change, has
   a wink in any signal of theirs that's on its way, and agrees with the verdict on each of my
   guesses since then. So it offers no code that's crossed off, and after a right guess no code but
   that one. It never rules out their real code.
7. The closing report shows the scores, every code, and the true moment that each was guessed.
8. Until I guess the rivals' code or the match ends, I'm told nothing of it but their flickers,
   their claims, and whether my guesses are right. (But see the rules on seeds, and on the counts
   after a change, below.)
9. The notebook tells me nothing that I couldn't work out from what's public and my own guesses.
10. Drafting leaves no trace. Take the drafting and listing out of a match, type each sent draft's
    flickers instead, and every other move and question gets the same reply, random ones too.
11. A draft tells the truth. If I send it, my partner flies to the comet shown, for the worth shown,
    and that comet's count is what `study mine` then gives. The rivals guess after it exactly when I
    was warned.
12. A draft tells me nothing of the rivals' code or their luck.
13. I never pay twice to learn the same thing. My wrong guess crosses that code off, and guessing a
    crossed-off code is refused for free.
14. `study`, `try` and `guess` agree on which codes are crossed off.
15. A match ends early only when I ask to leave it, by `quit` or `exit`, or the input ends.
16. The same signal never gets past the rivals twice without a change of my code in between.

## Other rules
- A code is ambiguous only if two comets share a wink. Every wink is four flickers long and a
  partner follows the first, so nothing else could make a signal mean two things.
- It's public that a code was changed, since the points are paid in the open. The other team then
  sets the older signals aside. The new code stays secret.
- A code is "guessed" when the other team names all three of its winks. Getting to a comet first
  doesn't count.
- A seed that the game picks is below a billion, so that it's short to type. A player who searches
  for it can work out the rivals' code, and spoils only their own match.
- Comets are worth 1 to 6. Both teams get the same three worths in a round, dealt to the comets
  separately, and only the sending team sees its own.
- The partner's claim is public even when the other team got there first. Where the wink was isn't.
- A signal with no wink in it isn't sent, and the player tries again for free.
- Drafts have dice of their own, so `draft amber` is no preview of what a plain `amber` would send.
  Only a new random draft rolls them: a refusal, or a draft that's shown again, changes no later one.
- A mistyped `draft` or `send` gets the typo's answer at any time, even out of turn or before there's
  a code. `draft 1` and `send 12` are mistyped flickers. Any other refusal comes after the turn's.
- Scores can go below zero, so a change is never cheaper than announced, or refused for its price.
- The player may change the code on either team's turn, until their last signal is sent.
- A typed change to the same winks is a fair bluff, since the rivals can't tell. It costs 5 and
  counts as a new code: the rivals set the older signals aside, and can win its prize again.
- After any change, the counts start from all 3,360 codes. So the notebook may offer the rivals'
  last code, though their new one always differs from it. An earlier one can come back.
- The player may guess at any time and as often as they like, even after the last race. Each code
  pays its prize once. After the last race, the match ends at once if their code is guessed.
- A guess or a trial of an ambiguous code is refused for free.
- A code stays crossed off until the rivals change theirs, even past a right guess or a change of the
  player's. Then the list starts again, since their new code could be one that was on it (rule 6).
- The rivals guess once a round, when at most two codes fit, and pay for a wrong guess as the player
  does.
- The rivals use the verdict on a guess only to stop guessing a code that they've got right. They
  can still chase the wrong comet on a new signal, so the prompt says just "The rivals have guessed
  your code!"
- The rivals change their code when it's guessed, or after losing 6 (dozy), 4 (keen) or 3
  (ruthless) comets in a row, if they have at least three signals left.
- The report's "after N signals" counts those that had been claimed, and not one still on its way.
- The report's "codes still fit" for a team's present code is the count that `study` or `study mine`
  gives, so it does go by a signal that's on its way. For an earlier code of the rivals', it leaves
  out the codes that were crossed off while they had that one.
- `study` says "any" for a comet while all 16 winks are possible, even if some are likelier.
- The end of the input acts as `quit`. A match that's left early has its report, but no winner.
