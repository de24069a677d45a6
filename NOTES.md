# Notes

## Open questions about the spec
None.

## Rules that must always hold
1. My partner flies to the comet whose wink comes first in my signal, by the code that we agreed.
2. A code that could mean two things is refused, and any other code lets me signal every comet.
3. The rivals work from my flickers and my partner's claims alone. They never see my code.
4. A change either costs the announced points, or is refused and leaves everything as it was. A code
   changes in no other way.
5. A comet's points go to one team, once. A move that's refused costs nothing.
6. My notebook counts a code exactly when it explains every claim since the rivals' last change, has
   a wink in any signal of theirs that's on its way, and agrees with the verdict on each of my
   guesses since then. So it never rules out their real code, and after a right guess it offers no
   other. A wrong guess crosses its code off for `study`, `try` and `guess` alike, so I never pay
   twice to learn the same thing.
7. The closing report shows the scores, every code, and the true moment that each was guessed.
8. Until I guess the rivals' code or the match ends, I'm told nothing of it but their flickers,
   their claims, and whether my guesses are right. The notebook shows only what I could work out
   from those, and a draft shows nothing of their code or their luck. (But see README.md on seeds,
   and the rule below on the counts after a change.)
9. Drafting leaves no trace. Take the drafting and listing out of a match, type each sent draft's
   flickers instead, and every other move and question gets the same reply, random ones too.
10. A draft tells the truth. If I send it, my partner flies to the comet shown, for the worth shown,
    and that comet's count is what `study mine` then gives. The rivals guess after it exactly when I
    was warned.
11. A match ends early only when I ask to leave it, by `quit` or `exit`, or the input ends.
12. The same signal never gets past the rivals twice without a change of my code in between.

## Other rules
**Races**
- Comets are worth 1 to 6. A round's three worths are dealt to each team's comets separately, and
  only the sending team sees its own.
- The partner's claim is public even when the other team got there first. Where the wink was isn't.
- A signal with no wink in it isn't sent, and the player tries again for free.

**Drafts**
- Drafts have dice of their own, so `draft amber` is no preview of what a plain `amber` would send.
  Only a new random draft rolls them: a refusal, or a draft that's shown again, changes no later one.
- A mistyped `draft` or `send` gets the typo's answer at any time, even out of turn or before there's
  a code. `draft 1` and `send 12` are mistyped flickers. Any other refusal comes after the turn's.

**Changes of code**
- It's public that a code was changed, since the points are paid in the open. Whatever its winks,
  the new code has its own prize, and the other team sets the older signals aside.
- Scores can go below zero, so a change is never cheaper than announced, or refused for its price.
- After any change, the counts start from all 3,360 codes. So the notebook may offer the rivals'
  last code, though their new one always differs from it. An earlier one can come back.
- The rivals change their code when it's guessed, or after losing 6 (dozy), 4 (keen) or 3
  (ruthless) comets in a row, if they have at least three signals left.

**Guesses**
- A code is "guessed" when the other team names all three of its winks. Getting to a comet first
  doesn't count.
- The player may guess at any time and as often as they like, even after the last race. Each code
  pays its prize once.
- A guess or a trial of an ambiguous code is refused for free.
- The rivals guess once a round, when at most two codes fit, and pay for a wrong guess as the player
  does.
- The rivals can chase the wrong comet on a new signal even after a right guess, so the prompt says
  just "The rivals have guessed your code!"

**The notebook and the report**
- `study` says "any" for a comet while all 16 winks are possible.
- The report's "after N signals" counts those that had been claimed, and not one still on its way.
- The report's "codes still fit" for a team's present code is the count that `study` or `study mine`
  gives, so it does go by a signal that's on its way. For an earlier code of the rivals', it leaves
  out the codes that were crossed off while they had that one.
- A match that's left early has its report, but no winner. The end of the input acts as `quit`.
