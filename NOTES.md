# Notes

## Open questions about the spec
- **What makes a code ambiguous?** Every pattern (a "wink") is four flickers long, and a partner
  follows the first wink in a signal. So a signal could only mean two things if two comets shared a
  wink, and those are the codes that are refused.
- **Is it public that a code was changed?** We say yes, since the points are paid in the open. The
  other team then sets the older signals aside. The new code stays secret.
- **When is a code "guessed"?** When the other team names all three of its winks. Getting to a comet
  first doesn't count.

## Rules that must always hold
1. My partner flies to the comet whose wink comes first in my signal, by the code that we agreed.
2. A code that could mean two things is refused, and any other code lets me signal every comet.
3. The rivals work from my flickers and my partner's claims alone. They never see my code.
4. Changing a code costs the announced points every time, and a code changes in no other way.
5. A comet's points go to one team, once. A move that's refused costs nothing.
6. My notebook never rules out the rivals' real code.
7. The closing report shows the scores, every code, and the true moment that each was guessed.
