// What the comets are worth. Only the team that's about to signal gets to see this.
import ./chance

pub type Worth = Int where 1 <= it <= 6

// In a round, both teams get the same three worths, so that neither has a richer sky. They're
// dealt to the comets separately, so that a team's own sky says nothing about the other's.
pub fn worths(seed: Int, round: Int) -> [[Worth; 3]; 2] {
  claim is_permutation(result[0], result[1])

  var dice = chance.dice(seed, :sky(round)), deck: [Worth; 6] = [1, 2, 3, 4, 5, 6]
  dice.shuffle(edit deck)

  var hands = [[deck[0], deck[1], deck[2]]; 2]
  for edit hand in hands { dice.shuffle(edit hand) }

  hands
}

test "both teams get the same three different worths" (seed: Int, round: u16) {
  [ours, theirs] = worths(seed, round)
  expect ours.sorted() == theirs.sorted()
  expect Set.of(ours).size == 3
}
