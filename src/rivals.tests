import ./samples { code_of, signal_of }

// Three signals that each hold a single pattern, and so give the whole code away.
fn giveaways() -> List<Sighting> {
  [
    Sighting { signal: signal_of(".........."), claimed: :amber },
    Sighting { signal: signal_of("**********"), claimed: :beryl },
    Sighting { signal: signal_of("*........."), claimed: :coral },
  ]
}

test "the rivals name a code as soon as it's the only one that fits" {
  expect guess(giveaways()[..2]) is none
  expect guess(giveaways()) == code_of("....", "****", "*...")
}

test "with two codes left, the rivals name one and then the other" {
  twins = giveaways()[..2] + [Sighting { signal: signal_of("*.*.*.*.*."), claimed: :coral }]
  first = guess(twins) else panic("two codes fit")
  second = guess(twins + [twins[0]]) else panic("two codes fit")
  expect first != second
}

test "no rivals miss once they know the code" (seed: Int, level: Level) {
  var dice = random.new(seed)
  expect chase(level, giveaways(), signal_of(".*.****..."), edit dice) == :beryl
}

test "a repeat changes none of the rivals' later rolls" (seed: Int, level: Level) {
  seen = giveaways()[..1]
  var dice = random.new(seed), other_dice = random.new(seed)
  expect chase(level, seen, seen[0].signal, edit dice) == :amber
  _ = chase(level, seen, signal_of(".*.****..."), edit other_dice)
  expect dice.next() == other_dice.next()
}

test "with nothing to go on, the rivals chase every comet" {
  level = each(Level.all)
  var dice = random.new(1), chased = Set<Comet>()
  for _ in 0..20 {
    chased.add(chase(level, [], signal_of(".*.****..."), edit dice))
  }

  expect chased.size == 3
}

test "the rivals go for the richest comet with a fresh code" {
  code = code_of("....", "****", "*...")
  var dice = random.new(1)
  expect code.comet_for(compose(each(Level.all), code, [], [2, 6, 4], edit dice)) == :beryl
}

test "with a spent code, ruthless rivals risk the poorest comet, and dozy ones don't notice" {
  code = code_of("....", "****", "*...")
  var dice = random.new(1)
  expect code.comet_for(compose(:ruthless, code, giveaways(), [2, 6, 4], edit dice)) == :amber
  expect code.comet_for(compose(:dozy, code, giveaways(), [2, 6, 4], edit dice)) == :beryl
}

test "the rivals change a code that's guessed or losing, unless it's too late to pay" {
  expect wants_change(:keen, is_guessed: true, losses_in_a_row: 0, signals_left: 3)
  expect wants_change(:keen, is_guessed: false, losses_in_a_row: 4, signals_left: 3)
  expect not wants_change(:keen, is_guessed: false, losses_in_a_row: 3, signals_left: 9)
  expect not wants_change(:keen, is_guessed: true, losses_in_a_row: 9, signals_left: 2)
}
