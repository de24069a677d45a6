import random
import ./samples { code_of, signal_of }

expect code_of("**..", "**..", "*.*.") fails Ambiguous { first: :amber, second: :beryl }
expect code_of("**..", "*.*.", "**..") fails Ambiguous { first: :amber, second: :coral }
expect code_of("**..", "....", "....") fails Ambiguous { first: :beryl, second: :coral }

test "the first wink is the message, wherever it is" {
  code = code_of("**.*", "*..*", ".*.*")
  expect code.read(signal_of("**.*..*.*.")) == Reading { comet: :amber, place: 0 }
  expect code.read(signal_of("..*..**.*.")) == Reading { comet: :beryl, place: 2 }
  expect code.read(signal_of(".......*.*")) == Reading { comet: :coral, place: 6 }
  expect code.read(signal_of("*****.....")) is none
}

test "reading agrees with a search of the printed signal" (code: Code) {
  for signal in flickers.all_signals {
    text = flickers.show(signal)
    found = Comet.all.filter_map(
      comet => text.find_bytes(flickers.show(code.wink(comet))).map(place => (place, comet))
    )
    expect code.comet_for(signal) == found.min_by(pair => pair.0).map(pair => pair.1)
  }
}

test "a replacement is drawn again only if the old code comes up" (seed: Int, other: Code) {
  var plain = random.new(seed), dice = random.new(seed)
  first = Code.random(edit plain)
  second = Code.random(edit plain)
  if first == other or first == second { return }

  expect Code.random_other_than(other, edit dice) == first
  expect Code.random(edit dice) == second

  dice = random.new(seed)
  expect Code.random_other_than(first, edit dice) == second
}

test "a random code can always be made" (seed: Int) {
  var dice = random.new(seed)
  expect Set.of(Code.random(edit dice).winks).size == 3
}
