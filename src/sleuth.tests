import random
import ./decoys
import ./samples { code_of, signal_of, wink_of }

test "before any signal, every code is a suspect, once" {
  suspects = Suspects(Evidence.for_rivals([]))
  expect suspects.codes.size == 16 * 15 * 14
  expect Set.of(suspects.codes.map(code => code.winks)).size == suspects.codes.size
}

test "a signal with only one pattern in it gives that wink away" {
  sightings = [Sighting { signal: signal_of(".........."), claimed: :beryl }]
  suspects = Suspects(Evidence.for_rivals(sightings))
  expect suspects.winks_for(:beryl) == [wink_of("....")]
  expect suspects.winks_for(:amber).size == 15
  expect suspects.votes(signal_of("....******")) == [0, 15 * 14, 0]
}

test "an earlier pattern is a likelier suspect" {
  sightings = [Sighting { signal: signal_of("*........."), claimed: :amber }]
  suspects = Suspects(Evidence.for_rivals(sightings))
  expect suspects.winks_for(:amber) == [wink_of("*..."), wink_of("....")]
}

test "the real code is never ruled out" (code: Code, comets: [Comet; 6], seed: Int) {
  var dice = random.new(seed)
  sightings =
    comets.map(comet => Sighting { signal: decoys.bury(code, comet, edit dice), claimed: comet })
  suspects = Suspects(Evidence.for_rivals(sightings))
  expect suspects.codes.has(code)
  for sighting in sightings {
    expect suspects.votes(sighting.signal)[Int(sighting.claimed)] == suspects.codes.size
  }
}
