// Buries a comet's wink among decoy flickers.
import random { Rng }
import ./codes { Code, Comet }
import ./flickers { Flicker, Signal, all_signals, places }

pub data NoRoomForDecoys {}

// Picks a signal that a partner reads as this comet, and that has each of the decoys somewhere in
// it. Returns none if they don't fit, or if every such signal is taken.
pub fn bury_with(
  code: Code,
  comet: Comet,
  decoys: [List<Flicker>],
  edit dice: Rng,
  taken: [Signal] = [],
) -> Signal? {
  claim if result is some(signal) { code.comet_for(signal) == comet }
  claim if result is some(signal) {
    every decoy in decoys { has_run(signal, decoy) }
  }

  claim if result is some(signal) { not taken.has(signal) }
  claim if decoys.is_empty() and taken.is_empty() { result is not none }

  // Most signals have a wink near their start, so the place is drawn before the flickers are.
  var depths = List.filled_by(places, place => place)
  dice.shuffle(edit depths)
  proof can_open_a_signal(code, comet)
  for at, depth in depths {
    invariant if decoys.is_empty() and taken.is_empty() { not depths[..at].has(0) }

    fitting = all_signals.filter(
      signal => code.read(signal) is some(reading)
        and reading.comet == comet
        and reading.place == depth
        and decoys.all(decoy => has_run(signal, decoy))
        and not taken.has(signal)
    )

    // If no other depth will do, the wink can go at the very start.
    prove if decoys.is_empty() and taken.is_empty() and depth == 0 { not fitting.is_empty() }
    if not fitting.is_empty() { return fitting[dice.below(fitting.size)] }
  }

  none
}

proof fn can_open_a_signal(code: Code, comet: Comet) {
  claim any signal in all_signals { code.read(signal) == codes.Reading { comet, place: 0 } }

  flickers.some_signal_begins_with(code.wink(comet))
}

pub fn bury(code: Code, comet: Comet, edit dice: Rng) -> Signal {
  claim code.comet_for(result) == comet

  bury_with(code, comet, [], edit dice) else panic("a signal can always begin with the wink")
}

pub fn has_run(signal: Signal, run: [Flicker]) -> Bool {
  claim result == any start in 0..=signal.size - run.size { signal[start..start + run.size] == run }

  for start in 0..=signal.size - run.size {
    if signal[start..start + run.size] == run { return true }
  }

  false
}
