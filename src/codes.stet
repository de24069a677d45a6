// The code that two partners agree on, and how a signal is read by it.
import random { Rng }
import ./flickers { Place, Signal, Wink, all_winks, places, wink_at }

pub table Comet | title: Str {
  amber         | "Amber"
  beryl         | "Beryl"
  coral         | "Coral"
}

// One wink for each comet, in the comets' order.
pub type Code { pub readonly winks: [Wink; 3] }
  // No code is ambiguous.
  claim @winks[0] != @winks[1] and @winks[0] != @winks[2] and @winks[1] != @winks[2]

// Two comets were given the same wink.
pub data Ambiguous { first: Comet, second: Comet }

// Where a signal's first wink is, and the comet that it stands for.
pub data Reading { comet: Comet, place: Place }

pub spec fn is_ambiguous(winks: [Wink; 3]) -> Bool {
  any one: Comet, other: Comet { one != other and winks[Int(one)] == winks[Int(other)] }
}

pub fn Code.new(winks: [Wink; 3]) -> Code {
  claim fails == is_ambiguous(winks)
  claim if succeeds { result.winks == winks }

  [amber, beryl, coral] = winks
  if amber == beryl { fail Ambiguous { first: :amber, second: :beryl } }
  if amber == coral { fail Ambiguous { first: :amber, second: :coral } }
  if beryl == coral { fail Ambiguous { first: :beryl, second: :coral } }
  Code { winks }
}

pub fn Code.random(edit dice: Rng) -> Code {
  winks = dice.sample(all_winks, 3)
  Code([winks[0], winks[1], winks[2]]) catch _ { panic("a sample has no repeats") }
}

// Draws again for as long as the code that's being replaced comes up.
pub fn Code.random_other_than(replaced: Code, edit dice: Rng) -> Code {
  claim result != replaced

  loop {
    drawn = Code.random(edit dice)
    if drawn != replaced { return drawn }
  }
}

pub fn Code.wink(self, comet: Comet) -> Wink { @winks[Int(comet)] }

// The comet's wink is in the signal, starting at this place.
pub spec fn shows(code: Code, signal: Signal, comet: Comet, place: Place) -> Bool {
  [first, second, third, fourth] = code.winks[Int(comet)]
  signal[place] == first
    and signal[place + 1] == second
    and signal[place + 2] == third
    and signal[place + 3] == fourth
}

// The comet's wink is at this place, and no wink of the code starts earlier.
pub spec fn shows_first(code: Code, signal: Signal, comet: Comet, place: Place) -> Bool {
  shows(code, signal, comet, place) and every earlier in 0..place {
    every other: Comet { not shows(code, signal, other, earlier) }
  }
}

// Reads from left to right, and stops at the first wink. Whatever follows it is a decoy.
pub fn Code.read(self, signal: Signal) -> Reading? {
  claim if result is some(reading) { shows_first(self, signal, reading.comet, reading.place) }
  claim if result is none {
    every place in 0..places {
      every comet: Comet { not shows(self, signal, comet, place) }
    }
  }

  for place in 0..places {
    seen = wink_at(signal, place)
    for comet in Comet.all {
      if @wink(comet) == seen { return Reading { comet, place } }
    }
  }

  none
}

pub fn Code.comet_for(self, signal: Signal) -> Comet? { @read(signal)?.comet }

// A partner never has a choice to make: whoever puts a comet's wink first is understood.
pub proof fn no_signal_is_misread(code: Code, signal: Signal, meant: Comet, place: Place) {
  require shows_first(code, signal, meant, place)

  claim code.comet_for(signal) == meant
}

// No code leaves a comet out of reach: a signal that begins with its wink means that comet.
pub proof fn every_comet_can_be_signaled(code: Code, signal: Signal, comet: Comet) {
  require wink_at(signal, 0) == code.wink(comet)

  claim code.comet_for(signal) == comet
}
