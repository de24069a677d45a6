// Works out a code from the outside. The rivals and the player's notebook both use this, so neither
// team knows more than the other could.
import ./codes { Code, Comet }
import ./flickers { Signal, Wink, all_winks }

// What anyone could see of one turn: the flickers, and the comet that the partner then claimed.
pub data Sighting { signal: Signal, claimed: Comet }

pub fn explains(code: Code, sightings: [Sighting]) -> Bool {
  sightings.all(sighting => code.comet_for(sighting.signal) == sighting.claimed)
}

// The codes that could have led to some sightings.
pub type Suspects { pub readonly codes: List<Code> }

pub fn Suspects.new(sightings: [Sighting]) -> Suspects {
  claim every code: Code { result.codes.has(code) == explains(code, sightings) }

  Suspects { codes: all_codes().filter(code => explains(code, sightings)) }
}

fn all_codes() -> List<Code> {
  claim every code: Code { result.has(code) }

  proof flickers.no_wink_is_left_out()
  var found = List<Code>()
  for at, amber in all_winks {
    invariant every code: Code {
      if all_winks[..at].has(code.winks[0]) { found.has(code) }
    }

    found.append(codes_with_amber(amber))
  }

  found
}

fn codes_with_amber(amber: Wink) -> List<Code> {
  claim every code: Code {
    if code.winks[0] == amber { result.has(code) }
  }

  proof flickers.no_wink_is_left_out()
  var found = List<Code>()
  for at, beryl in all_winks {
    invariant every code: Code {
      if code.winks[0] == amber and all_winks[..at].has(code.winks[1]) { found.has(code) }
    }

    found.append(codes_with_both(amber, beryl))
  }

  found
}

fn codes_with_both(amber: Wink, beryl: Wink) -> List<Code> {
  claim every code: Code {
    if code.winks[0] == amber and code.winks[1] == beryl { result.has(code) }
  }

  proof flickers.no_wink_is_left_out()
  all_winks.filter_map(coral => Code([amber, beryl, coral]) catch codes.Ambiguous(_) { none })
}

// The winks that might still stand for a comet, the likeliest first.
pub fn Suspects.winks_for(self, comet: Comet) -> List<Wink> {
  claim every code in @codes { result.has(code.wink(comet)) }

  all_winks
    .filter(wink => @codes.any(code => code.wink(comet) == wink))
    .sorted_by(wink => -@codes.count(code => code.wink(comet) == wink))
}

// How many of the codes read this signal as each comet, in the comets' order.
pub fn Suspects.votes(self, signal: Signal) -> [Int; 3] {
  var votes = [0; 3]
  for code in @codes {
    if code.comet_for(signal) is some(comet) { votes[Int(comet)] += 1 }
  }

  votes
}
