// Works out a code from the outside. The rivals and the player's notebook both use this, so neither
// team knows more than the other could.
import ./codes { Code, Comet }
import ./flickers { Place, Signal, Wink, all_winks }

// What anyone could see of one turn: the flickers, and the comet that the partner then claimed.
pub data Sighting { signal: Signal, claimed: Comet }

// What one side knows about a code, since its team took it up. The player's comes from
// `Match.evidence_for_player`, and the rivals' from `Evidence.for_rivals`.
pub data Evidence {
  sightings: [Sighting],  // These are public.
  on_its_way: Signal?,    // So is a signal that's been shown, and not yet claimed.
  crossed_off: [Code],    // The player's wrong guesses, in order, which the rivals never go by.
  right_guess: Code?,     // The player's too, and never the rivals'.
}

// The rivals go by the claims alone, whether the code is the player's or their own.
pub fn Evidence.for_rivals(sightings: [Sighting]) -> Evidence {
  Evidence { sightings, on_its_way: none, crossed_off: [], right_guess: none }
}

pub fn explains(code: Code, sightings: [Sighting]) -> Bool {
  claim result == every sighting in sightings {
    any place: Place {
      codes.shows_first(code, sighting.signal, sighting.claimed, place)
    }
  }

  sightings.all(sighting => code.comet_for(sighting.signal) == sighting.claimed)
}

// Nobody can send a signal without a wink, so one rules out codes even before it's claimed.
pub fn fits(code: Code, evidence: Evidence) -> Bool {
  if evidence.right_guess is some(known) and code != known { return false }
  if not explains(code, evidence.sightings) or evidence.crossed_off.has(code) { return false }

  signal = evidence.on_its_way else return true
  code.read(signal) is not none
}

// The codes that fit some evidence.
pub type Suspects { pub readonly codes: List<Code> }
  // No code is listed twice, so counting the list counts the codes.
  claim has_no_repeats(@codes)

pub spec fn has_no_repeats(list: [Code]) -> Bool { list.all_distinct(code => code) }

pub fn Suspects.new(evidence: Evidence) -> Suspects {
  claim every code: Code { result.codes.has(code) == fits(code, evidence) }

  Suspects { codes: all_codes().filter(code => fits(code, evidence)) }
}

fn all_codes() -> List<Code> {
  claim every code: Code { result.has(code) }
  claim has_no_repeats(result)

  proof flickers.no_wink_is_listed_twice()
  var found = List<Code>()
  for at, amber in all_winks {
    invariant every code: Code { found.has(code) == all_winks[..at].has(code.winks[0]) }

    more = codes_with_amber(amber)
    proof joining_adds_no_repeats(found, more)
    found.append(more)
  }

  found
}

fn codes_with_amber(amber: Wink) -> List<Code> {
  claim every code: Code { result.has(code) == (code.winks[0] == amber) }
  claim has_no_repeats(result)

  var found = List<Code>()
  for at, beryl in all_winks {
    invariant every code: Code {
      found.has(code) == (code.winks[0] == amber and all_winks[..at].has(code.winks[1]))
    }

    more = codes_with_both(amber, beryl)

    // Each of these has a wink for Beryl that none of the earlier ones had.
    proof joining_adds_no_repeats(found, more)
    found.append(more)
  }

  found
}

fn codes_with_both(amber: Wink, beryl: Wink) -> List<Code> {
  claim every code: Code {
    result.has(code) == (code.winks[0] == amber and code.winks[1] == beryl)
  }

  claim has_no_repeats(result)

  proof flickers.no_wink_is_listed_twice()
  var found = List<Code>()
  for at, coral in all_winks {
    invariant every code: Code {
      found.has(code)
        == (code.winks[0] == amber
          and code.winks[1] == beryl
          and all_winks[..at].has(code.winks[2]))
    }

    invariant has_no_repeats(found)

    found.push(Code([amber, beryl, coral]) catch codes.Ambiguous(_) { continue })
  }

  found
}

proof fn joining_adds_no_repeats(first: [Code], second: [Code]) {
  require has_no_repeats(first), has_no_repeats(second)
  require every code in second { not first.has(code) }

  claim has_no_repeats(first + second)
}

// The winks that might still stand for a comet, the likeliest first.
pub fn Suspects.winks_for(self, comet: Comet) -> List<Wink> {
  claim every code in @codes { result.has(code.wink(comet)) }
  claim every wink in result {
    any code in @codes { code.wink(comet) == wink }
  }

  all_winks
    .filter(wink => @codes.any(code => code.wink(comet) == wink))
    .sorted_by(wink => -@codes.count(code => code.wink(comet) == wink))
}

// How many of the codes read this signal as each comet, in the comets' order.
pub fn Suspects.votes(self, signal: Signal) -> [Int; 3] {
  claim every comet: Comet {
    result[Int(comet)] == @codes.count(code => code.comet_for(signal) == comet)
  }

  var votes = [0; 3]
  for code in @codes {
    if code.comet_for(signal) is some(comet) { votes[Int(comet)] += 1 }
  }

  votes
}
