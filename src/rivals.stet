// How the computer's team plays. These functions are never given the match, only what their team
// is entitled to know.
import random { Rng }
import ./codes { Code, Comet }
import ./decoys
import ./flickers { Signal }
import ./sky { Worth }
import ./sleuth { Evidence, Sighting, Suspects }

// whims: the percentage of new signals whose chase ignores the evidence, until they can guess.
// focus: how strongly the other chases favor the likeliest comet.
// tries: how many signals are made for each comet, in search of a misleading one.
// caution: how many times a comet's worth they feel its loss. (It's really 2: the player gains it.)
// patience: how many comets they'll lose in a row before they change their code.
pub table Level | whims: Int | focus: Int | tries: Int | caution: Int | patience: Int {
  dozy          | 65         | 1          | 1          | 0            | 6
  keen          | 35         | 1          | 1          | 1            | 4
  ruthless      | 0          | 3          | 3          | 2            | 3
}

// With fewer signals than this to come, a new code wouldn't earn back its cost.
const signals_to_repay_change = 3

// Once no more than this many codes fit, they guess at one, and stop following whims.
pub const few_enough_to_guess = 2

// Picks the comet to race for. A signal that they've seen before means what it did then.
pub fn chase(level: Level, sightings: [Sighting], signal: Signal, edit dice: Rng) -> Comet {
  // They roll even for a repeat, since skipping a roll would change the rest of a seed's match.
  picked = hunch(level, sightings, signal, edit dice)
  sightings.first_where(earlier => earlier.signal == signal)?.claimed else picked
}

// There's some chance in this, so that the player can't steer them.
fn hunch(level: Level, sightings: [Sighting], signal: Signal, edit dice: Rng) -> Comet {
  suspects = Suspects(Evidence.for_rivals(sightings))
  is_nearly_sure = suspects.codes.size <= few_enough_to_guess
  if not is_nearly_sure and dice.below(100) < level.whims {
    return Comet.all[dice.below(Comet.all.size)]
  }

  weights = suspects.votes(signal).map(votes => F64(votes.pow(level.focus)))
  Comet.all[dice.weighted(weights) else panic("the real code reads the signal")]
}

// Some codes have a near twin, so waiting until only one fits could take all match. They name the
// last two on alternate turns, which needs no memory of a verdict and never repeats a wrong guess.
pub fn guess(sightings: [Sighting]) -> Code? {
  claim if result is some(named) { sleuth.explains(named, sightings) }
  claim (result is not none)
    == (1 <= Suspects(Evidence.for_rivals(sightings)).codes.size <= few_enough_to_guess)

  match Suspects(Evidence.for_rivals(sightings)).codes {
    [only] => only
    [one, other] => if sightings.size % 2 == 0 { one } else { other }
    else => none
  }
}

// Picks a comet and its signal, by weighing the comet's worth against what the player could know.
pub fn compose(
  level: Level,
  code: Code,
  own_sightings: [Sighting],
  worths: [Worth; 3],
  edit dice: Rng,
) -> Signal {
  suspects = Suspects(Evidence.for_rivals(own_sightings))
  var candidates = List<(Signal, F64)>()
  for comet in Comet.all {
    for _ in 0..level.tries {
      signal = decoys.bury(code, comet, edit dice)
      risk = share(suspects.votes(signal), comet)
      candidates.push((signal, F64(worths[Int(comet)]) * (1.0 - F64(level.caution) * risk)))
    }
  }

  (best, _) = candidates.max_by(((_, appeal)) => appeal) else panic("every level has a try")
  best
}

fn share(votes: [Int; 3], comet: Comet) -> F64 { F64(votes[Int(comet)]) / F64(votes.sum()) }

pub fn wants_change(
  level: Level,
  is_guessed: Bool,
  losses_in_a_row: Int,
  signals_left: Int,
) -> Bool {
  signals_left >= signals_to_repay_change and (is_guessed or losses_in_a_row >= level.patience)
}
