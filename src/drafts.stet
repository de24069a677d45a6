// Signals that the player is weighing up, and how each would look to the rivals. Nothing here can
// edit a match.
import random { Rng }
import ./chance
import ./codes { Code, Comet, Reading }
import ./commands { SignalChoice }
import ./decoys { NoRoomForDecoys }
import ./flickers { Flicker, Signal }
import ./referee { Match }
import ./rivals
import ./sky { Worth }
import ./sleuth { Evidence, Suspects }

pub const max_drafts = 6

pub type DraftRefusal = no_wink | too_many | no_such_draft

// This turn's drafts, in the order that they were made. They have their own dice, or drafting would
// change the match's later rolls.
pub type Drafts { pub readonly signals: List<Signal> = [], dice: Rng }
  claim @signals.size <= max_drafts and @signals.all_distinct(signal => signal)

pub fn Drafts.new(seed: Int) -> Drafts { Drafts { dice: chance.dice(seed, :drafts) } }

// Returns the draft's position, which is its old one if it's been drafted before.
pub fn Drafts.add(edit self, board: Match, choice: SignalChoice) -> Int {
  claim if fails { identical(self, old self) }

  // A draft keeps its number, and only a new one uses a number up.
  claim if succeeds {
    0 <= result < @signals.size
      and (identical(self, old self) or @signals == old @signals + [@signals[result]])
  }

  // The draft is the one that was asked for.
  claim if succeeds {
    match choice {
      :typed(signal) => @signals[result] == signal
      :buried(comet, runs) => board.code(:player).comet_for(@signals[result]) == comet
        and every run in runs { decoys.has_run(@signals[result], run) }
    }
  }

  check_turn(board)
  match choice {
    :typed(signal) => @add_signal(board.code(:player), signal)
    :buried(comet, runs) => @add_comet(board.code(:player), comet, runs)
  }
}

fn Drafts.add_signal(edit self, code: Code, signal: Signal) -> Int {
  if code.read(signal) is none { fail DraftRefusal.no_wink }
  if @signals.find(signal) is some(at) { return at }
  if @signals.size == max_drafts { fail DraftRefusal.too_many }

  @signals.push(signal)
  @signals.size - 1
}

fn Drafts.add_comet(edit self, code: Code, comet: Comet, runs: [List<Flicker>]) -> Int {
  // The rolls only count if a new draft is made.
  var dice = @dice
  signal = decoys.bury_with(code, comet, runs, edit dice, taken: @signals) else {
    return @signals.find_where(drafted => would_do(drafted, code, comet, runs))
      else fail NoRoomForDecoys {}
  }

  at = @add_signal(code, signal)
  @dice = dice
  at
}

fn would_do(signal: Signal, code: Code, comet: Comet, runs: [List<Flicker>]) -> Bool {
  code.comet_for(signal) == comet and runs.all(run => decoys.has_run(signal, run))
}

pub fn Drafts.list(self, board: Match) -> List<Signal> {
  check_turn(board)
  @signals
}

// The player numbers them from 1.
pub fn Drafts.numbered(self, board: Match, number: Int) -> Signal {
  check_turn(board)
  @signals.get(number - 1) else fail DraftRefusal.no_such_draft
}

pub fn Drafts.clear(edit self) { @signals.clear() }

fn check_turn(board: Match) {
  if board.phase != :signaling(:player) { fail referee.Refusal.out_of_turn }
}

// What would come of sending a signal now.
pub data Forecast {
  reading: Reading,
  worth: Worth,
  votes: [Int; 3],  // How many of the codes that fit read it as each comet.
  draws_guess: Bool,
}

pub table Verdict | title: Str {
  misleading      | "Misleading"
  even            | "Even"
  plain           | "Plain"
}

// Returns none for a signal that has none of the player's winks.
pub fn forecast(board: Match, signal: Signal) -> Forecast? {
  reading = try board.code(:player).read(signal)
  votes = Suspects(Evidence.for_rivals(board.sightings(:player))).votes(signal)
  Forecast {
    reading,
    worth: board.worths(:player)[Int(reading.comet)],
    votes,
    draws_guess: votes[Int(reading.comet)] <= rivals.few_enough_to_guess
      and not board.is_guessed(:player),
  }
}

pub fn verdict(votes: [Int; 3], meant: Comet) -> Verdict {
  own = votes[Int(meant)]
  if votes.any(count => count > own) { return :misleading }

  if votes.count(count => count == own) > 1 { :even } else { :plain }
}
