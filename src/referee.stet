// The rules of a match, which are the same for both teams, except that only the player's wrong
// guesses are crossed off. Nothing else can change a score.
import ./codes { Code, Comet, Reading }
import ./flickers { Signal }
import ./sky { Worth }
import ./sleuth { Evidence, Sighting }

pub const change_cost = 5
pub const guess_prize = 6
pub const guess_penalty = 2

pub type Side = player | rivals

pub table Side.other(self) -> Side {
  :player => :rivals
  :rivals => :player
}

claim every side: Side { side.other() != side }

pub type Rounds = Int where it >= 1, "must be at least 1"

// A round is the player's signal and the rivals' chase, and then the other way around.
pub type Phase = signaling(sender: Side) | chasing(sender: Side, signal: Signal) | finished

pub type Refusal =
  | out_of_turn
  | no_wink
  | signal_on_its_way
  | no_signals_left
  | already_guessed
  | crossed_off

// The moment that a code was guessed, and how many of its signals had been claimed by then.
pub data Guessed { round: Int, signals_seen: Int }

// The life of one code.
pub type Era {
  pub readonly code: Code,
  pub readonly first_round: Int,
  pub readonly sightings: List<Sighting> = [],
  pub readonly losses_in_a_row: Int = 0,
  pub readonly guessed: Guessed? = none,
  pub readonly crossed_off: List<Code> = [],  // The player's wrong guesses at it, in order.
}
  // Every comet that a partner claimed is the one that the code names for that signal.
  claim every sighting in @sightings { @code.comet_for(sighting.signal) == sighting.claimed }

  // The real code is never crossed off, and no wrong guess at it is paid for twice.
  claim not @crossed_off.has(@code)
  claim sleuth.has_no_repeats(@crossed_off)

pub type Team {
  pub readonly score: Int = 0,  // This can go below zero, so nobody changes a code on the cheap.
  pub readonly era: Era,
  pub readonly past_eras: List<Era> = [],
}

// How a signal turned out.
pub data Race { signal: Signal, reading: Reading, chased: Comet, worth: Worth, winner: Side }

pub type Match {
  seed: Int,
  pub readonly rounds: Rounds,
  pub readonly round: Int = 1,
  pub readonly phase: Phase = :signaling(:player),
  teams: [Team; 2],
}
  claim 1 <= @round <= @rounds

  // No match is cut short.
  claim if @phase is :finished { @round == @rounds }

  // The rounds are counted by the races: each team has had one signal claimed in every round that's
  // over, and the player in this one too, once the turn has passed.
  claim signals_claimed(@teams[Int(Side.player)])
    == if @phase is :signaling(:player) | :chasing(:player, _) { @round - 1 } else { @round }
  claim signals_claimed(@teams[Int(Side.rivals)])
    == if @phase is :finished { @round } else { @round - 1 }

  // No code is guessed before it's taken up, in a round that hasn't come, or from signals that
  // were never sent.
  claim every team in @teams {
    has_possible_dates(team.era, @round)
      and every era in team.past_eras { has_possible_dates(era, team.era.first_round) }
  }

  // A match keeps its sky and its length, and never goes back or skips a round.
  claim every method {
    @seed == old @seed and @rounds == old @rounds and old @round <= @round <= old @round + 1
  }

  // Nothing is crossed off for the player's own code.
  claim @teams[Int(Side.player)].era.crossed_off.is_empty()

  // A signal that's on its way can be read.
  claim if @phase is :chasing(sender, signal) {
    @teams[Int(sender)].era.code.read(signal) is not none
  }

  // However a team comes by another code or a clean record, it pays.
  claim every method {
    every side: Side {
      is_same_era(old self, self, side) or paid_for_change(old self, self, side)
    }
  }

  // No team is sold a code that it will never get to use.
  claim every method {
    every side: Side {
      is_same_era(old self, self, side) or has_signal_to_send(self, side)
    }
  }

  // A code that was guessed stays guessed, at that same moment.
  claim every method {
    every side: Side {
      keeps_guess((old @teams)[Int(side)].era, @teams[Int(side)].era)
        or paid_for_change(old self, self, side)
    }
  }

spec fn signals_claimed(team: Team) -> Int {
  team.past_eras.sum(era => era.sightings.size) + team.era.sightings.size
}

// A team sends one signal for each round, and this one hasn't sent them all.
pub spec fn has_signal_to_send(board: Match, side: Side) -> Bool {
  on_its_way = if board.phase is :chasing(sender, _) and sender == side { 1 } else { 0 }
  signals_claimed(board.teams[Int(side)]) + on_its_way < board.rounds
}

spec fn has_possible_dates(era: Era, last_round: Int) -> Bool {
  1 <= era.first_round <= last_round
    and if era.guessed is some(guessed) {
      era.first_round <= guessed.round <= last_round
        and 0 <= guessed.signals_seen <= era.sightings.size
    }
}

// The round, whose turn it is, and any signal that's on its way are as they were.
pub spec fn is_same_moment(before: Match, after: Match) -> Bool {
  after.round == before.round and after.phase == before.phase
}

// Two matches have the same sky and length, and are at the same moment.
pub spec fn is_same_schedule(one: Match, other: Match) -> Bool {
  one.seed == other.seed and one.rounds == other.rounds and is_same_moment(one, other)
}

spec fn keeps_guess(was: Era, now: Era) -> Bool {
  was.guessed is none or now.guessed == was.guessed
}

pub spec fn is_same_era(before: Match, after: Match, side: Side) -> Bool {
  was = before.teams[Int(side)]
  now = after.teams[Int(side)]
  now.era.code == was.era.code
    and now.past_eras == was.past_eras
    and now.era.sightings.size >= was.era.sightings.size
}

pub spec fn paid_for_change(before: Match, after: Match, side: Side) -> Bool {
  was = before.teams[Int(side)]
  now = after.teams[Int(side)]
  now.score == was.score - change_cost and now.past_eras == was.past_eras + [was.era]
}

pub fn Match.new(seed: Int, rounds: Rounds, player_code: Code, rival_code: Code) -> Match {
  claim result.seed == seed and result.rounds == rounds
  claim result.round == 1 and result.phase == :signaling(:player)
  claim result.team(:player) == Team { score: 0, era: Era { code: player_code, first_round: 1 } }
  claim result.team(:rivals) == Team { score: 0, era: Era { code: rival_code, first_round: 1 } }

  Match { seed, rounds, teams: [new_team(player_code), new_team(rival_code)] }
}

fn new_team(code: Code) -> Team { Team { era: Era { code, first_round: 1 } } }

pub fn Match.team(self, side: Side) -> read Team { @teams[Int(side)] }

pub fn Match.score(self, side: Side) -> Int { @team(side).score }

pub fn Match.code(self, side: Side) -> Code { @team(side).era.code }

pub fn Match.is_guessed(self, side: Side) -> Bool { @team(side).era.guessed is not none }

// What a team has shown in public since it took up its code.
pub fn Match.sightings(self, side: Side) -> [Sighting] { @team(side).era.sightings }

// The codes that the player has wrongly guessed for a team since it took up its code.
pub fn Match.crossed_off(self, side: Side) -> [Code] { @team(side).era.crossed_off }

// The team's signal, if it has one on its way.
pub fn Match.signal_from(self, side: Side) -> Signal? {
  if @phase is :chasing(sender, signal) and sender == side { signal } else { none }
}

// All that the player knows about a team's present code.
pub fn Match.evidence_for_player(self, side: Side) -> Evidence {
  Evidence { ..@team(side).era.evidence_for_player(side), on_its_way: @signal_from(side) }
}

// The same for any code that a team has had, while no signal in that code is on its way.
pub fn Era.evidence_for_player(self, owner: Side) -> Evidence {
  Evidence {
    sightings: @sightings,
    on_its_way: none,
    crossed_off: @crossed_off,
    right_guess: if owner == :rivals and @guessed is not none { @code } else { none },
  }
}

// For all that anyone has seen, the team could have this code: it explains every claim since the
// team's last change, has a wink in any signal of theirs that's on its way, and agrees with the
// verdict on each of the player's guesses at it.
pub spec fn could_have(board: Match, side: Side, code: Code) -> Bool {
  sleuth.explains(code, board.team(side).era.sightings)
    and not board.team(side).era.crossed_off.has(code)
    and (if side == :rivals and board.is_guessed(side) { code == board.code(side) })
    and if board.phase is :chasing(sender, signal) and sender == side {
      any comet: Comet, place: flickers.Place { codes.shows(code, signal, comet, place) }
    }
}

pub proof fn real_code_is_never_ruled_out(board: Match, side: Side) {
  claim could_have(board, side, board.code(side))
}

// What each comet is worth in this round, if this team signals it.
pub fn Match.worths(self, side: Side) -> [Worth; 3] { sky.worths(@seed, @round)[Int(side)] }

pub proof fn neither_sky_is_richer(board: Match) {
  claim is_permutation(board.worths(:player), board.worths(:rivals))
}

pub fn Match.signal(edit self, sender: Side, signal: Signal) {
  claim fails == (old @phase != :signaling(sender) or @code(sender).read(signal) is none)
  claim if fails { identical(self, old self) }
  claim if succeeds {
    identical(self, Match { ..old self, phase: :chasing(sender, signal) })
  }

  if @phase != :signaling(sender) { fail Refusal.out_of_turn }
  if @code(sender).read(signal) is none { fail Refusal.no_wink }
  @phase = :chasing(sender, signal)
}

// The partner flies to the comet that it read. If the chasers picked that one too, they get there
// first.
pub fn Match.chase(edit self, chaser: Side, chased: Comet) -> Race {
  spec before = old self
  spec sender_side = chaser.other()
  claim succeeds == (before.phase is :chasing(from, _) and from == sender_side)
  claim if fails { identical(self, old self) }
  claim if succeeds {
    before.phase == :chasing(sender_side, result.signal)
      and before.code(sender_side).read(result.signal) == result.reading
      and @sightings(sender_side)
        == before.sightings(sender_side)
          + [Sighting { signal: result.signal, claimed: result.reading.comet }]
  }

  // One team gets the comet's worth, and the same signal can't be raced for again.
  claim if succeeds {
    result.worth == before.worths(sender_side)[Int(result.reading.comet)]
      and result.chased == chased
      and (result.winner == chaser) == (chased == result.reading.comet)
      and @score(result.winner) == before.score(result.winner) + result.worth
      and @score(result.winner.other()) == before.score(result.winner.other())
      and @phase is not :chasing(_, _)
  }

  // The turn passes, and a round ends with the race for the rivals' signal.
  claim if succeeds {
    if sender_side == :player {
      @round == before.round and @phase == :signaling(:rivals)
    } else if before.round < before.rounds {
      @round == before.round + 1 and @phase == :signaling(:player)
    } else {
      @round == before.round and @phase == :finished
    }
  }

  // Neither code, nor what's known of the chaser's, is touched.
  claim @team(chaser).era == before.team(chaser).era
  claim @code(sender_side) == before.code(sender_side)
  claim @team(sender_side).era.guessed == before.team(sender_side).era.guessed
  claim @crossed_off(sender_side) == before.crossed_off(sender_side)
  claim @team(sender_side).era.first_round == before.team(sender_side).era.first_round
  claim every side: Side { @team(side).past_eras == before.team(side).past_eras }

  :chasing(sender, signal) = @phase else fail Refusal.out_of_turn
  if sender == chaser { fail Refusal.out_of_turn }

  reading = @code(sender).read(signal) else panic("a signal on its way can be read")
  worth = @worths(sender)[Int(reading.comet)]
  winner = if chased == reading.comet { chaser } else { sender }

  @phase = phase_after(sender, is_last_round: @round == @rounds)
  if @phase == :signaling(:player) { @round += 1 }
  @teams[Int(winner)].score += worth

  edit era = @teams[Int(sender)].era
  era.sightings.push(Sighting { signal, claimed: reading.comet })
  era.losses_in_a_row = if winner == sender { 0 } else { era.losses_in_a_row + 1 }

  Race { signal, reading, chased, worth, winner }
}

table phase_after(sender: Side, is_last_round: Bool) -> Phase {
  :player | _     => :signaling(:rivals)
  :rivals | false => :signaling(:player)
  :rivals | true  => :finished
}

// Taking up the same winks again costs as much, and clears the record too, since the other team
// can't tell.
pub fn Match.change_code(edit self, side: Side, code: Code) {
  claim fails
    == (not has_signal_to_send(old self, side)
      or (old @phase is :chasing(sender, _) and sender == side))
  claim if fails { identical(self, old self) }
  claim is_same_moment(old self, self)
  claim if succeeds {
    paid_for_change(old self, self, side)
      and @team(side).era == Era { code, first_round: @round }
      and @team(side.other()) == (old self).team(side.other())
  }

  if @phase is :chasing(sender, _) and sender == side { fail Refusal.signal_on_its_way }
  if @round == @rounds and has_signaled_this_round(side, @phase) { fail Refusal.no_signals_left }

  edit team = @teams[Int(side)]
  team.score -= change_cost
  team.past_eras.push(replace(edit team.era, Era { code, first_round: @round }))
}

table has_signaled_this_round(side: Side, phase: Phase) -> Bool {
  :player | :signaling(:player)               => false
  :player | _                                 => true
  :rivals | :chasing(:rivals, _) or :finished => true
  :rivals | _                                 => false
}

// Names the other team's code, and returns whether that's right. This is allowed at any time, even
// after the last round, so that the last signal is worth studying too.
pub fn Match.guess(edit self, guesser: Side, code: Code) -> Bool {
  spec before = old self
  spec target = before.team(guesser.other())
  claim fails == (target.era.guessed is not none or target.era.crossed_off.has(code))
  claim if fails { identical(self, before) }
  claim is_same_moment(before, self)
  claim if succeeds {
    result == (code == target.era.code)
      and @score(guesser)
        == before.score(guesser) + if result { guess_prize } else { -guess_penalty }
      and @score(guesser.other()) == target.score
      and @team(guesser).era == before.team(guesser).era
  }

  claim if succeeds {
    @team(guesser.other()).era.guessed
      == if result {
        some(Guessed { round: before.round, signals_seen: target.era.sightings.size })
      } else {
        none
      }
  }

  claim @crossed_off(guesser.other())
    == if succeeds and not result and guesser == :player {
      target.era.crossed_off + [code]
    } else {
      target.era.crossed_off
    }

  // Right or wrong, it leaves the code, the rest of its record and all the earlier codes alone.
  claim Era { ..@team(guesser.other()).era, guessed: none, crossed_off: [] }
    == Era { ..target.era, guessed: none, crossed_off: [] }
  claim every side: Side { @team(side).past_eras == before.team(side).past_eras }

  edit era = @teams[Int(guesser.other())].era
  if era.guessed is not none { fail Refusal.already_guessed }
  if era.crossed_off.has(code) { fail Refusal.crossed_off }

  is_right = code == era.code
  if is_right {
    era.guessed = Guessed { round: @round, signals_seen: era.sightings.size }
  } else if guesser == :player {
    era.crossed_off.push(code)
  }

  @teams[Int(guesser)].score += if is_right { guess_prize } else { -guess_penalty }

  is_right
}
