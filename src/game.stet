// A match between the player and the computer. Each of the player's moves is followed by whatever
// the rivals do before the player's next one.
part rules/blind_rivals

import random { Rng }
import ./chance
import ./codes { Code, Comet }
import ./decoys { NoRoomForDecoys }
import ./flickers { Flicker, Signal }
import ./referee { Match, Race, Rounds, Side }
import ./rivals { Level }
import ./sleuth { Sighting }

pub data Settings { seed: Int, rounds: Rounds, level: Level }

pub type Event =
  | raced(sender: Side, race: Race)
  | changed(Side)
  | guessed(guesser: Side, code: Code, is_right: Bool)

// The teams have separate dice, or the rivals' luck would depend on the player's code.
pub type Game { level: Level, pub readonly board: Match, player_dice: Rng, rival_dice: Rng }
  // Only the rivals' own turn touches their level or their dice.
  claim every method except [send, send_comet, rivals_hunt, rivals_signal] {
    @level == old @level and identical(@rival_dice, old @rival_dice)
  }

  // The rivals never pay for the code that they already have.
  claim every method {
    referee.is_same_era(old @board, @board, :rivals)
      or @board.code(:rivals) != (old @board).code(:rivals)
  }

// The player has the same code, and hasn't been charged for another.
pub spec fn keeps_player_code(before: Match, after: Match) -> Bool {
  referee.is_same_era(before, after, :player)
}

// What the news of an event tells the player that a team has gained or lost.
spec fn points(event: Event, side: Side) -> Int {
  match event {
    :raced(_, race) if race.winner == side => race.worth
    :changed(changer) if changer == side => -referee.change_cost
    :guessed(guesser, _, true) if guesser == side => referee.guess_prize
    :guessed(guesser, _, false) if guesser == side => -referee.guess_penalty
    else => 0
  }
}

// No points moved but those that the news tells of.
pub spec fn is_accounted_for(before: Match, after: Match, events: [Event]) -> Bool {
  every side: Side {
    after.score(side) == before.score(side) + events.sum(event => points(event, side))
  }
}

// The code that the rivals guessed after a race, if they did.
spec fn named_code(events: [Event]) -> Code? {
  if events.get(1) is some(:guessed(:rivals, code, _)) { code } else { none }
}

// The partner makes up a code if the player doesn't give one.
pub fn Game.new(settings: Settings, code: Code?) -> Game {
  claim if code is some(given) { result.board.code(:player) == given }
  claim result.level == settings.level and result.board.rounds == settings.rounds
  claim result.board.round == 1 and result.board.phase == :signaling(:player)
  claim every side: Side { result.board.score(side) == 0 }

  var player_dice = chance.dice(settings.seed, :player)
  var rival_dice = chance.dice(settings.seed, :rivals)
  player_code = code else Code.random(edit player_dice)
  board = Match(settings.seed, settings.rounds, player_code, Code.random(edit rival_dice))
  Game { level: settings.level, board, player_dice, rival_dice }
}

pub fn Game.send_comet(edit self, comet: Comet, runs: [List<Flicker>]) -> List<Event> {
  claim before Game.send(_, sent) { (old @board).code(:player).comet_for(sent) == comet }
  claim before Game.send(_, sent) { last decoys.bury_with(_, _, runs, _) returned some(sent) }
  claim if (old @board).phase == :signaling(:player) and runs.is_empty() { succeeds }
  claim keeps_player_code(old @board, @board)
  claim if succeeds {
    result[0] is :raced(:player, race) and race.reading.comet == comet
  }

  // Apart from rolling the player's dice, this is no more than a call of `send`.
  claim before Game.send(sender, _) {
    identical(sender, Game { ..old self, player_dice: sender.player_dice })
  }

  claim if succeeds {
    any Game.send(sender, _) returned events { identical(self, sender) and result == events }
  }

  claim if fails { identical(self, old self) }

  if @board.phase != :signaling(:player) { fail referee.Refusal.out_of_turn }

  // The rolls only count if the move is made.
  var dice = @player_dice
  signal = decoys.bury_with(@board.code(:player), comet, runs, edit dice)
    else fail NoRoomForDecoys {}
  @player_dice = dice
  @send(signal)
}

pub fn Game.send(edit self, signal: Signal) -> List<Event> {
  claim fails
    == ((old @board).phase != :signaling(:player)
      or (old @board).code(:player).read(signal) is none)
  claim if fails { identical(self, old self) }
  claim keeps_player_code(old @board, @board)

  // The news is of this signal, as the player's code reads it.
  claim if succeeds {
    result[0] is :raced(:player, race)
      and race.signal == signal
      and race.worth == (old @board).worths(:player)[Int(race.reading.comet)]
      and (old @board).code(:player).read(signal) == race.reading
      and @board.sightings(:player)
        == (old @board).sightings(:player) + [Sighting { signal, claimed: race.reading.comet }]
  }

  claim if succeeds {
    @board.round == (old @board).round and @board.phase is :chasing(:rivals, _)
  }

  // The same signal never gets past the rivals twice without a change of code in between.
  claim if succeeds and (old @board).sightings(:player).any(earlier => earlier.signal == signal) {
    result[0] is :raced(:player, race) and race.winner == :rivals
  }

  // The rest of the news is of any guess and any change, without the rivals' new code.
  claim if succeeds {
    every event in result[1..] {
      event == :changed(:rivals)
        or (event is :guessed(:rivals, code, is_right)
          and rivals.guess(@board.sightings(:player)) == code
          and is_right == (code == @board.code(:player)))
    }
  }

  claim if succeeds {
    named_code(result)
      == if (old @board).is_guessed(:player) {
        none
      } else {
        rivals.guess(@board.sightings(:player))
      }
  }

  claim if succeeds {
    (named_code(result) is not none) == result.any(event => event is :guessed(:rivals, _, _))
  }

  // No points move, and the rivals take no new code, without the player being told.
  claim if succeeds { is_accounted_for(old @board, @board, result) }
  claim if succeeds {
    result.has(:changed(:rivals)) != referee.is_same_era(old @board, @board, :rivals)
  }

  // The codes that are crossed off stay so, unless the rivals change theirs.
  claim @board.crossed_off(:rivals)
    == if succeeds and result.has(:changed(:rivals)) {
      []
    } else {
      (old @board).crossed_off(:rivals)
    }

  // The referee never has to refuse a move of the rivals'.
  claim Game.rivals_hunt never failed and Game.rivals_signal never failed

  // The rivals decide from this signal, the earlier ones with their claims, and their own dice.
  claim before rivals.chase(level, sightings, seen, dice) {
    level == old @level
      and sightings == (old @board).sightings(:player)
      and seen == signal
      and identical(dice, old @rival_dice)
  }

  claim before Match.chase(_, _, comet) { last rivals.chase returned comet }
  claim before rivals.guess(sightings) {
    last Match.chase returned race
      and sightings
        == (old @board).sightings(:player) + [Sighting { signal, claimed: race.reading.comet }]
  }

  claim before Match.guess(_, _, code) { last rivals.guess returned some(code) }

  @board.signal(:player, signal)

  // Once the player's signal is accepted, the rivals are on turn until they've sent theirs.
  (@rivals_hunt(signal) + @rivals_signal()) catch _ { panic("the rivals made an illegal move") }
}

pub fn Game.chase(edit self, comet: Comet) -> Event {
  claim if fails { identical(self, old self) }
  claim keeps_player_code(old @board, @board)
  claim if succeeds {
    last Match.chase(_, :player, comet) returned race and result == :raced(:rivals, race)
  }

  :raced(:rivals, @board.chase(:player, comet))
}

pub fn Game.change_code(edit self, code: Code?) -> Event {
  claim fails
    == (not referee.has_signal_to_send(old @board, :player)
      or (old @board).phase is :chasing(:player, _))
  claim if fails { identical(self, old self) }
  claim if succeeds {
    result == :changed(:player) and referee.paid_for_change(old @board, @board, :player)
  }

  claim if succeeds and code is some(given) { @board.code(:player) == given }
  claim if succeeds and code is none { @board.code(:player) != (old @board).code(:player) }

  var dice = @player_dice
  @board.change_code(:player, code else Code.random_other_than(@board.code(:player), edit dice))
  @player_dice = dice
  :changed(:player)
}

pub fn Game.guess(edit self, code: Code) -> Event {
  claim if fails { identical(self, old self) }
  claim keeps_player_code(old @board, @board)
  claim if succeeds {
    result == :guessed(:player, code, code == (old @board).code(:rivals))
  }

  :guessed(:player, code, @board.guess(:player, code))
}

// The rivals race for a comet, and then guess the player's code if that race left few that fit.
fn Game.rivals_hunt(edit self, signal: Signal) -> List<Event> {
  chased = rivals.chase(@level, @board.sightings(:player), signal, edit @rival_dice)
  var events: List<Event> = [:raced(:player, @board.chase(:rivals, chased))]

  if not @board.is_guessed(:player) and rivals.guess(@board.sightings(:player)) is some(code) {
    events.push(:guessed(:rivals, code, @board.guess(:rivals, code)))
  }

  events
}

fn Game.rivals_signal(edit self) -> List<Event> {
  // They never see the player's sky.
  claim before rivals.compose(_, _, _, worths, _) { worths == (old @board).worths(:rivals) }

  var events = List<Event>()
  losses_in_a_row = @board.team(:rivals).era.losses_in_a_row
  signals_left = @board.rounds - @board.round + 1
  if rivals.wants_change(@level, @board.is_guessed(:rivals), losses_in_a_row, signals_left) {
    @board.change_code(:rivals, Code.random_other_than(@board.code(:rivals), edit @rival_dice))
    events.push(:changed(:rivals))
  }

  code = @board.code(:rivals)
  worths = @board.worths(:rivals)
  signal = rivals.compose(@level, code, @board.sightings(:rivals), worths, edit @rival_dice)
  @board.signal(:rivals, signal)

  events
}
