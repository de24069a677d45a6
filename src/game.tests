import ./samples { code_of, signal_of }
import ./sleuth { Suspects }

fn new_game(seed: Int, level: Level, code: Code? = none) -> Game {
  Game(Settings { seed, rounds: 12, level }, code)
}

fn Game.rival_signal(self) -> Signal {
  :chasing(:rivals, signal) = @board.phase else panic("the rivals haven't signaled")
  signal
}

fn rivals_chased(events: [Event]) -> Comet {
  :raced(:player, race) = events[0] else panic("the race comes first")
  race.chased
}

fn rivals_named(events: [Event]) -> List<Code> {
  events.filter_map(event => if event is :guessed(:rivals, code, _) { some(code) } else { none })
}

// Two players have different codes, and send only signals that mean the same in both.
test "the rivals can't tell two codes apart while the signals and claims are the same" (seed: Int) {
  level = each(Level.all)
  one = code_of("**.*", "*..*", ".*.*")
  other = code_of("**.*", "..*.", "*.*.")
  shared_signals = flickers.all_signals.filter(
    signal => one.comet_for(signal) is not none and one.comet_for(signal) == other.comet_for(signal)
  )

  var first = new_game(seed, level, one), second = new_game(seed, level, other)
  var dice = random.new(seed)
  for _ in 0..8 {
    signal = shared_signals[dice.below(shared_signals.size)]
    can_guess = not first.board.is_guessed(:player) and not second.board.is_guessed(:player)
    first_events = first.send(signal)
    second_events = second.send(signal)
    expect rivals_chased(first_events) == rivals_chased(second_events)
    if can_guess {
      expect rivals_named(first_events) == rivals_named(second_events)
    }

    expect first.rival_signal() == second.rival_signal()
    expect first.chase(:amber) == second.chase(:amber)
  }
}

type Change = keep | at_random | to(Code)

data Round { early_change: Change, sent: Comet, late_change: Change, chased: Comet }

fn Game.try_change(edit self, change: Change) {
  match change {
    :keep => {}
    :at_random => _ = @change_code(none)
    :to(code) => _ = @change_code(code)
  }
}

// Another code that would have led to the same claims, if there's one.
fn twin_of(era: referee.Era, edit dice: Rng) -> Code {
  dice.choice(Suspects(era.sightings).codes.filter(code => code != era.code)) else era.code
}

// One player names comets and changes codes. Then a second types the very same flickers, by other
// codes that were picked with hindsight.
test "the rivals play the same match against any codes that fit the same signals" (
  seed: Int,
  level: Level,
  code: Code?,
  rounds: [Round; 6],
) {
  set_time_limit(120s)
  var first = new_game(seed, level, code), turns = List<(List<Event>, Signal, Event)>()
  for round in rounds {
    first.try_change(round.early_change)
    events = first.send_comet(round.sent, [])
    first.try_change(round.late_change)
    signal = first.rival_signal()
    turns.push((events, signal, first.chase(round.chased)))
  }

  var dice = random.new(seed)
  team = first.board.team(:player)
  twins = (team.past_eras + [team.era]).map(era => twin_of(era, edit dice))

  var second = new_game(seed, level, twins[0])
  for at, round in rounds {
    (events, rival_signal, rival_race) = turns[at]
    second.follow_change(round.early_change, twins)
    :raced(:player, race) = events[0] else panic("the race comes first")
    second_events = second.send(race.signal)
    expect rivals_chased(second_events) == race.chased
    expect second_events.has(:changed(:rivals)) == events.has(:changed(:rivals))

    second.follow_change(round.late_change, twins)
    expect second.rival_signal() == rival_signal
    expect second.chase(round.chased) == rival_race
  }

  expect second.rival_dice.next() == first.rival_dice.next()
}

fn Game.follow_change(edit self, change: Change, twins: [Code]) {
  if change != :keep {
    _ = @change_code(twins[@board.team(:player).past_eras.size + 1])
  }
}

// If the teams' dice were alike, either code could be worked out from the other.
test "a random code says nothing about the rivals'" {
  boards = List.filled_by(200, seed => new_game(seed, :keen).board)
  expect boards.count(board => board.code(:player).winks[0] == board.code(:rivals).winks[0]) < 30
}

test "each move that's made rolls afresh, so random decoys and codes don't repeat" {
  var game = new_game(7, :keen)
  for _ in 0..2 {
    _ = game.send_comet(:amber, [])
    _ = game.chase(:amber)
  }

  expect game.board.sightings(:player)[0] != game.board.sightings(:player)[1]

  _ = game.change_code(none)
  first = game.board.code(:player)
  _ = game.change_code(none)
  expect game.board.code(:player) != first
}

test "the rivals name a code in the round that gives it away, and only once" {
  code = code_of("....", "****", "*...")
  var game = new_game(1, :dozy, code)
  for round, word in ["..........", "**********", "*.........", ".........."] {
    events = game.send(signal_of(word))
    expect events.has(:guessed(:rivals, code, true)) == (round == 2)
    _ = game.chase(:amber)
  }

  expect game.board.team(:player).era.guessed == referee.Guessed { round: 3, signals_seen: 3 }
}

test "the rivals pay to change a code that the player has guessed" {
  var game = new_game(1, :keen)
  _ = game.guess(game.board.code(:rivals))
  events = game.send_comet(:amber, [])
  :raced(_, race) = events[0] else panic("the race comes first")
  expect events[1] == :changed(:rivals)
  expect game.board.score(:rivals) == (if race.winner == :rivals { race.worth } else { 0 }) - 5
}

// A sensible player, who sends the richest comet in random decoys, follows the notebook, and
// changes a code that's losing.
fn play_sensibly(seed: Int, level: Level) -> Match {
  var game = new_game(seed, level)
  while game.board.phase != :finished {
    if game.board.team(:player).era.losses_in_a_row >= 2
        and game.board.round <= 10
        and game.board.sightings(:player).size >= 4 {
      _ = game.change_code(none)
    }

    worths = game.board.worths(:player)
    _ = game.send_comet(Comet.all.max_by(comet => worths[Int(comet)]) else :amber, [])
    votes = Suspects(game.board.sightings(:rivals)).votes(game.rival_signal())
    _ = game.chase(Comet.all.max_by(comet => votes[Int(comet)]) else :amber)

    suspects = Suspects(game.board.sightings(:rivals)).codes
    for code in suspects {
      if suspects.size <= 3 and not game.board.is_guessed(:rivals) { _ = game.guess(code) }
    }
  }

  game.board
}

test "sensible play mostly beats dozy rivals, is even with keen ones, and loses to ruthless ones" {
  set_time_limit(120s)
  [dozy, keen, ruthless] = Level.all.map(level => {
    boards = List.filled_by(40, seed => play_sensibly(seed, level))
    boards.count(board => board.score(:player) > board.score(:rivals))
  }) else panic("there are three levels")

  expect dozy >= 30 and 12 <= keen <= 28 and ruthless <= 10
}
