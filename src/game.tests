import ./samples { code_of, signal_of }
import ./sleuth { Suspects }

fn new_game(seed: Int, level: Level, code: Code? = none) -> Game {
  Game(Settings { seed, rounds: 12, level }, code)
}

fn Game.rival_signal(self) -> Signal {
  :chasing(:rivals, signal) = @board.phase else panic("the rivals haven't signaled")
  signal
}

fn rivals_chased(events: [Event]) -> Comet {
  :raced(:player, race) = events[0] else panic("the race comes first")
  race.chased
}

fn rivals_named(events: [Event]) -> List<Code> {
  events.filter_map(event => if event is :guessed(:rivals, code, _) { some(code) } else { none })
}

// Two players have different codes, and send only signals that mean the same in both.
test "the rivals can't tell two codes apart while the signals and claims are the same" (seed: Int) {
  level = each(Level.all)
  one = code_of("**.*", "*..*", ".*.*")
  other = code_of("**.*", "..*.", "*.*.")
  shared_signals = flickers.all_signals.filter(
    signal => one.comet_for(signal) is not none and one.comet_for(signal) == other.comet_for(signal)
  )

  var first = new_game(seed, level, one), second = new_game(seed, level, other)
  var dice = random.new(seed)
  for _ in 0..8 {
    signal = shared_signals[dice.below(shared_signals.size)]
    can_guess = not first.board.is_guessed(:player) and not second.board.is_guessed(:player)
    first_events = first.send(signal)
    second_events = second.send(signal)
    expect rivals_chased(first_events) == rivals_chased(second_events)
    if can_guess {
      expect rivals_named(first_events) == rivals_named(second_events)
    }

    expect first.rival_signal() == second.rival_signal()
    expect first.chase(:amber) == second.chase(:amber)
  }
}

test "the rivals name a code in the round that gives it away, and only once" {
  code = code_of("....", "****", "*...")
  var game = new_game(1, :dozy, code)
  for round, word in ["..........", "**********", "*.........", ".........."] {
    events = game.send(signal_of(word))
    expect events.has(:guessed(:rivals, code, true)) == (round == 2)
    _ = game.chase(:amber)
  }

  expect game.board.team(:player).era.guessed == referee.Guessed { round: 3, signals_seen: 3 }
}

test "the rivals pay to change a code that the player has guessed" {
  var game = new_game(1, :keen)
  _ = game.guess(game.board.code(:rivals))
  events = game.send_comet(:amber, [])
  :raced(_, race) = events[0] else panic("the race comes first")
  expect events[1] == :changed(:rivals)
  expect game.board.score(:rivals) == (if race.winner == :rivals { race.worth } else { 0 }) - 5
}

// A sensible player, who sends the richest comet in random decoys, follows the notebook, and
// changes a code that's losing.
fn play_sensibly(seed: Int, level: Level) -> Match {
  var game = new_game(seed, level)
  while game.board.phase != :finished {
    if game.board.team(:player).era.losses_in_a_row >= 2
        and game.board.round <= 10
        and game.board.sightings(:player).size >= 4 {
      _ = game.change_code(none)
    }

    worths = game.board.worths(:player)
    _ = game.send_comet(Comet.all.max_by(comet => worths[Int(comet)]) else :amber, [])
    votes = Suspects(game.board.sightings(:rivals)).votes(game.rival_signal())
    _ = game.chase(Comet.all.max_by(comet => votes[Int(comet)]) else :amber)

    suspects = Suspects(game.board.sightings(:rivals)).codes
    for code in suspects {
      if suspects.size <= 3 and not game.board.is_guessed(:rivals) { _ = game.guess(code) }
    }
  }

  game.board
}

test "sensible play mostly beats dozy rivals, is even with keen ones, and loses to ruthless ones" {
  set_time_limit(120s)
  [dozy, keen, ruthless] = Level.all.map(level => {
    boards = List.filled_by(40, seed => play_sensibly(seed, level))
    boards.count(board => board.score(:player) > board.score(:rivals))
  }) else panic("there are three levels")

  expect dozy >= 30 and 12 <= keen <= 28 and ruthless <= 10
}
