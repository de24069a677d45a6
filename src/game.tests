import ./samples { code_of, signal_of }
import ./sleuth { Evidence, Suspects }

fn new_game(seed: Int, level: Level, code: Code? = none) -> Game {
  Game(Settings { seed, rounds: 12, level }, code)
}

fn Game.rival_signal(self) -> Signal {
  :chasing(:rivals, signal) = @board.phase else panic("the rivals haven't signaled")
  signal
}

// If the teams' dice were alike, either code could be worked out from the other.
test "a random code says nothing about the rivals'" {
  boards = List.filled_by(200, seed => new_game(seed, :keen).board)
  expect boards.count(board => board.code(:player).winks[0] == board.code(:rivals).winks[0]) < 30
}

test "each move that's made rolls afresh, so random decoys and codes don't repeat" {
  var game = new_game(7, :keen)
  for _ in 0..2 {
    _ = game.send_comet(:amber, [])
    _ = game.chase(:amber)
  }

  expect game.board.sightings(:player)[0] != game.board.sightings(:player)[1]

  _ = game.change_code(none)
  first = game.board.code(:player)
  _ = game.change_code(none)
  expect game.board.code(:player) != first
}

test "the rivals name a code in the round that gives it away, and only once" {
  code = code_of("....", "****", "*...")
  var game = new_game(1, :dozy, code)
  for round, word in ["..........", "**********", "*.........", ".........."] {
    events = game.send(signal_of(word))
    expect events.has(:guessed(:rivals, code, true)) == (round == 2)
    _ = game.chase(:amber)
  }

  expect game.board.team(:player).era.guessed == referee.Guessed { round: 3, signals_seen: 3 }
}

test "the rivals pay to change a code that the player has guessed" {
  var game = new_game(1, :keen)
  _ = game.guess(game.board.code(:rivals))
  events = game.send_comet(:amber, [])
  :raced(_, race) = events[0] else panic("the race comes first")
  expect events[1] == :changed(:rivals)
  expect game.board.score(:rivals) == (if race.winner == :rivals { race.worth } else { 0 }) - 5
}

// A sensible player, who sends the richest comet in random decoys, follows the notebook, and
// changes a code that's losing.
fn play_sensibly(seed: Int, level: Level) -> Match {
  var game = new_game(seed, level)
  while game.board.phase != :finished {
    if game.board.team(:player).era.losses_in_a_row >= 2
        and game.board.round <= 10
        and game.board.sightings(:player).size >= 4 {
      _ = game.change_code(none)
    }

    worths = game.board.worths(:player)
    _ = game.send_comet(Comet.all.max_by(comet => worths[Int(comet)]) else :amber, [])
    votes = Suspects(Evidence.for_rivals(game.board.sightings(:rivals))).votes(game.rival_signal())
    _ = game.chase(Comet.all.max_by(comet => votes[Int(comet)]) else :amber)

    suspects = Suspects(Evidence.for_rivals(game.board.sightings(:rivals))).codes
    for code in suspects {
      if suspects.size <= 3 and not game.board.is_guessed(:rivals) { _ = game.guess(code) }
    }
  }

  game.board
}

test "sensible play mostly beats dozy rivals, is even with keen ones, and loses to ruthless ones" {
  set_time_limit(120s)
  [dozy, keen, ruthless] = Level.all.map(level => {
    boards = List.filled_by(40, seed => play_sensibly(seed, level))
    boards.count(board => board.score(:player) > board.score(:rivals))
  }) else panic("there are three levels")

  expect dozy >= 30 and 12 <= keen <= 28 and ruthless <= 10
}
