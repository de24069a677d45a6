import ./samples { code_of, signal_of }

const player_amber = "..**.*...."
const rival_coral = "*....*****"

fn new_match(rounds: Rounds = 2) -> Match {
  Match(7, rounds, code_of("**.*", "*..*", ".*.*"), code_of("****", "*.*.", "...."))
}

// Plays a round in which the player signals Amber and the rivals signal Coral.
fn Match.play_round(edit self, rivals_chase: Comet, player_chases: Comet) {
  @signal(:player, signal_of(player_amber))
  _ = @chase(:rivals, rivals_chase)
  @signal(:rivals, signal_of(rival_coral))
  _ = @chase(:player, player_chases)
}

test "a comet goes to the partner, unless the other team chased it" {
  var game = new_match()
  amber = game.worths(:player)[0]
  coral = game.worths(:rivals)[2]
  game.play_round(rivals_chase: :beryl, player_chases: :coral)
  expect game.score(:player) == amber + coral and game.score(:rivals) == 0
  expect game.sightings(:rivals) == [Sighting { signal: signal_of(rival_coral), claimed: :coral }]
  expect game.team(:rivals).era.losses_in_a_row == 1
}

test "the match ends after its last round" {
  var game = new_match()
  game.play_round(:amber, :amber)
  expect game.round == 2 and game.phase == :signaling(:player)
  game.play_round(:amber, :amber)
  expect game.round == 2 and game.phase == :finished
  expect game.signal(:player, signal_of(player_amber)) fails :out_of_turn
}

test "moves out of turn, and signals without a wink, are refused" {
  var game = new_match()
  expect game.chase(:player, :amber) fails :out_of_turn
  expect game.signal(:rivals, signal_of(rival_coral)) fails :out_of_turn
  expect game.signal(:player, signal_of("..........")) fails :no_wink
  game.signal(:player, signal_of(player_amber))
  expect game.chase(:player, :amber) fails :out_of_turn
}

test "every change costs 5 points, even from a score of zero, and even to the same code" {
  var game = new_match()
  game.change_code(:player, code_of("*...", ".*..", "..*."))
  expect game.score(:player) == -5
  game.change_code(:player, game.code(:player))
  expect game.score(:player) == -10 and game.score(:rivals) == 0
  expect game.team(:player).past_eras.size == 2
}

test "after a change, the partner reads by the new code, and the record starts again" {
  var game = new_match()
  game.play_round(:amber, :amber)
  game.change_code(:player, code_of("*..*", ".*.*", "**.*"))
  expect game.sightings(:player).is_empty() and game.sightings(:rivals).size == 1
  game.signal(:player, signal_of(player_amber))
  expect game.chase(:rivals, :amber).reading.comet == :coral
}

test "a code can't change under a signal that's on its way, or after the match" {
  var game = new_match(rounds: 1)
  other = code_of("*...", ".*..", "..*.")
  game.signal(:player, signal_of(player_amber))
  expect game.change_code(:player, other) fails :signal_on_its_way

  game = new_match(rounds: 1)
  game.play_round(:amber, :amber)
  expect game.change_code(:player, other) fails :no_signals_left
}

test "in the last round, only a team that has yet to signal can change its code" {
  var game = new_match(rounds: 1)
  other = code_of("*...", ".*..", "..*.")
  game.signal(:player, signal_of(player_amber))
  _ = game.chase(:rivals, :amber)
  expect game.change_code(:player, other) fails :no_signals_left
  game.change_code(:rivals, other)
  expect game.code(:rivals) == other
}

test "a wrong guess costs 2, and a right one wins 6, once" {
  var game = new_match()
  game.play_round(rivals_chase: :amber, player_chases: :amber)
  expect not game.guess(:player, code_of("****", "....", "*.*."))
  expect game.score(:player) == -2 and game.team(:rivals).era.guessed is none

  expect game.guess(:player, code_of("****", "*.*.", "...."))
  expect game.score(:player) == 4
  expect game.team(:rivals).era.guessed == Guessed { round: 2, signals_seen: 1 }
  expect game.guess(:player, code_of("****", "*.*.", "....")) fails :already_guessed
}

test "a crossed-off code is refused until the rivals change, and may then be the right one" {
  var game = new_match()
  other = code_of("*...", ".*..", "..*.")
  expect not game.guess(:player, other)
  game.play_round(:amber, :amber)
  game.change_code(:player, other)
  expect game.guess(:player, other) fails :crossed_off

  game.change_code(:rivals, other)
  expect game.crossed_off(:rivals).is_empty()
  expect game.guess(:player, other)
}

test "the rivals' wrong guesses cross nothing off" {
  var game = new_match()
  expect not game.guess(:rivals, code_of("*...", ".*..", "..*."))
  expect game.crossed_off(each(Side.all)).is_empty()
}

test "a new code can be guessed afresh, and the old one keeps its moment" {
  var game = new_match()
  expect game.guess(:rivals, game.code(:player))
  game.change_code(:player, code_of("*...", ".*..", "..*."))
  game.play_round(:beryl, :beryl)
  expect game.guess(:rivals, game.code(:player))
  expect game.team(:player).past_eras[0].guessed == Guessed { round: 1, signals_seen: 0 }
  expect game.team(:player).era.guessed == Guessed { round: 2, signals_seen: 1 }
}

test "a guess or a change leaves the other team's signal on its way, in the same round" {
  var game = new_match(rounds: 3)
  game.play_round(:amber, :amber)
  game.signal(:player, signal_of(player_amber))
  _ = game.chase(:rivals, :amber)
  game.signal(:rivals, signal_of(rival_coral))

  expect not game.guess(:player, game.code(:player))
  game.change_code(:player, code_of("*...", ".*..", "..*."))
  expect game.guess(:player, game.code(:rivals))

  expect game.round == 2 and game.signal_from(:rivals) == signal_of(rival_coral)
  expect game.signal_from(:player) is none
  expect game.team(:rivals).era.guessed == Guessed { round: 2, signals_seen: 1 }
  expect game.chase(:player, :coral).winner == :player
}
