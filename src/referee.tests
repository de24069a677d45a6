import ./samples { code_of, new_match, play_round, player_amber, rival_coral, signal_of }

test "a comet goes to the partner, unless the other team chased it" {
  var board = new_match()
  amber = board.worths(:player)[0]
  coral = board.worths(:rivals)[2]
  play_round(edit board, rivals_chase: :beryl, player_chases: :coral)
  expect board.score(:player) == amber + coral and board.score(:rivals) == 0
  expect board.sightings(:rivals) == [Sighting { signal: signal_of(rival_coral), claimed: :coral }]
  expect board.team(:rivals).era.losses_in_a_row == 1
}

test "the match ends after its last round" {
  var board = new_match()
  play_round(edit board, :amber, :amber)
  expect board.round == 2 and board.phase == :signaling(:player)
  play_round(edit board, :amber, :amber)
  expect board.round == 2 and board.phase == :finished
  expect board.signal(:player, signal_of(player_amber)) fails :out_of_turn
}

test "moves out of turn, and signals without a wink, are refused" {
  var board = new_match()
  expect board.chase(:player, :amber) fails :out_of_turn
  expect board.signal(:rivals, signal_of(rival_coral)) fails :out_of_turn
  expect board.signal(:player, signal_of("..........")) fails :no_wink
  board.signal(:player, signal_of(player_amber))
  expect board.chase(:player, :amber) fails :out_of_turn
}

test "every change costs 5 points, even from a score of zero, and even to the same code" {
  var board = new_match()
  board.change_code(:player, code_of("*...", ".*..", "..*."))
  expect board.score(:player) == -5
  board.change_code(:player, board.code(:player))
  expect board.score(:player) == -10 and board.score(:rivals) == 0
  expect board.team(:player).past_eras.size == 2
}

test "after a change, the partner reads by the new code, and the record starts again" {
  var board = new_match()
  play_round(edit board, :amber, :amber)
  board.change_code(:player, code_of("*..*", ".*.*", "**.*"))
  expect board.sightings(:player).is_empty() and board.sightings(:rivals).size == 1
  board.signal(:player, signal_of(player_amber))
  expect board.chase(:rivals, :amber).reading.comet == :coral
}

test "a code can't change under a signal that's on its way, or after the match" {
  var board = new_match(rounds: 1)
  other = code_of("*...", ".*..", "..*.")
  board.signal(:player, signal_of(player_amber))
  expect board.change_code(:player, other) fails :signal_on_its_way

  board = new_match(rounds: 1)
  play_round(edit board, :amber, :amber)
  expect board.change_code(:player, other) fails :no_signals_left
}

test "in the last round, only a team that has yet to signal can change its code" {
  var board = new_match(rounds: 1)
  other = code_of("*...", ".*..", "..*.")
  board.signal(:player, signal_of(player_amber))
  _ = board.chase(:rivals, :amber)
  expect board.change_code(:player, other) fails :no_signals_left
  board.change_code(:rivals, other)
  expect board.code(:rivals) == other
}

test "a wrong guess costs 2, and a right one wins 6, once" {
  var board = new_match()
  play_round(edit board, rivals_chase: :amber, player_chases: :amber)
  expect not board.guess(:player, code_of("****", "....", "*.*."))
  expect board.score(:player) == -2 and board.team(:rivals).era.guessed is none

  expect board.guess(:player, code_of("****", "*.*.", "...."))
  expect board.score(:player) == 4
  expect board.team(:rivals).era.guessed == Guessed { round: 2, signals_seen: 1 }
  expect board.guess(:player, code_of("****", "*.*.", "....")) fails :already_guessed
}

test "a crossed-off code is refused until the rivals change, and may then be the right one" {
  var board = new_match()
  other = code_of("*...", ".*..", "..*.")
  expect not board.guess(:player, other)
  play_round(edit board, :amber, :amber)
  board.change_code(:player, other)
  expect board.guess(:player, other) fails :crossed_off

  board.change_code(:rivals, other)
  expect board.crossed_off(:rivals).is_empty()
  expect board.guess(:player, other)
}

test "the rivals' wrong guesses cross nothing off" {
  var board = new_match()
  expect not board.guess(:rivals, code_of("*...", ".*..", "..*."))
  expect board.crossed_off(each(Side.all)).is_empty()
}

test "a new code can be guessed afresh, and the old one keeps its moment" {
  var board = new_match()
  expect board.guess(:rivals, board.code(:player))
  board.change_code(:player, code_of("*...", ".*..", "..*."))
  play_round(edit board, :beryl, :beryl)
  expect board.guess(:rivals, board.code(:player))
  expect board.team(:player).past_eras[0].guessed == Guessed { round: 1, signals_seen: 0 }
  expect board.team(:player).era.guessed == Guessed { round: 2, signals_seen: 1 }
}

test "a guess or a change leaves the other team's signal on its way, in the same round" {
  var board = new_match(rounds: 3)
  play_round(edit board, :amber, :amber)
  board.signal(:player, signal_of(player_amber))
  _ = board.chase(:rivals, :amber)
  board.signal(:rivals, signal_of(rival_coral))

  expect not board.guess(:player, board.code(:player))
  board.change_code(:player, code_of("*...", ".*..", "..*."))
  expect board.guess(:player, board.code(:rivals))

  expect board.round == 2 and board.signal_from(:rivals) == signal_of(rival_coral)
  expect board.signal_from(:player) is none
  expect board.team(:rivals).era.guessed == Guessed { round: 2, signals_seen: 1 }
  expect board.chase(:player, :coral).winner == :player
}
