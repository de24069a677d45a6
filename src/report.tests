import ./samples { code_of, new_match, play_round, signal_of }

test "the report has every code, and the moment that each was guessed" {
  var board = new_match(2)
  play_round(edit board, :beryl, :coral)
  expect board.guess(:player, board.code(:rivals))
  board.change_code(:rivals, code_of("**..", "*.*.", "...."))
  play_round(edit board, :beryl, :coral)
  expect board.guess(:rivals, board.code(:player))
  expect closing(board) == [
    "=== The comets have passed ===",
    "You 19, Rivals 1. Your planets win by 18!",
    "",
    "Your code         Amber Beryl Coral",
    "  from round 1    **.*  *..*  .*.*   guessed in round 2, after 2 signals",
    "",
    "The rivals' code  Amber Beryl Coral",
    "  from round 1    ****  *.*.  ....   guessed in round 2, after 1 signal",
    "  from round 2    **..  *.*.  ....   never guessed (880 codes still fit)",
  ]
}

test "a signal on its way only counts against the code that sent it" {
  var board = new_match(2)
  play_round(edit board, :beryl, :coral)
  board.change_code(:rivals, code_of("**..", "*.*.", "...."))
  board.signal(:player, signal_of("..**.*...."))
  _ = board.chase(:rivals, :beryl)
  before = closing(board)

  board.signal(:rivals, signal_of(".........."))
  expect closing(board)
    == before[..before.size - 1]
      + ["  from round 2    **..  *.*.  ....   never guessed (630 codes still fit)"]
}

test "a wrong guess only counts against the code that the rivals had then" {
  var board = new_match(2)
  expect not board.guess(:player, board.code(:player))
  board.change_code(:rivals, code_of("**..", "*.*.", "...."))
  expect closing(board).last_items(2) == [
    "  from round 1    ****  *.*.  ....   never guessed (3,359 codes still fit)",
    "  from round 1    **..  *.*.  ....   never guessed (3,360 codes still fit)",
  ]
}

test "the rivals can win, and a match can be drawn" {
  var board = new_match(1)
  play_round(edit board, :beryl, :amber)
  expect not board.guess(:player, board.code(:player))
  expect closing(board)[1] == "You 2, Rivals 2. It's a draw."
  expect not board.guess(:player, code_of("**..", "*.*.", "...."))
  expect closing(board)[1] == "You 0, Rivals 2. The rivals win by 2."
}

test "a match that's left early has no winner" {
  expect closing(new_match(5))[..2] == ["=== Stopped in round 1 of 5 ===", "You 0, Rivals 0."]
}
