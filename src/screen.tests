import ./codes { Reading }
import ./samples { new_match, signal_of }

test "the player's turn shows the code, the worths and the price of a change" {
  expect prompt(new_match(rounds: 12)) == [
    "=== Round 1 of 12 ===  You 0, Rivals 0",
    "  Amber  **.*  worth 4",
    "  Beryl  *..*  worth 2",
    "  Coral  .*.*  worth 1",
    "Your code is fresh. A change costs 5 points.",
    "Your signal? (a comet, ten flickers, or draft)",
  ]
}

test "the rivals' code is only shown once it's guessed" {
  var board = new_match(rounds: 12)
  board.signal(:player, signal_of("..**.*...."))
  _ = board.chase(:rivals, :amber)
  board.signal(:rivals, signal_of("*....*****"))
  expect prompt(board)[0] == "Their sun flickers  *....*****"
  expect board.guess(:player, board.code(:rivals))
  expect prompt(board)[0] == "You know their code (Amber, Beryl, Coral):  ****  *.*.  ...."
}

test "a race shows where the player's wink was, but not the rivals'" {
  reading = Reading { comet: :amber, place: 2 }
  race = Race {
    signal: signal_of("..**.*...."),
    reading,
    chased: :coral,
    worth: 3,
    winner: :player,
  }

  expect tell(:raced(:player, race)) == [
    "Your sun flickers   ..**.*....",
    "Your partner reads  ..[**.*]....  and sets off for Amber.",
    "The rivals lie in wait at Coral, in vain. You gain 3.",
  ]
  expect tell(:raced(:rivals, Race { ..race, winner: :rivals }))
    == ["You wait at Coral, but they claim Amber. They gain 3."]
}

test "the help explains drafts, and fits the screen" {
  for phrase in ["draft amber", "drafts", "send 2", "odds, and no promise of where the rivals"] {
    expect help.contains(phrase)
  }

  expect help.lines().all(line => line.size <= 80)
}

test "the help says that a wrong guess is crossed off" {
  expect help.contains("A wrong guess is crossed off")
}

test "the help says how to end a match" {
  expect help.contains("  quit, exit        end the match now")
  expect help.contains("After the last race\n  done              end the match")
}
