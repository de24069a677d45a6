test "refused moves and free advice leave the match as it was" {
  var talk = played()
  before = copy talk.board()
  (line, reply) = each(
    ("..........", "None of your winks"),
    ("amber .......", "Those decoys don't fit"),
    ("chase amber", "It isn't the time"),
    ("guess .... .... ****", "That code is ambiguous"),
    (".... **** *...", "Put guess, try or change"),
    ("try .... **** *...", "That code fits"),
    ("study", "The rivals' past signals"),
    ("study mine", "Your signals"),
    ("help", "On your turn"),
    ("change", "Type change and three winks"),
  )
  expect talk.say(line).starts_with(reply)
  expect talk.board() == before
}

test "the same seed and moves repeat a match, even if a line was refused on the way" {
  var first = new_session(rounds: 3), replay = new_session(rounds: 3)
  expect first.say(usual_code) == replay.say(usual_code)
  expect first.say("amber .......").starts_with("Those decoys don't fit")
  for line in ["a", "b", "change random", "a", "b", "quit"] {
    expect first.say(line) == replay.say(line)
  }
}

test "a command with a word too many is a typo, and the match goes on" {
  var talk = played()
  for line in ["quit now", "done drafting", "study theirs"] {
    expect talk.say(line) == "That isn't a command. Type help to list them."
  }

  expect talk.respond("a")[0] == "Your sun flickers   **.*....**" and not talk.is_over
}
