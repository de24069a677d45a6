test "a change costs what the prompt announced" {
  var talk = new_session()
  expect talk.say("random").contains("A change costs 5 points.")
  changed = talk.say("change .... **** *...")
  expect changed.starts_with("You pay 5 points") and changed.contains("You -5, Rivals 0")
  expect talk.say("*.........").contains("[*...]......  and sets off for Coral.")
}

test "once the player's last signal is sent, a change is refused for free" {
  var talk = played("a", rounds: 1)
  for line in ["change random", "change **** .... *.*."] {
    expect talk.say(line) == "There are no more signals to send, so your code stays."
  }

  expect talk.respond("quit")[1..6] == [
    "You 4, Rivals 0.",
    "",
    "Your code         Amber Beryl Coral",
    "  from round 1    **.*  *..*  .*.*   never guessed (952 codes still fit)",
    "",
  ]
}

test "a change just before the last signal is accepted" {
  var talk = played(rounds: 1)
  expect talk.say("change **** .... *.*.").contains("=== Round 1 of 1 ===  You -5, Rivals 0\n")
}

test "a change is accepted on the rivals' turn, and the same winks count as a new code" {
  var talk = played("a", rounds: 2)
  expect talk.say("change {usual_code}").starts_with("You pay 5 points")
  prompt = talk.say("a")
  expect prompt.contains("=== Round 2 of 2 ===  You -1, Rivals 4\n")
  expect prompt.contains("Your code is fresh.")
}

test "a random change doesn't sell the player their own winks" {
  var talk = new_session(seed: 799)
  expect winks_shown(talk.say("random")) == "***. .*.* ..**"
  for move in ["a", "a"] { _ = talk.say(move) }

  changed = talk.say("change random")
  expect changed.starts_with("You pay 5 points") and changed.contains("You -5, Rivals 8\n")
  expect winks_shown(changed) != "***. .*.* ..**"
  expect talk.say("study mine").contains("\n3,360 codes fit")
}

test "the same guess doesn't win again after the rivals have paid for a change" {
  var talk = played(seed: 1996)
  expect talk.respond("guess .*.. **.. ****")[0] == "That's their code! You gain 6 points."
  expect talk.say("a").contains("The rivals pay 5 points to change their code.")
  expect talk.respond("guess .*.. **.. ****")[0] == wrong

  ending = talk.respond("quit")
  expect ending[1] == "You 10, Rivals -5."
  [_, first, second] = code_rows(ending) else panic("the player had one code, and the rivals two")
  expect first.contains(".*..  **..  ****") and not second.contains(".*..  **..  ****")
}
