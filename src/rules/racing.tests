import ../rivals { Level }

test "the rivals are waiting for every repeat of a signal" {
  var talk = played(level: each(Level.all))
  expect talk.respond("..**.*...*")[2].starts_with("The rivals lie in wait at Beryl, in vain.")
  for _ in 2..=12 {
    _ = talk.say("a")
    expect talk.respond("..**.*...*")[2].starts_with("The rivals are at Amber already!")
  }
}

test "a change to the same winks sets a signal aside, until it's been sent again" {
  var talk = played("..**.*...* a", seed: 3, level: :dozy)
  _ = talk.say("change {usual_code}")
  expect talk.respond("..**.*...*")[2] == "The rivals lie in wait at Coral, in vain. You gain 2."
  _ = talk.say("a")
  expect talk.say("draft ..**.*...*").ends_with("Amber 952, Beryl 0, Coral 0. Plain.")
  expect talk.respond("send 1")[2] == "The rivals are at Amber already! They gain 6."
}

test "a repeat is caught even when the partner picked both signals" {
  var talk = played(level: :dozy)
  first = talk.respond("amber **.*....**")
  _ = talk.say("a")
  repeat = talk.respond("amber **.*....**")
  expect first[0] == "Your sun flickers   **.*....**" and repeat[0] == first[0]
  expect first[2] == "The rivals lie in wait at Beryl, in vain. You gain 4."
  expect repeat[2] == "The rivals are at Amber already! They gain 3."
}

test "on the rivals' turn a signal is refused, and a chase races them" {
  var talk = played("a")
  for line in ["amber *..*", "send a", "..**.*...*"] { expect talk.say(line) == out_of_turn }

  expect talk.respond("chase b")[..3] == [
    "They fly to Beryl, and you're there first! You gain 4.",
    "",
    "=== Round 2 of 12 ===  You 8, Rivals 0",
  ]
}
