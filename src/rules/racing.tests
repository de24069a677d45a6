import ../rivals { Level }

test "the rivals are waiting for every repeat of a signal" {
  var talk = played(level: each(Level.all))
  expect talk.respond("..**.*...*")[2].starts_with("The rivals lie in wait at Beryl, in vain.")
  for _ in 2..=12 {
    _ = talk.say("a")
    expect talk.respond("..**.*...*")[2].starts_with("The rivals are at Amber already!")
  }
}

test "a change to the same winks sets a signal aside, until it's been sent again" {
  var talk = played("..**.*...* a", seed: 3, level: :dozy)
  _ = talk.say("change {usual_code}")
  expect talk.respond("..**.*...*")[2] == "The rivals lie in wait at Coral, in vain. You gain 2."
  _ = talk.say("a")
  expect talk.say("draft ..**.*...*").ends_with("Amber 952, Beryl 0, Coral 0. Plain.")
  expect talk.respond("send 1")[2] == "The rivals are at Amber already! They gain 6."
}
