const not_over = "The match isn't over yet. Type quit to end it now."

test "done is refused before there's a code and on either turn, where exit ends the match" {
  var talk = new_session()
  expect talk.say("done") == not_over
  for line in [usual_code, "draft a"] { _ = talk.say(line) }

  expect talk.say("done") == not_over
  race = talk.respond("send 1")
  expect race[0] == "Your sun flickers   **.*.**.*."
  expect race[2] == "The rivals lie in wait at Beryl, in vain. You gain 4."
  expect talk.say("DONE") == not_over and not talk.is_over
  expect talk.respond("exit")[0] == "=== Stopped in round 1 of 12 ===" and talk.is_over
}

test "done ends a match only after the last race" {
  var talk = played("a", rounds: 1)
  expect talk.say("done") == not_over
  expect talk.say("a").ends_with("Type done to see the result.")
  expect talk.respond("done")[1] == "You 4, Rivals 4. It's a draw." and talk.is_over
}

test "quit and exit end a match at any time" {
  var talk = new_session(rounds: 1)
  lines = each("", "random", "random a", "random a a")
  for line in lines.words() { _ = talk.say(line) }

  _ = talk.say(each("quit", "exit"))
  expect talk.is_over
}

test "the last race ends the match by itself if the rivals' code is guessed" {
  var talk = played("a a", rounds: 3)
  _ = talk.say("guess **.* **** .**.")

  // With only two signals left, they keep their code.
  known = "You know their code (Amber, Beryl, Coral):  **.*  ****  .**."
  expect talk.respond("b").has(known)
  _ = talk.say("c")
  expect talk.respond("c").has(known) and not talk.is_over

  ending = talk.respond("c")
  expect ending.has("You 19, Rivals 6. Your planets win by 13!") and talk.is_over
  expect code_rows(ending) == [
    "  from round 1    **.*  *..*  .*.*   never guessed (76 codes still fit)",
    "  from round 1    **.*  ****  .**.   guessed in round 2, after 1 signal",
  ]
}
