test "an ambiguous code is refused, at the start and as a change, and costs nothing" {
  var talk = new_session()
  expect talk.say("**.* *..* **.*") == "That code is ambiguous: Amber and Coral have the same wink."
  expect talk.say("amber") == screen.code_request
  expect talk.say(usual_code).contains("Round 1 of 12")

  before = copy talk.board()
  expect talk.say("change .... **** ****")
    == "That code is ambiguous: Beryl and Coral have the same wink."
  expect talk.board() == before
}

test "every code that can be typed is agreed as it was typed, unless two winks are the same" {
  set_time_limit(120s)
  words = List.filled_by(16, number => number.to_radix(2, 4))
  amber = each(words)
  for beryl in words {
    for coral in words {
      typed = "{amber} {beryl} {coral}"
      starred = typed.replace("1", "*").replace("0", ".")
      expected = if Set.of([amber, beryl, coral]).size == 3 { starred } else { "refused" }
      for line in [typed, starred] {
        var talk = new_session()
        expect winks_shown(talk.say(line)) == expected
        _ = talk.say("random")
        expect winks_shown(talk.say("change {line}")) == expected
      }
    }
  }
}

test "before there's a code, a question or a move only gets the request for one" {
  var talk = new_session()
  line = each("study", "try **** .... *.*.", "guess **** .... *.*.", "change random", "")
  expect talk.say(line).lines() == [
    "Give your partner three different winks, for Amber, Beryl and Coral,",
    "such as  **.* *..* .*.*  (or type random, or help).",
  ]
  expect talk.say(each("?", "rules")) == screen.help
  expect talk.say("quit") == "The comets pass unclaimed."
}
