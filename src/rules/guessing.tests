import ../rivals { Level }

test "a wrong guess is paid for once, and the older refusals come first" {
  var talk = after_wrong_twin()
  expect talk.say("guess 0111 1011 0100") == guessed_before
  expect talk.respond("guess .... *.** .*..")[0] == "That's their code! You gain 6 points."
  expect talk.say("guess .*** *.** .*..") == "You've guessed this code already."
  expect talk.respond("quit")[1] == "You 37, Rivals 27."
}

test "a code that never fitted is crossed off too" {
  var talk = played("a a b a c a")
  expect talk.respond("try **** .... *.*.").last() == "That can't be their code."
  expect talk.respond("guess **** .... *.*.")[0] == wrong
  expect talk.say("guess **** .... *.*.") == guessed_before
}

test "try reads the signals by a crossed-off code, and then rules it out" {
  var talk = after_wrong_twin()
  trial = talk.respond("try .*** *.** .*..")
  expect trial.count(line => line.ends_with("as they claimed")) == 7
  expect trial[7..]
    == ["  *.[.***]....  means Amber (the new signal)", guessed_before, "That can't be their code."]
  expect talk.respond("try .... *.** .*..")[8..] == ["That code fits every claim so far."]
}

test "try rules out a crossed-off code before any signal" {
  var talk = played()
  _ = talk.say("guess **** .... *.*.")
  expect talk.respond("try **** .... *.*.") == [guessed_before, "That can't be their code."]
}

test "study and the report leave out a crossed-off code" {
  var talk = after_wrong_twin()
  expect talk.respond("study").last_items(5) == [
    "Only one code fits (Amber, Beryl, Coral):",
    "  ....  *.**  .*..",
    "Crossed off by your wrong guesses:",
    "  .***  *.**  .*..",
    "Their sun flickers  *..***....",
  ]

  report = talk.respond("quit")
  expect report[1] == "You 31, Rivals 27."
  expect code_rows(report)[1].ends_with("never guessed, though only it fit")
}

test "a refused guess crosses nothing off" {
  var talk = played()
  expect talk.say("guess **** **** ....").starts_with("That code is ambiguous")
  page = talk.say("study")
  expect page.contains("\n3,360 codes fit") and not page.contains("Crossed off")
}

test "the list outlives a right guess, and takes no more" {
  var talk = after_wrong_twin()
  page = talk.say("study")
  _ = talk.say("guess .... *.** .*..")
  expect talk.say("guess **** .... *.*.") == "You've guessed this code already."
  expect talk.say("study") == page
}

test "a wrong guess says nothing about the player's own code" {
  var talk = played()
  _ = talk.say("guess **** .... *.*.")
  page = talk.say("study")
  expect page.contains("\n3,359 codes fit")
  expect page.ends_with("\nCrossed off by your wrong guesses:\n  ****  ....  *.*.")

  own_page = talk.say("study mine")
  expect own_page.contains("\n3,360 codes fit") and not own_page.contains("Crossed off")
  expect talk.say("draft ..**.*...*").ends_with("Amber 952, Beryl 952, Coral 952. Even.")
}

test "a wink goes with its last code, and wrong guesses are listed in order" {
  var talk = played("a a b a c a")
  before = talk.say("study")
  expect before.contains("\n132 codes fit") and amber_winks(before).ends_with("*..*")

  for code in ["*..* .*.. **..", "**** .... *.*."] { _ = talk.say("guess {code}") }

  expect talk.say("guess *..* .*.. .**.").contains("You -2, Rivals 15\n")
  after = talk.say("study")
  expect after.contains("\n130 codes fit") and not amber_winks(after).contains("*..*")
  expect after.lines().last_items(4) == [
    "Crossed off by your wrong guesses:",
    "  *..*  .*..  **..",
    "  ****  ....  *.*.",
    "  *..*  .*..  .**.",
  ]
}

// The rows of a page from `study` that have Amber's possible winks.
fn amber_winks(page: Str) -> Str {
  (_, some(rows)) = page.cut_text("likeliest first:\n") else panic("no winks are listed")
  rows.cut_text("\n  Beryl").0
}

test "a wrong guess makes its winks less likely" {
  var talk = played("a a b a c a")
  expect amber_winks(talk.say("study")).starts_with("  Amber  ....")
  _ = talk.say("guess .... .*.. .**.")
  page = talk.say("study")
  expect page.contains("\n131 codes fit")
  expect amber_winks(page).lines()[0]
    == "  Amber  ...*  ..*.  .*.*  *...  *.*.  *.**  **.*  ....  ***.  ****"
}

test "codes are crossed off after the last race too" {
  var talk = played("a a", rounds: 1)
  expect talk.say("study").contains("\n880 codes fit")
  expect talk.respond("guess .... .*.. .**.")[0] == wrong
  expect talk.say("guess .... .*.. .**.") == guessed_before

  report = talk.respond("done")
  expect report[1] == "You 2, Rivals 4. The rivals win by 2."
  expect code_rows(report)[0].ends_with("never guessed (952 codes still fit)")
  expect code_rows(report)[1].ends_with("never guessed (879 codes still fit)")
}

// A reply without the player's score, which is in the heading of each round.
fn without_score(reply: Str) -> Text {
  (before, some(after)) = reply.cut_text("===  You ") else return reply
  before + after[after.find_or_end(',')..]
}

test "wrong guesses change nothing else in a match but the player's score" (
  seed: Int,
  level: Level,
  comets: [Comet; 12],
) {
  set_time_limit(120s)
  var guesser = played(seed: seed, level: level, code: "random")
  var plain = played(seed: seed, level: level, code: "random")
  for comet in comets {
    // These would show in the player's own counts, or in the rivals' choice of signal.
    board = plain.board()
    for side in Side.all {
      for code in Suspects(board.sightings(side)).codes.first_items(3) {
        if code != board.code(:rivals) { _ = guesser.say("guess {notebook.show_code(code)}") }
      }
    }

    for line in ["look", "study mine", "draft amber", comet.name] {
      expect without_score(guesser.say(line)) == without_score(plain.say(line))
    }
  }
}

test "after a right guess only that code fits, until the rivals change it" {
  var talk = played("a a b a c a")
  expect talk.respond("guess *..* .*.. **..")[0] == wrong
  expect talk.respond("guess **.* **** .**.")[0] == "That's their code! You gain 6 points."
  expect talk.respond("study").last_items(4) == [
    "Only one code fits (Amber, Beryl, Coral):",
    "  **.*  ****  .**.",
    "Crossed off by your wrong guesses:",
    "  *..*  .*..  **..",
  ]

  trial = talk.respond("try .... .*.. .**.")
  expect trial[..3].all(line => line.ends_with("as they claimed"))
  expect trial[3..] == ["That can't be their code."]
  expect talk.respond("try *..* .*.. **..")[3..] == [guessed_before, "That can't be their code."]
  expect talk.respond("try **.* **** .**.")[3..] == ["That code fits every claim so far."]
  expect talk.say("study mine").contains("\n76 codes fit")

  expect talk.say("a").contains("The rivals pay 5 points")
  expect talk.say("study").contains("\n2,856 codes fit")
}

test "a right guess rules out the other codes before any signal" {
  var talk = played()
  _ = talk.say("guess **.* **** .**.")
  expect talk.say("study")
    .ends_with("Only one code fits (Amber, Beryl, Coral):\n  **.*  ****  .**.")
  expect talk.say("try **** .... *.*.") == "That can't be their code."
}

test "the rivals' right guess leaves study mine as it was" {
  var talk = played("a a b b c c ".repeat(3), seed: 38)
  expect talk.say("study mine").contains("\nOnly 2 codes fit")
  expect code_rows(talk.respond("quit"))[0].contains("guessed in round 9")
}

test "after the last comet, the player may still guess" {
  var talk = played("a", rounds: 1, code: "random")
  expect talk.say("b").contains("That was the last comet.")
  expect talk.say("a") == out_of_turn
  expect talk.say("change random").starts_with("There are no more signals")
  expect not talk.is_over

  ending = talk.say("guess {notebook.show_code(talk.board().code(:rivals))}")
  expect ending.contains("guessed in round 1, after 1 signal") and talk.is_over
}

test "the prompt only says that the rivals have guessed the code, since they can still miss" {
  var talk = played("a a b a c a ".repeat(3) + "a a b", seed: 38)
  prompt = talk.say("a")
  expect prompt.contains("=== Round 12 of 12 ===")
  expect prompt.contains("\nThe rivals have guessed your code! A change costs 5 points.\n")
  expect talk.say("c").contains("The rivals lie in wait at Amber, in vain.")
}
