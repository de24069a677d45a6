import ../samples { code_of }

test "study and try both show the signal that's on its way" {
  board = mid_match(code_of("****", "*.*.", "...."))
  expect consult(board, :study(:rivals)).last() == "Their sun flickers  *.*.*.*.*."
  expect not consult(board, :study(:player)).join("\n").contains("*.*.*.*.*.")
  expect consult(board, :try_out(code_of("****", ".*.*", "....").winks)) == [
    "  *[....]*****  means Coral, as they claimed",
    "  *[.*.*].*.*.  means Beryl (the new signal)",
    "That code fits every claim so far.",
  ]
}

test "the rivals' first signal rules out codes before it's claimed" {
  var talk = played(rounds: 1)
  expect talk.say("a").contains("Their sun flickers  .*..*****.")
  expect talk.say("study").contains("\n2,640 codes fit.")
  expect talk.say("study mine").contains("\n952 codes fit.")
  expect talk.respond("try .... ...* ..*.").last() == "That can't be their code."
}

test "study doesn't list a code that has no wink in the signal on its way" {
  var talk = with_two_codes_left()
  expect talk.respond("study").last_items(4) == [
    "Only 2 codes fit (Amber, Beryl, Coral):",
    "  ....  *.**  .*..",
    "  .***  *.**  .*..",
    "Their sun flickers  *..***....",
  ]
}

test "try rules out a code that has no wink in the signal on its way" {
  var talk = with_two_codes_left()
  expect talk.respond("try **** *.** .*..").last_items(2)
    == ["   *..***....   has no wink (the new signal)", "That can't be their code."]
  expect talk.respond("try .*** *.** .*..").last() == "That code fits every claim so far."
}

test "quitting under a signal of the rivals' reports the count that study gives" {
  var talk = with_two_codes_left()
  rows = code_rows(talk.respond("quit"))
  expect rows[0].ends_with("never guessed (20 codes still fit)")
  expect rows[rows.size - 1].ends_with("never guessed (2 codes still fit)")
}

test "try reads the signals by a crossed-off code, and then rules it out" {
  var talk = after_wrong_twin()
  trial = talk.respond("try .*** *.** .*..")
  expect trial.count(line => line.ends_with("as they claimed")) == 7
  expect trial[7..]
    == ["  *.[.***]....  means Amber (the new signal)", guessed_before, "That can't be their code."]
  expect talk.respond("try .... *.** .*..")[8..] == ["That code fits every claim so far."]
}

test "try rules out a crossed-off code before any signal" {
  var talk = played()
  _ = talk.say("guess **** .... *.*.")
  expect talk.respond("try **** .... *.*.") == [guessed_before, "That can't be their code."]
}

test "study and the report leave out a crossed-off code" {
  var talk = after_wrong_twin()
  expect talk.respond("study").last_items(5) == [
    "Only one code fits (Amber, Beryl, Coral):",
    "  ....  *.**  .*..",
    "Crossed off by your wrong guesses:",
    "  .***  *.**  .*..",
    "Their sun flickers  *..***....",
  ]

  report = talk.respond("quit")
  expect report[1] == "You 31, Rivals 27."
  expect code_rows(report)[1].ends_with("never guessed, though only it fit")
}

test "a wrong guess says nothing about the player's own code" {
  var talk = played()
  _ = talk.say("guess **** .... *.*.")
  page = talk.say("study")
  expect page.contains("\n3,359 codes fit")
  expect page.ends_with("\nCrossed off by your wrong guesses:\n  ****  ....  *.*.")

  own_page = talk.say("study mine")
  expect own_page.contains("\n3,360 codes fit") and not own_page.contains("Crossed off")
  expect talk.say("draft ..**.*...*").ends_with("Amber 952, Beryl 952, Coral 952. Even.")
}

// The rows of a page from `study` that have Amber's possible winks.
fn amber_winks(page: Str) -> Str {
  (_, some(rows)) = page.cut_text("likeliest first:\n") else panic("no winks are listed")
  rows.cut_text("\n  Beryl").0
}

test "a wink goes with its last code, and wrong guesses are listed in order" {
  var talk = played("a a b a c a")
  before = talk.say("study")
  expect before.contains("\n132 codes fit") and amber_winks(before).ends_with("*..*")

  for code in ["*..* .*.. **..", "**** .... *.*."] { _ = talk.say("guess {code}") }

  expect talk.say("guess *..* .*.. .**.").contains("You -2, Rivals 15\n")
  after = talk.say("study")
  expect after.contains("\n130 codes fit") and not amber_winks(after).contains("*..*")
  expect after.lines().last_items(4) == [
    "Crossed off by your wrong guesses:",
    "  *..*  .*..  **..",
    "  ****  ....  *.*.",
    "  *..*  .*..  .**.",
  ]
}

test "a wrong guess makes its winks less likely" {
  var talk = played("a a b a c a")
  expect amber_winks(talk.say("study")).starts_with("  Amber  ....")
  _ = talk.say("guess .... .*.. .**.")
  page = talk.say("study")
  expect page.contains("\n131 codes fit")
  expect amber_winks(page).lines()[0]
    == "  Amber  ...*  ..*.  .*.*  *...  *.*.  *.**  **.*  ....  ***.  ****"
}

test "after a right guess only that code fits, until the rivals change it" {
  var talk = played("a a b a c a")
  expect talk.respond("guess *..* .*.. **..")[0] == wrong
  expect talk.respond("guess **.* **** .**.")[0] == "That's their code! You gain 6 points."
  expect talk.respond("study").last_items(4) == [
    "Only one code fits (Amber, Beryl, Coral):",
    "  **.*  ****  .**.",
    "Crossed off by your wrong guesses:",
    "  *..*  .*..  **..",
  ]

  trial = talk.respond("try .... .*.. .**.")
  expect trial[..3].all(line => line.ends_with("as they claimed"))
  expect trial[3..] == ["That can't be their code."]
  expect talk.respond("try *..* .*.. **..")[3..] == [guessed_before, "That can't be their code."]
  expect talk.respond("try **.* **** .**.")[3..] == ["That code fits every claim so far."]
  expect talk.say("study mine").contains("\n76 codes fit")

  expect talk.say("a").contains("The rivals pay 5 points")
  expect talk.say("study").contains("\n2,856 codes fit")
}

test "a right guess rules out the other codes before any signal" {
  var talk = played()
  _ = talk.say("guess **.* **** .**.")
  expect talk.say("study")
    .ends_with("Only one code fits (Amber, Beryl, Coral):\n  **.*  ****  .**.")
  expect talk.say("try **** .... *.*.") == "That can't be their code."
}

test "the rivals' right guess leaves study mine as it was" {
  var talk = played("a a b b c c ".repeat(3), seed: 38)
  expect talk.say("study mine").contains("\nOnly 2 codes fit")
  expect code_rows(talk.respond("quit"))[0].contains("guessed in round 9")
}

test "the player's change doesn't make the notebook forget a right guess" {
  var talk = played()
  _ = talk.say("guess **.* **** .**.")
  expect talk.say("change **** .... *.*.").contains("===  You 1, Rivals 0\n")
  expect talk.say("study mine").contains("\n3,360 codes fit")
  expect talk.respond("study").last_items(2)
    == ["Only one code fits (Amber, Beryl, Coral):", "  **.*  ****  .**."]
}
