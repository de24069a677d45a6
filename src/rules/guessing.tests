import ../rivals { Level }

test "a wrong guess is paid for once, and the older refusals come first" {
  var talk = after_wrong_twin()
  expect talk.say("guess 0111 1011 0100") == guessed_before
  expect talk.respond("guess .... *.** .*..")[0] == "That's their code! You gain 6 points."
  expect talk.say("guess .*** *.** .*..") == "You've guessed this code already."
  expect talk.respond("quit")[1] == "You 37, Rivals 27."
}

test "a code that never fitted is crossed off too" {
  var talk = played("a a b a c a")
  expect talk.respond("try **** .... *.*.").last() == "That can't be their code."
  expect talk.respond("guess **** .... *.*.")[0] == wrong
  expect talk.say("guess **** .... *.*.") == guessed_before
}

test "a refused guess crosses nothing off" {
  var talk = played()
  expect talk.say("guess **** **** ....").starts_with("That code is ambiguous")
  page = talk.say("study")
  expect page.contains("\n3,360 codes fit") and not page.contains("Crossed off")
}

test "the crossed-off codes outlive a right guess, and no more are added" {
  var talk = after_wrong_twin()
  page = talk.say("study")
  _ = talk.say("guess .... *.** .*..")
  expect talk.say("guess **** .... *.*.") == "You've guessed this code already."
  expect talk.say("study") == page
}

test "codes are crossed off after the last race too" {
  var talk = played("a a", rounds: 1)
  expect talk.say("study").contains("\n880 codes fit")
  expect talk.respond("guess .... .*.. .**.")[0] == wrong
  expect talk.say("guess .... .*.. .**.") == guessed_before

  report = talk.respond("done")
  expect report[1] == "You 2, Rivals 4. The rivals win by 2."
  expect code_rows(report)[0].ends_with("never guessed (952 codes still fit)")
  expect code_rows(report)[1].ends_with("never guessed (879 codes still fit)")
}

// A reply without the player's score, which is in the heading of each round.
fn without_score(reply: Str) -> Text {
  (before, some(after)) = reply.cut_text("===  You ") else return reply
  before + after[after.find_or_end(',')..]
}

test "wrong guesses change nothing else in a match but the player's score" (
  seed: Int,
  level: Level,
  comets: [Comet; 12],
) {
  set_time_limit(120s)
  var guesser = played(seed: seed, level: level, code: "random")
  var plain = played(seed: seed, level: level, code: "random")
  for comet in comets {
    // These would show in the player's own counts, or in the rivals' choice of signal.
    board = plain.board()
    for side in Side.all {
      for code in Suspects(Evidence.for_rivals(board.sightings(side))).codes.first_items(3) {
        if code != board.code(:rivals) { _ = guesser.say("guess {notebook.show_code(code)}") }
      }
    }

    for line in ["look", "study mine", "draft amber", comet.name] {
      expect without_score(guesser.say(line)) == without_score(plain.say(line))
    }
  }
}

test "after the last comet, the player may still guess" {
  var talk = played("a", rounds: 1, code: "random")
  expect talk.say("b").contains("That was the last comet.")
  expect talk.say("a") == out_of_turn
  expect talk.say("change random").starts_with("There are no more signals")
  expect not talk.is_over

  ending = talk.say("guess {notebook.show_code(talk.board().code(:rivals))}")
  expect ending.contains("guessed in round 1, after 1 signal") and talk.is_over
}

test "the prompt only says that the rivals have guessed the code, since they can still miss" {
  var talk = played("a a b a c a ".repeat(3) + "a a b", seed: 38)
  prompt = talk.say("a")
  expect prompt.contains("=== Round 12 of 12 ===")
  expect prompt.contains("\nThe rivals have guessed your code! A change costs 5 points.\n")
  expect talk.say("c").contains("The rivals lie in wait at Amber, in vain.")
}
