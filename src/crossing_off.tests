// Guesses wrongly as a player would, a line at a time.
import ./game { Settings }
import ./session { Session }

const wrong = "That isn't their code. You lose 2 points."
const guessed_before = "You've already guessed that, and it was wrong."

fn Session.say(edit self, line: Str) -> Text { @respond(line).join("\n") }

// Agrees the code, and makes one move for each word.
fn played(settings: Settings, code: Str, moves: Str) -> Session {
  var talk = Session(settings)
  _ = talk.say(code)
  for move in moves.words() { _ = talk.say(move) }

  talk
}

fn usual_match(moves: Str = "", rounds: Int = 12) -> Session {
  played(Settings { seed: 7, rounds, level: :keen }, "**.* *..* .*.*", moves)
}

// Two codes fitted, and the player has guessed the wrong one.
fn after_wrong_twin() -> Session {
  settings = Settings { seed: 3, rounds: 12, level: :dozy }
  var talk = played(settings, ".*.. *.*. *..*", "a c c c c b a b b c a a c a c")
  expect talk.say("study").contains("Only 2 codes fit")
  expect talk.respond("guess .*** *.** .*..")[0] == wrong
  talk
}

test "a wrong guess is paid for once, and the older refusals come first" {
  var talk = after_wrong_twin()
  expect talk.say("guess 0111 1011 0100") == guessed_before
  expect talk.respond("guess .... *.** .*..")[0] == "That's their code! You gain 6 points."
  expect talk.say("guess .*** *.** .*..") == "You've guessed this code already."
  expect talk.respond("quit")[1] == "You 37, Rivals 27."
}

test "a code that never fitted is crossed off too" {
  var talk = usual_match("a a b a c a")
  expect talk.respond("try **** .... *.*.").last() == "That can't be their code."
  expect talk.respond("guess **** .... *.*.")[0] == wrong
  expect talk.say("guess **** .... *.*.") == guessed_before
}

test "try reads the signals by a crossed-off code, and then rules it out" {
  var talk = after_wrong_twin()
  trial = talk.respond("try .*** *.** .*..")
  expect trial.count(line => line.ends_with("as they claimed")) == 7
  expect trial[7..]
    == ["  *.[.***]....  means Amber (the new signal)", guessed_before, "That can't be their code."]
  expect talk.respond("try .... *.** .*..")[8..] == ["That code fits every claim so far."]
}

test "try rules out a crossed-off code before any signal" {
  var talk = usual_match()
  _ = talk.say("guess **** .... *.*.")
  expect talk.respond("try **** .... *.*.") == [guessed_before, "That can't be their code."]
}
