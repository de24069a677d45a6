// Drafts signals as a player would, a line at a time.
import ./game { Settings }
import ./screen
import ./session { Session }

const no_drafts = "No drafts yet. Try draft amber."
const no_wink = "None of your winks is in that signal, so it wasn't drafted."
const too_many = "You've made all 6 drafts. Send one, or any other signal."
const out_of_turn = "It isn't the time for that. Type look to see what's next."

fn Session.say(edit self, line: Str) -> Text { @respond(line).join("\n") }

// Agrees the usual code, and makes one move for each word.
fn played(seed: Int, moves: Str = "", rounds: Int = 12) -> Session {
  var talk = Session(Settings { seed, rounds, level: :keen })
  _ = talk.say("**.* *..* .*.*")
  for move in moves.words() { _ = talk.say(move) }

  talk
}

fn with_three_drafts() -> Session {
  var talk = played(7, "a a b a c a")
  for signal in ["**.*....**", "*...*..*.*", "...**..*.."] { _ = talk.say("draft {signal}") }

  talk
}

fn with_six_drafts() -> Session {
  var talk = played(7)
  for number in 1..=6 {
    expect talk.say("draft **.* {number.to_radix(2, 6)}").starts_with("Draft {number}  ")
  }

  talk
}

test "flickers are drafted once, however they're written, and only if they have a wink" {
  var talk = played(7)
  expect talk.say("drafts") == no_drafts
  expect talk.say("draft ..........") == no_wink
  for line in ["draft ..**.*...*", "draft 0011010001", "drafts"] {
    expect talk.respond(line) == [
      "Draft 1  ..[**.*]...*  means Amber, worth 4",
      "  Codes that fit read it as Amber 952, Beryl 952, Coral 952. Even.",
    ]
  }
}

test "the drafts are listed in order, each with its counts and its verdict" {
  var talk = with_three_drafts()
  expect talk.respond(each("drafts", "draft")) == [
    "Draft 1  [**.*]....**  means Amber, worth 3",
    "  Codes that fit read it as Amber 76, Beryl 0, Coral 0. Plain.",
    "Draft 2  *...[*..*].*  means Beryl, worth 4",
    "  Codes that fit read it as Amber 8, Beryl 5, Coral 60. Misleading.",
    "Draft 3  ...*[*..*]..  means Beryl, worth 4",
    "  Codes that fit read it as Amber 12, Beryl 26, Coral 26. Even.",
  ]
}

test "a draft warns of the rivals' guess, until they've got the code" {
  var talk = played(38, "a a b a c a a a b a c a a a b a")
  expect talk.say("look").contains("\n4 codes fit")
  expect talk.respond("draft .....*.***") == [
    "Draft 1  ....[.*.*]**  means Coral, worth 3",
    "  Codes that fit read it as Amber 0, Beryl 0, Coral 2. Plain.",
    "  If you send it, the rivals will guess at your code.",
  ]
  expect talk.say(".....*.***").contains("The rivals have cracked your code")
  expect talk.say("a").contains("=== Round 10 of 12 ===")
  expect talk.respond("draft **.*......")[1..]
    == ["  Codes that fit read it as Amber 2, Beryl 0, Coral 0. Plain."]
}

test "a seventh draft is refused, unless it has some other answer" {
  var talk = with_six_drafts()
  listed = talk.say("drafts")
  expect talk.say("draft **.*......") == too_many
  expect talk.say("draft ..........") == no_wink
  expect talk.say("draft **.*.") == talk.say("send **.*.")
  expect talk.say("draft **.*....**").starts_with("Draft 3  [**.*]....**")
  expect talk.say("drafts") == listed
}

test "a guess, a question or a refused line leaves the drafts alone" {
  var talk = with_three_drafts()
  listed = talk.say("drafts")
  _ = talk.say(
    each(
      "guess **** .... *.*.",
      "study",
      "study mine",
      "try **** .... *.*.",
      "look",
      "help",
      "random",
      "..........",
      "amber .......",
      "chase a",
      "change **** **** *.*.",
      "change",
      "dance",
    )
  )
  expect talk.say("drafts") == listed
}

test "a paid change clears the drafts, even to the same winks" {
  var talk = with_six_drafts()
  expect talk.say("change **.* *..* .*.*").starts_with("You pay 5 points")
  expect talk.say("drafts") == no_drafts
  expect talk.say("draft **.*....**").starts_with("Draft 1  ")
}

test "so does any signal" {
  var talk = with_six_drafts()
  expect talk.say(each("b", "beryl ***", "*..*......")).contains("sets off for Beryl")
  _ = talk.say("a")
  expect talk.say("drafts") == no_drafts
}

test "there's only drafting on the player's turn" {
  line = each("draft", "drafts", "draft ..**.*...*", "draft ..........")
  var codeless = Session(Settings { seed: 7, rounds: 12, level: :keen })
  var chasing = played(7, "a"), finished = played(7, "a a", rounds: 1)
  expect codeless.say(line) == screen.code_request
  expect chasing.say(line) == out_of_turn
  expect finished.say(line) == out_of_turn
}
