// Helpers for the tests in rules/, which play as a player would, a line at a time.
import ./rivals { Level }
import ./samples { new_match, play_round, signal_of }

const usual_code = "**.* *..* .*.*"

const out_of_turn = "It isn't the time for that. Type look to see what's next."
const wrong = "That isn't their code. You lose 2 points."
const guessed_before = "You've already guessed that, and it was wrong."

// A session that's waiting for a code.
fn new_session(seed: Int = 7, rounds: Int = 12, level: Level = :keen) -> Session {
  Session(Settings { seed, rounds, level })
}

// Agrees the code, and makes one move for each word.
fn played(
  moves: Str = "",
  seed: Int = 7,
  rounds: Int = 12,
  level: Level = :keen,
  code: Str = usual_code,
) -> Session {
  var talk = new_session(seed, rounds, level)
  _ = talk.say(code)
  for move in moves.words() { _ = talk.say(move) }

  talk
}

// Three codes explain the rivals' claims, but one of them has no wink in their new signal.
fn with_two_codes_left() -> Session {
  var talk = played("a c c c c b a b b c a a c a", seed: 3, level: :dozy, code: ".*.. *.*. *..*")
  expect talk.say("c").contains("Their sun flickers  *..***....")
  expect talk.say("study").contains("Only 2 codes fit")
  talk
}

// The player has guessed the wrong one of those two.
fn after_wrong_twin() -> Session {
  var talk = with_two_codes_left()
  expect talk.respond("guess .*** *.** .*..")[0] == wrong
  talk
}

fn Session.say(edit self, line: Str) -> Text { @respond(line).join("\n") }

// The closing report's row for each code, the player's first.
fn code_rows(report: [Text]) -> List<Text> {
  report.filter(line => line.starts_with("  from round"))
}

// The winks that a prompt lists for the comets.
fn winks_shown(reply: Str) -> Text {
  if reply.starts_with("That code is ambiguous") { return "refused" }

  rows = reply.lines().filter(line => line.contains("worth"))
  rows.map(row => row["  Amber  ".size.."  Amber  **.*".size]).join(" ")
}

// Both teams have had one signal claimed, and the rivals' second is on its way.
fn mid_match(rival_code: Code) -> Match {
  var board = new_match(12, rival_code)
  play_round(edit board, :amber, :amber)
  board.signal(:player, signal_of("..*..*...."))
  _ = board.chase(:rivals, :amber)
  board.signal(:rivals, signal_of("*.*.*.*.*."))
  board
}
