// Helpers for the tests in rules/, which play as a player would, a line at a time.
import ./rivals { Level }
import ./samples { code_of, signal_of }

const usual_code = "**.* *..* .*.*"

const out_of_turn = "It isn't the time for that. Type look to see what's next."
const wrong = "That isn't their code. You lose 2 points."
const guessed_before = "You've already guessed that, and it was wrong."

// A session that's waiting for a code.
fn new_session(seed: Int = 7, rounds: Int = 12, level: Level = :keen) -> Session {
  Session(Settings { seed, rounds, level })
}

// Agrees the code, and makes one move for each word.
fn played(
  moves: Str = "",
  seed: Int = 7,
  rounds: Int = 12,
  level: Level = :keen,
  code: Str = usual_code,
) -> Session {
  var talk = new_session(seed, rounds, level)
  _ = talk.say(code)
  for move in moves.words() { _ = talk.say(move) }

  talk
}

// Three codes explain the rivals' claims, but one of them has no wink in their new signal.
fn with_two_codes_left() -> Session {
  var talk = played("a c c c c b a b b c a a c a", seed: 3, level: :dozy, code: ".*.. *.*. *..*")
  expect talk.say("c").contains("Their sun flickers  *..***....")
  expect talk.say("study").contains("Only 2 codes fit")
  talk
}

// The player has guessed the wrong one of those two.
fn after_wrong_twin() -> Session {
  var talk = with_two_codes_left()
  expect talk.respond("guess .*** *.** .*..")[0] == wrong
  talk
}

fn Session.say(edit self, line: Str) -> Text { @respond(line).join("\n") }

fn Session.board(self) -> Match { (@game else panic("no code is agreed")).board }

// The closing report's row for each code, the player's first.
fn code_rows(report: [Text]) -> List<Text> {
  report.filter(line => line.starts_with("  from round"))
}

// The winks that a prompt lists for the comets.
fn winks_shown(reply: Str) -> Text {
  if reply.starts_with("That code is ambiguous") { return "refused" }

  reply.lines().filter(line => line.contains("worth")).map(line => line[9..13]).join(" ")
}

test "an ambiguous code is refused, at the start and as a change, and costs nothing" {
  var talk = new_session()
  expect talk.say("**.* *..* **.*") == "That code is ambiguous: Amber and Coral have the same wink."
  expect talk.say("amber") == screen.code_request
  expect talk.say(usual_code).contains("Round 1 of 12")

  before = talk.board()
  expect talk.say("change .... **** ****")
    == "That code is ambiguous: Beryl and Coral have the same wink."
  expect talk.board() == before
}

test "every code that can be typed is agreed as it was typed, unless two winks are the same" {
  set_time_limit(120s)
  words = List.filled_by(16, number => number.to_radix(2, 4))
  amber = each(words)
  for beryl in words {
    for coral in words {
      typed = "{amber} {beryl} {coral}"
      starred = typed.replace("1", "*").replace("0", ".")
      expected = if Set.of([amber, beryl, coral]).size == 3 { starred } else { "refused" }
      for line in [typed, starred] {
        var talk = new_session()
        expect winks_shown(talk.say(line)) == expected
        _ = talk.say("random")
        expect winks_shown(talk.say("change {line}")) == expected
      }
    }
  }
}

test "a change costs what the prompt announced" {
  var talk = new_session()
  expect talk.say("random").contains("A change costs 5 points.")
  changed = talk.say("change .... **** *...")
  expect changed.starts_with("You pay 5 points") and changed.contains("You -5, Rivals 0")
  expect talk.say("*.........").contains("[*...]......  and sets off for Coral.")
}

test "refused moves and free advice leave the match as it was" {
  var talk = played()
  before = talk.board()
  (line, reply) = each(
    ("..........", "None of your winks"),
    ("amber .......", "Those decoys don't fit"),
    ("chase amber", "It isn't the time"),
    ("guess .... .... ****", "That code is ambiguous"),
    (".... **** *...", "Put guess, try or change"),
    ("try .... **** *...", "That code fits"),
    ("study", "The rivals' past signals"),
    ("study mine", "Your signals"),
    ("help", "On your turn"),
    ("change", "Type change and three winks"),
  )
  expect talk.say(line).starts_with(reply)
  expect talk.board() == before
}

test "the same seed and moves repeat a match, even if a line was refused on the way" {
  var first = new_session(rounds: 3), replay = new_session(rounds: 3)
  expect first.say(usual_code) == replay.say(usual_code)
  expect first.say("amber .......").starts_with("Those decoys don't fit")
  for line in ["a", "b", "change random", "a", "b", "quit"] {
    expect first.say(line) == replay.say(line)
  }
}

test "after the last comet, the player may still guess" {
  var talk = played("a", rounds: 1, code: "random")
  expect talk.say("b").contains("That was the last comet.")
  expect talk.say("a") == out_of_turn
  expect talk.say("change random").starts_with("There are no more signals")
  expect not talk.is_over

  ending = talk.say("guess {notebook.show_code(talk.board().code(:rivals))}")
  expect ending.contains("guessed in round 1, after 1 signal") and talk.is_over
}

// Both teams have had one signal claimed, and the rivals' second is on its way.
fn mid_match(rival_code: Code) -> Match {
  var board = Match(7, 12, code_of("**.*", "*..*", ".*.*"), rival_code)
  board.signal(:player, signal_of("..**.*...."))
  _ = board.chase(:rivals, :amber)
  board.signal(:rivals, signal_of("*....*****"))
  _ = board.chase(:player, :amber)
  board.signal(:player, signal_of("..*..*...."))
  _ = board.chase(:rivals, :amber)
  board.signal(:rivals, signal_of("*.*.*.*.*."))
  board
}

test "the prompt, study and try are the same for two rival codes that both fit" {
  one = mid_match(code_of("****", "*.*.", "...."))
  other = mid_match(code_of(".*.*", "**..", "*..."))
  expect screen.prompt(one) == screen.prompt(other)

  // Trying the real code mustn't be a free guess.
  command = commands.parse(each("study", "study mine", "try **** *.*. ....", "try *... .... ****"))
  answer = consult(one, command) else panic("that's a question")
  expect consult(other, command) == answer
}

test "study and try both show the signal that's on its way" {
  board = mid_match(code_of("****", "*.*.", "...."))
  expect study(board, :rivals).last() == "Their sun flickers  *.*.*.*.*."
  expect not study(board, :player).join("\n").contains("*.*.*.*.*.")
  expect consult(board, commands.parse("try **** .*.* ....")) == [
    "  *[....]*****  means Coral, as they claimed",
    "  *[.*.*].*.*.  means Beryl (the new signal)",
    "That code fits every claim so far.",
  ]
}

test "a comet is paid the worth that the prompt gave it" (seed: Int, comet: codes.Comet) {
  var talk = new_session(seed)
  row = talk.say("random").lines().first_where(line => line.contains(comet.title))
    else panic("the prompt lists each comet")
  expect talk.respond(comet.name)[2].ends_with(" gain {row.last_bytes(1)}.")
}

test "study doesn't list a code that has no wink in the signal on its way" {
  var talk = with_two_codes_left()
  expect talk.respond("study").last_items(4) == [
    "Only 2 codes fit (Amber, Beryl, Coral):",
    "  ....  *.**  .*..",
    "  .***  *.**  .*..",
    "Their sun flickers  *..***....",
  ]
}

test "try rules out a code that has no wink in the signal on its way" {
  var talk = with_two_codes_left()
  expect talk.respond("try **** *.** .*..").last_items(2)
    == ["   *..***....   has no wink (the new signal)", "That can't be their code."]
  expect talk.respond("try .*** *.** .*..").last() == "That code fits every claim so far."
}

test "quitting under a signal of the rivals' reports the count that study gives" {
  var talk = with_two_codes_left()
  rows = code_rows(talk.respond("quit"))
  expect rows[0].ends_with("never guessed (20 codes still fit)")
  expect rows[rows.size - 1].ends_with("never guessed (2 codes still fit)")
}

test "the rivals' first signal rules out codes before it's claimed" {
  var talk = played(rounds: 1)
  expect talk.say("a").contains("Their sun flickers  .*..*****.")
  expect talk.say("study").contains("\n2,640 codes fit.")
  expect talk.say("study mine").contains("\n952 codes fit.")
  expect talk.respond("try .... ...* ..*.").last() == "That can't be their code."
}

test "once the player's last signal is sent, a change is refused for free" {
  var talk = played("a", rounds: 1)
  for line in ["change random", "change **** .... *.*."] {
    expect talk.say(line) == "There are no more signals to send, so your code stays."
  }

  expect talk.respond("quit")[1..6] == [
    "You 4, Rivals 0.",
    "",
    "Your code         Amber Beryl Coral",
    "  from round 1    **.*  *..*  .*.*   never guessed (952 codes still fit)",
    "",
  ]
}

test "a change just before the last signal is accepted" {
  var talk = played(rounds: 1)
  expect talk.say("change **** .... *.*.").contains("=== Round 1 of 1 ===  You -5, Rivals 0\n")
}

test "so is one on the rivals' turn before it, and the same winks count as a new code" {
  var talk = played("a", rounds: 2)
  expect talk.say("change {usual_code}").starts_with("You pay 5 points")
  prompt = talk.say("a")
  expect prompt.contains("=== Round 2 of 2 ===  You -1, Rivals 4\n")
  expect prompt.contains("Your code is fresh.")
}

test "the prompt only says that the rivals have guessed the code, since they can still miss" {
  var talk = played("a a b a c a ".repeat(3) + "a a b", seed: 38)
  prompt = talk.say("a")
  expect prompt.contains("=== Round 12 of 12 ===")
  expect prompt.contains("\nThe rivals have guessed your code! A change costs 5 points.\n")
  expect talk.say("c").contains("The rivals lie in wait at Amber, in vain.")
}

const not_over = "The match isn't over yet. Type quit to end it now."

test "done is refused before there's a code and on either turn, where exit ends the match" {
  var talk = new_session()
  expect talk.say("done") == not_over
  for line in [usual_code, "draft a"] { _ = talk.say(line) }

  expect talk.say("done") == not_over
  race = talk.respond("send 1")
  expect race[0] == "Your sun flickers   **.*.**.*."
  expect race[2] == "The rivals lie in wait at Beryl, in vain. You gain 4."
  expect talk.say("DONE") == not_over and not talk.is_over
  expect talk.respond("exit")[0] == "=== Stopped in round 1 of 12 ===" and talk.is_over
}

test "done ends a match only after the last race" {
  var talk = played("a", rounds: 1)
  expect talk.say("done") == not_over
  expect talk.say("a").ends_with("Type done to see the result.")
  expect talk.respond("done")[1] == "You 4, Rivals 4. It's a draw." and talk.is_over
}

test "quit and exit end a match at any time" {
  var talk = new_session(rounds: 1)
  lines = each("", "random", "random a", "random a a")
  for line in lines.words() { _ = talk.say(line) }

  _ = talk.say(each("quit", "exit"))
  expect talk.is_over
}

test "the rivals are waiting for every repeat of a signal" {
  var talk = played(level: each(Level.all))
  expect talk.respond("..**.*...*")[2].starts_with("The rivals lie in wait at Beryl, in vain.")
  for _ in 2..=12 {
    _ = talk.say("a")
    expect talk.respond("..**.*...*")[2].starts_with("The rivals are at Amber already!")
  }
}

test "a change to the same winks sets a signal aside, until it's been sent again" {
  var talk = played("..**.*...* a", seed: 3, level: :dozy)
  _ = talk.say("change {usual_code}")
  expect talk.respond("..**.*...*")[2] == "The rivals lie in wait at Coral, in vain. You gain 2."
  _ = talk.say("a")
  expect talk.say("draft ..**.*...*").ends_with("Amber 952, Beryl 0, Coral 0. Plain.")
  expect talk.respond("send 1")[2] == "The rivals are at Amber already! They gain 6."
}

test "a random change doesn't sell the player their own winks" {
  var talk = new_session(seed: 799)
  expect winks_shown(talk.say("random")) == "***. .*.* ..**"
  for move in ["a", "a"] { _ = talk.say(move) }

  changed = talk.say("change random")
  expect changed.starts_with("You pay 5 points") and changed.contains("You -5, Rivals 8\n")
  expect winks_shown(changed) != "***. .*.* ..**"
  expect talk.say("study mine").contains("\n3,360 codes fit")
}

test "the same guess doesn't win again after the rivals have paid for a change" {
  var talk = played(seed: 1996)
  expect talk.respond("guess .*.. **.. ****")[0] == "That's their code! You gain 6 points."
  expect talk.say("a").contains("The rivals pay 5 points to change their code.")
  expect talk.respond("guess .*.. **.. ****")[0] == wrong

  ending = talk.respond("quit")
  expect ending[1] == "You 10, Rivals -5."
  [_, first, second] = code_rows(ending) else panic("the player had one code, and the rivals two")
  expect first.contains(".*..  **..  ****") and not second.contains(".*..  **..  ****")
}
