// Plays whole matches, and has the audit check all that was printed.
import ./audit { audit_transcript }
import ./codes { Code, Comet }
import ./game { Settings }
import ./notebook
import ./referee { Match }
import ./rivals { Level }
import ./session { Session }
import ./sleuth { Evidence, Suspects }

type Extra =
  | nothing
  | change
  | typed_change(Code)
  | wild_guess
  | lucky_guess
  | likely_guess
  | study
  | study_mine
  | trial(Code)
  | lucky_trial
  | likely_trial
  | draft(Comet)
  | nonsense
  | typo

type FewRounds = Int where 1 <= it <= 6

data Turn { extra: Extra, comet: Comet }

// What a player would suspect who follows the rivals' claims, but forgets their own wrong guesses.
fn likely_code(board: Match) -> Text {
  notebook.show_code(Suspects(Evidence.for_rivals(board.sightings(:rivals))).codes[0])
}

fn line_for(extra: Extra, talk: Session) -> Text {
  game = talk.game else panic("a code is agreed")
  match extra {
    :nothing => "look"
    :change => "change random"
    :typed_change(code) => "change {notebook.show_code(code)}"
    :wild_guess => "guess .... **** *..."
    :lucky_guess => "guess {notebook.show_code(game.board.code(:rivals))}"
    :likely_guess => "guess {likely_code(game.board)}"
    :study => "study"
    :study_mine => "study mine"
    :trial(code) => "try {notebook.show_code(code)}"
    :lucky_trial => "try {notebook.show_code(game.board.code(:rivals))}"
    :likely_trial => "try {likely_code(game.board)}"
    :draft(comet) => "draft {comet.name}"
    :nonsense => "send .........."
    :typo => "change"
  }
}

// The line as a terminal would show it, and then its reply.
fn enter(edit talk: Session, line: Str) -> List<Text> { ["> {line}"] + talk.respond(line) }

fn audit_match(seed: Int, level: Level, rounds: Int, first_code: Code?, turns: [Turn]) -> Text {
  var talk = Session(Settings { seed, rounds, level })
  var printed = enter(edit talk, first_code.map(code => notebook.show_code(code)) else "random")
  for turn in turns {
    if not talk.is_over { printed += enter(edit talk, line_for(turn.extra, talk)) }
    if not talk.is_over { printed += enter(edit talk, turn.comet.name) }
  }

  if not talk.is_over { printed += enter(edit talk, "done") }
  if not talk.is_over { printed += enter(edit talk, "quit") }

  text = printed.join("\n")
  audit_transcript(text)
  text
}

test "the audit passes any short match" (
  seed: Int,
  level: Level,
  first_code: Code?,
  turns: [Turn; 10],
  rounds: FewRounds,
) {
  set_time_limit(120s)
  _ = audit_match(seed, level, rounds, first_code, turns)
}

test "the audit passes a long match, in which the rivals crack the code" {
  turns = List.filled_by(60, at => Turn { extra: :nothing, comet: Comet.all[at % 3] })
  expect audit_match(each(1..4), each(Level.all), 30, none, turns)
    .contains("The rivals have cracked")
}

test "the audit passes a match in which the player replaces a code that was guessed" {
  turns = List.filled_by(60, at => Turn {
    extra: if at == 54 { :change } else { :nothing },
    comet: Comet.all[at % 3],
  })

  text = audit_match(1, :keen, 30, none, turns)
  (_, after_guess) = text.cut_text("The rivals have cracked")
  expect after_guess is some(rest) and rest.contains("Your code is fresh.")
}

test "the audit passes a match in which the player studies until the rivals' code is plain" {
  turns = List.filled_by(60, at => Turn {
    extra: if at % 2 == 0 { :lucky_trial } else { :study },
    comet: Comet.all[at % 3],
  })

  // With seed 1, their code has a near twin that no signal rules out.
  (seed, last_answer) = each((1, "Only 2 codes fit"), (3, "Only one code fits"))
  text = audit_match(seed, :dozy, 30, none, turns)
  expect text.contains(last_answer)
  expect not text.contains("That can't be their code")
}

test "the audit passes a match in which the player asks about new signals, and quits under one" (
  seed: Int,
  level: Level,
  supposed: Code,
  studies: FewRounds,
) {
  set_time_limit(120s)

  // The odd turns are the rivals'.
  turns = List.filled_by(4 * studies - 1, at => Turn {
    extra: match at % 4 {
      1 => :study
      3 => :trial(supposed)
      else => :nothing
    },
    comet: Comet.all[at % 3],
  })

  expect audit_match(seed, level, 12, none, turns)
    .contains("(or study)\n> done\nThe match isn't over yet. Type quit to end it now.\n> quit")
}

test "the audit passes a match in which the player drafts on every turn" {
  turns =
    List.filled_by(60, at => Turn { extra: :draft(Comet.all[at % 3]), comet: Comet.all[at % 3] })

  // With seed 1, a signal that wasn't drafted gives the code away before any draft would.
  seed = each(1..4)
  expect audit_match(seed, :keen, 30, none, turns).contains("If you send it") == (seed != 1)
}

test "the audit passes a match in which the player keeps guessing, and loses track" {
  extras: [Extra; 5] = [:likely_guess, :likely_trial, :wild_guess, :study, :study_mine]
  turns = List.filled_by(60, at => Turn { extra: extras[at % 5], comet: Comet.all[at % 3] })
  text = audit_match(each(1..4), each(Level.all), 30, none, turns)
  expect text.contains("*...\nYou've already guessed that")
  expect text.contains("and it was wrong.\nThat can't be their code.")
}

test "the audit passes a match in which one wrong guess is made at each of the rivals' codes" {
  extras: [Extra; 6] = [:study, :wild_guess, :change, :wild_guess, :study, :lucky_guess]
  turns = List.filled_by(18, at => Turn { extra: extras[at % 6], comet: Comet.all[at % 3] })
  text = audit_match(7, :keen, 12, none, turns)
  expect text.count("The rivals pay") == 2
  expect text.count("That isn't their code") == 3 and text.count("already guessed that") == 3
}

test "the audit passes a match in which the player guesses right at any moment, and goes on asking" (
  seed: Int,
  level: Level,
  supposed: Code,
  moment: FewRounds,
) {
  set_time_limit(120s)

  // From round 3 it's too late for the rivals to change a code that's been guessed.
  questions: [Extra; 5] = [:study, :likely_trial, :lucky_trial, :trial(supposed), :study_mine]
  turns = List.filled_by(8, at => Turn {
    extra: if at + 1 == moment { :lucky_guess } else { questions[(at + seed.floor_mod(5)) % 5] },
    comet: Comet.all[at % 3],
  })

  expect audit_match(seed, level, 4, none, turns).contains("That's their code!")
}
