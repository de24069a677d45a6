// Plays whole matches, and audits what was printed as a suspicious player would: from the text
// alone, without the referee or the partner.
import ./codes { Code }
import ./game { Settings }
import ./notebook
import ./referee { Match }
import ./rivals { Level }
import ./session { Session }
import ./sleuth { Evidence, Suspects }
import ./story { CodeTale, Story, is_typed, winks_in }

type Extra =
  | nothing
  | change
  | typed_change(Code)
  | wild_guess
  | lucky_guess
  | likely_guess
  | study
  | study_mine
  | trial(Code)
  | lucky_trial
  | likely_trial
  | draft(Comet)
  | nonsense
  | typo

type FewRounds = Int where 1 <= it <= 6

data Turn { extra: Extra, comet: Comet }

table Comet | title: Str {
  amber     | "Amber"
  beryl     | "Beryl"
  coral     | "Coral"
}

// If the code had these winks, each of the player's guesses would have got the verdict that it did.
fn agrees_with_verdicts(winks: [Text], tale: CodeTale) -> Bool {
  if tale.right_guess is some(named) and named != winks { return false }

  not tale.wrong_guesses.has(winks)
}

// Searches the printed signal for each wink.
fn fits(winks: [Text], tale: CodeTale) -> Bool {
  if not agrees_with_verdicts(winks, tale) { return false }
  if tale.on_its_way is some(sent) and not winks.any(wink => sent.contains(wink)) { return false }

  tale.claims.all(((signal, claimed)) => {
    first = Comet.all.min_by(comet => signal.find_bytes(winks[Int(comet)]) else 99)
      else panic("there are comets")
    signal.contains(winks[Int(first)]) and first.title == claimed
  })
}

// Lists the codes that fit, by where each of the 16 patterns first turns up in each signal.
fn fitting_codes(tale: CodeTale) -> List<List<Text>> {
  patterns = List.filled_by(16, number => number.to_radix(2, 4).replace("1", "*").replace("0", "."))
  clues = tale.claims.map(
    ((signal, claimed)) => (
      patterns.map(pattern => signal.find_bytes(pattern) else 99),
      Comet.all.find_where(comet => comet.title == claimed) else panic("not a comet"),
    )
  )

  var found = List<List<Text>>()
  for number in 0..16 * 16 * 16 {
    code = [number / 256, number / 16 % 16, number % 16]
    if code[0] == code[1] or code[0] == code[2] or code[1] == code[2] { continue }
    if tale.on_its_way is some(sent) and not code.any(at => sent.contains(patterns[at])) {
      continue
    }

    if clues.all(((starts, claimed)) => {
      start = starts[code[claimed]]
      start < 99
        and starts[code[0]] >= start
        and starts[code[1]] >= start
        and starts[code[2]] >= start
    }) {
      found.push(code.map(at => patterns[at]))
    }
  }

  found.retain(winks => agrees_with_verdicts(winks, tale))
  found
}

// Checks the rows under a count of codes, which list either the codes or each comet's winks.
fn audit_page(heading: Str, rows: [Str], fitting: [List<Text>]) {
  expect heading.starts_with("Only") == (fitting.size <= 4)
  if heading.starts_with("Only") {
    expect rows.map(row => winks_in(row)).sorted() == fitting.sorted()
    return
  }

  page = rows.join(" ")
  words = page.words().list()
  lists = words.split_where(word => Comet.all.any(comet => comet.title == word)).list()
  for comet in Comet.all {
    var codes_with = Map<Text, Int>()
    for winks in fitting { codes_with.increment(winks[Int(comet)]) }

    listed = lists[Int(comet) + 1]
    if codes_with.size == 16 {
      expect listed == ["any"]
    } else {
      expect listed.sorted().join(" ") == codes_with.keys().sorted().join(" ")
      expect listed.map(wink => -(codes_with.get(wink) else panic("no code has it"))).is_sorted()
    }
  }
}

// The indented lines at the start of these.
fn leading_rows(lines: [Str]) -> [Str] {
  lines[..lines.find_where(line => not line.starts_with("  ")) else lines.size]
}

// The number of codes that a line says still fit, if it gives one.
fn count_in(line: Str) -> Int? {
  if line.contains("one code fits") or line.contains("only it fit") { return 1 }

  (before, some(_)) = line.cut_text(" codes ") else return none
  (try before.words().last()).trim_prefix("(").replace(",", "").to_int()
}

// A prompt may say what has happened to the player's code in public, but not what the rivals know.
fn audit_exposure(code: CodeTale, sentence: Str) {
  if code.fate != "never guessed" {
    expect sentence == "The rivals have guessed your code!"
  } else if code.claims.is_empty() {
    expect sentence == "Your code is fresh."
  } else {
    expect sentence == "{fitting_codes(code).size.with_commas()} codes fit your signals."
  }
}

// Checks the rows under a draft, by the codes that would fit if it led to each comet.
fn audit_draft(code: CodeTale, heading: Str, rows: [Str]) {
  signal = heading[9..21].replace("[", "").replace("]", "")
  counts = Comet.all.map(
    comet => fitting_codes(CodeTale { ..code, claims: code.claims + [(signal, comet.title)] }).size
  )

  meant = Comet.all.find_where(comet => heading.contains(comet.title)) else panic("no comet")
  best_other = max(counts[(meant + 1) % 3], counts[(meant + 2) % 3])
  verdict = match (counts[meant] - best_other).sign() {
    -1 => "Misleading"
    0 => "Even"
    else => "Plain"
  }

  expect rows[0]
    == "  Codes that fit read it as Amber {counts[0]}, Beryl {counts[1]}, Coral {counts[2]}. {verdict}."
  if counts[meant] <= 2 and code.fate == "never guessed" {
    expect rows[1..] == ["  If you send it, the rivals will guess at your code."]
  } else {
    expect rows.size == 1
  }
}

// Checks that a reply treats just the wrong guesses at the rivals' present code as crossed off.
fn audit_crossing_off(code: CodeTale, typed: Str, reply: [Str]) {
  reminder = "You've already guessed that, and it was wrong."
  is_crossed_off = code.wrong_guesses.has(winks_in(typed))
  if is_crossed_off and typed.starts_with("> try") {
    expect reply.last_items(2) == [reminder, "That can't be their code."]
  } else if is_crossed_off and typed.starts_with("> guess") and code.fate == "never guessed" {
    expect reply == [reminder]
  } else {
    expect not reply.has(reminder)
  }

  heading = reply.find("Crossed off by your wrong guesses:")
  expect (heading is not none) == (typed == "> study" and not code.wrong_guesses.is_empty())
  if heading is some(at) {
    expect leading_rows(reply[at + 1..]).map(row => winks_in(row)) == code.wrong_guesses
  }
}

// The lines at the start of these, up to the next one that the player typed.
fn leading_reply(lines: [Str]) -> [Str] {
  lines[..lines.find_where(line => is_typed(line)) else lines.size]
}

// A round's heading counts the rivals' signals, and has the points that the news told of.
fn audit_heading(told: Story, heading: Str) {
  expect told.round == told.theirs.codes.sum(code => code.claims.size) + 1
  expect heading.ends_with("You {told.ours.score}, Rivals {told.theirs.score}")
}

// A count of codes, and any page under it, are what anyone could work out from the lines above.
fn audit_count(told: Story, count: Int, line: Str, rows: [Str]) {
  fitting = fitting_codes(
    if told.typed == "> study" { told.theirs.present_code() } else { told.ours.present_code() }
  )
  expect count == fitting.size
  if told.typed.starts_with("> study") { audit_page(line, rows, fitting) }
}

fn audit_trial(told: Story, verdict: Str) {
  expect verdict.starts_with("That code fits")
    == fits(winks_in(told.typed), told.theirs.present_code())
}

// Gives a line to each check that's for its kind, with those below it that belong to it.
fn audit_line(told: Story, line: Str, below: [Str]) {
  if is_typed(line) {
    audit_crossing_off(told.theirs.present_code(), line, leading_reply(below))
    return
  }

  if line.starts_with("=== Round") { audit_heading(told, line) }
  if line.cut_text(" A change costs ") is (exposure, some(_)) {
    audit_exposure(told.ours.present_code(), exposure)
  }

  if count_in(line) is some(count) and not is_report_row(line) {
    audit_count(told, count, line, leading_rows(below))
  }

  if line.starts_with("That code fits") or line.starts_with("That can't be") {
    audit_trial(told, line)
  }

  if line.starts_with("Draft ") {
    audit_draft(told.ours.present_code(), line, leading_rows(below))
  }
}

fn is_report_row(line: Str) -> Bool { line.starts_with("  from round") }

// Checks the report's row for a code against what happened while the code was in use.
fn audit_report_row(code: CodeTale, row: Str) {
  ["from", "round", first_round, amber, beryl, coral, ..] =
    row.words().list() else panic("not a code: {row}")
  expect first_round.to_int() == code.first_round
  expect row.contains(code.fate)

  winks: List<Text> = [amber, beryl, coral]
  expect fits(winks, code)
  if not code.typed.is_empty() { expect winks == code.typed }
  if code.fate == "never guessed" { expect count_in(row) == fitting_codes(code).size }
}

// The closing report has the final scores, and a row for each code.
fn audit_report(told: Story, lines: [Str]) {
  ending = lines.find_last_where(line => line.starts_with("===")) else panic("there's no report")
  expect lines[ending + 1].starts_with("You {told.ours.score}, Rivals {told.theirs.score}.")

  codes = told.ours.codes + told.theirs.codes
  rows = lines.filter(line => is_report_row(line))
  expect rows.size == codes.size
  for at, code in codes { audit_report_row(code, rows[at]) }
}

// Checks each line against the story so far, and the closing report against the whole of it.
fn audit_transcript(text: Str) {
  lines = text.lines()
  expect lines.all(line => line.size <= 80)

  var told = Story(lines[0])
  for at, line in lines {
    told.follow(line)
    audit_line(told, line, lines[at + 1..])
  }

  audit_report(told, lines)
}

// What a player would suspect who follows the rivals' claims, but forgets their own wrong guesses.
fn likely_code(board: Match) -> Text {
  notebook.show_code(Suspects(Evidence.for_rivals(board.sightings(:rivals))).codes[0])
}

fn line_for(extra: Extra, talk: Session) -> Text {
  game = talk.game else panic("a code is agreed")
  match extra {
    :nothing => "look"
    :change => "change random"
    :typed_change(code) => "change {notebook.show_code(code)}"
    :wild_guess => "guess .... **** *..."
    :lucky_guess => "guess {notebook.show_code(game.board.code(:rivals))}"
    :likely_guess => "guess {likely_code(game.board)}"
    :study => "study"
    :study_mine => "study mine"
    :trial(code) => "try {notebook.show_code(code)}"
    :lucky_trial => "try {notebook.show_code(game.board.code(:rivals))}"
    :likely_trial => "try {likely_code(game.board)}"
    :draft(comet) => "draft {comet.name}"
    :nonsense => "send .........."
    :typo => "change"
  }
}

// The line as a terminal would show it, and then its reply.
fn enter(edit talk: Session, line: Str) -> List<Text> { ["> {line}"] + talk.respond(line) }

fn audit_match(seed: Int, level: Level, rounds: Int, first_code: Code?, turns: [Turn]) -> Text {
  var talk = Session(Settings { seed, rounds, level })
  var printed = enter(edit talk, first_code.map(code => notebook.show_code(code)) else "random")
  for turn in turns {
    if not talk.is_over { printed += enter(edit talk, line_for(turn.extra, talk)) }
    if not talk.is_over { printed += enter(edit talk, turn.comet.name) }
  }

  if not talk.is_over { printed += enter(edit talk, "done") }
  if not talk.is_over { printed += enter(edit talk, "quit") }

  text = printed.join("\n")
  audit_transcript(text)
  text
}

test "the closing report agrees with all that was printed before it" (
  seed: Int,
  level: Level,
  first_code: Code?,
  turns: [Turn; 10],
  rounds: FewRounds,
) {
  set_time_limit(120s)
  _ = audit_match(seed, level, rounds, first_code, turns)
}

test "the same goes for a long match, in which the rivals crack the code" {
  turns = List.filled_by(60, at => Turn { extra: :nothing, comet: Comet.all[at % 3] })
  expect audit_match(each(1..4), each(Level.all), 30, none, turns)
    .contains("The rivals have cracked")
}

test "and for one in which the player replaces a code that was guessed" {
  turns = List.filled_by(60, at => Turn {
    extra: if at == 54 { :change } else { :nothing },
    comet: Comet.all[at % 3],
  })

  text = audit_match(1, :keen, 30, none, turns)
  (_, after_guess) = text.cut_text("The rivals have cracked")
  expect after_guess is some(rest) and rest.contains("Your code is fresh.")
}

test "and for one in which the player studies until the rivals' code is plain" {
  turns = List.filled_by(60, at => Turn {
    extra: if at % 2 == 0 { :lucky_trial } else { :study },
    comet: Comet.all[at % 3],
  })

  // With seed 1, their code has a near twin that no signal rules out.
  (seed, last_answer) = each((1, "Only 2 codes fit"), (3, "Only one code fits"))
  text = audit_match(seed, :dozy, 30, none, turns)
  expect text.contains(last_answer)
  expect not text.contains("That can't be their code")
}

test "and for one in which the player asks about new signals, and quits under one" (
  seed: Int,
  level: Level,
  supposed: Code,
  studies: FewRounds,
) {
  set_time_limit(120s)

  // The odd turns are the rivals'.
  turns = List.filled_by(4 * studies - 1, at => Turn {
    extra: match at % 4 {
      1 => :study
      3 => :trial(supposed)
      else => :nothing
    },
    comet: Comet.all[at % 3],
  })

  expect audit_match(seed, level, 12, none, turns)
    .contains("(or study)\n> done\nThe match isn't over yet. Type quit to end it now.\n> quit")
}

test "and for one in which the player drafts on every turn" {
  turns =
    List.filled_by(60, at => Turn { extra: :draft(Comet.all[at % 3]), comet: Comet.all[at % 3] })

  // With seed 1, a signal that wasn't drafted gives the code away before any draft would.
  seed = each(1..4)
  expect audit_match(seed, :keen, 30, none, turns).contains("If you send it") == (seed != 1)
}

test "and for one in which the player keeps guessing, and loses track" {
  extras: [Extra; 5] = [:likely_guess, :likely_trial, :wild_guess, :study, :study_mine]
  turns = List.filled_by(60, at => Turn { extra: extras[at % 5], comet: Comet.all[at % 3] })
  text = audit_match(each(1..4), each(Level.all), 30, none, turns)
  expect text.contains("*...\nYou've already guessed that")
  expect text.contains("and it was wrong.\nThat can't be their code.")
}

test "and for one in which the same wrong guess is made against each of the rivals' codes" {
  extras: [Extra; 6] = [:study, :wild_guess, :change, :wild_guess, :study, :lucky_guess]
  turns = List.filled_by(18, at => Turn { extra: extras[at % 6], comet: Comet.all[at % 3] })
  text = audit_match(7, :keen, 12, none, turns)
  expect text.count("The rivals pay") == 2
  expect text.count("That isn't their code") == 3 and text.count("already guessed that") == 3
}

test "and for one in which the player guesses right at any moment, and goes on asking" (
  seed: Int,
  level: Level,
  supposed: Code,
  moment: FewRounds,
) {
  set_time_limit(120s)

  // From round 3 it's too late for the rivals to change a code that's been guessed.
  questions: [Extra; 5] = [:study, :likely_trial, :lucky_trial, :trial(supposed), :study_mine]
  turns = List.filled_by(8, at => Turn {
    extra: if at + 1 == moment { :lucky_guess } else { questions[(at + seed.floor_mod(5)) % 5] },
    comet: Comet.all[at % 3],
  })

  expect audit_match(seed, level, 4, none, turns).contains("That's their code!")
}
