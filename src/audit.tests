// Audits a printed match as a suspicious player would: from the text alone, without the referee or
// the partner. This imports nothing from the game, so that the two can't share a mistake.
import ./story { CodeTale, Story, flickers_in, is_typed, winks_in }

// The place of a wink that isn't in a signal, which is later than that of any wink that is.
const nowhere = 99

table Comet | title: Str {
  amber     | "Amber"
  beryl     | "Beryl"
  coral     | "Coral"
}

// Checks each line against the story so far, and the closing report against the whole of it.
pub fn audit_transcript(text: Str) {
  lines = text.lines()
  expect lines.all(line => line.size <= 80)

  var told = Story(lines[0])
  for at, line in lines {
    told.follow(line)
    audit_line(told, line, lines[at + 1..])
  }

  audit_report(told, lines)
}

// Gives a line to each check that's for its kind, with those below it that belong to it.
fn audit_line(told: Story, line: Str, below: [Str]) {
  if is_typed(line) {
    audit_crossing_off(told.theirs.present_code(), line, leading_reply(below))
    return
  }

  if line.starts_with("=== Round") { audit_heading(told, line) }
  if line.cut_text(" A change costs ") is (exposure, some(_)) {
    audit_exposure(told.ours.present_code(), exposure)
  }

  if count_in(line) is some(count) and not is_report_row(line) {
    audit_count(told, count, line, leading_rows(below))
  }

  if line.starts_with("That code fits") or line.starts_with("That can't be") {
    audit_trial(told, line)
  }

  if line.starts_with("Draft ") {
    audit_draft(told.ours.present_code(), line, leading_rows(below))
  }
}

// Checks that a reply treats just the wrong guesses at the rivals' present code as crossed off.
fn audit_crossing_off(code: CodeTale, typed: Str, reply: [Str]) {
  reminder = "You've already guessed that, and it was wrong."
  is_crossed_off = code.wrong_guesses.has(winks_in(typed))
  if is_crossed_off and typed.starts_with("> try") {
    expect reply.last_items(2) == [reminder, "That can't be their code."]
  } else if is_crossed_off and typed.starts_with("> guess") and code.fate == "never guessed" {
    expect reply == [reminder]
  } else {
    expect not reply.has(reminder)
  }

  heading = reply.find("Crossed off by your wrong guesses:")
  expect (heading is not none) == (typed == "> study" and not code.wrong_guesses.is_empty())
  if heading is some(at) {
    expect leading_rows(reply[at + 1..]).map(row => winks_in(row)) == code.wrong_guesses
  }
}

// A round's heading counts the rivals' signals, and has the points that the news told of.
fn audit_heading(told: Story, heading: Str) {
  expect told.round == told.theirs.codes.sum(code => code.claims.size) + 1
  expect heading.ends_with("You {told.ours.score}, Rivals {told.theirs.score}")
}

// A prompt may say what has happened to the player's code in public, but not what the rivals know.
fn audit_exposure(code: CodeTale, sentence: Str) {
  if code.fate != "never guessed" {
    expect sentence == "The rivals have guessed your code!"
  } else if code.claims.is_empty() {
    expect sentence == "Your code is fresh."
  } else {
    expect sentence == "{fitting_codes(code).size.with_commas()} codes fit your signals."
  }
}

// A count of codes, and any page under it, are what anyone could work out from the lines above.
fn audit_count(told: Story, count: Int, line: Str, rows: [Str]) {
  fitting = fitting_codes(
    if told.typed == "> study" { told.theirs.present_code() } else { told.ours.present_code() }
  )
  expect count == fitting.size
  if told.typed.starts_with("> study") { audit_page(line, rows, fitting) }
}

// Checks the rows under a count of codes, which list either the codes or each comet's winks.
fn audit_page(heading: Str, rows: [Str], fitting: [List<Text>]) {
  expect heading.starts_with("Only") == (fitting.size <= 4)
  if heading.starts_with("Only") {
    expect rows.map(row => winks_in(row)).sorted() == fitting.sorted()
    return
  }

  page = rows.join(" ")
  words = page.words().list()
  lists = words.split_where(word => Comet.all.any(comet => comet.title == word)).list()
  for comet in Comet.all {
    var codes_with = Map<Text, Int>()
    for winks in fitting { codes_with.increment(winks[Int(comet)]) }

    listed = lists[Int(comet) + 1]
    if codes_with.size == 16 {
      expect listed == ["any"]
    } else {
      expect listed.sorted().join(" ") == codes_with.keys().sorted().join(" ")
      expect listed.map(wink => -(codes_with.get(wink) else panic("no code has it"))).is_sorted()
    }
  }
}

fn audit_trial(told: Story, verdict: Str) {
  expect verdict.starts_with("That code fits")
    == fits(winks_in(told.typed), told.theirs.present_code())
}

// Checks the rows under a draft, by the codes that would fit if it led to each comet.
fn audit_draft(code: CodeTale, heading: Str, rows: [Str]) {
  signal = flickers_in(heading)
  counts = Comet.all.map(
    comet => fitting_codes(CodeTale { ..code, claims: code.claims + [(signal, comet.title)] }).size
  )

  meant = Comet.all.find_where(comet => heading.contains(comet.title)) else panic("no comet")
  best_other = max(counts[(meant + 1) % 3], counts[(meant + 2) % 3])
  verdict = match (counts[meant] - best_other).sign() {
    -1 => "Misleading"
    0 => "Even"
    else => "Plain"
  }

  expect rows[0]
    == "  Codes that fit read it as Amber {counts[0]}, Beryl {counts[1]}, Coral {counts[2]}. {verdict}."
  if counts[meant] <= 2 and code.fate == "never guessed" {
    expect rows[1..] == ["  If you send it, the rivals will guess at your code."]
  } else {
    expect rows.size == 1
  }
}

// The closing report has the final scores, and a row for each code.
fn audit_report(told: Story, lines: [Str]) {
  ending = lines.find_last_where(line => line.starts_with("===")) else panic("there's no report")
  expect lines[ending + 1].starts_with("You {told.ours.score}, Rivals {told.theirs.score}.")

  codes = told.ours.codes + told.theirs.codes
  rows = lines.filter(line => is_report_row(line))
  expect rows.size == codes.size
  for at, code in codes { audit_report_row(code, rows[at]) }
}

// Checks the report's row for a code against what happened while the code was in use.
fn audit_report_row(code: CodeTale, row: Str) {
  ["from", "round", first_round, amber, beryl, coral, ..] =
    row.words().list() else panic("not a code: {row}")
  expect first_round.to_int() == code.first_round
  expect row.contains(code.fate)

  winks: List<Text> = [amber, beryl, coral]
  expect fits(winks, code)
  if not code.typed.is_empty() { expect winks == code.typed }
  if code.fate == "never guessed" { expect count_in(row) == fitting_codes(code).size }
}

// If the code had these winks, each of the player's guesses would have got the verdict that it did.
fn agrees_with_verdicts(winks: [Text], tale: CodeTale) -> Bool {
  if tale.right_guess is some(named) and named != winks { return false }

  not tale.wrong_guesses.has(winks)
}

// Searches the printed signal for each wink.
fn fits(winks: [Text], tale: CodeTale) -> Bool {
  if not agrees_with_verdicts(winks, tale) { return false }
  if tale.on_its_way is some(sent) and not winks.any(wink => sent.contains(wink)) { return false }

  tale.claims.all(((signal, claimed)) => {
    first = Comet.all.min_by(comet => signal.find_bytes(winks[Int(comet)]) else nowhere)
      else panic("there are comets")
    signal.contains(winks[Int(first)]) and first.title == claimed
  })
}

// Lists the codes that fit, by where each of the 16 patterns first turns up in each signal.
fn fitting_codes(tale: CodeTale) -> List<List<Text>> {
  patterns = List.filled_by(16, number => number.to_radix(2, 4).replace("1", "*").replace("0", "."))
  clues = tale.claims.map(
    ((signal, claimed)) => (
      patterns.map(pattern => signal.find_bytes(pattern) else nowhere),
      Comet.all.find_where(comet => comet.title == claimed) else panic("not a comet"),
    )
  )

  var found = List<List<Text>>()
  for number in 0..16 * 16 * 16 {
    code = [number / 256, number / 16 % 16, number % 16]
    if code[0] == code[1] or code[0] == code[2] or code[1] == code[2] { continue }
    if tale.on_its_way is some(sent) and not code.any(at => sent.contains(patterns[at])) {
      continue
    }

    if clues.all(((starts, claimed)) => {
      start = starts[code[claimed]]
      start < nowhere
        and starts[code[0]] >= start
        and starts[code[1]] >= start
        and starts[code[2]] >= start
    }) {
      found.push(code.map(at => patterns[at]))
    }
  }

  found.retain(winks => agrees_with_verdicts(winks, tale))
  found
}

// The indented lines at the start of these.
fn leading_rows(lines: [Str]) -> [Str] {
  lines[..lines.find_where(line => not line.starts_with("  ")) else lines.size]
}

// The lines at the start of these, up to the next one that the player typed.
fn leading_reply(lines: [Str]) -> [Str] {
  lines[..lines.find_where(line => is_typed(line)) else lines.size]
}

fn is_report_row(line: Str) -> Bool { line.starts_with("  from round") }

// The number of codes that a line says still fit, if it gives one.
fn count_in(line: Str) -> Int? {
  if line.contains("one code fits") or line.contains("only it fit") { return 1 }

  (before, some(_)) = line.cut_text(" codes ") else return none
  (try before.words().last()).trim_prefix("(").replace(",", "").to_int()
}
