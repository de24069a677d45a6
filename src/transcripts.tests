// Plays whole matches, and audits what was printed as a suspicious player would: from the text
// alone, without the referee or the partner.
import ./game { Settings }
import ./notebook
import ./rivals { Level }
import ./session { Session }

type Extra = nothing | change | wild_guess | lucky_guess | nonsense

type FewRounds = Int where 1 <= it <= 6

data Turn { extra: Extra, comet: Comet }

table Comet | title: Str {
  amber     | "Amber"
  beryl     | "Beryl"
  coral     | "Coral"
}

// One team's story, as the lines during the match told it.
data Tale { score: Int = 0, codes: List<CodeTale> = [CodeTale { first_round: 1 }] }

data CodeTale {
  first_round: Int,
  claims: List<(Text, Text)> = [],  // Each is a signal and a comet's title.
  fate: Text = "never guessed",
}

fn number_after(line: Str, phrase: Str) -> Int {
  (_, some(rest)) = line.cut_text(phrase) else return 0
  (rest.words().first() else "").trim_suffix(".").to_int() else panic("no number in {line}")
}

fn comet_after(line: Str, phrase: Str) -> Text? {
  (_, rest) = line.cut_text(phrase)
  (try rest)[..5]
}

fn Tale.note_claim(edit self, signal: Str, comet: Str) {
  @codes[@codes.size - 1].claims.push((signal, comet))
}

fn Tale.note_guessed(edit self, round: Int) {
  edit code = @codes[@codes.size - 1]
  code.fate = "guessed in round {round}, after {code.claims.size} signal"
}

fn follow(lines: [Str]) -> (Tale, Tale) {
  var ours = Tale {}, theirs = Tale {}, round = 1, signal = ""
  for line in lines {
    ours.score += number_after(line, "You gain ")
      - number_after(line, "You lose ")
      - number_after(line, "You pay ")
    theirs.score += number_after(line, "They gain ")
      - number_after(line, "They lose ")
      - number_after(line, "The rivals pay ")

    if line.starts_with("=== Round") { round = number_after(line, "Round ") }
    if line.contains("sun flickers") { signal = line.last_bytes(10) }
    if comet_after(line, "sets off for ") is some(comet) { ours.note_claim(signal, comet) }
    if (comet_after(line, "They fly to ") else comet_after(line, "they claim ")) is some(comet) {
      theirs.note_claim(signal, comet)
    }

    if line.starts_with("You pay") { ours.codes.push(CodeTale { first_round: round }) }
    if line.starts_with("The rivals pay") { theirs.codes.push(CodeTale { first_round: round }) }
    if line.starts_with("The rivals have cracked") { ours.note_guessed(round) }
    if line.starts_with("That's their code") { theirs.note_guessed(round) }
  }

  (ours, theirs)
}

// Checks the report's row for a code against what happened while the code was in use.
fn audit(code: CodeTale, row: Str) {
  ["from", "round", first_round, amber, beryl, coral, ..] =
    row.words().list() else panic("not a code: {row}")
  expect first_round.to_int() == code.first_round
  expect row.contains(code.fate)

  winks = [amber, beryl, coral]
  for (signal, claimed) in code.claims {
    first = Comet.all.min_by(comet => signal.find_bytes(winks[Int(comet)]) else 99)
      else panic("there are comets")
    expect signal.contains(winks[Int(first)]) and first.title == claimed
  }
}

fn line_for(extra: Extra, talk: Session) -> Text {
  game = talk.game else panic("a code is agreed")
  match extra {
    :nothing => "look"
    :change => "change random"
    :wild_guess => "guess .... **** *..."
    :lucky_guess => "guess {notebook.show_code(game.board.code(:rivals))}"
    :nonsense => "send .........."
  }
}

fn audit_match(seed: Int, level: Level, rounds: Int, turns: [Turn]) -> Text {
  var talk = Session(Settings { seed, rounds, level })
  var printed = talk.respond("random")
  for turn in turns {
    if not talk.is_over { printed += talk.respond(line_for(turn.extra, talk)) }
    if not talk.is_over { printed += talk.respond(turn.comet.name) }
  }

  if not talk.is_over { printed += talk.respond("done") }

  text = printed.join("\n")
  lines = text.lines()
  expect lines.all(line => line.size <= 80)

  (ours, theirs) = follow(lines)
  ending = lines.find_last_where(line => line.starts_with("===")) else panic("there's no report")
  expect lines[ending + 1].starts_with("You {ours.score}, Rivals {theirs.score}.")

  codes = ours.codes + theirs.codes
  rows = lines.filter(line => line.starts_with("  from round"))
  expect rows.size == codes.size
  for at, code in codes { audit(code, rows[at]) }

  text
}

test "the closing report agrees with all that was printed before it" (
  seed: Int,
  level: Level,
  turns: [Turn; 10],
  rounds: FewRounds,
) {
  set_time_limit(120s)
  _ = audit_match(seed, level, rounds, turns)
}

test "the same goes for a long match, in which the rivals crack the code" {
  turns = List.filled_by(60, at => Turn { extra: :nothing, comet: Comet.all[at % 3] })
  expect audit_match(each(1..4), each(Level.all), 30, turns).contains("The rivals have cracked")
}
