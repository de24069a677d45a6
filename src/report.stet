// What's revealed when a match ends: the scores, every code, and when each was guessed.
import ./notebook
import ./referee { Era, Match, Side }
import ./sleuth { Evidence, Suspects }

pub fn scores(board: Match) -> Text { "You {board.score(:player)}, Rivals {board.score(:rivals)}" }

pub fn closing(board: Match) -> List<Text> {
  claim result[1].starts_with("You {board.score(:player)}, Rivals {board.score(:rivals)}.")
  claim if board.phase is :finished {
    ours = board.score(:player)
    theirs = board.score(:rivals)
    if ours > theirs {
      result[1].ends_with("Your planets win by {ours - theirs}!")
    } else if ours < theirs {
      result[1].ends_with("The rivals win by {theirs - ours}.")
    } else {
      result[1].ends_with("It's a draw.")
    }
  }

  claim result[2..] == codes_of(board, :player) + codes_of(board, :rivals)

  outcome(board) + codes_of(board, :player) + codes_of(board, :rivals)
}

fn outcome(board: Match) -> List<Text> {
  if board.phase is not :finished {
    return ["=== Stopped in round {board.round} of {board.rounds} ===", "{scores(board)}."]
  }

  lead = board.score(:player) - board.score(:rivals)
  verdict = match lead.sign() {
    1 => "Your planets win by {lead}!"
    -1 => "The rivals win by {-lead}."
    else => "It's a draw."
  }

  ["=== The comets have passed ===", "{scores(board)}. {verdict}"]
}

fn codes_of(board: Match, side: Side) -> List<Text> {
  // Below the heading is a row for each code that the team has had, the oldest first.
  spec past = board.team(side).past_eras
  claim result.size == past.size + 3
  claim every at, era in past {
    result[at + 2] == era_row(era, era.evidence_for_player(side))
  }

  claim result.last() == era_row(board.team(side).era, board.evidence_for_player(side))

  team = board.team(side)
  owner = if side == :player { "Your code" } else { "The rivals' code" }
  ["", row(owner, "Amber Beryl Coral")]
    + team.past_eras.map(era => era_row(era, era.evidence_for_player(side)))
    + [era_row(team.era, board.evidence_for_player(side))]
}

fn era_row(era: Era, evidence: Evidence) -> Text {
  claim result.ends_with("{notebook.show_code(era.code)}   {fate(era, evidence)}")

  row("  from round {era.first_round}", "{notebook.show_code(era.code)}   {fate(era, evidence)}")
}

fn row(label: Str, rest: Str) -> Text { "{label.pad_end(17)} {rest}" }

fn fate(era: Era, evidence: Evidence) -> Text {
  claim if era.guessed is some(guessed) {
    result.starts_with("guessed in round {guessed.round}, after ")
  } else {
    result.starts_with("never guessed")
  }

  if era.guessed is some(guessed) {
    return "guessed in round {guessed.round}, after {guessed.signals_seen.with_noun("signal", "signals")}"
  }

  match Suspects(evidence).codes.size {
    1 => "never guessed, though only it fit"
    count => "never guessed ({count.with_commas()} codes still fit)"
  }
}
