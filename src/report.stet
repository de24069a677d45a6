// What's revealed when a match ends: the scores, every code, and when each was guessed.
import ./notebook
import ./referee { Era, Match, Side }
import ./sleuth { Suspects }

pub fn scores(board: Match) -> Text { "You {board.score(:player)}, Rivals {board.score(:rivals)}" }

pub fn closing(board: Match) -> List<Text> {
  outcome(board) + codes_of(board, :player) + codes_of(board, :rivals)
}

fn outcome(board: Match) -> List<Text> {
  if board.phase is not :finished {
    return ["=== Stopped in round {board.round} of {board.rounds} ===", "{scores(board)}."]
  }

  lead = board.score(:player) - board.score(:rivals)
  verdict = match lead.sign() {
    1 => "Your planets win by {lead}!"
    -1 => "The rivals win by {-lead}."
    else => "It's a draw."
  }

  ["=== The comets have passed ===", "{scores(board)}. {verdict}"]
}

fn codes_of(board: Match, side: Side) -> List<Text> {
  team = board.team(side)
  owner = if side == :player { "Your code" } else { "The rivals' code" }
  eras = team.past_eras + [team.era]
  ["", row(owner, "Amber Beryl Coral")] + eras.map(
    era => row("  from round {era.first_round}", "{notebook.show_code(era.code)}   {fate(era)}")
  )
}

fn row(label: Str, rest: Str) -> Text { "{label.pad_end(17)} {rest}" }

fn fate(era: Era) -> Text {
  if era.guessed is some(guessed) {
    return "guessed in round {guessed.round}, after {guessed.signals_seen.with_noun("signal", "signals")}"
  }

  match Suspects(era.sightings).codes.size {
    1 => "never guessed, though only it fit"
    count => "never guessed ({count.with_commas()} codes still fit)"
  }
}
