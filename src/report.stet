// What's revealed when a match ends: the scores, every code, and when each was guessed.
import ./flickers { Signal }
import ./notebook
import ./referee { Era, Match, Side }
import ./sleuth { Suspects }

pub fn scores(board: Match) -> Text { "You {board.score(:player)}, Rivals {board.score(:rivals)}" }

pub fn closing(board: Match) -> List<Text> {
  claim result[1].starts_with("You {board.score(:player)}, Rivals {board.score(:rivals)}.")
  claim if board.phase is :finished {
    ours = board.score(:player)
    theirs = board.score(:rivals)
    if ours > theirs {
      result[1].ends_with("Your planets win by {ours - theirs}!")
    } else if ours < theirs {
      result[1].ends_with("The rivals win by {theirs - ours}.")
    } else {
      result[1].ends_with("It's a draw.")
    }
  }

  claim result[2..] == codes_of(board, :player) + codes_of(board, :rivals)

  outcome(board) + codes_of(board, :player) + codes_of(board, :rivals)
}

fn outcome(board: Match) -> List<Text> {
  if board.phase is not :finished {
    return ["=== Stopped in round {board.round} of {board.rounds} ===", "{scores(board)}."]
  }

  lead = board.score(:player) - board.score(:rivals)
  verdict = match lead.sign() {
    1 => "Your planets win by {lead}!"
    -1 => "The rivals win by {-lead}."
    else => "It's a draw."
  }

  ["=== The comets have passed ===", "{scores(board)}. {verdict}"]
}

fn codes_of(board: Match, side: Side) -> List<Text> {
  // Below the heading is a row for each code that the team has had, the oldest first.
  spec past = board.team(side).past_eras
  claim result.size == past.size + 3
  claim every at, era in past { result[at + 2] == era_row(era, none) }
  claim result.last() == era_row(board.team(side).era, board.signal_from(side))

  team = board.team(side)
  owner = if side == :player { "Your code" } else { "The rivals' code" }
  ["", row(owner, "Amber Beryl Coral")]
    + team.past_eras.map(era => era_row(era, none))
    + [era_row(team.era, board.signal_from(side))]
}

fn era_row(era: Era, on_its_way: Signal?) -> Text {
  claim result.ends_with("{notebook.show_code(era.code)}   {fate(era, on_its_way)}")

  row("  from round {era.first_round}", "{notebook.show_code(era.code)}   {fate(era, on_its_way)}")
}

fn row(label: Str, rest: Str) -> Text { "{label.pad_end(17)} {rest}" }

fn fate(era: Era, on_its_way: Signal?) -> Text {
  claim if era.guessed is some(guessed) {
    result.starts_with("guessed in round {guessed.round}, after ")
  } else {
    result.starts_with("never guessed")
  }

  if era.guessed is some(guessed) {
    return "guessed in round {guessed.round}, after {guessed.signals_seen.with_noun("signal", "signals")}"
  }

  match Suspects(era.sightings, on_its_way, era.crossed_off).codes.size {
    1 => "never guessed, though only it fit"
    count => "never guessed ({count.with_commas()} codes still fit)"
  }
}
