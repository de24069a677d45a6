// Proves that no reply gives the rivals' code away, by comparing two matches in which that code may
// be anything. The reply to a move is just its news and the next prompt, as `respond` claims, so
// those two are compared in its place. Nothing in the game calls these functions.
part of session

// All that the player is entitled to know. It leaves out the rivals' sky, their earlier codes, and
// their present one until it's guessed.
spec fn same_for_player(one: Match, other: Match) -> Bool {
  one.rounds == other.rounds
    and referee.is_same_moment(one, other)
    and one.worths(:player) == other.worths(:player)
    and one.team(:player) == other.team(:player)
    and one.score(:rivals) == other.score(:rivals)
    and one.sightings(:rivals) == other.sightings(:rivals)
    and one.is_guessed(:rivals) == other.is_guessed(:rivals)
    and if one.is_guessed(:rivals) { one.code(:rivals) == other.code(:rivals) }
}

pub proof fn prompt_hides_code(one: Match, other: Match) {
  require same_for_player(one, other)

  claim screen.prompt(one) == screen.prompt(other)
}

// The only secret in any event is where the rivals' wink was.
pub proof fn news_hides_wink(race: referee.Race, place: flickers.Place) {
  claim screen.tell(:raced(:rivals, race)) == screen.tell(:raced(:rivals, referee.Race {
    ..race,
    reading: codes.Reading { ..race.reading, place },
  }))
}

proof fn study_hides_code(one: Match, other: Match, side: Side) {
  require same_for_player(one, other)

  claim study(one, side) == study(other, side)
}

pub fn answer_hides_code(edit one: Session, edit other: Session, line: Str) -> Bool fails nothing {
  proved require is_question(line)
  proved require one.game is some(first)
    and other.game is some(second)
    and same_for_player(first.board, second.board)
  claim result

  board = (one.game else return false).board
  other_board = (other.game else return false).board

  // These are the replies to look, study mine and study.
  proof prompt_hides_code(board, other_board)
  proof study_hides_code(board, other_board, :player)
  proof study_hides_code(board, other_board, :rivals)
  one.respond(line) == other.respond(line)
}
