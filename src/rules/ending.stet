// A match ends when the player leaves it, or when it has nothing left to play for.
part of session

// The player may quit at any time. After the last race they may also type `done`, and a move ends
// the match if it leaves the rivals' code guessed.
spec fn is_time_to_end(line: Str, board: Match?) -> Bool {
  commands.parse(line) returns :quit
    or (board is some(played)
      and played.phase is :finished
      and (commands.parse(line) returns :done or (play returned _ and played.is_guessed(:rivals))))
}

pub fn match_ends_exactly_on_time(edit talk: Session, line: Str) {
  claim talk.is_over == (old talk.is_over or is_time_to_end(line, talk.game?.board))

  _ = talk.respond(line)
}

pub fn done_waits_for_last_race(edit talk: Session, line: Str) -> List<Text> {
  claim if commands.parse(line) returns :done {
    if old talk.game is some(was) and was.board.phase is :finished {
      talk.is_over
    } else {
      identical(talk, old talk) and result == [screen.not_over]
    }
  }

  talk.respond(line)
}

pub fn report_comes_with_the_end(edit talk: Session, line: Str) -> List<Text> {
  // It reveals every code, so it's never made any earlier.
  claim before report.closing(board) { is_time_to_end(line, board) }
  claim if report.closing called { talk.is_over }

  // The reply that ends a match has it, just before the two lines about the seed.
  claim if talk.is_over and not old talk.is_over and talk.game is some(ended) {
    closing = report.closing(ended.board)
    end = result.size - 2
    end >= closing.size and result[end - closing.size..end] == closing
  }

  talk.respond(line)
}
