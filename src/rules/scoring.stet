// No score changes without a move, or by more or less than its news tells.
part of session

pub fn points_move_only_as_told(edit talk: Session, line: Str) {
  claim if old talk.game is some(was) and play never called {
    talk.game is some(now) and now.board == was.board
  }

  claim every play returned events {
    old talk.game is some(was)
      and talk.game is some(now)
      and game.is_accounted_for(was.board, now.board, events)
  }

  _ = talk.respond(line)
}
