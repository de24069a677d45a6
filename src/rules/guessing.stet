// The player may name the rivals' code, for a prize if it's right and a penalty if not.
part of session

// A wrong guess joins the codes that are crossed off, and only a change of the rivals' clears them.
spec fn keeps_wrong_guesses(before: Match, after: Match, move: Move) -> Bool {
  was = before.crossed_off(:rivals)
  now = after.crossed_off(:rivals)
  if move is :guess(winks) and winks != before.code(:rivals).winks {
    now.last() is some(code) and code.winks == winks and now == was + [code]
  } else if referee.is_same_era(before, after, :rivals) {
    now == was
  } else {
    now.is_empty()
  }
}

// A guess is typed as winks, and the referee looks it up as a code.
proof fn winks_find_their_code(board: Match) {
  claim every guessed: Code {
    board.crossed_off(:rivals).has(guessed)
      == board.crossed_off(:rivals).any(code => code.winks == guessed.winks)
  }
}

pub fn guess_is_judged_once(edit talk: Session, line: Str) {
  // A new guess at a code that's still secret is judged and paid, once.
  claim if old talk.game is some(was)
      and not was.board.is_guessed(:rivals)
      and commands.parse(line) returns :move(:guess(winks))
      and not codes.is_ambiguous(winks)
      and not was.board.crossed_off(:rivals).any(code => code.winks == winks) {
    is_right = winks == was.board.code(:rivals).winks
    talk.game is some(now)
      and now.board.is_guessed(:rivals) == is_right
      and keeps_wrong_guesses(was.board, now.board, :guess(winks))
      and now.board.score(:player) - was.board.score(:player)
        == if is_right { referee.guess_prize } else { -referee.guess_penalty }
  }

  // No other code is guessed than the one that was typed.
  claim before Game.guess(_, code) {
    commands.parse(line) returns :move(:guess(winks)) and code.winks == winks
  }

  proof if talk.game is some(was) { winks_find_their_code(was.board) }
  _ = talk.respond(line)
}

pub fn wrong_guess_is_crossed_off(edit talk: Session, line: Str) {
  claim every play(_, move) returned _ {
    old talk.game is some(was)
      and talk.game is some(now)
      and keeps_wrong_guesses(was.board, now.board, move)
  }

  _ = talk.respond(line)
}

spec fn repeats_wrong_guess(talk: Session, line: Str) -> Bool {
  talk.game is some(current)
    and not current.board.is_guessed(:rivals)
    and commands.parse(line) returns :move(:guess(winks))
    and current.board.crossed_off(:rivals).any(code => code.winks == winks)
}

pub fn crossed_off_guess_is_refused_for_free(edit talk: Session, line: Str) -> List<Text> {
  spec is_repeat = repeats_wrong_guess(old talk, line)
  claim if is_repeat {
    identical(talk, old talk) and result == [notebook.guessed_before]
  }

  proof if talk.game is some(was) { winks_find_their_code(was.board) }
  prove if is_repeat and commands.parse(line) returns :move(:guess(winks)) {
    not codes.is_ambiguous(winks)
  }

  reply = talk.respond(line)
  prove if is_repeat { identical(talk, old talk) }
  prove if is_repeat { reply == [screen.refusal(:crossed_off)] }
  reply
}
