// The notebook's answers to `study` and `try` go by just the codes that a team could have.
part of session

pub fn notebook_gives_whole_reply(edit talk: Session, line: Str) -> List<Text> {
  // The notebook's answer about this match is the whole reply.
  claim if old talk.game is some(was)
      and commands.parse(line) returns :ask(question)
      and consult(was.board, question) returns answer {
    result == answer
  }

  talk.respond(line)
}

pub fn study_counts_codes_that_fit(board: Match, question: Question) -> List<Text> {
  // `study` works from just the codes that the team could have.
  claim if question is :study(side) {
    sleuth.Suspects.new called and every sleuth.Suspects.new returned found {
      every code: Code {
        found.codes.has(code) == referee.could_have(board, side, code)
      }
    }
  }

  consult(board, question)
}

pub fn try_passes_codes_that_fit(board: Match, question: Question) -> List<Text> {
  // `try` passes just those that the rivals could have.
  claim if question is :try_out(winks) and Code(winks) returns code {
    succeeds
      and result.last()
        == if referee.could_have(board, :rivals, code) {
          "That code fits every claim so far."
        } else {
          "That can't be their code."
        }
  }

  // It reminds the player of a wrong guess exactly when the code is crossed off.
  claim if question is :try_out(winks) and Code(winks) returns code {
    succeeds
      and (result.get(result.size - 2) == notebook.guessed_before)
        == board.crossed_off(:rivals).has(code)
  }

  consult(board, question)
}
