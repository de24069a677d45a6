// It's free to ask a question, and to type a line that's refused.
part of session

// The line is a typo, or a command that makes no move and doesn't end the match.
spec fn is_question(line: Str) -> Bool {
  if commands.parse(line) returns command { command is :ask(_) | :agree(_) | :look | :help }
}

pub fn questions_and_refusals_leave_no_trace(edit talk: Session, line: Str) {
  // Even the dice are as they were.
  claim if is_question(line) and old talk.game is not none { identical(talk, old talk) }
  claim if Session.obey failed _ { identical(talk, old talk) }

  _ = talk.respond(line)
}

pub fn look_and_help_say_nothing_else(edit talk: Session, line: Str) -> List<Text> {
  claim if old talk.game is some(was) and commands.parse(line) returns :look {
    result == screen.prompt(was.board)
  }

  claim if commands.parse(line) returns :help { result == [screen.help] }

  talk.respond(line)
}
