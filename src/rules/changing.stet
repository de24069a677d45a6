// The player's code changes only when they ask, and always for the price on the screen.
part of session

// A change is only refused after the player's last signal, or for an ambiguous code.
spec fn is_fair_change(board: Match, command: Command) -> Bool {
  command is :move(:change(choice))
    and referee.has_signal_to_send(board, :player)
    and if choice is :typed(winks) { not codes.is_ambiguous(winks) }
}

pub fn code_changes_only_when_paid_for(edit talk: Session, line: Str) {
  // A change is paid for, and takes the winks that were typed, or new ones if none were. No
  // other line changes the code.
  claim if old talk.game is some(was) {
    talk.game is some(now)
      and if commands.parse(line) returns command and is_fair_change(was.board, command) {
        referee.paid_for_change(was.board, now.board, :player)
          and if command is :move(:change(:typed(winks))) {
            agreed_winks(talk) == winks
          } else {
            agreed_winks(talk) != agreed_winks(old talk)
          }
      } else {
        game.keeps_player_code(was.board, now.board)
      }
  }

  _ = talk.respond(line)
}

pub fn refused_change_is_free(edit talk: Session, line: Str) {
  claim if old talk.game is some(was)
      and commands.parse(line) returns command
      and command is :move(:change(_))
      and not is_fair_change(was.board, command) {
    identical(talk, old talk)
  }

  _ = talk.respond(line)
}

pub fn change_costs_what_was_said(edit talk: Session, line: Str) -> ProofOnly<Bool> fails nothing {
  proved require talk.game is some(was)
    and commands.parse(line) returns command
    and is_fair_change(was.board, command)
  claim result

  before = copy (talk.game else return proof_only(false)).board
  prompt = talk.prompt()
  reply = talk.respond(line)
  after = (talk.game else return proof_only(false)).board

  spec paid = before.score(:player) - after.score(:player)
  prove reply[0] == screen.tell(:changed(:player))[0]
  proof_only(
    screen.confirms(reply[0], paid)
      and if before.phase is :signaling(_) { screen.announces(prompt, paid) }
  )
}
