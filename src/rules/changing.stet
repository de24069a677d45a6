// Proves that the price on the screen is the price that's paid. Nothing in the game calls this.
part of session

pub fn change_costs_what_was_said(edit talk: Session, line: Str) -> ProofOnly<Bool> fails nothing {
  proved require talk.game is some(was)
    and commands.parse(line) returns command
    and is_fair_change(was.board, command)
  claim result

  before = copy (talk.game else return proof_only(false)).board
  prompt = talk.prompt()
  reply = talk.respond(line)
  after = (talk.game else return proof_only(false)).board

  spec paid = before.score(:player) - after.score(:player)
  prove reply[0] == screen.tell(:changed(:player))[0]
  proof_only(
    screen.confirms(reply[0], paid)
      and if before.phase is :signaling(_) { screen.announces(prompt, paid) }
  )
}
