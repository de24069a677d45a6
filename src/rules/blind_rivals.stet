// Proves that the rivals never work from the player's code. Each function makes one kind of move in
// two games, where the player's codes and dice may be anything. As long as the flickers and claims
// are the same, the rivals stay in the same state and make the same moves. Nothing calls these, so
// give any new method of Game one of its own.
part of game

// This leaves out the player's code and dice. It also leaves out the scores and whether that code
// is guessed, since the same guess can be right in one game and wrong in the other.
spec fn same_for_rivals(one: Game, other: Game) -> Bool {
  one.level == other.level
    and identical(one.rival_dice, other.rival_dice)
    and referee.is_same_schedule(one.board, other.board)
    and one.board.team(:rivals).era == other.board.team(:rivals).era
    and one.board.sightings(:player) == other.board.sightings(:player)
}

spec fn chased_comet(events: [Event]) -> Comet? {
  if events.first() is some(:raced(:player, race)) { race.chased } else { none }
}

pub proof fn start_hides_code(settings: Settings, code: Code?, other_code: Code?) {
  claim same_for_rivals(Game(settings, code), Game(settings, other_code))
}

// This covers a named comet too, which `send_comet` claims is no more than a call of `send`.
pub fn signal_hides_code(edit one: Game, edit other: Game, signal: Signal) -> ProofOnly<Bool>
    fails nothing {
  proved require same_for_rivals(one, other)
  proved require one.board.code(:player).comet_for(signal)
    == other.board.code(:player).comet_for(signal)
  claim result

  // The rivals stop guessing once they're told that they were right.
  spec are_told_the_same = one.board.is_guessed(:player) == other.board.is_guessed(:player)
  events = one.send(signal) catch _ { List<Event>() }
  other_events = other.send(signal) catch _ { List<Event>() }
  prove chased_comet(events) == chased_comet(other_events)
  prove one.board.sightings(:player) == other.board.sightings(:player)
  proof_only(
    same_for_rivals(one, other)
      and chased_comet(events) == chased_comet(other_events)
      and if are_told_the_same { named_code(events) == named_code(other_events) }
  )
}

pub fn change_hides_code(
  edit one: Game,
  edit other: Game,
  code: Code?,
  other_code: Code?,
) -> ProofOnly<Bool> fails nothing {
  proved require same_for_rivals(one, other)
  claim result

  _ = one.change_code(code) catch _ {}
  _ = other.change_code(other_code) catch _ {}
  proof_only(same_for_rivals(one, other))
}

pub fn chase_hides_code(edit one: Game, edit other: Game, comet: Comet) -> ProofOnly<Bool>
    fails nothing {
  proved require same_for_rivals(one, other)
  claim result

  _ = one.chase(comet) catch _ {}
  _ = other.chase(comet) catch _ {}
  proof_only(same_for_rivals(one, other))
}

pub fn guess_hides_code(edit one: Game, edit other: Game, code: Code) -> ProofOnly<Bool>
    fails nothing {
  proved require same_for_rivals(one, other)
  claim result

  _ = one.guess(code) catch _ {}
  _ = other.guess(code) catch _ {}
  proof_only(same_for_rivals(one, other))
}
