// A draft tells the truth, and leaves no trace in the match or its dice. Drafting changes nothing
// but the drafts, no other line goes by them, and sending one is the same move as typing its
// flickers.
part of session

// The move that a command asks for. Sending a draft is the same move as typing its flickers.
spec fn move_for(talk: Session, command: Command) -> Move? {
  match command {
    :move(move) => move
    :send_draft(number) if 1 <= number <= talk.drafts.signals.size =>
      :send(:typed(talk.drafts.signals[number - 1]))
    else => none
  }
}

// This is `play` in a form that a claim can call.
fn after_move(before: Game, move: Move) -> Game {
  var after = before
  _ = play(edit after, move)
  after
}

pub fn drafting_shows_only_drafts(edit talk: Session, command: Command) -> List<Text> {
  // The reply to drafting is just the drafts, under the numbers by which they're sent.
  claim every Drafts.add(_, board, choice) returned at {
    command == :draft(choice)
      and talk.game is some(now)
      and now.board == board
      and succeeds
      and result == screen.draft(board, at + 1, talk.drafts.signals[at])
  }

  claim if succeeds and command is :list_drafts and talk.game is some(now) {
    result == screen.draft_list(now.board, talk.drafts.signals)
  }

  talk.obey(command)
}

pub fn drafts_last_until_signal_or_change(edit talk: Session, command: Command) -> List<Text> {
  // A signal or a paid change clears the drafts, and a guess leaves them alone.
  claim if succeeds and command is :move(:pick(_) | :send(_) | :change(_)) | :send_draft(_) {
    talk.drafts.signals.is_empty()
  }

  claim if command is :move(:guess(_)) { identical(talk.drafts, old talk.drafts) }

  talk.obey(command)
}

spec fn same_but_for_drafts(one: Session, other: Session) -> Bool {
  one.settings == other.settings
    and identical(one.game, other.game)
    and one.is_over == other.is_over
}

// This covers drafting, listing, and sending a draft that isn't there.
pub fn drafting_changes_only_drafts(edit talk: Session, line: Str) fails nothing {
  proved require commands.parse(line) returns command
    and command is :draft(_) | :list_drafts | :send_draft(_)
    and move_for(talk, command) is none
  claim same_but_for_drafts(talk, old talk)

  _ = talk.respond(line)
}

// The lines may be the same, or one may send a draft while the other has its flickers.
pub fn moves_ignore_drafts(edit one: Session, edit other: Session, line: Str, other_line: Str)
    fails nothing {
  proved require same_but_for_drafts(one, other) and one.game is not none
  proved require commands.parse(line) returns command
    and commands.parse(other_line) returns other_command
    and move_for(one, command) is some(move)
    and move_for(other, other_command) == move
  claim same_but_for_drafts(one, other)

  _ = one.respond(line)
  _ = other.respond(other_line)
}

// This makes a forecast, and then sends that signal.
pub fn forecast_comes_true(edit played: Game, signal: Signal) -> ProofOnly<Bool> fails nothing {
  proved require played.board.phase == :signaling(:player)
  proved require played.board.code(:player).read(signal) is not none
  claim result

  told = drafts.forecast(played.board, signal) else return proof_only(false)
  spec earlier = played.board.sightings(:player)
  events = played.send(signal) catch _ { return proof_only(false) }

  // These are the codes that `study mine` works from.
  left = Suspects(played.board.evidence_for_player(:player))
  proof voters_are_left(Suspects(Evidence.for_rivals(earlier)), left, signal, told.reading.comet)
  prove events[0] is :raced(:player, race) and race.reading == told.reading
  proof_only(
    events[0] is :raced(:player, race)
      and race.reading == told.reading
      and race.worth == told.worth
      and left.codes.size == told.votes[Int(told.reading.comet)]
      and told.draws_guess == events.any(event => event is :guessed(:rivals, _, _))
  )
}

proof fn voters_are_left(before: Suspects, after: Suspects, signal: Signal, comet: Comet) {
  require every code: Code {
    after.codes.has(code) == (before.codes.has(code) and code.comet_for(signal) == comet)
  }

  claim after.codes.size == before.votes(signal)[Int(comet)]

  voters = before.codes.filter(code => code.comet_for(signal) == comet)
  pigeonhole(voters, code => code, after.codes)
  pigeonhole(after.codes, code => code, voters)
}
