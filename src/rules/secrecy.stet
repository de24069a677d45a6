// No reply gives the rivals' code away. Most of these compare two matches in which that code may be
// anything. The reply to a move is just its news and the next prompt, so those two are compared in
// its place.
part of session

// All that the player is entitled to know. It leaves out the rivals' sky, their earlier codes, and
// their present one until it's guessed.
spec fn same_for_player(one: Match, other: Match) -> Bool {
  one.rounds == other.rounds
    and referee.is_same_moment(one, other)
    and one.worths(:player) == other.worths(:player)
    and one.team(:player) == other.team(:player)
    and one.score(:rivals) == other.score(:rivals)
    and one.sightings(:rivals) == other.sightings(:rivals)
    and one.crossed_off(:rivals) == other.crossed_off(:rivals)
    and one.is_guessed(:rivals) == other.is_guessed(:rivals)
    and if one.is_guessed(:rivals) { one.code(:rivals) == other.code(:rivals) }
}

pub proof fn prompt_hides_code(one: Match, other: Match) {
  require same_for_player(one, other)

  claim screen.prompt(one) == screen.prompt(other)
}

pub fn move_tells_only_its_news(edit talk: Session, line: Str) -> List<Text> {
  // The reply to a move says nothing more than this, until the match is over.
  claim every play(played, _) returned events {
    talk.is_over or result == screen.news(events) + [""] + screen.prompt(played.board)
  }

  claim every play(played, move) returned events {
    keeps_rivals_secrets(events, move, played.board)
  }

  claim every play failed problem {
    if problem is Refusal(reason) { result == [screen.refusal(reason)] }
  }

  talk.respond(line)
}

// Any code in a move's news was typed by the player or worked out from the player's signals, and
// any wink is the player's own. The exception is a race for the rivals' signal, which is told
// alone.
spec fn keeps_rivals_secrets(events: [Event], move: Move, board: Match) -> Bool {
  every event in events {
    match event {
      :raced(:player, race) => board.code(:player).read(race.signal) == race.reading
      :raced(:rivals, _) => events.size == 1
      :changed(_) => true
      :guessed(:player, code, _) => move == :guess(code.winks)
      :guessed(:rivals, code, _) => rivals.guess(board.sightings(:player)) == code
    }
  }
}

// The news of that race leaves out where their wink was.
pub proof fn news_hides_wink(race: referee.Race, place: flickers.Place) {
  moved = referee.Race { ..race, reading: codes.Reading { ..race.reading, place } }
  claim screen.news([:raced(:rivals, race)]) == screen.news([:raced(:rivals, moved)])
}

proof fn study_hides_code(one: Match, other: Match, side: Side) {
  require same_for_player(one, other)

  claim consult(one, :study(side)) == consult(other, :study(side))
}

pub fn answer_hides_code(edit one: Session, edit other: Session, line: Str) -> Bool fails nothing {
  proved require is_question(line)
  proved require one.game is some(first)
    and other.game is some(second)
    and same_for_player(first.board, second.board)
  claim result

  board = (one.game else return false).board
  other_board = (other.game else return false).board

  // These are the replies to look, study mine and study.
  proof prompt_hides_code(board, other_board)
  proof study_hides_code(board, other_board, :player)
  proof study_hides_code(board, other_board, :rivals)
  reply = one.respond(line)
  other_reply = other.respond(line)

  // Taking each kind of question by itself keeps the search short.
  prove if commands.parse(line) returns :ask(:study(_)) { reply == other_reply }
  prove if commands.parse(line) returns :agree(_) { reply == other_reply }
  prove if commands.parse(line) returns :ask(:try_out(winks)) and not codes.is_ambiguous(winks) {
    reply == other_reply
  }

  prove if commands.parse(line) returns :ask(:try_out(winks)) and codes.is_ambiguous(winks) {
    reply == other_reply
  }

  prove if not (commands.parse(line) returns _) { reply == other_reply }
  reply == other_reply
}

// The reply to `draft` is just these lines, as `drafting_shows_only_drafts` claims. A Match has no
// dice of the rivals'.
pub proof fn draft_hides_code(one: Match, other: Match, number: Int, signal: Signal) {
  require same_for_player(one, other)

  claim screen.draft(one, number, signal) == screen.draft(other, number, signal)
}

// The partner picks the same draft in both matches, or it's refused in both.
pub fn drafting_hides_code(
  earlier: Drafts,
  one: Match,
  other: Match,
  choice: SignalChoice,
) -> ProofOnly<Bool> fails nothing {
  proved require same_for_player(one, other)
  claim result

  var first = copy earlier, second = copy earlier
  at = some(first.add(one, choice)) catch _ { none }
  other_at = some(second.add(other, choice)) catch _ { none }
  proof_only(at == other_at and identical(first, second))
}
