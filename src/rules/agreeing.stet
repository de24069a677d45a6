// A match begins when the player agrees a code with the partner.
part of session

// The winks by which the partner reads, once there are any.
spec fn agreed_winks(talk: Session) -> [Wink; 3]? { (try talk.game).board.code(:player).winks }

pub fn game_is_made_once(edit talk: Session, line: Str) {
  // A game is only made once, from settings that were fixed before any code was typed.
  claim before Game.new(settings, _) { old talk.game is none and settings == old talk.settings }
  claim talk.settings == old talk.settings

  _ = talk.respond(line)
}

pub fn first_code_is_agreed(edit talk: Session, line: Str) {
  // The first code that's typed is agreed, unless it's ambiguous.
  claim if old talk.game is none and commands.parse(line) returns :agree(:typed(winks)) {
    agreed_winks(talk) == if codes.is_ambiguous(winks) { none } else { some(winks) }
  }

  _ = talk.respond(line)
}

pub fn second_code_only_gets_advice(edit talk: Session, line: Str) -> List<Text> {
  claim if old talk.game is not none and commands.parse(line) returns :agree(_) {
    result == [screen.stray_code]
  }

  talk.respond(line)
}
