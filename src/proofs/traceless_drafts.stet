// Proves that drafting leaves no trace in the match or its dice, a line at a time. Drafting changes
// nothing but the drafts, no other line goes by them, and sending one is the same move as typing
// its flickers. Nothing in the game calls these functions.
part of session

spec fn same_but_for_drafts(one: Session, other: Session) -> Bool {
  one.settings == other.settings
    and identical(one.game, other.game)
    and one.is_over == other.is_over
}

// This covers drafting, listing, and sending a draft that isn't there.
pub fn drafting_changes_only_drafts(edit talk: Session, line: Str) fails nothing {
  proved require commands.parse(line) returns command
    and command is :draft(_) | :list_drafts | :send_draft(_)
    and move_for(talk, command) is none
  claim same_but_for_drafts(talk, old talk)

  _ = talk.respond(line)
}

// The lines may be the same, or one may send a draft while the other has its flickers.
pub fn moves_ignore_drafts(edit one: Session, edit other: Session, line: Str, other_line: Str)
    fails nothing {
  proved require same_but_for_drafts(one, other) and one.game is not none
  proved require commands.parse(line) returns command
    and commands.parse(other_line) returns other_command
    and move_for(one, command) is some(move)
    and move_for(other, other_command) == move
  claim same_but_for_drafts(one, other)

  _ = one.respond(line)
  _ = other.respond(other_line)
}
