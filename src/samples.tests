// Lets tests write winks, signals and codes as a player would, and set up a match on the board.
import ./codes { Code, Comet }
import ./flickers { Signal, Wink }
import ./referee { Match, Rounds }

// These signals are named for what they mean by the codes of `new_match`.
pub const player_amber = "..**.*...."
pub const rival_coral = "*....*****"

pub fn wink_of(word: Str) -> Wink { flickers.parse_exactly<4>(word) else panic("not a wink") }

pub fn signal_of(word: Str) -> Signal {
  flickers.parse_exactly<10>(word) else panic("not a signal")
}

pub fn code_of(amber: Str, beryl: Str, coral: Str) -> Code {
  Code([wink_of(amber), wink_of(beryl), wink_of(coral)])
}

// With this seed, the player's Amber is worth 4 and then 3, and the rivals' Coral 2 and then 4.
pub fn new_match(rounds: Rounds = 2, rival_code: Code = code_of("****", "*.*.", "....")) -> Match {
  Match(7, rounds, code_of("**.*", "*..*", ".*.*"), rival_code)
}

// Plays a round in which the player signals Amber and the rivals signal Coral.
pub fn play_round(edit board: Match, rivals_chase: Comet, player_chases: Comet) {
  board.signal(:player, signal_of(player_amber))
  _ = board.chase(:rivals, rivals_chase)
  board.signal(:rivals, signal_of(rival_coral))
  _ = board.chase(:player, player_chases)
}
