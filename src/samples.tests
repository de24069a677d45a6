// Lets tests write winks, signals and codes as a player would.
import ./codes { Code }
import ./flickers { Signal, Wink }

pub fn wink_of(word: Str) -> Wink { flickers.parse_exactly<4>(word) else panic("not a wink") }

pub fn signal_of(word: Str) -> Signal {
  flickers.parse_exactly<10>(word) else panic("not a signal")
}

pub fn code_of(amber: Str, beryl: Str, coral: Str) -> Code {
  Code([wink_of(amber), wink_of(beryl), wink_of(coral)])
}
