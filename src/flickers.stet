// Starlight, and how it's written: `*` for a bright flicker and `.` for a dark one.

pub const wink_size = 4
pub const signal_size = 10

// A wink can start at this many places in a signal.
pub const places = signal_size - wink_size + 1

pub table Flicker | mark: Str {
  dark            | "."
  bright          | "*"
}

// The pattern that stands for one comet.
pub type Wink = [Flicker; wink_size]

// All that a sun shows in one turn: a wink, and the decoy flickers around it.
pub type Signal = [Flicker; signal_size]

// The number of flickers that come before a wink.
pub type Place = Int where 0 <= it < places

// There are too many signals for a proof to go through, so the build checks this of them.
pub type Signals = List<Signal>
  where all_winks.all(wink => it.any(signal => wink_at(signal, 0) == wink))

pub const all_winks: List<Wink> = List.filled_by(1 << wink_size, number => numbered(number))
pub const all_signals: Signals = List.filled_by(1 << signal_size, number => numbered(number))

// Spells a number in binary, with a bright flicker for each 1.
fn numbered<size>(number: Int) -> [Flicker; size] {
  var flickers = [Flicker.dark; size], rest = number
  for at in reverse 0..size {
    if rest % 2 == 1 { flickers[at] = :bright }
    rest /= 2
  }

  flickers
}

pub fn wink_at(signal: Signal, place: Place) -> Wink {
  [signal[place], signal[place + 1], signal[place + 2], signal[place + 3]]
}

pub fn show(flickers: [Flicker]) -> Text { flickers.map(flicker => flicker.mark).join("") }

// The word has one mark for each of these flickers, in order.
pub spec fn spells(word: Str, flickers: [Flicker]) -> Bool {
  word.size == flickers.size and every at, flicker in flickers { is_mark_for(word[at], flicker) }
}

spec fn is_mark_for(mark: u8, flicker: Flicker) -> Bool {
  if flicker == :bright { mark is '*' | '1' } else { mark is '.' | '0' }
}

// Also accepts 1 and 0, which some people find easier to type.
pub fn parse(word: Str) -> List<Flicker>? {
  claim if result is some(flickers) { spells(word, flickers) }
  claim (result is not none) == every mark in word.bytes { mark is '*' | '1' | '.' | '0' }

  var flickers = List<Flicker>()
  for mark in word.bytes {
    match mark {
      '*' | '1' => flickers.push(:bright)
      '.' | '0' => flickers.push(:dark)
      else => return none
    }
  }

  flickers
}

// Returns none unless the word has exactly `size` flickers.
pub fn parse_exactly<size>(word: Str) -> [Flicker; size]? {
  claim if result is some(flickers) { spells(word, flickers) }

  parsed = try parse(word)
  if parsed.size != size { return none }

  var flickers = [Flicker.dark; size]
  for at in 0..size { flickers[at] = parsed[at] }

  flickers
}

pub proof fn no_wink_is_left_out() {
  claim every wink: Wink { all_winks.has(wink) }
}

pub proof fn no_wink_is_listed_twice() { claim all_winks.all_distinct(wink => wink) }

pub proof fn some_signal_begins_with(wink: Wink) {
  claim any signal in all_signals { wink_at(signal, 0) == wink }

  no_wink_is_left_out()
}
