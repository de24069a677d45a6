// Turns a line that the player typed into a command.
import ./codes { Comet }
import ./flickers { Flicker, Signal, Wink, signal_size, wink_size }
import ./referee { Side }

pub type CodeChoice = random | typed([Wink; 3])

pub type SignalChoice = typed(Signal) | buried(comet: Comet, decoys: List<List<Flicker>>)

// These change the match.
pub type Move =
  | pick(Comet)  // A comet's name alone, which sends or chases it as the turn requires.
  | send(SignalChoice)
  | chase(Comet)
  | change(CodeChoice)
  | guess([Wink; 3])

// The notebook answers these.
pub type Question = study(Side) | try_out([Wink; 3])

pub type Command =
  | agree(CodeChoice)
  | move(Move)
  | ask(Question)
  | draft(SignalChoice)
  | list_drafts
  | send_draft(number: Int)
  | look
  | help
  | done  // Asks for the result, once the races are over.
  | quit

pub table Typo | advice: Str {
  unknown      | "That isn't a command. Type help to list them."
  bad_comet    | "Name one comet: amber, beryl or coral (or just a, b or c)."
  bad_code     | "A code is three winks of four flickers each, such as **.* *..* .*.*"
  bad_signal   | "Name a comet, or give all ten flickers, such as ..**.*...*"
  bad_decoy    | "A decoy is a run of flickers, such as *..*"
  bad_change   | "Type change and three winks, or type change random."
}

pub fn parse(line: Str) -> Command {
  lowered = line.lower_ascii().replace(",", " ")
  parse_words(lowered.words().list())
}

// The words are these winks, in the comets' order.
spec fn spell_code(words: [Str], winks: [Wink; 3]) -> Bool {
  words.size == 3 and every at in 0..3 { flickers.spells(words[at], winks[at]) }
}

// The words are these decoys, with none left out.
spec fn spell_decoys(words: [Str], decoys: [List<Flicker>]) -> Bool {
  words.size == decoys.size and every at, decoy in decoys { flickers.spells(words[at], decoy) }
}

// The words are this signal's flickers, or a comet and then these decoys.
spec fn spell_signal(words: [Str], choice: SignalChoice) -> Bool {
  match choice {
    :typed(signal) => flickers.spells(words.join(""), signal)
    :buried(_, decoys) => words.size >= 1 and spell_decoys(words[1..], decoys)
  }
}

fn parse_words(words: [Str]) -> Command {
  spec sending = if words.first() == "send" { words[1..] } else { words }
  claim if succeeds {
    match result {
      :move(:send(choice)) => spell_signal(sending, choice)
      :draft(choice) => words[0] == "draft" and spell_signal(words[1..], choice)
      :agree(:typed(winks)) => spell_code(words, winks)
      :move(:change(:typed(winks))) => words[0] == "change" and spell_code(words[1..], winks)
      :move(:change(:random)) => words == ["change", "random"]
      :move(:guess(winks)) => words[0] == "guess" and spell_code(words[1..], winks)
      :ask(:try_out(winks)) => words[0] == "try" and spell_code(words[1..], winks)
      else => true
    }
  }

  // Quitting throws a match away, so no other words are taken for it.
  claim (succeeds and result == :quit) == (words == ["quit"] or words == ["exit"])

  match words {
    [] | ["look"] => :look
    ["help" | "?" | "rules"] => :help
    ["done"] => :done
    ["quit" | "exit"] => :quit
    ["study"] => :ask(:study(:rivals))
    ["study", "mine"] => :ask(:study(:player))
    ["random"] => :agree(:random)
    ["change"] => fail Typo.bad_change
    ["change", "random"] => :move(:change(:random))
    ["change", ..] => :move(:change(:typed(parse_winks(words[1..]))))
    ["guess", ..] => :move(:guess(parse_winks(words[1..])))
    ["try", ..] => :ask(:try_out(parse_winks(words[1..])))
    ["chase", name] => :move(:chase(comet_named(name) else fail Typo.bad_comet))
    ["chase", ..] => fail Typo.bad_comet
    ["send", digit] if digit.size == 1 and digit[0].is_digit() => :send_draft(digit[0] - '0')
    ["send", ..] => :move(:send(parse_signal(words[1..])))
    ["draft" | "drafts"] => :list_drafts
    ["draft", ..] => :draft(parse_signal(words[1..]))
    [first, ..] => parse_shorthand(first, words)
  }
}

// A comet, a signal or a first code can be typed with no command in front.
fn parse_shorthand(first: Str, words: [Str]) -> Command {
  if comet_named(first) is some(comet) {
    return if words.size == 1 { :move(:pick(comet)) } else { :move(:send(parse_signal(words))) }
  }

  run = flickers.parse(first) else fail Typo.unknown
  if words.size == 1 and run.size > wink_size { return :move(:send(parse_signal(words))) }
  :agree(:typed(parse_winks(words)))
}

fn parse_signal(words: [Str]) -> SignalChoice {
  first = words.first() else fail Typo.bad_signal
  if comet_named(first) is some(comet) {
    return :buried(comet, words[1..].map(word => flickers.parse(word) else fail Typo.bad_decoy))
  }

  :typed(flickers.parse_exactly<signal_size>(words.join("")) else fail Typo.bad_signal)
}

fn parse_winks(words: [Str]) -> [Wink; 3] {
  [amber, beryl, coral] = words else fail Typo.bad_code
  [parse_wink(amber), parse_wink(beryl), parse_wink(coral)]
}

fn parse_wink(word: Str) -> Wink {
  flickers.parse_exactly<wink_size>(word) else fail Typo.bad_code
}

fn comet_named(word: Str) -> Comet? {
  Comet.all.first_where(comet => word == comet.name or word == comet.name[..1])
}
