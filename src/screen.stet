// What the player is told during a match.
import ./codes { Ambiguous, Comet }
import ./drafts { DraftRefusal, max_drafts }
import ./flickers { Signal, show }
import ./game { Event, Settings }
import ./notebook
import ./referee { Match, Race, Refusal, change_cost, guess_penalty, guess_prize }
import ./report
import ./sleuth { Evidence, Suspects }

pub const welcome = """
  *  .  A WINK BETWEEN PLANETS  .  *

  Three comets pass each round: Amber, Beryl and Coral. You dim your sun to tell
  a friendly planet which one to claim, in ten flickers, bright (*) or dark (.).

  Your code gives each comet a wink of four flickers. Your partner reads from the
  left and follows the FIRST wink that it finds. All the rest is decoy:

      if Amber is **.*  then  ..**.*...*  reads as  ..[**.*]...*

  Two rival planets study your signals and claims. If they pick the same comet,
  they get there first and take its points. Then it's your turn to hunt them.
  """

pub const code_request = """
  Give your partner three different winks, for Amber, Beryl and Coral,
  such as  **.* *..* .*.*  (or type random, or help).
  """

pub const not_over = "The match isn't over yet. Type quit to end it now."
pub const no_match = "The comets pass unclaimed."
pub const stray_code = "Put guess, try or change in front of a code."
pub const no_room_for_decoys = "Those decoys don't fit in a signal that means that comet."

pub const help = """
  On your turn
    amber             signal a comet, in random decoys (a, b and c work too)
    amber *..* ***    the same, with decoys of your choice somewhere in it
    ..**.*...*        send exactly these ten flickers (1 and 0 work too)
    draft amber       see how any such signal would look, free, {max_drafts} times a turn
    drafts            list this turn's drafts
    send 2            send a draft, by its number
  On theirs
    amber             race the rivals to this comet
  At any time
    study             the rivals' signals, and the winks that still fit them
    study mine        what the rivals can work out about your code
    try A B C         read their signals by these three winks, for free
    guess A B C       name their code: +{guess_prize} if it's right, -{guess_penalty} if not
    change A B C      take a new code, or change random. It costs {change_cost} points
    quit, exit        end the match now, and reveal the codes
    look, help
  After the last race
    done              end the match, and see the result

  A partner follows the first wink in a signal, so later winks make good decoys.
  A wink that's buried deep is harder to chase, but it shows that nothing before
  it is a wink. A change of code is public, and makes the old signals useless.

  A wrong guess is crossed off until the rivals change their code. Study and try
  rule it out, and guessing it again is refused for free.

  A draft counts the codes that fit your signals, by the comet that each reads.
  Those counts are odds, and no promise of where the rivals will go.
  """

const help_has_price = help.contains("It costs {change_cost} points")

claim help_has_price

// The prompt for a signal announces this price for a change.
pub spec fn announces(lines: [Text], price: Int) -> Bool {
  lines.size >= 2 and lines[lines.size - 2].ends_with("A change costs {price} points.")
}

pub spec fn confirms(line: Str, price: Int) -> Bool { line.starts_with("You pay {price} points") }

// Shows what the player needs for the next move, and asks for it.
pub fn prompt(board: Match) -> List<Text> {
  claim if board.phase is :signaling(_) { announces(result, change_cost) }

  match board.phase {
    :signaling(_) => signal_prompt(board)
    :chasing(_, signal) => chase_prompt(board, signal)
    :finished => [
      "That was the last comet. You can still study their code, and guess it.",
      "Type done to see the result.",
    ]
  }
}

fn signal_prompt(board: Match) -> List<Text> {
  worths = board.worths(:player)
  ["=== Round {board.round} of {board.rounds} ===  {report.scores(board)}"]
    + Comet.all.map(
      comet => "  {comet.title}  {show(board.code(:player).wink(comet))}  worth {worths[Int(comet)]}"
    )
    + [
      "{exposure(board)} A change costs {change_cost} points.",
      "Your signal? (a comet, ten flickers, or draft)",
    ]
}

fn exposure(board: Match) -> Text {
  if board.is_guessed(:player) { return "The rivals have guessed your code!" }
  if board.sightings(:player).is_empty() { return "Your code is fresh." }

  suspects = Suspects(Evidence.for_rivals(board.sightings(:player)))
  "{suspects.codes.size.with_commas()} codes fit your signals."
}

fn chase_prompt(board: Match, signal: Signal) -> List<Text> {
  sightings = board.sightings(:rivals)
  var lines = List<Text>()
  if board.is_guessed(:rivals) {
    lines.push(
      "You know their code (Amber, Beryl, Coral):  {notebook.show_code(board.code(:rivals))}"
    )
  } else if not sightings.is_empty() {
    lines = notebook.past_signals(:rivals, sightings)
  }

  lines + [notebook.new_signal(signal), "Which comet will you race them to? (or study)"]
}

pub fn news(events: [Event]) -> List<Text> { events.flat_map(event => tell(event)) }

pub fn tell(event: Event) -> List<Text> {
  claim if event == :changed(:player) { confirms(result[0], change_cost) }
  claim if event == :changed(:rivals) {
    result[0].starts_with("The rivals pay {change_cost} points")
  }

  match event {
    :raced(:player, race) => tell_own_race(race)
    :raced(:rivals, race) => [tell_rival_race(race)]
    :changed(:player) => ["You pay {change_cost} points, and your partner learns the new code."]
    :changed(:rivals) => [
      "The rivals pay {change_cost} points to change their code. Your notes start again.",
    ]
    :guessed(:player, _, true) => ["That's their code! You gain {guess_prize} points."]
    :guessed(:player, _, false) => ["That isn't their code. You lose {guess_penalty} points."]
    :guessed(:rivals, code, false) => [
      "The rivals guess  {notebook.show_code(code)}  Wrong! They lose {guess_penalty} points.",
    ]
    :guessed(:rivals, code, true) => [
      "The rivals have cracked your code:  {notebook.show_code(code)}  They gain {guess_prize} points.",
    ]
  }
}

fn tell_own_race(race: Race) -> List<Text> {
  comet = race.reading.comet.title
  [
    "Your sun flickers   {show(race.signal)}",
    "Your partner reads  {notebook.show_reading(race.signal, race.reading)}  and sets off for {comet}.",
    match race.winner {
      :player => "The rivals lie in wait at {race.chased.title}, in vain. You gain {race.worth}."
      :rivals => "The rivals are at {comet} already! They gain {race.worth}."
    },
  ]
}

// This mustn't show where the wink was, which only the rivals know.
fn tell_rival_race(race: Race) -> Text {
  comet = race.reading.comet.title
  match race.winner {
    :player => "They fly to {comet}, and you're there first! You gain {race.worth}."
    :rivals => "You wait at {race.chased.title}, but they claim {comet}. They gain {race.worth}."
  }
}

pub fn draft_list(board: Match, signals: [Signal]) -> List<Text> {
  if signals.is_empty() { return ["No drafts yet. Try draft amber."] }

  var lines = List<Text>()
  for at, signal in signals { lines += draft(board, at + 1, signal) }

  lines
}

pub fn draft(board: Match, number: Int, signal: Signal) -> List<Text> {
  drafts.Forecast { reading, worth, votes, draws_guess } =
    drafts.forecast(board, signal) else panic("a draft has a wink")
  counts = Comet.all.map(comet => "{comet.title} {votes[Int(comet)]}").join(", ")
  var lines: List<Text> = [
    "Draft {number}  {notebook.show_reading(signal, reading)}  means {reading.comet.title}, worth {worth}",
    "  Codes that fit read it as {counts}. {drafts.verdict(votes, reading.comet).title}.",
  ]
  if draws_guess {
    lines.push("  If you send it, the rivals will guess at your code.")
  }

  lines
}

pub fn replay_hint(settings: Settings) -> Text {
  Settings { seed, rounds, level } = settings
  "The same sky again: --seed {seed} --rounds {rounds} --rivals {level.name}"
}

pub fn ambiguity(clash: Ambiguous) -> Text {
  "That code is ambiguous: {clash.first.title} and {clash.second.title} have the same wink."
}

pub table draft_refusal(reason: DraftRefusal) -> Text {
  :no_wink       => "None of your winks is in that signal, so it wasn't drafted."
  :too_many      => "You've made all {max_drafts} drafts. Send one, or any other signal."
  :no_such_draft => "You have no such draft."
}

pub table refusal(reason: Refusal) -> Str {
  :out_of_turn       => "It isn't the time for that. Type look to see what's next."
  :no_wink           => "None of your winks is in that signal, so it wasn't sent."
  :signal_on_its_way => "Your partner is still reading your last signal."
  :no_signals_left   => "There are no more signals to send, so your code stays."
  :already_guessed   => "You've guessed this code already."
  :crossed_off       => notebook.guessed_before
}
