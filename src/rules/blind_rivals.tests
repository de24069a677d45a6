import ../samples { code_of }
import ../sleuth { Evidence, Suspects }

fn rivals_chased(events: [Event]) -> Comet {
  :raced(:player, race) = events[0] else panic("the race comes first")
  race.chased
}

fn rivals_named(events: [Event]) -> List<Code> {
  events.filter_map(event => if event is :guessed(:rivals, code, _) { some(code) } else { none })
}

// Two players have different codes, and send only signals that mean the same in both.
test "the rivals can't tell two codes apart while the signals and claims are the same" (seed: Int) {
  level = each(Level.all)
  one = code_of("**.*", "*..*", ".*.*")
  other = code_of("**.*", "..*.", "*.*.")
  shared_signals = flickers.all_signals.filter(
    signal => one.comet_for(signal) is not none and one.comet_for(signal) == other.comet_for(signal)
  )

  var first = new_game(seed, level, one), second = new_game(seed, level, other)
  var dice = random.new(seed)
  for _ in 0..8 {
    signal = shared_signals[dice.below(shared_signals.size)]
    can_guess = not first.board.is_guessed(:player) and not second.board.is_guessed(:player)
    first_events = first.send(signal)
    second_events = second.send(signal)
    expect rivals_chased(first_events) == rivals_chased(second_events)
    if can_guess {
      expect rivals_named(first_events) == rivals_named(second_events)
    }

    expect first.rival_signal() == second.rival_signal()
    expect first.chase(:amber) == second.chase(:amber)
  }
}

type Change = keep | at_random | to(Code)

data Round { early_change: Change, sent: Comet, late_change: Change, chased: Comet }

fn Game.try_change(edit self, change: Change) {
  match change {
    :keep => {}
    :at_random => _ = @change_code(none)
    :to(code) => _ = @change_code(code)
  }
}

// Another code that would have led to the same claims, if there's one.
fn twin_of(era: referee.Era, edit dice: Rng) -> Code {
  dice.choice(Suspects(Evidence.for_rivals(era.sightings)).codes.filter(code => code != era.code))
    else era.code
}

// One player names comets and changes codes. Then a second types the very same flickers, by other
// codes that were picked with hindsight.
test "the rivals play the same match against any codes that fit the same signals" (
  seed: Int,
  level: Level,
  code: Code?,
  rounds: [Round; 6],
) {
  set_time_limit(120s)
  var first = new_game(seed, level, code), turns = List<(List<Event>, Signal, Event)>()
  for round in rounds {
    first.try_change(round.early_change)
    events = first.send_comet(round.sent, [])
    first.try_change(round.late_change)
    signal = first.rival_signal()
    turns.push((events, signal, first.chase(round.chased)))
  }

  var dice = random.new(seed)
  team = first.board.team(:player)
  twins = (team.past_eras + [team.era]).map(era => twin_of(era, edit dice))

  var second = new_game(seed, level, twins[0])
  for at, round in rounds {
    (events, rival_signal, rival_race) = turns[at]
    second.follow_change(round.early_change, twins)
    :raced(:player, race) = events[0] else panic("the race comes first")
    second_events = second.send(race.signal)
    expect rivals_chased(second_events) == race.chased
    expect second_events.has(:changed(:rivals)) == events.has(:changed(:rivals))

    second.follow_change(round.late_change, twins)
    expect second.rival_signal() == rival_signal
    expect second.chase(round.chased) == rival_race
  }

  expect second.rival_dice.next() == first.rival_dice.next()
}

fn Game.follow_change(edit self, change: Change, twins: [Code]) {
  if change != :keep {
    _ = @change_code(twins[@board.team(:player).past_eras.size + 1])
  }
}
