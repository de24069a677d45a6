import random
import ./decoys
import ./samples { code_of, signal_of }

fn seen(word: Str, claimed: Comet) -> Sighting { Sighting { signal: signal_of(word), claimed } }

// The evidence of a player who hasn't guessed at the code.
fn unguessed(sightings: [Sighting], on_its_way: Signal? = none) -> Evidence {
  Evidence { sightings, on_its_way, crossed_off: [], right_guess: none }
}

test "signals are grouped by comet, and a long row wraps" {
  sightings = [seen("*.........", :coral)] + List.filled(6, seen("..**.*...*", :amber))
  expect signals(sightings) == [
    "  Amber  ..**.*...*  ..**.*...*  ..**.*...*  ..**.*...*  ..**.*...*",
    "         ..**.*...*",
    "  Beryl  none yet",
    "  Coral  *.........",
  ]
}

test "the suspects are listed by comet" {
  sightings = [seen("*.........", :amber), seen("**********", :beryl)]
  expect suspects(unguessed(sightings)) == [
    "27 codes fit. Possible winks, likeliest first:",
    "  Amber  *...  ....",
    "  Beryl  ****",
    "  Coral  ...*  ..*.  ..**  .*..  .*.*  .**.  .***  *..*  *.*.  *.**",
    "         **..  **.*  ***.  ....",
  ]
  expect suspects(unguessed([]))[1] == "  Amber  any"
}

test "the last few codes are listed whole" {
  sightings = [seen("..........", :amber), seen("**********", :beryl), seen("*.........", :coral)]
  expect suspects(unguessed(sightings))
    == ["Only one code fits (Amber, Beryl, Coral):", "  ....  ****  *..."]
}

test "a signal on its way rules out winks, and changes which are likeliest" {
  sightings = [seen("*.........", :amber), seen("**********", :beryl)]
  expect suspects(unguessed(sightings, signal_of("..........")))[..2]
    == ["14 codes fit. Possible winks, likeliest first:", "  Amber  ....  *..."]
  expect suspects(unguessed(sightings, signal_of("..**..**..")))[3]
    == "  Coral  ..**  .**.  *..*  **.."
}

// The codes that a page of suspects leaves the player to choose from.
fn is_offered(code: Code, page: [Text]) -> Bool {
  if page[0].starts_with("Only") { return page.has("  {show_code(code)}") }

  var offered = Map<Text, List<Text>>(), title = ""
  for line in page[1..] {
    for word in line.words() {
      if Comet.all.any(comet => comet.title == word) {
        title = word
      } else {
        offered.get_or_insert(title, []).push(word)
      }
    }
  }

  Comet.all.all(comet => {
    winks = offered.get(comet.title) else panic("every comet has a row")
    winks == ["any"] or winks.has(show(code.wink(comet)))
  })
}

test "no code that fits is left off the page, as the signals pile up" (code: Code, seed: Int) {
  var dice = random.new(seed), sightings = List<Sighting>()
  for round in 0..12 {
    claimed = Comet.all[round % 3]
    sightings.push(Sighting { signal: decoys.bury(code, claimed, edit dice), claimed })

    page = suspects(unguessed(sightings))
    expect is_offered(code, page)
    expect Suspects(unguessed(sightings)).codes.all(suspect => is_offered(suspect, page))
  }
}

test "a trial shows where a supposed code goes wrong" {
  sightings = [seen("..**.*...*", :amber), seen("*..*......", :coral), seen("..........", :beryl)]
  code = code_of("**.*", "*..*", ".*.*")
  expect trial(code, unguessed(sightings, signal_of(".......*.*"))) == [
    "  ..[**.*]...*  means Amber, as they claimed",
    "  [*..*]......  means Beryl, but they claimed Coral",
    "   ..........   has no wink, but they claimed Beryl",
    "  ......[.*.*]  means Coral (the new signal)",
    "That can't be their code.",
  ]
  expect trial(code, unguessed(sightings[..1])).last() == "That code fits every claim so far."
}
