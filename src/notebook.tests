import ./samples { code_of, signal_of }

fn seen(word: Str, claimed: Comet) -> Sighting { Sighting { signal: signal_of(word), claimed } }

test "signals are grouped by comet, and a long row wraps" {
  sightings = [seen("*.........", :coral)] + List.filled(6, seen("..**.*...*", :amber))
  expect signals(sightings) == [
    "  Amber  ..**.*...*  ..**.*...*  ..**.*...*  ..**.*...*  ..**.*...*",
    "         ..**.*...*",
    "  Beryl  none yet",
    "  Coral  *.........",
  ]
}

test "the suspects are listed by comet" {
  expect suspects([seen("*.........", :amber), seen("**********", :beryl)]) == [
    "27 codes fit. Possible winks, likeliest first:",
    "  Amber  *...  ....",
    "  Beryl  ****",
    "  Coral  ...*  ..*.  ..**  .*..  .*.*  .**.  .***  *..*  *.*.  *.**",
    "         **..  **.*  ***.  ....",
  ]
  expect suspects([])[1] == "  Amber  any"
}

test "the last few codes are listed whole" {
  sightings = [seen("..........", :amber), seen("**********", :beryl), seen("*.........", :coral)]
  expect suspects(sightings) == ["Only one code fits (Amber, Beryl, Coral):", "  ....  ****  *..."]
}

test "a trial shows where a supposed code goes wrong" {
  sightings = [seen("..**.*...*", :amber), seen("*..*......", :coral), seen("..........", :beryl)]
  code = code_of("**.*", "*..*", ".*.*")
  expect trial(code, sightings, signal_of(".......*.*")) == [
    "  ..[**.*]...*  means Amber, as they claimed",
    "  [*..*]......  means Beryl, but they claimed Coral",
    "   ..........   has no wink, but they claimed Beryl",
    "  ......[.*.*]  means Coral (the new signal)",
    "That can't be their code.",
  ]
  expect trial(code, sightings[..1], none).last() == "That code fits every claim so far."
}
