// The player's aids to code breaking. They're made from what's public and from the player's own
// guesses, so they can't leak a code.
import ./codes { Code, Comet, Reading }
import ./flickers { Signal, all_winks, show, wink_size }
import ./referee { Side }
import ./sleuth { Evidence, Sighting, Suspects }

// These keep a line within 80 columns.
const signals_per_row = 5
const winks_per_row = 10

// With this few codes left, it's more use to see them whole.
const few_codes = 4

pub const guessed_before = "You've already guessed that, and it was wrong."

pub fn show_code(code: Code) -> Text { code.winks.map(wink => show(wink)).join("  ") }

// Puts brackets around the wink that was read.
pub fn show_reading(signal: Signal, reading: Reading) -> Text {
  end = reading.place + wink_size
  "{show(signal[..reading.place])}[{show(signal[reading.place..end])}]{show(signal[end..])}"
}

// The page for `study`, about one team's code.
pub fn study(side: Side, evidence: Evidence) -> List<Text> {
  var lines = past_signals(side, evidence.sightings)
    + suspects(evidence)
    + wrong_guesses(evidence.crossed_off)
  if evidence.on_its_way is some(signal) { lines.push(new_signal(signal)) }

  lines
}

pub fn past_signals(side: Side, sightings: [Sighting]) -> List<Text> {
  heading = match side {
    :player => "Your signals, as the rivals see them:"
    :rivals => "The rivals' past signals:"
  }

  [heading] + signals(sightings)
}

// Only the rivals' signal can be on its way while the player has the turn.
pub fn new_signal(signal: Signal) -> Text { "Their sun flickers  {show(signal)}" }

// Lists signals by the comet that each led to.
fn signals(sightings: [Sighting]) -> List<Text> {
  Comet.all.flat_map(comet => {
    own = sightings.filter(sighting => sighting.claimed == comet)
    rows(comet, own.map(sighting => show(sighting.signal)), signals_per_row)
  })
}

fn suspects(evidence: Evidence) -> List<Text> {
  found = Suspects(evidence)
  if found.codes.size <= few_codes {
    heading = if found.codes.size == 1 { "one code fits" } else { "{found.codes.size} codes fit" }
    return ["Only {heading} (Amber, Beryl, Coral):"] + code_rows(found.codes)
  }

  var lines: List<Text> = [
    "{found.codes.size.with_commas()} codes fit. Possible winks, likeliest first:",
  ]
  for comet in Comet.all {
    winks = found.winks_for(comet)
    cells: List<Text> = if winks.size == all_winks.size {
      ["any"]
    } else {
      winks.map(wink => show(wink))
    }

    lines += rows(comet, cells, winks_per_row)
  }

  lines
}

fn wrong_guesses(crossed_off: [Code]) -> List<Text> {
  if crossed_off.is_empty() { return [] }

  ["Crossed off by your wrong guesses:"] + code_rows(crossed_off)
}

// Shows how a supposed code would have read each signal, and how it reads one that's on its way.
pub fn trial(code: Code, evidence: Evidence) -> List<Text> {
  var lines = List<Text>()
  for sighting in evidence.sightings {
    agrees = code.comet_for(sighting.signal) == sighting.claimed
    verdict = if agrees { "as they claimed" } else { "but they claimed {sighting.claimed.title}" }
    lines.push("  {describe(code, sighting.signal)}, {verdict}")
  }

  if evidence.on_its_way is some(signal) {
    lines.push("  {describe(code, signal)} (the new signal)")
  }

  if evidence.crossed_off.has(code) { lines.push(guessed_before) }

  lines.push(
    if sleuth.fits(code, evidence) {
      "That code fits every claim so far."
    } else {
      "That can't be their code."
    }
  )
  lines
}

fn describe(code: Code, signal: Signal) -> Text {
  reading = code.read(signal) else return " {show(signal)}   has no wink"
  "{show_reading(signal, reading)}  means {reading.comet.title}"
}

fn code_rows(listed: [Code]) -> List<Text> { listed.map(code => "  {show_code(code)}") }

fn rows(comet: Comet, cells: [Text], per_row: Size) -> List<Text> {
  if cells.is_empty() { return ["  {comet.title}  none yet"] }

  var lines = List<Text>()
  for row in cells.chunks(per_row) {
    label = if lines.is_empty() { comet.title } else { "     " }
    lines.push("  {label}  {row.join("  ")}")
  }

  lines
}
