// Keeps the story of a match from its printed lines, for the audit to check later lines against.
// This imports nothing from the game, so that the two can't share a mistake.

// One team's story.
pub data Tale { score: Int = 0, codes: List<CodeTale> = [CodeTale { first_round: 1 }] }

pub data CodeTale {
  first_round: Int,
  typed: List<Text> = [],                // The winks, if the player chose them.
  claims: List<(Text, Text)> = [],       // Each is a signal and a comet's title.
  on_its_way: Text? = none,              // A signal that's been shown, and not yet claimed.
  wrong_guesses: List<List<Text>> = [],  // Those that the player paid for.
  right_guess: List<Text>? = none,       // The player's, and never the rivals'.
  fate: Text = "never guessed",
}

pub data Story {
  ours: Tale,
  theirs: Tale = Tale {},
  round: Int = 1,
  typed: Text = "",  // The player's latest line, with its "> ".
}

// A transcript begins with the line that agrees a code.
pub fn Story.new(first_line: Str) -> Story {
  Story { ours: Tale { codes: [CodeTale { first_round: 1, typed: winks_in(first_line) }] } }
}

pub fn Story.follow(edit self, line: Str) {
  if is_typed(line) {
    @typed = line
    return
  }

  if line.starts_with("=== Round") { @round = number_after(line, "Round ") }
  @follow_points(line)
  @follow_races(line)
  @follow_changes(line)
  @follow_guesses(line)
}

fn Story.follow_points(edit self, line: Str) {
  @ours.score += number_after(line, "You gain ")
    - number_after(line, "You lose ")
    - number_after(line, "You pay ")
  @theirs.score += number_after(line, "They gain ")
    - number_after(line, "They lose ")
    - number_after(line, "The rivals pay ")
}

fn Story.follow_races(edit self, line: Str) {
  if line.starts_with("Your sun flickers") { @ours.note_signal(line.last_bytes(10)) }
  if line.starts_with("Their sun flickers") { @theirs.note_signal(line.last_bytes(10)) }
  if comet_after(line, "sets off for ") is some(comet) { @ours.note_claim(comet) }
  if (comet_after(line, "They fly to ") else comet_after(line, "they claim ")) is some(comet) {
    @theirs.note_claim(comet)
  }
}

fn Story.follow_changes(edit self, line: Str) {
  if line.starts_with("You pay") {
    @ours.codes.push(CodeTale { first_round: @round, typed: winks_in(@typed) })
  }

  if line.starts_with("The rivals pay") { @theirs.codes.push(CodeTale { first_round: @round }) }
}

fn Story.follow_guesses(edit self, line: Str) {
  if line.starts_with("The rivals have cracked") { @ours.note_guessed(@round) }
  if line.starts_with("That's their code") { @theirs.note_right_guess(winks_in(@typed), @round) }
  if line.starts_with("That isn't their code") { @theirs.note_wrong_guess(winks_in(@typed)) }
}

pub fn Tale.present_code(self) -> read CodeTale { @codes[@codes.size - 1] }

fn Tale.note_signal(edit self, signal: Str) { @codes[@codes.size - 1].on_its_way = signal }

fn Tale.note_claim(edit self, comet: Str) {
  edit code = @codes[@codes.size - 1]
  signal = code.on_its_way.take() else panic("a claim follows a signal")
  code.claims.push((signal, comet))
}

fn Tale.note_wrong_guess(edit self, winks: [Text]) {
  @codes[@codes.size - 1].wrong_guesses.push(winks)
}

fn Tale.note_right_guess(edit self, winks: [Text], round: Int) {
  @codes[@codes.size - 1].right_guess = winks
  @note_guessed(round)
}

fn Tale.note_guessed(edit self, round: Int) {
  edit code = @codes[@codes.size - 1]
  code.fate = "guessed in round {round}, after {code.claims.size} signal"
}

pub fn is_typed(line: Str) -> Bool { line.starts_with("> ") }

// The winks in a line.
pub fn winks_in(line: Str) -> List<Text> {
  line.words().list().filter(word => word[0] is '*' | '.').map(word => "{word}")
}

// The signal in a draft's heading, with the brackets around its wink.
pub fn reading_in(heading: Str) -> Str {
  start = "Draft 1  ".size
  heading[start..start + "..[**.*]...*".size]
}

pub fn flickers_in(heading: Str) -> Text { reading_in(heading).replace("[", "").replace("]", "") }

fn number_after(line: Str, phrase: Str) -> Int {
  (_, some(rest)) = line.cut_text(phrase) else return 0
  (rest.words().first() else "").trim_suffix(".").to_int() else panic("no number in {line}")
}

fn comet_after(line: Str, phrase: Str) -> Text? {
  (_, rest) = line.cut_text(phrase)
  (try rest)[..5]
}
