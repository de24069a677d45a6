import ./samples { code_of, signal_of }

fn run_of(word: Str) -> List<Flicker> { flickers.parse(word) else panic("not flickers") }

test "every comet can be buried, by any code" (code: Code, comet: Comet, seed: Int) {
  var dice = random.new(seed)
  expect code.comet_for(bury(code, comet, edit dice)) == comet
}

test "a wink turns up at every depth" {
  code = code_of("**.*", "*..*", ".*.*")
  var dice = random.new(1), depths = Set<Int>()
  for _ in 0..60 {
    if code.read(bury(code, :amber, edit dice)) is some(reading) { depths.add(reading.place) }
  }

  expect depths.size == places
}

test "the decoys that were asked for are in the signal" (seed: Int) {
  code = code_of("**.*", "*..*", ".*.*")
  var dice = random.new(seed)
  signal = bury_with(code, :amber, [run_of("*..*"), run_of("***")], edit dice) else panic("it fits")
  text = flickers.show(signal)
  expect text.contains("*..*") and text.contains("***")
}

test "decoys that leave no room for the wink are refused" {
  code = code_of("**.*", "*..*", ".*.*")
  var dice = random.new(1)
  expect bury_with(code, :amber, [run_of(".......")], edit dice) is none
  expect bury_with(code, :amber, [run_of("**.*.......")], edit dice) is none
  expect bury_with(code, :amber, [run_of("**.*................")], edit dice) is none
  expect bury_with(code, :amber, [run_of("......")], edit dice) is not none
  expect bury_with(code, :amber, [run_of("**.*..*.*.")], edit dice) == signal_of("**.*..*.*.")
}
