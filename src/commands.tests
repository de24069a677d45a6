import ./samples { code_of, signal_of }

expect parse("") == :look
expect parse("  HELP ") == :help
expect parse("study mine") == :ask(:study(:player))
expect parse("dance") fails :unknown

test "a code is three winks" {
  winks = code_of("**.*", "*..*", ".*.*").winks
  expect parse("**.* *..* .*.*") == :agree(:typed(winks))
  expect parse("change 1101, 1001, 0101") == :move(:change(:typed(winks)))
  expect parse("guess **.* *..* .*.*") == :move(:guess(winks))
  expect parse("try **.* *..* .*.*") == :ask(:try_out(winks))
  expect parse(each("**.*", "**.* *..*", "guess **.* *..* .*.", "try a b c")) fails :bad_code
}

test "a change, which costs points, has to say what to change to" {
  expect parse("change") fails :bad_change
  expect parse("change random") == :move(:change(:random))
}

test "a signal is a comet with any decoys, or all ten flickers" {
  expect parse("B") == :move(:pick(:beryl))
  expect parse("send coral") == :move(:send(:buried(:coral, [])))
  expect parse(each("send a *. *", "amber *. *"))
    == :move(:send(:buried(:amber, [[:bright, :dark], [:bright]])))
  expect parse(each("..**.*...*", "send .. **.* ...*"))
    == :move(:send(:typed(signal_of("..**.*...*"))))
  expect parse(each("send", "send ..**.*...", "..**.*...**", "send mars")) fails :bad_signal
  expect parse("send a b") fails :bad_decoy
}

test "a draft is written as a signal is" {
  written = each("b", "amber *. *", "..**.*...*", "00 1101 0001")
  :move(:send(choice)) = parse("send {written}") else panic("that's a signal")
  expect parse("Draft {written}") == :draft(choice)
  expect parse(each("draft", "drafts")) == :list_drafts
  expect parse(each("draft 1", "draft ..**.*...", "draft mars")) fails :bad_signal
  expect parse("draft a b") fails :bad_decoy
}

test "send and a single digit names a draft, and more digits are flickers" {
  number = each(0..=9)
  expect parse("send {number}") == :send_draft(number)
  for line in ["send 0011010001", "send 0 0 1 1 0 1 0 0 0 1", "0011010001"] {
    expect parse(line) == :move(:send(:typed(signal_of("..**.*...*"))))
  }

  for line in ["send 01", "send 12", "send -1", "send 1 2", "send *"] {
    expect parse(line) fails :bad_signal
  }
}

test "a chase names one comet" {
  expect parse("chase c") == :move(:chase(:coral))
  expect parse(each("chase", "chase a b", "chase mars")) fails :bad_comet
}

test "no line makes the parser panic" (line: Text) {
  _ = parse(line) catch _ { Command.look }
}
