expect parse("*.10") == [:bright, :dark, :bright, :dark]
expect parse("*.x") is none
expect parse_exactly<4>("*.*") is none
expect parse_exactly<4>("*.*..") is none

test "every wink and every signal is listed once" {
  expect Set.of(all_winks).size == 16 and all_winks.size == 16
  expect Set.of(all_signals).size == 1024 and all_signals.size == 1024
}

test "a signal is read back as it's shown" (signal: Signal) {
  expect parse_exactly<10>(show(signal)) == signal
}
