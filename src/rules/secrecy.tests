import ../samples { code_of }

test "the prompt, study and try are the same for two rival codes that both fit" {
  one = mid_match(code_of("****", "*.*.", "...."))
  other = mid_match(code_of(".*.*", "**..", "*..."))
  expect screen.prompt(one) == screen.prompt(other)

  // Trying the real code mustn't be a free guess.
  line = each("study", "study mine", "try **** *.*. ....", "try *... .... ****")
  :ask(question) = commands.parse(line) else panic("that's a question")
  expect consult(one, question) == consult(other, question)
}
