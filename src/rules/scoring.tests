test "a comet is paid the worth that the prompt gave it" (seed: Int, comet: Comet) {
  var talk = new_session(seed)
  row = talk.say("random").lines().first_where(line => line.contains(comet.title))
    else panic("the prompt lists each comet")
  expect talk.respond(comet.name)[2].ends_with(" gain {row.last_bytes(1)}.")
}
