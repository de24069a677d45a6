// Proves that a draft tells the truth, by making a forecast and then sending that signal. Nothing
// in the game calls these functions.
part of drafts

pub fn forecast_comes_true(edit played: Game, signal: Signal) -> ProofOnly<Bool> fails nothing {
  proved require played.board.phase == :signaling(:player)
  proved require played.board.code(:player).read(signal) is not none
  claim result

  told = forecast(played.board, signal) else return proof_only(false)
  spec earlier = played.board.sightings(:player)
  events = played.send(signal) catch _ { return proof_only(false) }

  // These are the codes that `study mine` works from.
  left = Suspects(played.board.sightings(:player), played.board.signal_from(:player))
  proof voters_are_left(Suspects(earlier), left, signal, told.reading.comet)
  prove events[0] is :raced(:player, race) and race.reading == told.reading
  proof_only(
    events[0] is :raced(:player, race)
      and race.reading == told.reading
      and race.worth == told.worth
      and left.codes.size == told.votes[Int(told.reading.comet)]
      and told.draws_guess == events.any(event => event is :guessed(:rivals, _, _))
  )
}

proof fn voters_are_left(before: Suspects, after: Suspects, signal: Signal, comet: Comet) {
  require every code: Code {
    after.codes.has(code) == (before.codes.has(code) and code.comet_for(signal) == comet)
  }

  claim after.codes.size == before.votes(signal)[Int(comet)]

  voters = before.codes.filter(code => code.comet_for(signal) == comet)
  pigeonhole(voters, code => code, after.codes)
  pigeonhole(after.codes, code => code, voters)
}
