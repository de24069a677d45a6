// One team signals a comet, and the other races them to it.
part of session

pub fn partner_reads_by_agreed_code(edit talk: Session, line: Str) {
  claim if old talk.game is some(was)
      and was.board.phase == :signaling(:player)
      and commands.parse(line) returns :move(:send(:typed(signal)))
      and was.board.code(:player).comet_for(signal) is some(claimed) {
    talk.game is some(now)
      and now.board.sightings(:player)
        == was.board.sightings(:player) + [sleuth.Sighting { signal, claimed }]
  }

  prove if talk.game is some(was)
      and commands.parse(line) returns :move(:send(:typed(signal)))
      and was.board.code(:player).comet_for(signal) is some(claimed) {
    was.board.code(:player).read(signal) is some(reading) and reading.comet == claimed
  }

  _ = talk.respond(line)
}

pub fn partner_flies_to_named_comet(edit talk: Session, line: Str) {
  // Whatever the code, naming a comet on the player's turn sends the partner there.
  claim if old talk.game is some(was)
      and was.board.phase == :signaling(:player)
      and commands.parse(line) returns :move(:pick(comet)) {
    talk.game is some(now)
      and now.board.sightings(:player).size == was.board.sightings(:player).size + 1
      and now.board.sightings(:player).last()?.claimed == comet
  }

  // No other comet is signaled, and no other decoys are asked for, than those that were typed.
  claim before Game.send_comet(_, comet, runs) {
    commands.parse(line) returns command
      and if command is :move(:send(:buried(named, asked))) {
        named == comet and asked == runs
      } else {
        command == :move(:pick(comet))
      }
  }

  _ = talk.respond(line)
}

pub fn rivals_catch_every_repeat(edit talk: Session, line: Str) {
  // It makes no difference whether it was typed, drafted or left to the partner.
  claim every play returned events {
    if old talk.game is some(was)
        and events.first() is some(:raced(:player, race))
        and was.board.sightings(:player).any(earlier => earlier.signal == race.signal) {
      race.winner == :rivals
    }
  }

  _ = talk.respond(line)
}

pub fn player_chases_named_comet(edit talk: Session, line: Str) {
  // Naming a comet on the rivals' turn races them, and wins it if their signal meant that one.
  claim if old talk.game is some(was)
      and was.board.phase is :chasing(:rivals, signal)
      and commands.parse(line) returns command
      and command is :move(:pick(comet)) | :move(:chase(comet)) {
    talk.game is some(now)
      and now.board.sightings(:rivals).size == was.board.sightings(:rivals).size + 1
      and (now.board.score(:player) > was.board.score(:player))
        == (was.board.code(:rivals).comet_for(signal) == comet)
  }

  // No other comet is chased than the one that was typed.
  claim before Game.chase(_, comet) {
    commands.parse(line) returns command
      and command is :move(:pick(named)) | :move(:chase(named))
      and named == comet
  }

  _ = talk.respond(line)
}
