// Reads the player's lines and prints the replies. The game itself is in the other modules.
import cli
import io
import system
import ./game { Settings }
import ./referee { Rounds }
import ./rivals { Level }
import ./session { Session }

// A Wink Between Planets: hide signals in starlight, and crack your rivals' code.
data Options {
  rivals: Level = :keen,  // how well the other team plays
  rounds: Rounds = 12,    // how long the match is
  seed: Int?,             // replay a match's sky and rivals
}

Options is cli.Cli { rivals as "--rivals" }

fn print(lines: [Text]) { Console.print(lines.join("\n")) }

fn main() -> u8 {
  options = cli.read<Options>("wink") catch e { return cli.report(e) }
  seed = options.seed else Random.below(1_000_000_000)
  var talk = Session(Settings { seed, rounds: options.rounds, level: options.rivals })

  print(talk.opening())
  while not talk.is_over {
    line = io.read_stdin_line(system.no_limit) catch e { return io.report(2, "wink: {e}") }
    print(if line is some(typed) { talk.respond(typed.utf8_lossy()) } else { talk.close() })
  }

  0
}
