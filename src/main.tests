// These tests run the real main on a simulated machine.
import server/scenarios { becomes_true, run_command, start_command }
import ./screen

fn with_game(scene: fn()) { scenarios.run(main, autostart: false, scene) }

test "each line is answered before the next is typed" with scenarios {
  with_game(() => {
    process = start_command("--seed 7")
    expect becomes_true(1s, () => process.stdout().contains("Give your partner"))
    process.type_text("random\n")
    expect becomes_true(1s, () => process.stdout().contains("Your signal?"))
    process.type_text("quit\n")
    expect process.wait_for_exit(1s) == 0
  })
}

test "the end of the input ends the match, with its report" with scenarios {
  with_game(() => {
    played = run_command("--seed -7 --rounds 3 --rivals dozy", input: "random\r\na\r\nb")
    expect played.exit_code == 0 and played.stderr == ""
    expect played.stdout.contains("=== Stopped in round 2 of 3 ===")
    expect played.stdout.ends_with("--seed -7 --rounds 3 --rivals dozy\n")
    expect run_command("").stdout.ends_with("The comets pass unclaimed.\n")
  })
}

const readme: Str = embed "../README.md"

test "the match in the README runs as it's shown" with scenarios {
  (_, some(rest)) = readme.cut_text("```text\n") else panic("the README shows a match")
  lines = rest.cut_text("```").0.lines()
  typed = lines.filter_map(line => line.strip_prefix("> ")).join("\n")
  shown = lines.filter(line => not line.starts_with("> ")).join("\n")

  options = "--seed 7 --rounds 2"
  expect readme.contains("`tmp/main {options}`")
  with_game(() => {
    expect run_command(options, input: typed).stdout == "{screen.welcome}\n\n{shown}\n"
  })
}

test "a bad option is refused" with scenarios {
  with_game(() => {
    for options in ["--rounds 0", "--rivals sleepy", "--seed x"] {
      refused = run_command(options[..])
      expect refused.exit_code == 2 and refused.stdout == ""
    }
  })
}

test "--help lists the options, and starts no match" with scenarios {
  with_game(() => {
    shown = run_command("--help")
    expect shown.exit_code == 0 and not shown.stdout.contains("Give your partner")
    for (option, detail) in [
      ("--rivals", "(one of dozy, keen, ruthless) (keen by default)"),
      ("--rounds", "(12 by default)"),
      ("--seed", "replay a match"),
    ] {
      expect shown.stdout.lines().any(line => line.contains(option) and line.contains(detail))
    }
  })
}
