// These tests run the real main on a simulated machine.
import server/scenarios { CommandResult, run_command }

fn with_game(scene: fn()) { scenarios.run(main, autostart: false, scene) }

test "a night is played until quit" with scenarios {
  with_game(() => {
    played = run_command("2", input: "bag 2 a l b o d\r\n\nbag 1 a m c\nrun\nquit\nnext\n")
    expect played.exit_code == 0 and played.stderr == ""
    expect played.stdout.contains("NIGHT 2") and not played.stdout.contains("NIGHT 3")
    expect played.stdout.contains("Every letter is on time!")
  })
}

test "the game ends with its input" with scenarios {
  with_game(() => {
    played = run_command("", input: "plan")
    expect played.exit_code == 0 and played.stdout.ends_with("Not in any bag: 1 2 3\n\n")
  })
}

test "there's no night 0" with scenarios {
  with_game(() => { expect run_command("0").exit_code == 2 })
}
