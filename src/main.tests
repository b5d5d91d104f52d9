// These tests run the real main on a simulated machine.
import server/scenarios { run_command }

fn with_game(scene: fn()) { scenarios.run(main, autostart: false, scene) }

test "the game stops at quit, or when its input ends" with scenarios {
  with_game(() => {
    ended = run_command("--seed 1", input: "")
    expect ended.exit_code == 0 and ended.stdout.contains("^tower")
    expect run_command("--seed 1", input: "quit\nmap\n").stdout
      == "{ended.stdout}You hang up your broom, with £150.\n\n"
  })
}

test "the seed and the orders decide the whole game" with scenarios {
  with_game(() => {
    played = run_command("--seed 7", input: "go\ngo\n")
    expect played.stdout.contains("Evening of day 2")
    expect run_command("--seed 7", input: "go\r\n\n GO") == played
    expect run_command("--seed 8", input: "go\ngo\n") != played
  })
}
