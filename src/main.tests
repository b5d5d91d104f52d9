// These tests run the real main on a simulated machine.
import server/scenarios { run_command }

fn with_game(scene: fn()) { scenarios.run(main, autostart: false, scene) }

test "the game stops at quit, or when its input ends" with scenarios {
  with_game(() => {
    ended = run_command("", input: "")
    expect ended.exit_code == 0 and ended.stdout.contains("^tower")
    expect run_command("", input: "quit\nmap\n") == ended
  })
}
