// These tests run the real main on a simulated machine.
import server/scenarios { run_command }

fn with_tool(scene: fn()) { scenarios.run(main, autostart: false, scene) }

test "the computer plays itself to the end, and the seed replays the game" with scenarios {
  with_tool(() => {
    first = run_command("--dives 1")
    expect first.exit_code == 0 and first.stdout.contains(" wins")
    (_, some(options)) = first.stdout.trim().cut_text("To replay this game: ") else panic("no seed")
    expect run_command(options) == first
  })
}

test "a bad option is refused" with scenarios {
  with_tool(() => {
    expect run_command(each("--dives 0", "--dives 6", "--seed x")).exit_code == 2
  })
}
