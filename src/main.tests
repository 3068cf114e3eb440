// These tests run the real main on a simulated machine.
import server/scenarios { run_command }

fn with_game(scene: fn()) { scenarios.run(main, autostart: false, scene) }

test "a seed chooses the grove" with scenarios {
  with_game(() => {
    first = run_command("--seed 1")
    expect first.exit_code == 0 and first.stdout.contains("YOUR NEST")
    expect run_command("--seed 1") == first
    expect run_command("--seed 2") != first
    expect run_command("--seed fig").exit_code == 2
  })
}

test "a duel ends after eight days, whatever else is typed" with scenarios {
  with_game(() => {
    ended = run_command("--seed 1", input: "dig a dig b\r\n" + "go\r\n".repeat(12))
    expect ended.exit_code == 0 and ended.stderr == ""
    expect ended.stdout.count("How day") == 8 and not ended.stdout.contains("Day 9")
  })
}

test "quit ends the duel at once" with scenarios {
  with_game(() => {
    ended = run_command("--seed 1", input: "dig a\ngo\nquit\ngo\n")
    expect ended.exit_code == 0 and ended.stdout.count("How day") == 1
  })
}
