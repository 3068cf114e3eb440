// These tests run the real main on a simulated machine.
import server/scenarios { CommandResult, run_command }

fn with_game(scene: fn()) { scenarios.run(main, autostart: false, scene) }

test "a seed chooses the grove" with scenarios {
  with_game(() => {
    first = run_command("--seed 1")
    expect first.exit_code == 0 and first.stdout.contains("YOUR NEST")
    expect run_command("--seed 1") == first
    expect run_command("--seed 2") != first
    expect run_command("--seed fig").exit_code == 2
  })
}

test "the greatest seed is accepted, and the next is refused" with scenarios {
  with_game(() => {
    opening = Session.new(4294967295).opening()
    expect run_command("--seed 4294967295")
      == CommandResult { stdout: "{opening}\n\nYou leave before the first dawn.\n" }

    refused = run_command("--seed 4294967296")
    expect refused.exit_code == 2
    expect refused.stderr.contains("--seed must be from 0 to 4294967295")
  })
}

test "a duel ends after eight days, whatever else is typed" with scenarios {
  with_game(() => {
    ended = run_command("--seed 1", input: "dig a dig b\r\n" + "go\r\n".repeat(12))
    expect ended.exit_code == 0 and ended.stderr == ""
    expect ended.stdout.count("How day") == 8 and not ended.stdout.contains("Day 9")
  })
}

test "quit ends the duel at once" with scenarios {
  with_game(() => {
    ended = run_command("--seed 1", input: "dig a\ngo\nquit\ngo\n")
    expect ended.exit_code == 0 and ended.stdout.count("How day") == 1
  })
}

test "the program prints each reply and then the replay, and nothing else" with scenarios {
  lines = ("dig a dig b\ngo\noak\ndig e f d\ngo\na b d f e\nnotes" + "\ngo".repeat(6)).lines()
  typed = lines[..each(0, 5, 11, 13)]

  var session = Session.new(2), transcript = session.opening() + "\n"
  for line in typed {
    transcript.add(session.reply(session.today() else panic("the duel is over"), line) + "\n")
  }

  expect not transcript.contains("The replay")
  transcript.add(session.closing() + "\n")
  with_game(() => {
    expect run_command("--seed 2", input: typed.join("\n")) == CommandResult { stdout: transcript }
  })
}

test "the seed that the replay names gives the same duel" with scenarios {
  with_game(() => {
    input = "dig d\n" + "go\n".repeat(8)
    first = run_command("", input: input)
    (_, seed) = first.stdout.cut_text("use --seed ")
    expect run_command("--seed {(seed else "").trim_suffix(".\n")}", input: input) == first
  })
}
