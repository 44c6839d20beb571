// These tests run the real main on a simulated machine.
import server/scenarios { CommandResult, read_file, run_command }

fn with_tool(scene: fn()) { scenarios.run(main, autostart: false, scene) }

test "a seed makes the same thing each time, whether it's printed or saved" with scenarios {
  with_tool(() => {
    printed = run_command("--seed 7")
    expect printed.exit_code == 0 and printed.stderr == ""
    expect run_command("--seed 7 --out saved") == CommandResult {}
    expect read_file("saved") == printed.stdout
    expect printed.stdout == page.svg(Story(7))
    expect run_command("--seed 8").stdout != printed.stdout
  })
}

test "a bad seed is refused, and a file that can't be saved is reported" with scenarios {
  with_tool(() => {
    for seed in ["-1", "seven", "18446744073709551616"] {
      refused = run_command("--seed {seed}")
      expect refused.exit_code == 2 and refused.stdout == ""
    }

    expect run_command("--out missing/saved") == CommandResult {
      exit_code: 1,
      stderr: "suitcase: \"missing/saved\": no such file or folder\n",
    }
  })
}

test "the story is drawn, unless it's asked for in words" with scenarios {
  with_tool(() => {
    drawn = run_command("--seed 0").stdout
    expect drawn.starts_with("<svg ") and drawn.ends_with("</svg>\n")

    told = run_command("--seed 0 --words").stdout.lines()
    expect told[0] == "A suitcase for Malmo goes round and round in Malta."
    expect told[1] == "1. A pilot stood it upright: \"Fragile, it says, and this way up.\""
  })
}
