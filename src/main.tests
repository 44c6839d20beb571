// Printing and saving, the seed and the help. The tests of the rest of what a user types and sees
// are in words.tests, wishes.tests, slots.tests and refusals.tests.
import server/scenarios { CommandResult, read_file, run_command }
import ./cast { Role }
import ./tool { drawn_seed, with_tool }

test "a seed makes the same thing each time, whether it's printed or saved" with scenarios {
  with_tool(() => {
    printed = run_command("--seed 7")
    expect printed.exit_code == 0 and printed.stderr == ""
    expect run_command("--seed 7 --out saved") == CommandResult {}
    expect read_file("saved") == printed.stdout
    expect printed.stdout == page.svg(Story(7))
    expect run_command("--seed 8").stdout != printed.stdout
  })
}

test "a file that can't be saved is reported" with scenarios {
  with_tool(() => {
    for (seed, file) in [("", "missing/saved"), ("--seed 0", "missing/zero.svg")] {
      expect run_command("{seed} --out {file}")
        == CommandResult { exit_code: 1, stderr: "suitcase: \"{file}\": no such file or folder\n" }
    }
  })
}

test "the story is drawn, unless it's asked for in words" with scenarios {
  with_tool(() => {
    drawn = run_command("--seed 0").stdout
    expect drawn.starts_with("<svg ") and drawn.ends_with("</svg>\n")

    told = run_command("--seed 0 --words").stdout.lines()
    expect told[0] == "A suitcase for Malmo goes round and round in Malta."
    expect told[1] == "1. A pilot stood it upright: \"Fragile, it says, and this way up.\""
  })
}

test "a seed may begin with zeros, and be given twice" with scenarios {
  with_tool(() => {
    expect run_command("--seed 007 --words") == run_command("--seed 7 --words")
    expect run_command("-s 025 --seed=025 --words") == run_command("--seed 25 --words")
  })
}

// The seed that a story in words begins by telling.
fn told_seed(words: Str) -> u64? {
  line = words.cut('\n').0
  (try (try line.strip_prefix("Seed ")).strip_suffix(".")).to_u64()
}

test "a story in words begins with the seed that was picked for it" with scenarios {
  with_tool(() => {
    expect run_command("--words --out story.txt") == CommandResult {}
    saved = read_file("story.txt") else panic("the story was saved")
    seed = told_seed(saved) else panic("the story should tell its seed")
    expect saved == "Seed {seed}.\n" + run_command("--seed {seed} --words").stdout
  })
}

test "whatever is made without a seed tells one that makes it again" with scenarios {
  (in_words, is_saved) = (each(false, true), each(false, true))
  form = if in_words { "--words" } else { "" }
  with_tool(() => {
    for _ in 0..3 {
      ran = run_command(if is_saved { "{form} --out saved" } else { Text(form) })
      expect ran.exit_code == 0 and ran.stderr == "" and ran.stdout.is_empty() == is_saved

      made = if is_saved { read_file("saved") else panic("it was saved") } else { ran.stdout }
      told = if in_words { told_seed(made) } else { drawn_seed(made) }
      seed = told else panic("the story should tell its seed")
      again = run_command("{form} --seed {seed}").stdout
      expect made == if in_words { "Seed {seed}.\n{again}" } else { again }
      expect not again.contains("Seed")
    }
  })
}

test "the help lists the options, the things and the strangers" with scenarios {
  help = """
    usage: suitcase [options]
    Draws a looping SVG of a lost suitcase, and the strangers who look after it.
      -s, --seed N    which story to tell (a random one if it's left out)
      -o, --out FILE  save to this file, and don't print
      --words         tell the story in words, and don't draw it
      --for CITY      where the suitcase should be
      --in CITY       where it is
      --with THINGS   have these lent, as in bear,hat
      --laps N        how long the story is: 7, 8 or 9
      --cast PEOPLE   include these, as in nurse,cellist:bear (the cellist gives the bear)
      --seconds N     play faster or slower, so that a loop lasts this long: 60 to 300
      -h, --help
    things: ribbon, scarf, hat, umbrella, flower, bear, sunglasses
    strangers: pilot, child, cleaner, nurse, nun, sailor, chef, cellist, gardener, tailor, grandmother, bride, guard, climber, tourist, painter
    """

  expect help.contains(Role.all.map(role => role.name).join(", "))
  with_tool(() => {
    for arguments in ["--help", "--laps 6 -h", "--for --out -x --help"] {
      expect run_command(arguments) == CommandResult { stdout: "{help}\n" }
    }
  })
}
