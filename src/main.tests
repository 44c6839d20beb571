// These tests run the real main on a simulated machine.
import server/scenarios { CommandResult, read_file, run_command }
import ./cast { Role }
import ./player { Player }

fn with_tool(scene: fn()) { scenarios.run(main, autostart: false, scene) }

test "a seed makes the same thing each time, whether it's printed or saved" with scenarios {
  with_tool(() => {
    printed = run_command("--seed 7")
    expect printed.exit_code == 0 and printed.stderr == ""
    expect run_command("--seed 7 --out saved") == CommandResult {}
    expect read_file("saved") == printed.stdout
    expect printed.stdout == page.svg(Story(7))
    expect run_command("--seed 8").stdout != printed.stdout
  })
}

test "a bad seed is refused, and a file that can't be saved is reported" with scenarios {
  with_tool(() => {
    for seed in ["-1", "seven", "18446744073709551616"] {
      refused = run_command("--seed {seed}")
      expect refused.exit_code == 2 and refused.stdout == ""
    }

    expect run_command("--out missing/saved") == CommandResult {
      exit_code: 1,
      stderr: "suitcase: \"missing/saved\": no such file or folder\n",
    }

    expect run_command("--seed 0 --out missing/zero.svg") == CommandResult {
      exit_code: 1,
      stderr: "suitcase: \"missing/zero.svg\": no such file or folder\n",
    }
  })
}

test "the story is drawn, unless it's asked for in words" with scenarios {
  with_tool(() => {
    drawn = run_command("--seed 0").stdout
    expect drawn.starts_with("<svg ") and drawn.ends_with("</svg>\n")

    told = run_command("--seed 0 --words").stdout.lines()
    expect told[0] == "A suitcase for Malmo goes round and round in Malta."
    expect told[1] == "1. A pilot stood it upright: \"Fragile, it says, and this way up.\""
  })
}

fn expect_words(seed: u64, words: Str) {
  with_tool(() => {
    expect run_command("--seed {seed} --words") == CommandResult { stdout: "{words}\n" }
  })
}

test "a bear is earned by a worn handle, and isn't said to hold it" with scenarios {
  expect_words(557, """
    A suitcase for Oslo goes round and round in Osaka.
    1. A nurse gave it a bear: "A handle worn so bare has earned a bear."
    2. A sailor stood it upright: "You have a visitor! Sit up and say hello."
    3. A cleaner put the bear back: "Standing all by yourself! Too big for a bear now."
    4. A grandmother wrapped it in a scarf: "They took your bear? This is a sort of hug."
    5. A cellist tied a ribbon to its handle: "Lovely scarf. I know just the ribbon for it."
    6. A chef took its scarf off: "A bow and a scarf? You're all knots."
    7. A tourist laid it down to rest: "Fragile, it says. You're safer lying down."
    8. A tailor untied its bow: "You'll never sleep with a bow in."
    Everything is as it began.
    """)
}

test "an umbrella isn't said to be on the handle, whether the suitcase lies or stands"
    with scenarios {
  expect_words(65, """
    A suitcase for Malta goes round and round in Malmo.
    1. A painter tied a ribbon to its handle: "Standing so nicely! You get a prize ribbon."
    2. A grandmother gave it a bear: "Tied up like a present, and no present for you?"
    3. A cleaner laid it down to rest: "Got your bear? Then it's bedtime."
    4. A guard put an umbrella over it: "Lying out like that, you'll need some shade."
    5. A nun untied its bow: "An umbrella and a bow? That's a lot to carry."
    6. A pilot put the umbrella away: "A worn handle! You're too old to carry umbrellas."
    7. A sailor put the bear back: "They took your umbrella! The bear will get wet."
    8. A bride stood it upright: "Bear's on the shelf, so it's morning. Up you get."
    Everything is as it began.
    """)

  expect_words(25, """
    A suitcase for Basra goes round and round in Basel.
    1. A cellist tied a ribbon to its handle: "Standing so nicely! You get a prize ribbon."
    2. A tourist put an umbrella over it: "That bow must never get wet."
    3. A climber wrapped it in a scarf: "Umbrella up? Then it's scarf weather."
    4. A guard untied its bow: "That bow will snag your nice scarf."
    5. A gardener put the umbrella away: "A worn handle! You're too old to carry umbrellas."
    6. A cleaner laid it down to rest: "No umbrella to hold now. Have a lie down."
    7. A painter took its scarf off: "Never sleep in a scarf. You might choke."
    8. A grandmother stood it upright: "Fragile, it says, and this way up."
    Everything is as it began.
    """)
}

test "a suitcase that's lying on the carousel isn't said to be on the floor" with scenarios {
  expect_words(2, """
    A suitcase for Dhaka goes round and round in Dakar.
    1. A tourist lent it sunglasses: "Strap hanging out. Best not be recognised."
    2. A gardener stood it upright: "Sunglasses! A film star can't be seen lying down."
    3. A child gave it a flower: "Standing there waiting for someone? Take a flower."
    4. A chef bound its strap with a ribbon: "A flower for your date, and your strap torn!"
    5. A tailor took its sunglasses off: "A bandage? Let me look at your eyes."
    6. A cleaner laid it down to rest: "Look at those tired clasps. Bed."
    7. A guard put its flower in water: "Laid out with a flower? It's not your funeral."
    8. A nurse took the ribbon off its strap: "No flower to hold in now. Let's ease that strap."
    Everything is as it began.
    """)

  expect_words(14, """
    A suitcase for Riga goes round and round in Rio.
    1. A cleaner lent it sunglasses: "Strap hanging out. Best not be recognised."
    2. A nurse gave it a hat: "Sunglasses? In that much sun, you need a hat."
    3. A climber stood it upright: "A hat! A gentleman, and left lying about."
    4. A bride tied a ribbon to its handle: "Standing so nicely! You get a prize ribbon."
    5. A grandmother mended its strap with the bow: "A good ribbon, and a strap that needs it more."
    6. A painter took its sunglasses off: "A bandage? Let me look at your eyes."
    7. A tourist laid it down to rest: "Look at those tired clasps. Bed."
    8. A nun took its hat off: "Having a lie down? No hats in bed."
    9. A sailor took the ribbon off its strap: "The dent's up here. They bandaged the wrong end."
    Everything is as it began.
    """)
}

test "a seed may begin with zeros, and be given twice" with scenarios {
  with_tool(() => {
    expect run_command("-s 025 --seed=025 --words") == run_command("--seed 25 --words")
  })
}

test "large seeds have their stories too" with scenarios {
  expect_words(115315200, """
    A suitcase for Corfu goes round and round in Cork.
    1. A pilot stood it upright: "Fragile, it says, and this way up."
    2. A child tied a ribbon to its handle: "Standing so nicely! You get a prize ribbon."
    3. A cleaner laid it down to rest: "A bow! Been to a party? You must be worn out."
    4. A nurse mended its strap with the bow: "Collapsed! It's the strap. This bow will mend it."
    5. A nun wrapped it in a scarf: "Anyone in a bandage must be kept warm."
    6. A sailor took the ribbon off its strap: "The scarf will hold you. No need for this knot."
    7. A chef took its scarf off: "One loose end is enough. I'll hang up the scarf."
    Everything is as it began.
    """)

  expect_words(18446744073709551615, """
    A suitcase for Turin goes round and round in Tunis.
    1. A child gave it a flower: "Standing there waiting for someone? Take a flower."
    2. A painter tied a ribbon to its handle: "A flower! Is it a wedding? You need a ribbon."
    3. A guard mended its strap with the bow: "A good ribbon, and a strap that needs it more."
    4. A chef laid it down to rest: "A bandage! You ought to be lying down."
    5. A climber took the ribbon off its strap: "You'll rest better with that strap undone."
    6. A cleaner put its flower in water: "With that strap loose, you'll drop your flower."
    7. A tourist stood it upright: "Stand up, and you can see your flower from here."
    Everything is as it began.
    """)
}

// The seed that a story in words begins by telling.
fn told_seed(words: Str) -> u64? {
  line = words.cut('\n').0
  (try (try line.strip_prefix("Seed ")).strip_suffix(".")).to_u64()
}

test "a story in words begins with the seed that was picked for it" with scenarios {
  with_tool(() => {
    expect run_command("--words --out story.txt") == CommandResult {}
    saved = read_file("story.txt") else panic("the story was saved")
    seed = told_seed(saved) else panic("the story should tell its seed")
    expect saved == "Seed {seed}.\n" + run_command("--seed {seed} --words").stdout
  })
}

// The seed that can be read on a picture as it opens.
fn drawn_seed(svg: Str) -> u64? {
  player = Player(svg)
  (_, label) = try player.marks_with("aria-label").first_where(((mark, words)) => {
    words.starts_with("no. ") and player.share_seen(mark, 0) == 1.0
  })

  label.trim_prefix("no. ").to_u64()
}

test "whatever is made without a seed tells one that makes it again" with scenarios {
  (in_words, is_saved) = (each(false, true), each(false, true))
  form = if in_words { "--words" } else { "" }
  with_tool(() => {
    for _ in 0..3 {
      ran = run_command(if is_saved { "{form} --out saved" } else { Text(form) })
      expect ran.exit_code == 0 and ran.stderr == "" and ran.stdout.is_empty() == is_saved

      made = if is_saved { read_file("saved") else panic("it was saved") } else { ran.stdout }
      told = if in_words { told_seed(made) } else { drawn_seed(made) }
      seed = told else panic("the story should tell its seed")
      again = run_command("{form} --seed {seed}").stdout
      expect made == if in_words { "Seed {seed}.\n{again}" } else { again }
      expect not again.contains("Seed")
    }
  })
}

// Seed 0's own story, after the line that names its cities.
const seed_0_laps = """
  1. A pilot stood it upright: "Fragile, it says, and this way up."
  2. A child tied a ribbon to its handle: "Standing so nicely! You get a prize ribbon."
  3. A cleaner laid it down to rest: "A bow! Been to a party? You must be worn out."
  4. A nurse mended its strap with the bow: "Collapsed! It's the strap. This bow will mend it."
  5. A nun wrapped it in a scarf: "Anyone in a bandage must be kept warm."
  6. A sailor took the ribbon off its strap: "The scarf will hold you. No need for this knot."
  7. A chef took its scarf off: "One loose end is enough. I'll hang up the scarf."
  Everything is as it began.
  """

fn expect_told(arguments: Str, words: Str) {
  with_tool(() => {
    expect run_command("{arguments} --words") == CommandResult { stdout: "{words}\n" }
  })
}

test "cities are told as they were typed" with scenarios {
  expect_told(
    `--seed 0 --for "São Paulo" --in "St. John's"`,
    "A suitcase for São Paulo goes round and round in St. John's.\n{seed_0_laps}",
  )
}

test "a picture is marked as made to order only if the wishes changed it" with scenarios {
  with_tool(() => {
    own = run_command("--seed 0").stdout
    expect own.contains("aria-label='no. 0'")
    expect run_command("--seed 0 --for Malmo --in Malta").stdout == own
    expect run_command("--seed 0 --for Malmö").stdout.contains("aria-label='no. 0, to order'")
  })
}

// Checks that nothing is made, and that just these options are blamed.
fn expect_refused(arguments: Str, at_fault: [Str], hint: Str) {
  refused = run_command("{arguments} --out saved")
  expect refused.exit_code == 2 and refused.stdout == "" and read_file("saved") is none
  expect refused.stderr.contains(hint)
  for option in ["--seed", "--out", "--for", "--in", "--with", "--laps", "--cast", "--seconds"] {
    expect refused.stderr.contains(option) == at_fault.has(option)
  }
}

test "a bad city is refused, and so is the same city twice" with scenarios {
  with_tool(() => {
    expect_refused("--seed 0 --for Zürich --in ZURICH --words", ["--for", "--in"], "accents")
    expect_refused("--for Łódź --in Oslo", ["--for"], "up to 20 characters")
    expect_refused("--for '' --in -Oslo", ["--for", "--in"], "ends with a letter")
    expect_refused("--in Oslo --in Lima", ["--in"], "only one")
  })
}

test "a story that has the things and the length is kept, and a taken city gives way"
    with scenarios {
  expect_told(
    "--seed 0 --in Malmö --with scarf,ribbon --laps 7",
    "A suitcase for Malta goes round and round in Malmö.\n{seed_0_laps}",
  )
}

test "a city that's taken gives way, even if it was typed in capitals" with scenarios {
  expect_told(
    "--seed 0 --for MALTA",
    "A suitcase for MALTA goes round and round in Malmo.\n{seed_0_laps}",
  )
}

test "a story that lacks the things or the length gives way to one that has them" with scenarios {
  expect_told(
    "--seed 0 --with bear --laps 9",
    """
      A suitcase for Malmo goes round and round in Malta.
      1. A pilot tied a ribbon to its handle: "Standing so nicely! You get a prize ribbon."
      2. A child gave it a bear: "Tied up like a present, and no present for you?"
      3. A cleaner laid it down to rest: "Got your bear? Then it's bedtime."
      4. A nurse mended its strap with the bow: "Collapsed! It's the strap. This bow will mend it."
      5. A nun wrapped it in a scarf: "Anyone in a bandage must be kept warm."
      6. A sailor took the ribbon off its strap: "The scarf will hold you. No need for this knot."
      7. A chef took its scarf off: "One loose end is enough. I'll hang up the scarf."
      8. A cellist put the bear back: "Fragile, it says. No playing with bears."
      9. A gardener stood it upright: "Bear's on the shelf, so it's morning. Up you get."
      Everything is as it began.
      """,
  )
}

test "bad things and bad lengths are refused, and every option at fault is named" with scenarios {
  with_tool(() => {
    for things in ["''", "bear,", "glasses", "suitcase", "Bear"] {
      expect_refused("--with {things}", ["--with"], "flower, bear, sunglasses")
    }

    for laps in ["6", "10", "-8", "eight", "''", "99999999999999999999"] {
      expect_refused("--laps {laps}", ["--laps"], "7, 8 or 9")
    }

    expect_refused("--with hat,hat", ["--with"], "once")
    expect_refused("--laps 7 --laps 8", ["--laps"], "only one")
    expect_refused("--with hat,bear --with scarf --laps 9", ["--with"], "at most two")
    expect_refused("--with hat,bear --laps 7", ["--with", "--laps"], "8 or 9")
    expect_refused("--for 1 --with cake --laps 3", ["--for", "--with", "--laps"], "7, 8 or 9")
  })
}

test "a giver swaps laps, and a missing stranger replaces the earliest who isn't named"
    with scenarios {
  expect_told(
    "--seed 557 --cast pilot,grandmother:bear,sailor",
    """
      A suitcase for Oslo goes round and round in Osaka.
      1. A grandmother gave it a bear: "A handle worn so bare has earned a bear."
      2. A sailor stood it upright: "You have a visitor! Sit up and say hello."
      3. A pilot put the bear back: "Standing all by yourself! Too big for a bear now."
      4. A nurse wrapped it in a scarf: "They took your bear? This is a sort of hug."
      5. A cellist tied a ribbon to its handle: "Lovely scarf. I know just the ribbon for it."
      6. A chef took its scarf off: "A bow and a scarf? You're all knots."
      7. A tourist laid it down to rest: "Fragile, it says. You're safer lying down."
      8. A tailor untied its bow: "You'll never sleep with a bow in."
      Everything is as it began.
      """,
  )
}

test "all the wishes work together" with scenarios {
  expect_told(
    "--seed 65 --for Glasgow --cast painter,child:ribbon,nun:umbrella --with bear,umbrella --laps 8",
    """
      A suitcase for Glasgow goes round and round in Malmo.
      1. A child tied a ribbon to its handle: "Standing so nicely! You get a prize ribbon."
      2. A painter gave it a bear: "Tied up like a present, and no present for you?"
      3. A cleaner laid it down to rest: "Got your bear? Then it's bedtime."
      4. A nun put an umbrella over it: "Lying out like that, you'll need some shade."
      5. A guard untied its bow: "An umbrella and a bow? That's a lot to carry."
      6. A pilot put the umbrella away: "A worn handle! You're too old to carry umbrellas."
      7. A sailor put the bear back: "They took your umbrella! The bear will get wet."
      8. A bride stood it upright: "Bear's on the shelf, so it's morning. Up you get."
      Everything is as it began.
      """,
  )
}

test "a bad cast is refused, and so is one that no loop has room for" with scenarios {
  eight = "pilot,child,cleaner,nurse,nun,sailor,chef,cellist"
  with_tool(() => {
    for people in ["nurse,astronaut", "''", "nurse,,nun", ":bear"] {
      expect_refused("--seed 0 --cast {people} --words", ["--cast"], "chef, cellist")
    }

    for people in ["nurse:", "nurse:cake", "nurse:bear:hat"] {
      expect_refused("--cast {people}", ["--cast"], "bear, sunglasses")
    }

    expect_refused("--cast nurse:hat,nurse:bear", ["--cast"], "once")
    expect_refused("--cast nurse:hat,nun:hat", ["--cast"], "one for each thing")
    expect_refused("--seed 0 --cast astronaut:hat,nun:hat --words", ["--cast"], "two givers")
    expect_refused("--cast {eight} --laps 7", ["--cast", "--laps"], "at most 7")
    expect_refused("--cast {eight},guard,bride", ["--cast"], "at most 9")
    expect_refused("--with hat,scarf --cast nurse:bear", ["--with", "--cast"], "at most two")
    expect_refused(
      "--with ribbon --cast nun:hat,nurse:bear --laps 7",
      ["--cast", "--laps"],
      "8 or 9",
    )
    expect_refused(
      "--seed 0 --with hat --cast nurse:bear --laps 7 --words",
      ["--with", "--cast", "--laps"],
      "8 or 9",
    )
  })
}

test "the help lists the strangers and the things" with scenarios {
  with_tool(() => {
    help = run_command("--help").stdout.words().list().join(" ")
    expect help.contains("--for CITY") and not help.contains("repeated")
    expect help.starts_with("usage: suitcase [options] Draws")
    expect help.contains("--seconds N") and help.contains("60 to 300")
    expect help.contains(Role.all.map(role => role.name).join(", "))
    expect help.contains("ribbon, scarf, hat, umbrella, flower, bear, sunglasses")
  })
}

test "the help has a line for each option" with scenarios {
  help = """
    usage: suitcase [options]
    Draws a looping SVG of a lost suitcase, and the strangers who look after it.
      -s, --seed N    which story to tell (a random one if it's left out)
      -o, --out FILE  save to this file, and don't print
      --words         tell the story in words, and don't draw it
      --for CITY      where the suitcase should be
      --in CITY       where it is
      --with THINGS   have these lent, as in bear,hat
      --laps N        how long the story is: 7, 8 or 9
      --cast PEOPLE   include these, as in nurse,cellist:bear (the cellist gives the bear)
      --seconds N     play faster or slower, so that a loop lasts this long: 60 to 300
      -h, --help
    things: ribbon, scarf, hat, umbrella, flower, bear, sunglasses
    strangers: pilot, child, cleaner, nurse, nun, sailor, chef, cellist, gardener, tailor, grandmother, bride, guard, climber, tourist, painter
    """

  with_tool(() => {
    for arguments in ["--help", "--laps 6 -h", "--for --out -x --help"] {
      expect run_command(arguments) == CommandResult { stdout: "{help}\n" }
    }
  })
}

test "the ticket's present is saved, and is the same each time" with scenarios {
  wished = `--seed 0 --for "São José dos Campos" --in "Newcastle upon Tyne" `
    + "--cast cellist:bear,child:umbrella --laps 9"

  with_tool(() => {
    expect run_command("{wished} --out gift.svg") == CommandResult {}
    saved = read_file("gift.svg") else panic("it was saved")
    expect saved == run_command(wished).stdout
    expect saved.contains("A cellist gave it a bear") and saved.contains("A child put an umbrella")

    writing = Player(saved).marks_with("aria-label").map(mark => mark.1)
    expect writing.any(words => words.starts_with("9. a "))
    for words in [
      "no. 0, to order",
      "NEWCASTLE UPON TYNE",
      "SÃO JOSÉ",
      "DOS CAMPOS",
      "Meanwhile, in São José dos Campos",
      "Label says São José dos Campos.",
      "This is Newcastle upon Tyne.",
    ] {
      expect writing.has(words)
    }
  })
}

test "a slot changes nothing of a story in words" with scenarios {
  expect_told(
    "--seed 0 --seconds 60",
    "A suitcase for Malmo goes round and round in Malta.\n{seed_0_laps}",
  )
}

test "a slot changes nothing of a story that's made to order" with scenarios {
  expect_told(
    "--seed 0 --for Tromsø --cast sailor --cast nurse:scarf --seconds 300",
    """
      A suitcase for Tromsø goes round and round in Malta.
      1. A pilot stood it upright: "Fragile, it says, and this way up."
      2. A child tied a ribbon to its handle: "Standing so nicely! You get a prize ribbon."
      3. A cleaner laid it down to rest: "A bow! Been to a party? You must be worn out."
      4. A nun mended its strap with the bow: "Collapsed! It's the strap. This bow will mend it."
      5. A nurse wrapped it in a scarf: "Anyone in a bandage must be kept warm."
      6. A sailor took the ribbon off its strap: "The scarf will hold you. No need for this knot."
      7. A chef took its scarf off: "One loose end is enough. I'll hang up the scarf."
      Everything is as it began.
      """,
  )
}

// The lengths of a picture's animations, apart from the dashes that slide round within the loop.
fn loop_lengths(svg: Str) -> List<Text> {
  keyed = svg.split('<').filter(tag => tag.contains("keyTimes="))
  Set.of(keyed.map(tag => Text((tag.cut_text("dur='").1 else "").cut('\'').0))).keys()
}

test "a loop lasts as long as its slot, with or without a seed or wishes" with scenarios {
  with_tool(() => {
    for arguments in ["", "--seed 0", "--with bear --laps 9", "--seed 38 --cast nun:hat"] {
      for seconds in [60, 91, 300] {
        drawn = run_command("{arguments} --seconds {seconds}").stdout
        expect loop_lengths(drawn) == ["{seconds}s"]
      }
    }

    expect loop_lengths(run_command("--seconds 90 --seconds 90").stdout) == ["90s"]
    expect loop_lengths(run_command("--seed 0").stdout) == ["117.8s"]
  })
}

test "a loop that already lasts as long as its slot is left as it is" with scenarios {
  with_tool(() => {
    expect run_command("--seed 38 --seconds 150 --out own.svg") == CommandResult {}
    expect read_file("own.svg") == run_command("--seed 38").stdout
  })
}

test "a slot doesn't mark a picture as made to order, or hide that it is" with scenarios {
  with_tool(() => {
    fitted = run_command("--seed 0 --seconds 90").stdout
    expect drawn_seed(fitted) == 0 and not fitted.contains("to order")
    ordered = run_command("--seed 0 --for Malmö --seconds 90").stdout
    expect ordered.contains("aria-label='no. 0, to order'")
  })
}

test "a bad slot is refused, along with any other faults" with scenarios {
  range = "--seconds takes a whole number from 60 to 300"
  with_tool(() => {
    for seconds in ["59", "301 --words", "90.5", "90.0", "90s", "0", "-90", "''", "9".repeat(20)] {
      expect_refused("--seed 0 --seconds {seconds}", ["--seconds"], range)
    }

    expect_refused("--seed 0 --seconds 90 --seconds 120 --words", ["--seconds"], "only one")
    expect_refused("--seed 0 --seconds soon --laps 6 --words", ["--seconds", "--laps"], range)
    for hint in [range, "only one"] {
      expect_refused("--seconds 90 --seconds 59", ["--seconds"], hint)
    }
  })
}

// Checks that nothing is made, and that the refusal has just these lines, in any order.
fn expect_faults(arguments: Str, faults: [Str]) {
  refused = run_command(arguments)
  expect refused.exit_code == 2 and refused.stdout == ""
  expect refused.stderr.lines().map(line => Text(line)).sorted()
    == faults.map(fault => "suitcase: {fault}").sorted()
}

const seed_range = "--seed takes a whole number from 0 to 18446744073709551615"
const slot_range = "--seconds takes a whole number from 60 to 300"
const laps_range = "--laps takes 7, 8 or 9"

test "a bad seed is refused with its range, along with any other faults" with scenarios {
  with_tool(() => {
    expect_faults("--seed x --seconds 20 --laps 6", [seed_range, slot_range, laps_range])
    expect_faults("--seed 18446744073709551616 --laps 6 --words", [seed_range, laps_range])
    for seed in ["+5", "-0", "-1", "0x10", "1_000", "' 5'", "5.0", "''"] {
      expect_faults("--seed {seed}", [seed_range])
    }

    expect run_command("--seed 007 --words") == run_command("--seed 7 --words")
  })
}

test "a bad value is refused whether it comes before a good one or after" with scenarios {
  with_tool(() => {
    for arguments in ["--seed 0 --laps 7 --laps 6", "--seed 0 --laps 6 --laps 7"] {
      expect_faults(arguments, [
        laps_range,
        "--laps was given different values, and takes only one",
      ])
    }

    expect_refused("--for Oslo --for 123", ["--for"], "up to 20 characters")
    expect run_command("--for Oslo --for 123") == run_command("--for 123 --for Oslo")
  })
}

test "a stray word is quoted, with the advice to put a name in quotation marks" with scenarios {
  stray = `"York" doesn't belong to any option. A name with a space needs quotation marks`
  with_tool(() => {
    expect_faults("--seed 0 --for New York --words", [stray])
    expect_faults("--seed x --for New York --laps 6", [seed_range, stray, laps_range])
  })
}

test "an option whose value is left out is told its range, and doesn't swallow the next"
    with scenarios {
  with_tool(() => {
    expect_faults("--seed 0 --seconds --out slot.svg", [slot_range])
    expect read_file("slot.svg") is none
    expect_faults("--seed 0 --seconds --laps 6", [slot_range, laps_range])
    expect_faults("-s --seconds --laps 6", [seed_range, slot_range, laps_range])
    expect_refused("--seed --in -Lima", ["--seed", "--in"], "ends with a letter")
    expect_faults("--seconds --out", [slot_range, "--out takes the name of a file"])

    // After two dashes, nothing is an option.
    expect run_command("-- --seconds --laps").stderr.lines().size == 2
  })
}

test "a misspelt option or a bad file is named, even if nothing else is" with scenarios {
  with_tool(() => {
    expect_faults("--lapz 7 --seed x", ["unknown option --lapz. Did you mean --laps? (see --help)"])
    expect_refused("--seed 0 --lapz 7 --words", ["--laps"], "unknown option --lapz")
    for out in ["''", "-", "-x", "--words"] {
      refused = run_command("--out {out} --seed x")
      expect refused.exit_code == 2 and refused.stdout == "" and refused.stderr.contains("--out")
    }
  })
}

// Pieces of a command line, each with the start of the line that its fault earns, if it has one.
table Piece      | typed: Str         | fault: Str = "" {
  seed           | "--seed 3"
  short_seed     | "-s3"
  bad_seed       | "-s x"             | "--seed takes a whole number from 0 to"
  no_seed        | "--seed"           | "--seed takes a whole number from 0 to"
  out            | "-o saved"
  right_city     | "--for Oslo"
  bad_right_city | "--for=123"        | "--for takes a name"
  no_right_city  | "--for"            | "--for takes a name"
  bad_wrong_city | "--in -Lima"       | "--in takes a name"
  unquoted_city  | "--in New York"    | "\"York\" doesn't belong"
  stray_number   | "--words -8"       | "\"-8\" doesn't belong"
  stray_nothing  | "--words ''"       | "\"\" doesn't belong"
  bad_things     | "--with cake"      | "--with has no thing called \"cake\""
  no_things      | "--with"           | "--with has no thing called \"\""
  laps           | "--laps 8"
  bad_laps       | "--laps 6"         | "--laps takes 7, 8 or 9"
  no_laps        | "--laps"           | "--laps takes 7, 8 or 9"
  bad_cast       | "--cast astronaut" | "--cast has no stranger called \"astronaut\""
  no_cast        | "--cast"           | "--cast has no stranger called \"\""
  seconds        | "--seconds=90"
  bad_seconds    | "--seconds 20"     | "--seconds takes a whole number from 60 to 300"
  no_seconds     | "--seconds"        | "--seconds takes a whole number from 60 to 300"
}

// Checks that each piece's fault has a line, and that nothing else is blamed but a clash of values.
fn expect_each_fault(pieces: [Piece]) {
  ran = run_command(pieces.map(piece => piece.typed).join(" ") + " --words")
  faults = pieces.filter(piece => piece.fault != "").map(piece => "suitcase: {piece.fault}")
  lines = ran.stderr.lines()
  expect faults.filter(fault => not lines.any(line => line.starts_with(fault))) == []
  if faults.is_empty() {
    expect ran.exit_code == 0 and ran.stderr == ""
  } else {
    expect ran.exit_code == 2 and ran.stdout == "" and read_file("saved") is none
    for line in lines {
      expect faults.any(fault => line.starts_with(fault)) or line.contains("different values")
    }
  }
}

test "no piece of a command line hides the fault of another, before it or after" with scenarios {
  pieces = [each(Piece.all), each(Piece.all)]
  with_tool(() => expect_each_fault(pieces))
}

test "a refusal names every fault, however many there are" (pieces: List<Piece>) with scenarios {
  with_tool(() => expect_each_fault(pieces))
}

test "a second seed or file doesn't replace the first" with scenarios {
  two_seeds = "--seed was given different values, and takes only one"
  two_files = "--out was given different values, and takes only one"
  with_tool(() => {
    expect_faults("--seed 0 --out a.svg --out b.svg", [two_files])
    expect_faults("--seed 0 -s 25 --words", [two_seeds])
    expect_faults("-s 7 -s 07 -o a.svg --out ./a.svg --laps 6", [two_seeds, two_files, laps_range])
    expect read_file("a.svg") is none and read_file("b.svg") is none

    expect run_command("--seed 7 -s7 --out=a.txt -o a.txt --words") == CommandResult {}
    expect read_file("a.txt") == run_command("--seed 7 --words").stdout
  })
}

// Two good values, by the word that the help has for an option's value.
table two_values(option: Str, word: Str) -> (Str, Str) {
  "--laps" | _        => ("7", "8")
  _        | "N"      => ("60", "61")
  _        | "FILE"   => ("one", "other")
  _        | "CITY"   => ("Paris", "Rome")
  _        | "THINGS" => ("bear", "hat")
  _        | "PEOPLE" => ("bride", "guard")
  _        | _        => panic("a new kind of value needs a row")
}

test "no option in the help drops one of two values: both are used, or the run is refused"
    with scenarios {
  with_tool(() => {
    var tried = 0, dropping = List<Text>()
    for line in run_command("--help").stdout.lines() {
      [.., option, word] = line.trim().cut_text("  ").0.words().list() else continue
      if not option.starts_with("--") { continue }

      tried += 1
      (one, other) = two_values(option, word)
      rest = if option == "--seed" { "--words" } else { "--seed 0 --words" }
      both = run_command("{rest} {option} {one} {option} {other}")
      is_refused = both.exit_code == 2 and both.stdout == "" and both.stderr.contains(option)
      if not (is_refused or (both.stdout.contains(one) and both.stdout.contains(other))) {
        dropping.push(option)
      }
    }

    expect tried >= 8
    expect dropping == []
  })
}
