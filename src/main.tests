// These tests run the real main on a simulated machine.
import server/scenarios { CommandResult, read_file, run_command }
import ./cast { Role }
import ./player { Player }
import ./tool { with_tool }

test "a seed makes the same thing each time, whether it's printed or saved" with scenarios {
  with_tool(() => {
    printed = run_command("--seed 7")
    expect printed.exit_code == 0 and printed.stderr == ""
    expect run_command("--seed 7 --out saved") == CommandResult {}
    expect read_file("saved") == printed.stdout
    expect printed.stdout == page.svg(Story(7))
    expect run_command("--seed 8").stdout != printed.stdout
  })
}

test "a file that can't be saved is reported" with scenarios {
  with_tool(() => {
    expect run_command("--out missing/saved") == CommandResult {
      exit_code: 1,
      stderr: "suitcase: \"missing/saved\": no such file or folder\n",
    }

    expect run_command("--seed 0 --out missing/zero.svg") == CommandResult {
      exit_code: 1,
      stderr: "suitcase: \"missing/zero.svg\": no such file or folder\n",
    }
  })
}

test "the story is drawn, unless it's asked for in words" with scenarios {
  with_tool(() => {
    drawn = run_command("--seed 0").stdout
    expect drawn.starts_with("<svg ") and drawn.ends_with("</svg>\n")

    told = run_command("--seed 0 --words").stdout.lines()
    expect told[0] == "A suitcase for Malmo goes round and round in Malta."
    expect told[1] == "1. A pilot stood it upright: \"Fragile, it says, and this way up.\""
  })
}

fn expect_words(seed: u64, words: Str) {
  with_tool(() => {
    expect run_command("--seed {seed} --words") == CommandResult { stdout: "{words}\n" }
  })
}

test "a bear is earned by a worn handle, and isn't said to hold it" with scenarios {
  expect_words(557, """
    A suitcase for Oslo goes round and round in Osaka.
    1. A nurse gave it a bear: "A handle worn so bare has earned a bear."
    2. A sailor stood it upright: "You have a visitor! Sit up and say hello."
    3. A cleaner put the bear back: "Standing all by yourself! Too big for a bear now."
    4. A grandmother wrapped it in a scarf: "They took your bear? This is a sort of hug."
    5. A cellist tied a ribbon to its handle: "Lovely scarf. I know just the ribbon for it."
    6. A chef took its scarf off: "A bow and a scarf? You're all knots."
    7. A tourist laid it down to rest: "Fragile, it says. You're safer lying down."
    8. A tailor untied its bow: "You'll never sleep with a bow in."
    Everything is as it began.
    """)
}

test "an umbrella isn't said to be on the handle, whether the suitcase lies or stands"
    with scenarios {
  expect_words(65, """
    A suitcase for Malta goes round and round in Malmo.
    1. A painter tied a ribbon to its handle: "Standing so nicely! You get a prize ribbon."
    2. A grandmother gave it a bear: "Tied up like a present, and no present for you?"
    3. A cleaner laid it down to rest: "Got your bear? Then it's bedtime."
    4. A guard put an umbrella over it: "Lying out like that, you'll need some shade."
    5. A nun untied its bow: "An umbrella and a bow? That's a lot to carry."
    6. A pilot put the umbrella away: "A worn handle! You're too old to carry umbrellas."
    7. A sailor put the bear back: "They took your umbrella! The bear will get wet."
    8. A bride stood it upright: "Bear's on the shelf, so it's morning. Up you get."
    Everything is as it began.
    """)

  expect_words(25, """
    A suitcase for Basra goes round and round in Basel.
    1. A cellist tied a ribbon to its handle: "Standing so nicely! You get a prize ribbon."
    2. A tourist put an umbrella over it: "That bow must never get wet."
    3. A climber wrapped it in a scarf: "Umbrella up? Then it's scarf weather."
    4. A guard untied its bow: "That bow will snag your nice scarf."
    5. A gardener put the umbrella away: "A worn handle! You're too old to carry umbrellas."
    6. A cleaner laid it down to rest: "No umbrella to hold now. Have a lie down."
    7. A painter took its scarf off: "Never sleep in a scarf. You might choke."
    8. A grandmother stood it upright: "Fragile, it says, and this way up."
    Everything is as it began.
    """)
}

test "a suitcase that's lying on the carousel isn't said to be on the floor" with scenarios {
  expect_words(2, """
    A suitcase for Dhaka goes round and round in Dakar.
    1. A tourist lent it sunglasses: "Strap hanging out. Best not be recognised."
    2. A gardener stood it upright: "Sunglasses! A film star can't be seen lying down."
    3. A child gave it a flower: "Standing there waiting for someone? Take a flower."
    4. A chef bound its strap with a ribbon: "A flower for your date, and your strap torn!"
    5. A tailor took its sunglasses off: "A bandage? Let me look at your eyes."
    6. A cleaner laid it down to rest: "Look at those tired clasps. Bed."
    7. A guard put its flower in water: "Laid out with a flower? It's not your funeral."
    8. A nurse took the ribbon off its strap: "No flower to hold in now. Let's ease that strap."
    Everything is as it began.
    """)

  expect_words(14, """
    A suitcase for Riga goes round and round in Rio.
    1. A cleaner lent it sunglasses: "Strap hanging out. Best not be recognised."
    2. A nurse gave it a hat: "Sunglasses? In that much sun, you need a hat."
    3. A climber stood it upright: "A hat! A gentleman, and left lying about."
    4. A bride tied a ribbon to its handle: "Standing so nicely! You get a prize ribbon."
    5. A grandmother mended its strap with the bow: "A good ribbon, and a strap that needs it more."
    6. A painter took its sunglasses off: "A bandage? Let me look at your eyes."
    7. A tourist laid it down to rest: "Look at those tired clasps. Bed."
    8. A nun took its hat off: "Having a lie down? No hats in bed."
    9. A sailor took the ribbon off its strap: "The dent's up here. They bandaged the wrong end."
    Everything is as it began.
    """)
}

test "a seed may begin with zeros, and be given twice" with scenarios {
  with_tool(() => {
    expect run_command("--seed 007 --words") == run_command("--seed 7 --words")
    expect run_command("-s 025 --seed=025 --words") == run_command("--seed 25 --words")
  })
}

test "large seeds have their stories too" with scenarios {
  expect_words(115315200, """
    A suitcase for Corfu goes round and round in Cork.
    1. A pilot stood it upright: "Fragile, it says, and this way up."
    2. A child tied a ribbon to its handle: "Standing so nicely! You get a prize ribbon."
    3. A cleaner laid it down to rest: "A bow! Been to a party? You must be worn out."
    4. A nurse mended its strap with the bow: "Collapsed! It's the strap. This bow will mend it."
    5. A nun wrapped it in a scarf: "Anyone in a bandage must be kept warm."
    6. A sailor took the ribbon off its strap: "The scarf will hold you. No need for this knot."
    7. A chef took its scarf off: "One loose end is enough. I'll hang up the scarf."
    Everything is as it began.
    """)

  expect_words(18446744073709551615, """
    A suitcase for Turin goes round and round in Tunis.
    1. A child gave it a flower: "Standing there waiting for someone? Take a flower."
    2. A painter tied a ribbon to its handle: "A flower! Is it a wedding? You need a ribbon."
    3. A guard mended its strap with the bow: "A good ribbon, and a strap that needs it more."
    4. A chef laid it down to rest: "A bandage! You ought to be lying down."
    5. A climber took the ribbon off its strap: "You'll rest better with that strap undone."
    6. A cleaner put its flower in water: "With that strap loose, you'll drop your flower."
    7. A tourist stood it upright: "Stand up, and you can see your flower from here."
    Everything is as it began.
    """)
}

// The seed that a story in words begins by telling.
fn told_seed(words: Str) -> u64? {
  line = words.cut('\n').0
  (try (try line.strip_prefix("Seed ")).strip_suffix(".")).to_u64()
}

test "a story in words begins with the seed that was picked for it" with scenarios {
  with_tool(() => {
    expect run_command("--words --out story.txt") == CommandResult {}
    saved = read_file("story.txt") else panic("the story was saved")
    seed = told_seed(saved) else panic("the story should tell its seed")
    expect saved == "Seed {seed}.\n" + run_command("--seed {seed} --words").stdout
  })
}

// The seed that can be read on a picture as it opens.
fn drawn_seed(svg: Str) -> u64? {
  player = Player(svg)
  (_, label) = try player.marks_with("aria-label").first_where(((mark, words)) => {
    words.starts_with("no. ") and player.share_seen(mark, 0) == 1.0
  })

  label.trim_prefix("no. ").to_u64()
}

test "whatever is made without a seed tells one that makes it again" with scenarios {
  (in_words, is_saved) = (each(false, true), each(false, true))
  form = if in_words { "--words" } else { "" }
  with_tool(() => {
    for _ in 0..3 {
      ran = run_command(if is_saved { "{form} --out saved" } else { Text(form) })
      expect ran.exit_code == 0 and ran.stderr == "" and ran.stdout.is_empty() == is_saved

      made = if is_saved { read_file("saved") else panic("it was saved") } else { ran.stdout }
      told = if in_words { told_seed(made) } else { drawn_seed(made) }
      seed = told else panic("the story should tell its seed")
      again = run_command("{form} --seed {seed}").stdout
      expect made == if in_words { "Seed {seed}.\n{again}" } else { again }
      expect not again.contains("Seed")
    }
  })
}

// Seed 0's own story, after the line that names its cities.
const seed_0_laps = """
  1. A pilot stood it upright: "Fragile, it says, and this way up."
  2. A child tied a ribbon to its handle: "Standing so nicely! You get a prize ribbon."
  3. A cleaner laid it down to rest: "A bow! Been to a party? You must be worn out."
  4. A nurse mended its strap with the bow: "Collapsed! It's the strap. This bow will mend it."
  5. A nun wrapped it in a scarf: "Anyone in a bandage must be kept warm."
  6. A sailor took the ribbon off its strap: "The scarf will hold you. No need for this knot."
  7. A chef took its scarf off: "One loose end is enough. I'll hang up the scarf."
  Everything is as it began.
  """

fn expect_told(arguments: Str, words: Str) {
  with_tool(() => {
    expect run_command("{arguments} --words") == CommandResult { stdout: "{words}\n" }
  })
}

test "cities are told as they were typed" with scenarios {
  expect_told(
    `--seed 0 --for "São Paulo" --in "St. John's"`,
    "A suitcase for São Paulo goes round and round in St. John's.\n{seed_0_laps}",
  )
}

test "a picture is marked as made to order only if the wishes changed it" with scenarios {
  with_tool(() => {
    own = run_command("--seed 0").stdout
    expect own.contains("aria-label='no. 0'")
    expect run_command("--seed 0 --for Malmo --in Malta").stdout == own
    expect run_command("--seed 0 --for Malmö").stdout.contains("aria-label='no. 0, to order'")
  })
}

test "a story that has the things and the length is kept, and a taken city gives way"
    with scenarios {
  expect_told(
    "--seed 0 --in Malmö --with scarf,ribbon --laps 7",
    "A suitcase for Malta goes round and round in Malmö.\n{seed_0_laps}",
  )
}

test "a city that's taken gives way, even if it was typed in capitals" with scenarios {
  expect_told(
    "--seed 0 --for MALTA",
    "A suitcase for MALTA goes round and round in Malmo.\n{seed_0_laps}",
  )
}

test "a story that lacks the things or the length gives way to one that has them" with scenarios {
  expect_told(
    "--seed 0 --with bear --laps 9",
    """
      A suitcase for Malmo goes round and round in Malta.
      1. A pilot tied a ribbon to its handle: "Standing so nicely! You get a prize ribbon."
      2. A child gave it a bear: "Tied up like a present, and no present for you?"
      3. A cleaner laid it down to rest: "Got your bear? Then it's bedtime."
      4. A nurse mended its strap with the bow: "Collapsed! It's the strap. This bow will mend it."
      5. A nun wrapped it in a scarf: "Anyone in a bandage must be kept warm."
      6. A sailor took the ribbon off its strap: "The scarf will hold you. No need for this knot."
      7. A chef took its scarf off: "One loose end is enough. I'll hang up the scarf."
      8. A cellist put the bear back: "Fragile, it says. No playing with bears."
      9. A gardener stood it upright: "Bear's on the shelf, so it's morning. Up you get."
      Everything is as it began.
      """,
  )
}

test "a giver swaps laps, and a missing stranger replaces the earliest who isn't named"
    with scenarios {
  expect_told(
    "--seed 557 --cast pilot,grandmother:bear,sailor",
    """
      A suitcase for Oslo goes round and round in Osaka.
      1. A grandmother gave it a bear: "A handle worn so bare has earned a bear."
      2. A sailor stood it upright: "You have a visitor! Sit up and say hello."
      3. A pilot put the bear back: "Standing all by yourself! Too big for a bear now."
      4. A nurse wrapped it in a scarf: "They took your bear? This is a sort of hug."
      5. A cellist tied a ribbon to its handle: "Lovely scarf. I know just the ribbon for it."
      6. A chef took its scarf off: "A bow and a scarf? You're all knots."
      7. A tourist laid it down to rest: "Fragile, it says. You're safer lying down."
      8. A tailor untied its bow: "You'll never sleep with a bow in."
      Everything is as it began.
      """,
  )
}

test "all the wishes work together" with scenarios {
  expect_told(
    "--seed 65 --for Glasgow --cast painter,child:ribbon,nun:umbrella --with bear,umbrella --laps 8",
    """
      A suitcase for Glasgow goes round and round in Malmo.
      1. A child tied a ribbon to its handle: "Standing so nicely! You get a prize ribbon."
      2. A painter gave it a bear: "Tied up like a present, and no present for you?"
      3. A cleaner laid it down to rest: "Got your bear? Then it's bedtime."
      4. A nun put an umbrella over it: "Lying out like that, you'll need some shade."
      5. A guard untied its bow: "An umbrella and a bow? That's a lot to carry."
      6. A pilot put the umbrella away: "A worn handle! You're too old to carry umbrellas."
      7. A sailor put the bear back: "They took your umbrella! The bear will get wet."
      8. A bride stood it upright: "Bear's on the shelf, so it's morning. Up you get."
      Everything is as it began.
      """,
  )
}

test "the help lists the strangers and the things" with scenarios {
  with_tool(() => {
    help = run_command("--help").stdout.words().list().join(" ")
    expect help.contains("--for CITY") and not help.contains("repeated")
    expect help.starts_with("usage: suitcase [options] Draws")
    expect help.contains("--seconds N") and help.contains("60 to 300")
    expect help.contains(Role.all.map(role => role.name).join(", "))
    expect help.contains("ribbon, scarf, hat, umbrella, flower, bear, sunglasses")
  })
}

test "the help has a line for each option" with scenarios {
  help = """
    usage: suitcase [options]
    Draws a looping SVG of a lost suitcase, and the strangers who look after it.
      -s, --seed N    which story to tell (a random one if it's left out)
      -o, --out FILE  save to this file, and don't print
      --words         tell the story in words, and don't draw it
      --for CITY      where the suitcase should be
      --in CITY       where it is
      --with THINGS   have these lent, as in bear,hat
      --laps N        how long the story is: 7, 8 or 9
      --cast PEOPLE   include these, as in nurse,cellist:bear (the cellist gives the bear)
      --seconds N     play faster or slower, so that a loop lasts this long: 60 to 300
      -h, --help
    things: ribbon, scarf, hat, umbrella, flower, bear, sunglasses
    strangers: pilot, child, cleaner, nurse, nun, sailor, chef, cellist, gardener, tailor, grandmother, bride, guard, climber, tourist, painter
    """

  with_tool(() => {
    for arguments in ["--help", "--laps 6 -h", "--for --out -x --help"] {
      expect run_command(arguments) == CommandResult { stdout: "{help}\n" }
    }
  })
}

test "the ticket's present is saved, and is the same each time" with scenarios {
  wished = `--seed 0 --for "São José dos Campos" --in "Newcastle upon Tyne" `
    + "--cast cellist:bear,child:umbrella --laps 9"

  with_tool(() => {
    expect run_command("{wished} --out gift.svg") == CommandResult {}
    saved = read_file("gift.svg") else panic("it was saved")
    expect saved == run_command(wished).stdout
    expect saved.contains("A cellist gave it a bear") and saved.contains("A child put an umbrella")

    writing = Player(saved).marks_with("aria-label").map(mark => mark.1)
    expect writing.any(words => words.starts_with("9. a "))
    for words in [
      "no. 0, to order",
      "NEWCASTLE UPON TYNE",
      "SÃO JOSÉ",
      "DOS CAMPOS",
      "Meanwhile, in São José dos Campos",
      "Label says São José dos Campos.",
      "This is Newcastle upon Tyne.",
    ] {
      expect writing.has(words)
    }
  })
}

test "a slot changes nothing of a story in words" with scenarios {
  expect_told(
    "--seed 0 --seconds 60",
    "A suitcase for Malmo goes round and round in Malta.\n{seed_0_laps}",
  )
}

test "a slot changes nothing of a story that's made to order" with scenarios {
  expect_told(
    "--seed 0 --for Tromsø --cast sailor --cast nurse:scarf --seconds 300",
    """
      A suitcase for Tromsø goes round and round in Malta.
      1. A pilot stood it upright: "Fragile, it says, and this way up."
      2. A child tied a ribbon to its handle: "Standing so nicely! You get a prize ribbon."
      3. A cleaner laid it down to rest: "A bow! Been to a party? You must be worn out."
      4. A nun mended its strap with the bow: "Collapsed! It's the strap. This bow will mend it."
      5. A nurse wrapped it in a scarf: "Anyone in a bandage must be kept warm."
      6. A sailor took the ribbon off its strap: "The scarf will hold you. No need for this knot."
      7. A chef took its scarf off: "One loose end is enough. I'll hang up the scarf."
      Everything is as it began.
      """,
  )
}

// The lengths of a picture's animations, apart from the dashes that slide round within the loop.
fn loop_lengths(svg: Str) -> List<Text> {
  keyed = svg.split('<').filter(tag => tag.contains("keyTimes="))
  Set.of(keyed.map(tag => Text((tag.cut_text("dur='").1 else "").cut('\'').0))).keys()
}

test "a loop lasts as long as its slot, with or without a seed or wishes" with scenarios {
  with_tool(() => {
    for arguments in ["", "--seed 0", "--with bear --laps 9", "--seed 38 --cast nun:hat"] {
      for seconds in [60, 91, 300] {
        drawn = run_command("{arguments} --seconds {seconds}").stdout
        expect loop_lengths(drawn) == ["{seconds}s"]
      }
    }

    expect loop_lengths(run_command("--seconds 90 --seconds 90").stdout) == ["90s"]
    expect loop_lengths(run_command("--seed 0").stdout) == ["117.8s"]
  })
}

test "a loop that already lasts as long as its slot is left as it is" with scenarios {
  with_tool(() => {
    expect run_command("--seed 38 --seconds 150 --out own.svg") == CommandResult {}
    expect read_file("own.svg") == run_command("--seed 38").stdout
  })
}

test "a slot doesn't mark a picture as made to order, or hide that it is" with scenarios {
  with_tool(() => {
    fitted = run_command("--seed 0 --seconds 90").stdout
    expect drawn_seed(fitted) == 0 and not fitted.contains("to order")
    ordered = run_command("--seed 0 --for Malmö --seconds 90").stdout
    expect ordered.contains("aria-label='no. 0, to order'")
  })
}
