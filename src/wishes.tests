// What the program makes of wishes that it grants.
import server/scenarios { CommandResult, read_file, run_command }
import ./player { Player }
import ./tool { expect_told, seed_0_laps, with_tool }

test "cities are told as they were typed" with scenarios {
  expect_told(
    `--seed 0 --for "São Paulo" --in "St. John's"`,
    "A suitcase for São Paulo goes round and round in St. John's.\n{seed_0_laps}",
  )
}

test "a city that's taken gives way, even if it was typed in capitals" with scenarios {
  expect_told(
    "--seed 0 --for MALTA",
    "A suitcase for MALTA goes round and round in Malmo.\n{seed_0_laps}",
  )
}

test "a story that has the things and the length is kept, and a taken city gives way"
    with scenarios {
  expect_told(
    "--seed 0 --in Malmö --with scarf,ribbon --laps 7",
    "A suitcase for Malta goes round and round in Malmö.\n{seed_0_laps}",
  )
}

test "a story that lacks the things or the length gives way to one that has them" with scenarios {
  expect_told(
    "--seed 0 --with bear --laps 9",
    """
      A suitcase for Malmo goes round and round in Malta.
      1. A pilot tied a ribbon to its handle: "Standing so nicely! You get a prize ribbon."
      2. A child gave it a bear: "Tied up like a present, and no present for you?"
      3. A cleaner laid it down to rest: "Got your bear? Then it's bedtime."
      4. A nurse mended its strap with the bow: "Collapsed! It's the strap. This bow will mend it."
      5. A nun wrapped it in a scarf: "Anyone in a bandage must be kept warm."
      6. A sailor took the ribbon off its strap: "The scarf will hold you. No need for this knot."
      7. A chef took its scarf off: "One loose end is enough. I'll hang up the scarf."
      8. A cellist put the bear back: "Fragile, it says. No playing with bears."
      9. A gardener stood it upright: "Bear's on the shelf, so it's morning. Up you get."
      Everything is as it began.
      """,
  )
}

test "a giver swaps laps, and a missing stranger replaces the earliest who isn't named"
    with scenarios {
  expect_told(
    "--seed 557 --cast pilot,grandmother:bear,sailor",
    """
      A suitcase for Oslo goes round and round in Osaka.
      1. A grandmother gave it a bear: "A handle worn so bare has earned a bear."
      2. A sailor stood it upright: "You have a visitor! Sit up and say hello."
      3. A pilot put the bear back: "Standing all by yourself! Too big for a bear now."
      4. A nurse wrapped it in a scarf: "They took your bear? This is a sort of hug."
      5. A cellist tied a ribbon to its handle: "Lovely scarf. I know just the ribbon for it."
      6. A chef took its scarf off: "A bow and a scarf? You're all knots."
      7. A tourist laid it down to rest: "Fragile, it says. You're safer lying down."
      8. A tailor untied its bow: "You'll never sleep with a bow in."
      Everything is as it began.
      """,
  )
}

test "all the wishes work together" with scenarios {
  expect_told(
    "--seed 65 --for Glasgow --cast painter,child:ribbon,nun:umbrella --with bear,umbrella --laps 8",
    """
      A suitcase for Glasgow goes round and round in Malmo.
      1. A child tied a ribbon to its handle: "Standing so nicely! You get a prize ribbon."
      2. A painter gave it a bear: "Tied up like a present, and no present for you?"
      3. A cleaner laid it down to rest: "Got your bear? Then it's bedtime."
      4. A nun put an umbrella over it: "Lying out like that, you'll need some shade."
      5. A guard untied its bow: "An umbrella and a bow? That's a lot to carry."
      6. A pilot put the umbrella away: "A worn handle! You're too old to carry umbrellas."
      7. A sailor put the bear back: "They took your umbrella! The bear will get wet."
      8. A bride stood it upright: "Bear's on the shelf, so it's morning. Up you get."
      Everything is as it began.
      """,
  )
}

test "a picture is marked as made to order only if the wishes changed it" with scenarios {
  with_tool(() => {
    own = run_command("--seed 0").stdout
    expect own.contains("aria-label='no. 0'")
    expect run_command("--seed 0 --for Malmo --in Malta").stdout == own
    expect run_command("--seed 0 --for Malmö").stdout.contains("aria-label='no. 0, to order'")
  })
}

test "a picture that's made to order shows what was wished for, printed or saved" with scenarios {
  wished = `--seed 0 --for "São José dos Campos" --in "Newcastle upon Tyne" `
    + "--cast cellist:bear,child:umbrella --laps 9"

  with_tool(() => {
    expect run_command("{wished} --out gift.svg") == CommandResult {}
    saved = read_file("gift.svg") else panic("it was saved")
    expect saved == run_command(wished).stdout
    expect saved.contains("A cellist gave it a bear") and saved.contains("A child put an umbrella")

    writing = Player(saved).writing().map(line => line.words)
    expect writing.any(words => words.starts_with("9. a "))
    for words in [
      "no. 0, to order",
      "NEWCASTLE UPON TYNE",
      "SÃO JOSÉ",
      "DOS CAMPOS",
      "Meanwhile, in São José dos Campos",
      "Label says São José dos Campos.",
      "This is Newcastle upon Tyne.",
    ] {
      expect writing.has(words)
    }
  })
}
