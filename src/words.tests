// Some seeds' own stories, as the program tells them in words.
import server/scenarios
import ./tool { expect_told, seed_0_laps }

test "a bear is earned by a worn handle, and isn't said to hold it" with scenarios {
  expect_told(
    "--seed 557",
    """
      A suitcase for Oslo goes round and round in Osaka.
      1. A nurse gave it a bear: "A handle worn so bare has earned a bear."
      2. A sailor stood it upright: "You have a visitor! Sit up and say hello."
      3. A cleaner put the bear back: "Standing all by yourself! Too big for a bear now."
      4. A grandmother wrapped it in a scarf: "They took your bear? This is a sort of hug."
      5. A cellist tied a ribbon to its handle: "Lovely scarf. I know just the ribbon for it."
      6. A chef took its scarf off: "A bow and a scarf? You're all knots."
      7. A tourist laid it down to rest: "Fragile, it says. You're safer lying down."
      8. A tailor untied its bow: "You'll never sleep with a bow in."
      Everything is as it began.
      """,
  )
}

test "an umbrella isn't said to be on the handle, whether the suitcase lies or stands"
    with scenarios {
  expect_told(
    "--seed 65",
    """
      A suitcase for Malta goes round and round in Malmo.
      1. A painter tied a ribbon to its handle: "Standing so nicely! You get a prize ribbon."
      2. A grandmother gave it a bear: "Tied up like a present, and no present for you?"
      3. A cleaner laid it down to rest: "Got your bear? Then it's bedtime."
      4. A guard put an umbrella over it: "Lying out like that, you'll need some shade."
      5. A nun untied its bow: "An umbrella and a bow? That's a lot to carry."
      6. A pilot put the umbrella away: "A worn handle! You're too old to carry umbrellas."
      7. A sailor put the bear back: "They took your umbrella! The bear will get wet."
      8. A bride stood it upright: "Bear's on the shelf, so it's morning. Up you get."
      Everything is as it began.
      """,
  )

  expect_told(
    "--seed 25",
    """
      A suitcase for Basra goes round and round in Basel.
      1. A cellist tied a ribbon to its handle: "Standing so nicely! You get a prize ribbon."
      2. A tourist put an umbrella over it: "That bow must never get wet."
      3. A climber wrapped it in a scarf: "Umbrella up? Then it's scarf weather."
      4. A guard untied its bow: "That bow will snag your nice scarf."
      5. A gardener put the umbrella away: "A worn handle! You're too old to carry umbrellas."
      6. A cleaner laid it down to rest: "No umbrella to hold now. Have a lie down."
      7. A painter took its scarf off: "Never sleep in a scarf. You might choke."
      8. A grandmother stood it upright: "Fragile, it says, and this way up."
      Everything is as it began.
      """,
  )
}

test "a suitcase that's lying on the carousel isn't said to be on the floor" with scenarios {
  expect_told(
    "--seed 2",
    """
      A suitcase for Dhaka goes round and round in Dakar.
      1. A tourist lent it sunglasses: "Strap hanging out. Best not be recognised."
      2. A gardener stood it upright: "Sunglasses! A film star can't be seen lying down."
      3. A child gave it a flower: "Standing there waiting for someone? Take a flower."
      4. A chef bound its strap with a ribbon: "A flower for your date, and your strap torn!"
      5. A tailor took its sunglasses off: "A bandage? Let me look at your eyes."
      6. A cleaner laid it down to rest: "Look at those tired clasps. Bed."
      7. A guard put its flower in water: "Laid out with a flower? It's not your funeral."
      8. A nurse took the ribbon off its strap: "No flower to hold in now. Let's ease that strap."
      Everything is as it began.
      """,
  )

  expect_told(
    "--seed 14",
    """
      A suitcase for Riga goes round and round in Rio.
      1. A cleaner lent it sunglasses: "Strap hanging out. Best not be recognised."
      2. A nurse gave it a hat: "Sunglasses? In that much sun, you need a hat."
      3. A climber stood it upright: "A hat! A gentleman, and left lying about."
      4. A bride tied a ribbon to its handle: "Standing so nicely! You get a prize ribbon."
      5. A grandmother mended its strap with the bow: "A good ribbon, and a strap that needs it more."
      6. A painter took its sunglasses off: "A bandage? Let me look at your eyes."
      7. A tourist laid it down to rest: "Look at those tired clasps. Bed."
      8. A nun took its hat off: "Having a lie down? No hats in bed."
      9. A sailor took the ribbon off its strap: "The dent's up here. They bandaged the wrong end."
      Everything is as it began.
      """,
  )
}

test "large seeds have their stories too" with scenarios {
  expect_told(
    "--seed 115315200",
    "A suitcase for Corfu goes round and round in Cork.\n{seed_0_laps}",
  )

  expect_told(
    "--seed 18446744073709551615",
    """
      A suitcase for Turin goes round and round in Tunis.
      1. A child gave it a flower: "Standing there waiting for someone? Take a flower."
      2. A painter tied a ribbon to its handle: "A flower! Is it a wedding? You need a ribbon."
      3. A guard mended its strap with the bow: "A good ribbon, and a strap that needs it more."
      4. A chef laid it down to rest: "A bandage! You ought to be lying down."
      5. A climber took the ribbon off its strap: "You'll rest better with that strap undone."
      6. A cleaner put its flower in water: "With that strap loose, you'll drop your flower."
      7. A tourist stood it upright: "Stand up, and you can see your flower from here."
      Everything is as it began.
      """,
  )
}
