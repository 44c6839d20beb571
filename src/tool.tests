// Runs the real main on a simulated machine, for the tests of what a user types and sees.
import server/scenarios { CommandResult, run_command }
import ./main
import ./player { Player }

pub fn with_tool(scene: fn()) { scenarios.run(main.main, autostart: false, scene) }

// Checks all that a run prints with --words.
pub fn expect_told(arguments: Str, words: Str) {
  with_tool(() => {
    expect run_command("{arguments} --words") == CommandResult { stdout: "{words}\n" }
  })
}

// Seed 0's own story, after the line that names its cities.
pub const seed_0_laps = """
  1. A pilot stood it upright: "Fragile, it says, and this way up."
  2. A child tied a ribbon to its handle: "Standing so nicely! You get a prize ribbon."
  3. A cleaner laid it down to rest: "A bow! Been to a party? You must be worn out."
  4. A nurse mended its strap with the bow: "Collapsed! It's the strap. This bow will mend it."
  5. A nun wrapped it in a scarf: "Anyone in a bandage must be kept warm."
  6. A sailor took the ribbon off its strap: "The scarf will hold you. No need for this knot."
  7. A chef took its scarf off: "One loose end is enough. I'll hang up the scarf."
  Everything is as it began.
  """

// The seed that can be read on a picture as it opens.
pub fn drawn_seed(svg: Str) -> u64? {
  player = Player(svg)
  edition = try player.writing().first_where(line => {
    line.words.starts_with("no. ") and player.share_seen(line.mark, 0) == 1.0
  })

  edition.words.trim_prefix("no. ").to_u64()
}
