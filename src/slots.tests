// What --seconds changes, and what it leaves alone.
import server/scenarios { CommandResult, read_file, run_command }
import ./screenings { Screening, fitted, made_to_order, region }
import ./story { Story }
import ./tool { drawn_seed, expect_told, seed_0_laps, with_tool }

// The lengths of a picture's animations, apart from the dashes that slide round within the loop.
fn loop_lengths(svg: Str) -> List<Text> {
  keyed = svg.split('<').filter(tag => tag.contains("keyTimes="))
  Set.of(keyed.map(tag => Text((tag.cut_text("dur='").1 else "").cut('\'').0))).keys()
}

test "a loop lasts as long as its slot, with or without a seed or wishes" with scenarios {
  with_tool(() => {
    for arguments in ["", "--seed 0", "--with bear --laps 9", "--seed 38 --cast nun:hat"] {
      for seconds in [60, 91, 300] {
        drawn = run_command("{arguments} --seconds {seconds}").stdout
        expect loop_lengths(drawn) == ["{seconds}s"]
      }
    }

    expect loop_lengths(run_command("--seconds 90 --seconds 90").stdout) == ["90s"]
    expect loop_lengths(run_command("--seed 0").stdout) == ["117.8s"]
  })
}

test "a loop that already lasts as long as its slot is left as it is" with scenarios {
  with_tool(() => {
    expect run_command("--seed 38 --seconds 150 --out own.svg") == CommandResult {}
    expect read_file("own.svg") == run_command("--seed 38").stdout
  })
}

test "a slot changes nothing of a story in words" with scenarios {
  expect_told(
    "--seed 0 --seconds 60",
    "A suitcase for Malmo goes round and round in Malta.\n{seed_0_laps}",
  )
}

test "a slot changes nothing of a story that's made to order" with scenarios {
  expect_told(
    "--seed 0 --for Tromsø --cast sailor --cast nurse:scarf --seconds 300",
    """
      A suitcase for Tromsø goes round and round in Malta.
      1. A pilot stood it upright: "Fragile, it says, and this way up."
      2. A child tied a ribbon to its handle: "Standing so nicely! You get a prize ribbon."
      3. A cleaner laid it down to rest: "A bow! Been to a party? You must be worn out."
      4. A nun mended its strap with the bow: "Collapsed! It's the strap. This bow will mend it."
      5. A nurse wrapped it in a scarf: "Anyone in a bandage must be kept warm."
      6. A sailor took the ribbon off its strap: "The scarf will hold you. No need for this knot."
      7. A chef took its scarf off: "One loose end is enough. I'll hang up the scarf."
      Everything is as it began.
      """,
  )
}

test "a slot doesn't mark a picture as made to order, or hide that it is" with scenarios {
  with_tool(() => {
    fitted = run_command("--seed 0 --seconds 90").stdout
    expect drawn_seed(fitted) == 0 and not fitted.contains("to order")
    ordered = run_command("--seed 0 --for Malmö --seconds 90").stdout
    expect ordered.contains("aria-label='no. 0, to order'")
  })
}

test "outside the margin, a fitted loop shows just what the usual one does, as far through it" {
  story = each(Story(38), made_to_order())
  (usual, in_slot) = (Screening(story), fitted(story, each(60, 97, 300)))
  expect in_slot.player.all_marks().size == usual.player.all_marks().size
  for mark in usual.player.all_marks() {
    start = usual.player.outline(mark, 0).first() else usual.player.place(mark, 0).origin
    if region(start) == :margin { continue }

    expect in_slot.player.outline(mark, 0) == usual.player.outline(mark, 0)
    for tick in 0..usual.film.frames.size by 97 {
      expect in_slot.player.place(mark, tick) == usual.player.place(mark, tick)
      expect in_slot.player.opacity(mark, tick) == usual.player.opacity(mark, tick)
    }
  }
}
