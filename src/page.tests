import ./player { bounds }
import ./screenings { Screening, region }

test "the suitcase is in the wrong city, and its label and its owner are of the right one" {
  story = Story(u64(each(0..12)))
  screening = Screening(story)
  (right, wrong) = (story.right_city, story.wrong_city)

  hall = screening.legible(:hall)
  expect hall.has("no. {story.seed}")
  expect hall.join(" ").contains("Welcome to {wrong.upper_ascii()} ")
  expect screening.legible(:inset) == ["Meanwhile, in {right}", "the owner"]
  expect screening.legible(:margin).has("Label says {right}. This is {wrong}.")

  // The only place in the hall that names the right city is the suitcase.
  player = screening.player
  [label] = player.writing().filter(line => {
    line.words == right.upper_ascii() and region(player.outline(line.mark, 0)[0]) == :hall
  }) else panic("the suitcase has one label")

  expect player.place(label.mark, 0) == player.place(screening.only(luggage.dent()), 0)
  expect player.share_seen(label.mark, 0) == 1.0
}

test "the lost property starts on a rack, and the suitcase rides a carousel past a vent" {
  screening = Screening(Story(u64(each(0..3))))
  player = screening.player
  expect screening.legible(:hall).has("LOST PROPERTY") and screening.legible(:hall).has("air con.")

  // Only the shelf and the hooks below it can hold anything.
  rack = player.outline(screening.only(hall.rack()), 0).filter(at => 550.0 < at.y < 577.0)
  for thing in props.all {
    drawn = screening.only(props.folded_part(thing) else props.rigid_part(thing))
    expect player.share_seen(drawn, 0) > 0.9

    // The umbrella hangs by its handle, and not by the part that folds.
    resting = if thing == :umbrella { screening.only(props.rigid_part(thing)) } else { drawn }
    expect player.outline(resting, 0).any(at => rack.any(wood => wood.distance(at) < 2.0))
  }

  belt = bounds(player.outline(screening.only(carousel.running(screening.film.tempo)), 0))
  for frame in screening.film.frames {
    at = frame.ground.at
    expect belt.low.x < at.x < belt.high.x and belt.low.y < at.y < belt.high.y
  }
}
