import ./player { Drawn, bounds }
import ./screenings { region, screenings, with_long_names }

test "in the file, the owner reaches for the gap on every lap, and never for another bag" {
  set_time_limit(300s)
  screenings(screening => {
    player = screening.player
    [space] = screening.copies(gap(screening.look().colour), :inset) else panic("there's one gap")
    bags = other_bags().flat_map(bag => screening.copies(bag, :inset))
    hands = screening.hands().filter(hand => region(player.place(hand, 0).origin) == :inset)
    expect bags.size == other_bags().size and hands.size == 2

    // The hand that reaches is the near one, which is painted last.
    ticks = screening.film.frames.size
    reach = List.filled_by(ticks, tick => player.place(hands[1], tick).origin)
    route = List.filled_by(ticks, tick => player.place(space, tick).origin)
    (arm, belt) = (bounds(reach), bounds(route))
    expect arm.high.x - arm.low.x > 30.0

    for tick, hand in reach {
      expect bags.all(bag => player.place(bag, tick).origin.distance(route[tick]) > 40.0)

      // The arm is out only while the gap is on the near side, and is out furthest as it comes.
      if hand.x > arm.centre().x { expect route[tick].y > belt.centre().y }
      if hand.x > arm.high.x - 4.0 {
        expect route[tick].y > belt.high.y - 6.0 and route[tick].x > arm.low.x
      }
    }

    // While a stranger looks at the suitcase, the owner's hand is where it should have been.
    edge = Drawn { first: space.first + space.count - 1 }
    for timing in screening.film.timings {
      (hand, missing) = (reach[timing.begins], bounds(player.outline(space, timing.begins)))
      expect hand.x > arm.high.x - 4.0
      expect missing.low.x < hand.x < missing.high.x and missing.low.y < hand.y < missing.high.y
      expect player.share_seen(edge, timing.begins) > 0.7
    }
  })
}

test "a long name is written in full, inside the inset" {
  screening = with_long_names()
  player = screening.player
  [drawn] = player.copies(box(0.0, 0.0, 294.0, 226.0, :white)) else panic("there's an inset")
  screening.expect_on(player.card(drawn), "Meanwhile, in {screening.story.right_city}")
}
