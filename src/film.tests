import ./cast { Role }
import ./showings { Encounter, storylines, encounter, showings }

test "the last frame is the first, and the belt's slats line up too" {
  set_time_limit(300s)
  showings(showing => {
    frames = showing.film.frames
    expect frames[frames.size - 1] == frames[0]
    expect frames.size % carousel.ticks_per_slat == 0
  })
}

test "each stranger finds and leaves the picture as the story says" {
  set_time_limit(300s)
  showings(showing => {
    for lap, visit in showing.visits {
      timing = showing.film.timings[lap]
      for (tick, scene) in [(timing.begins, visit.found), (timing.released, visit.left())] {
        frame = showing.film.frames[tick]
        expect frame.lap == lap and frame.angle == F64(luggage.tilt(scene.suitcase))
        for thing in props.all {
          (prop, spot) = (frame.prop(thing), scene.spot(thing))
          expect prop.spot == spot
          expect prop.placement == props.anchor(spot, frame.ground, frame.angle)
          expect prop.unfolded == if props.unfolded_part(spot) is none { 0.0 } else { 1.0 }
        }
      }
    }
  })
}

// Where a point of the page is, as seen from the suitcase.
fn Frame.aboard(self, at: Point) -> Point {
  suitcase = @suitcase()
  at.minus(suitcase.at).turned(-suitcase.angle).times(1.0 / suitcase.scale)
}

test "nothing moves, turns or unfolds without a hand on it, unless the belt carries it" {
  set_time_limit(300s)
  showings(showing => {
    frames = showing.film.frames
    sizes = showing.visits.map(visit => costume.of(visit.role).size)
    for tick, now in frames {
      before = frames[(tick - 1).floor_mod(frames.size)]
      hand = hand_on_page(now.pose, sizes[now.lap])

      is_on_belt = now.ground.at.y <= carousel.place(0.0).at.y
      if now.angle != before.angle or (now.ground != before.ground and not is_on_belt) {
        expect now.aboard(hand).x.abs() <= 42.0 and now.aboard(hand).y.abs() <= 79.0
      }

      for i, prop in now.props {
        (is_at, was_at) = (prop.placement.at, before.props[i].placement.at)

        // What's lent goes on and off the belt with the suitcase, so it has to be fixed to it.
        stays_put = if prop.spot.is_lent {
          now.aboard(is_at).distance(before.aboard(was_at)) < 0.001
        } else {
          prop.placement == before.props[i].placement
        }

        if prop.unfolded != before.props[i].unfolded or not stays_put {
          expect hand.distance(is_at) < 10.0
        }
      }
    }
  })
}

test "nothing jumps, and strangers only change places off the page" {
  set_time_limit(300s)
  showings(showing => {
    frames = showing.film.frames
    for tick, now in frames {
      before = frames[(tick - 1).floor_mod(frames.size)]
      expect now.ground.at.distance(before.ground.at) < 13.0
      expect (now.angle - before.angle).abs() < 5.0
      expect (now.pose.x - before.pose.x).abs() < 14.0
      expect now.pose.hand.distance(before.pose.hand) < 45.0
      if now.lap != before.lap { expect before.pose.x <= -90.0 }
      for i, prop in now.props {
        expect prop.placement.at.distance(before.props[i].placement.at) < 35.0
        expect (prop.placement.angle - before.props[i].placement.angle).abs() < 32.0
        expect (prop.unfolded - before.props[i].unfolded).abs() < 0.12
      }
    }
  })
}

test "even the child can reach everything" {
  set_time_limit(300s)
  showings(showing => {
    for frame in showing.film.frames { expect frame.pose.skeleton().stretch() < 1.05 }
  })
}

test "the suitcase shivers on just the laps when it has no scarf, and only under the vent" {
  set_time_limit(300s)
  showings(showing => {
    (frames, timings) = (showing.film.frames, showing.film.timings)
    for lap, visit in showing.visits {
      ends = if timings.get(lap + 1) is some(next) { next.begins } else { frames.size }
      shivering = frames[timings[lap].begins..ends].filter(frame => frame.shiver > 0.0)
      expect shivering.any(frame => frame.shiver == 1.0) == visit.left().has(:scarf_on_rack)
      for frame in shivering {
        expect frame.prop(:scarf).spot == :scarf_on_rack
        expect frame.ground.at.y < carousel.centre.y and (frame.ground.at.x - 456.0).abs() < 300.0
      }
    }
  })
}

test "the films that are watched here have every loop, deed, and role in each encounter" {
  all = storylines()
  expect Set.of(all.map(visits => visits.map(visit => visit.deed))).size == 1697

  had = Set.of(all.flat_map(visits => visits.map(encounter)))
  expect Set.of(had.map(one => one.deed)).size == Deed.all.size
  for one in had {
    expect Role.all.all(role => had.has(Encounter { ..one, role }))
  }
}
