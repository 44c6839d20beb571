import random
import ./cast { Role }
import ./figure
import ./film { Timing }
import ./player { Drawn, Player, Transform, Writing, bounds }
import ./reasons
import ./scene { Deed, Sign }
import ./screenings { Screening, region, screenings }
import ./showings { storylines }
import ./story { Story }

test "everything that a stranger might say can be written, in a bubble of one or two lines" {
  var sayings: List<Text> = Role.all.map(role => Text(role.farewell))
  for sign in Sign.all {
    for deed in Deed.all {
      if reasons.reason(sign, deed) is some(words) { sayings.push(words) }
    }
  }

  for words in sayings {
    expect 1 <= bubble(words, 394.0).text().count("aria-label") <= 2
  }
}

// Whether the file puts a drawing where the film does, as nearly as its rounding allows. `share`
// is how much of its width and its height it should have.
fn agrees(played: Transform, filmed: Placement, share: Point = point(1.0, 1.0)) -> Bool {
  [point(0.0, 0.0), point(50.0, 0.0), point(0.0, 50.0)].all(local => {
    played.locate(local).distance(filmed.locate(point(local.x * share.x, local.y * share.y))) < 1.2
  })
}

test "in the file, the suitcase, its strap and its shivers follow the film at every tick" {
  set_time_limit(300s)
  screenings(screening => {
    player = screening.player
    (body, strap) = (screening.only(luggage.dent()), screening.only(luggage.strap_end()))
    shivers = screening.only(luggage.shivers())
    for tick, frame in screening.film.frames {
      expect agrees(player.place(body, tick), frame.suitcase())
      expect player.opacity(body, tick) == 1.0 and player.opacity(strap, tick) == 1.0
      expect agrees(player.place(shivers, tick), frame.ground)
      expect (player.opacity(shivers, tick) - frame.shiver).abs() < 0.04

      // The strap hangs loose, except as far as the ribbon holds it.
      ribbon = frame.prop(:ribbon)
      held = if ribbon.spot == :ribbon_on_strap { ribbon.unfolded } else { 0.0 }
      hinge = Placement { at: luggage.strap_pivot, angle: 78.0 - 78.0 * held }
      expect agrees(player.place(strap, tick), frame.suitcase().carry(hinge))
    }
  })
}

test "in the file, there's one of each thing, which follows the film at every tick" {
  set_time_limit(300s)
  screenings(screening => {
    for thing in Thing.all.filter(one => one != :suitcase) {
      states = screening.film.frames.map(frame => frame.prop(thing))

      // Each part of the thing, and how much of it there should be at each tick.
      var parts = List<(Html, List<F64>)>()
      if thing is not :ribbon | :scarf {
        parts.push((props.rigid_part(thing), states.map(_ => 1.0)))
      }

      if props.folded_part(thing) is some(part) {
        parts.push((part, states.map(state => 1.0 - state.unfolded)))
      }

      for spot in Spot.all.filter(one => one.thing == thing) {
        part = props.unfolded_part(spot) else continue
        if states.any(state => state.spot == spot) {
          parts.push(
            (part, states.map(state => if state.spot == spot { state.unfolded } else { 0.0 }))
          )
        } else {
          expect screening.player.copies(part).is_empty()
        }
      }

      for (part, shares) in parts {
        drawn = screening.only(part)
        for tick, share in shares {
          is_canopy = thing == :umbrella
          size = point(share, if is_canopy { 1.0 } else { share })
          expect agrees(screening.player.place(drawn, tick), states[tick].placement, size)
          expect screening.player.opacity(drawn, tick) == 1.0
        }
      }
    }
  })
}

test "in the file, only the lap's own stranger is in the hall, with their hand where the film has it" {
  set_time_limit(300s)
  screenings(screening => {
    (player, hands) = (screening.player, screening.hands())
    costumes = screening.story.visits.map(visit => costume.of(visit.role))
    hats = costumes.map(clothes => player.copies(clothes.hat))
    for tick, frame in screening.film.frames {
      in_hall = hands.filter(hand => region(player.place(hand, tick).origin) == :hall)
      expect in_hall.size <= if frame.pose.x > -100.0 { 2 } else { 0 }

      // An arm that's at rest swings as they walk.
      if frame.pose.hand.distance(figure.hand_at_rest) < 30.0 and frame.pose.pace != 0.0 {
        continue
      }

      if frame.pose.x < 50.0 { continue }

      wanted = film.hand_on_page(frame.pose, costumes[frame.lap].size)
      expect in_hall.any(hand => {
        player.place(hand, tick).origin.distance(wanted) < 1.5 and player.opacity(hand, tick) == 1.0
      })

      expect hats[frame.lap].any(
        hat => (player.place(hat, tick).origin.x - frame.pose.x).abs() < 120.0
      )
    }
  })
}

// The lines that are in speech bubbles. Nobody is speaking as the suitcase is let go.
fn Screening.speech(self) -> List<Writing> {
  quiet = @film.timings[0].released - 1
  @player.writing().filter(line => {
    line.words != "brr"
      and @player.opacity(line.mark, quiet) < 0.05
      and region(@player.outline(line.mark, quiet)[0]) != :margin
  })
}

test "each stranger gives their reason before they act, and says farewell afterward" {
  set_time_limit(300s)
  screenings(screening => {
    (player, speech) = (screening.player, screening.speech())
    (visits, frames) = (screening.story.visits, screening.film.frames)
    heard = List.filled_by(frames.size, tick => {
      shown = speech.filter(line => player.opacity(line.mark, tick) > 0.5)
      shown.map(line => line.words).join(" ")
    })

    // The loop begins and ends in the middle of the first reason.
    var sayings = heard.filter(words => words != "")
    sayings.dedup()
    expect sayings
      == visits.flat_map(visit => [visit.reason, Text(visit.role.farewell)]) + [visits[0].reason]

    for lap, visit in visits {
      timing = screening.film.timings[lap]
      expect heard[timing.begins..timing.released - 9].all(words => words == visit.reason)
      expect heard[timing.released + 10] == visit.role.farewell

      // Nothing hides the reason or the stranger's name, and both are where they stand.
      name = "{lap + 1}. a {visit.role.name}"
      captions = player.writing().filter(line => line.words == name)
      lines = speech.filter(line => player.opacity(line.mark, timing.begins) > 0.5)
      expect captions.size == 1
      for line in captions + lines {
        expect player.share_seen(line.mark, timing.begins) == 1.0
        start = player.outline(line.mark, timing.begins)[0]
        expect (start.x - frames[timing.begins].pose.x).abs() < 90.0
      }
    }
  })
}

// The outlines of the bubbles that hold a stranger's reason and their farewell.
fn bubbles(player: Player, visit: Visit) -> List<Drawn> {
  cards = player.cards()
  [visit.reason, Text(visit.role.farewell)].map(saying => {
    (cards.first_where(card => card.words() == saying) else panic("the stranger says this")).edge
  })
}

// The stranger's own hat, the one that's lent, and every part of the umbrella.
fn hats_and_umbrella(player: Player, role: Role) -> List<Drawn> {
  [
    costume.of(role).hat,
    props.rigid_part(:hat),
    props.rigid_part(:umbrella),
    props.folded_part(:umbrella) else panic("an umbrella folds"),
    props.unfolded_part(:umbrella_open) else panic("an umbrella opens"),
  ].flat_map(drawing => player.copies(drawing))
}

// Points along a bubble's tail. The bubble's outline begins where the tail leaves it.
fn tail_of(outline: [Point]) -> List<Point> { outline.filter(at => at.y > outline[0].y + 2.0) }

// Whether there's bare paper between a tail and everything of these drawings that's below it.
fn is_clear(tail: [Point], player: Player, obstacles: [Drawn], tick: Int) -> Bool {
  area = bounds(tail)

  // None of them reaches further than the umbrella's length from its origin.
  reach = 135.0 + area.centre().distance(area.high)
  near = obstacles.filter(drawn => player.place(drawn, tick).origin.distance(area.centre()) < reach)
  near
    .flat_map(drawn => player.outline(drawn, tick))
    .filter(at => area.low.x - 2.0 < at.x < area.high.x + 2.0 and at.y < area.high.y + 2.0)
    .all(at => not tail.any(edge => (edge.x - at.x).abs() < 2.0 and at.y < edge.y + 2.0))
}

test "a bubble's tail is clear of the chef's hat in seed 248, and of the umbrella in seed 31" {
  (seed, seconds, role) = each((248, 84, Role.chef), (31, 9, Role.child))
  screening = Screening(Story(u64(seed)))
  (player, tick) = (screening.player, seconds * track.ticks_per_second)
  visit = screening.story.visits[screening.film.frames[tick].lap]
  speech = bubbles(player, visit)[0]
  expect visit.role == role and player.opacity(speech, tick) > 0.5
  expect is_clear(
    tail_of(player.outline(speech, tick)),
    player,
    hats_and_umbrella(player, role),
    tick,
  )
}

// A loop and a lap of it for each way that a stranger can move, with the hat and the umbrella in
// each of their spots.
fn situations() -> List<(List<Visit>, Int)> {
  var found = Map<(Spot, Spot, Spot, Deed, Bool), (List<Visit>, Int)>()
  for visits in storylines() {
    for lap, visit in visits {
      looks_back = visit.seen is :furled_umbrella | :flower_in_jar | :bear_on_shelf
      key = (visit.found.suitcase, visit.found.hat, visit.found.umbrella, visit.deed, looks_back)
      found[key] = (visits, lap)
    }
  }

  found.values()
}

// The frames in which one lap's stranger is speaking, as a film of their own.
fn clip(visits: [Visit], lap: Int) -> Film {
  whole = Film(visits)

  // The first stranger begins to speak just before the film ends.
  var frames = List<Frame>()
  for tick in -20..whole.frames.size - 20 {
    frame = whole.frames[tick.floor_mod(whole.frames.size)]
    if frame.lap == lap and frame.explaining + frame.parting > 0.0 { frames.push(frame) }
  }

  timings = whole.timings.map(_ => Timing { begins: 0, released: 0 })
  Film { frames, timings, tempo: whole.tempo }
}

test "no bubble's tail ever meets a hat or the umbrella, and no bubble meets the welcome board or the inset" {
  set_time_limit(900s)
  for (visits, lap) in situations() {
    for role in Role.all {
      var with_role = copy visits, rng = random.new(0)
      with_role[lap].role = role
      part = clip(with_role, lap)
      drawing = Html.join([
        prop(:umbrella, part.frames, part.tempo),
        prop(:hat, part.frames, part.tempo),
        stranger(lap, with_role[lap], part, edit rng),
      ])

      player = Player(drawing.text())
      obstacles = hats_and_umbrella(player, role)
      for speech in bubbles(player, with_role[lap]) {
        // A bubble keeps its shape, and only moves with its speaker.
        start = player.place(speech, 0).origin
        outline = player.outline(speech, 0).map(at => at.minus(start))
        (whole, tail) = (bounds(outline), tail_of(outline))
        expect bounds(tail).high.y - bounds(tail).low.y > 12.0
        for tick in 0..part.frames.size {
          if player.opacity(speech, tick) < 0.01 { continue }
          place = player.place(speech, tick)
          expect is_clear(tail.map(at => place.locate(at)), player, obstacles, tick)

          // Unless it's between the welcome board and the inset, it has to be below them.
          (low, high) = (place.locate(whole.low), place.locate(whole.high))
          if low.x < 282.0 or high.x > 598.0 { expect low.y > 258.0 }
        }
      }
    }
  }
}
