import random
import ./film { Film }
import ./geometry { mix }
import ./notes
import ./observer { Entry }
import ./player { Bounds, Drawn, Player, Writing, bounds }
import ./scene { Spot }
import ./screenings { Screening, region, screenings, with_long_names }
import ./showings { storylines }
import ./story { Visit }

// The line that "One dent. One wheel missing." is written on.
const heading_baseline = 116.0

// The lines of the notes, from the top down. The headings are the same from tick to tick, and so
// aren't among them.
fn Screening.note_lines(self) -> List<Writing> {
  lines = @player.writing().filter(line => {
    start = @player.place(line.mark, 0).origin
    start == point(0.0, 0.0) and @player.opacity(line.mark, 0) < 0.05
  })

  lines.sorted_by(line => @player.outline(line.mark, 0)[0].y)
}

// Whether more than `share` of a drawing is in view at some time between a lap's kindness and the
// next one's. At other times the observer's hand may be over it.
fn Screening.is_seen_after(self, lap: Int, drawn: Drawn, share: F64) -> Bool {
  ends = if @film.timings.get(lap + 1) is some(next) { next.begins } else { @film.frames.size }
  for tick in reverse @film.timings[lap].released..ends {
    if @player.share_seen(drawn, tick) > share { return true }
  }

  false
}

test "in the file, the margin has the notes for the laps that have happened, and no others" {
  set_time_limit(300s)
  screenings(screening => {
    (player, lines) = (screening.player, screening.note_lines())
    var expected = List<Text>(), written = 0
    for lap, visit in screening.story.visits {
      for line in lines[written..] {
        for tick in 0..screening.film.timings[lap].released {
          expect player.opacity(line.mark, tick) < 0.05
        }
      }

      legible = lines.filter(line => screening.is_seen_after(lap, line.mark, 0.99))
      expected += notes.for_lap(lap, visit, screening.film)
      expect legible.map(line => line.words).join(" ") == expected.join(" ")
      written = legible.size
    }

    expect written == lines.size
  })
}

// Every mark in the margin below the heading, whether or not it can be seen, with its middle. The
// observer's hand is off the page as the loop begins, and so isn't among them.
fn Screening.jottings(self) -> List<(Drawn, Point)> {
  @player.all_marks().filter_map(mark => {
    outline = @player.outline(mark, 0)
    at = if outline.is_empty() { @player.place(mark, 0).origin } else { bounds(outline).centre() }
    if region(at) == :margin and at.x < 1280.0 and at.y > heading_baseline {
      (mark, at)
    } else {
      none
    }
  })
}

// The line or the sketch that has this place on the page.
fn WriteUp.entry_at(self, at: Point) -> read Entry {
  @entries.first_where(item => {
    (item.content is :sketch) == (at.x < observer.text_left) and at.y < item.start.y + 10.0
  }) else panic("nothing is drawn below the last entry")
}

test "seed 0's margin is blank at first, has one lap at 10 s and all at 113 s, and is blank again" {
  screening = Screening(Story(0))
  write_up = WriteUp(screening.story.visits, screening.film)
  jottings = screening.jottings()
  expect Set.of(jottings.map(((_, at)) => write_up.entry_at(at).lap)).size == 7

  // The rubber reaches the bottom at 117.4 s.
  for (tenths, laps) in [(0, 0), (10, 0), (100, 1), (1130, 7), (1175, 0)] {
    for (mark, at) in jottings {
      opacity = screening.player.opacity(mark, tenths * track.ticks_per_second / 10)
      expect opacity == if write_up.entry_at(at).lap < laps { 1.0 } else { 0.0 }
    }
  }
}

test "in the file, there's no trace of a note or a sketch before the pencil or after the rubber" {
  set_time_limit(300s)
  screenings(screening => {
    (player, write_up) = (screening.player, WriteUp(screening.story.visits, screening.film))
    hands = write_up.hands()
    for (mark, at) in screening.jottings() {
      item = write_up.entry_at(at)
      expect item.begins >= screening.film.timings[item.lap].released

      // The rubber has passed once it's clear of the letters' tails.
      passed = hands.find_where(hand => hand.reversal == 1.0 and hand.at.y > item.start.y + 11.9)
        else panic("the rubber goes over everything")

      // The file's times are rounded, so the very ticks where a fade starts and stops are left out.
      for tick in 0..item.begins - 1 { expect player.opacity(mark, tick) == 0.0 }
      expect player.opacity(mark, item.ends) == 1.0
      for tick in passed + 1..write_up.ticks { expect player.opacity(mark, tick) == 0.0 }
    }
  })
}

// The copies of a drawing in the sketch that's made on a lap.
fn Screening.sketched(self, drawing: Html, lap: Int) -> List<Drawn> {
  (before, after) = (@film.timings[lap].released - 1, @film.timings[lap].released + 8)
  @copies(drawing, :margin).filter(drawn => {
    @player.opacity(drawn, before) < 0.05 and @player.opacity(drawn, after) > 0.95
  })
}

test "in the file, each lap's sketch shows the suitcase as the stranger left it" {
  set_time_limit(300s)
  screenings(screening => {
    player = screening.player
    for lap, visit in screening.story.visits {
      (scene, tick) = (visit.left(), screening.film.timings[lap].released)
      [body] = screening.sketched(luggage.dent(), lap) else panic("a lap has one sketch")
      [strap] = screening.sketched(luggage.strap_end(), lap) else panic("a suitcase has one strap")
      suitcase = player.place(body, tick)
      expect suitcase.angle().round() == if scene.has(:lying) { -90.0 } else { 4.0 }
      droop = (player.place(strap, tick).angle() - suitcase.angle()).round()
      expect (droop == 0.0) == scene.has(:ribbon_on_strap)

      // What has been lent is in view, and just where it is on the suitcase in the hall.
      frame = screening.film.frames[tick]
      for spot in Spot.all.filter(one => one.is_lent) {
        found = screening.sketched(props.unfolded_part(spot) else props.rigid_part(spot.thing), lap)
        expect found.size == if scene.has(spot) { 1 } else { 0 }
        for drawn in found {
          real = frame.suitcase()
          offset = frame.prop(spot.thing).placement.at.minus(real.at)
          wanted = suitcase.locate(offset.turned(-real.angle).times(1.0 / real.scale))
          expect player.place(drawn, tick).origin.distance(wanted) < 0.2
          expect screening.is_seen_after(lap, drawn, 0.5)
        }
      }
    }
  })
}

test "in the file, a note appears only under the pencil, and fades only under the rubber" {
  set_time_limit(300s)
  screenings(screening => {
    (player, lines) = (screening.player, screening.note_lines())
    [pencil] = player.copies(stub()) else panic("the observer has one pencil")
    entries = WriteUp(screening.story.visits, screening.film).entries
      .filter(item => item.content is :words(_, _))
    expect entries.size == lines.size

    for i, line in lines {
      (item, mark) = (entries[i], line.mark)
      writing = bounds(player.outline(mark, 0))
      expect player.share_seen(mark, item.begins) < 0.05
      for tick in item.begins..=item.ends {
        tip = player.place(pencil, tick).locate(point(-60.0, 0.0))
        expect (tip.x - mix(writing.low.x, writing.high.x, item.written(tick))).abs() < 10.0
        expect (tip.y - writing.centre().y).abs() < 15.0
      }

      for tick in item.ends..screening.film.frames.size {
        if player.opacity(mark, tick) - player.opacity(mark, tick + 1) < 0.04 { continue }
        rubber = player.place(pencil, tick).locate(point(61.0, 0.0))
        expect (rubber.y - writing.centre().y).abs() < 30.0
      }
    }
  })
}

test "a long name is written in full, inside the margin" {
  screening = with_long_names()
  (player, story) = (screening.player, screening.story)

  // The heading's lines come down the margin in order, and end where the notes expect them to.
  expect screening.legible(:margin)
    .join(" ")
    .contains("Label says {story.right_city}. This is {story.wrong_city}. One dent.")

  for line in player.writing() {
    if not (line.words.starts_with("Label says") or line.words.starts_with("This is")) { continue }
    writing = bounds(player.outline(line.mark, 0))
    expect 924.0 < writing.low.x and writing.high.x < 1276.0
    expect 60.0 < writing.low.y and writing.high.y < 105.0
  }
}

test "a first sketch with an umbrella doesn't cover the heading" {
  screening = Screening(Story(31))
  expect screening.story.visits[0].deed == :open_umbrella
  heading = screening.player.writing().filter(line => line.words.starts_with("One dent"))
  expect screening.player.share_seen(heading[0].mark, screening.film.timings[1].begins) == 1.0
}

// How far an entry's drawing reaches from its start.
fn extent(id: Int, write_up: WriteUp, story: Story) -> Bounds {
  var rng = random.new(0)
  body = Luggage(story.right_city, edit rng).body()
  jotting = entry(id, write_up, story, track.usual_tempo)
  drawing: Html = "<defs><g id='sketched'>{body}</g></defs>{jotting}"
  player = Player(drawing.text())
  outline = player.marks_with("d").flat_map(mark => player.outline(mark.0, 0))
  bounds(outline.map(at => at.minus(write_up.entries[id].start)))
}

test "in every loop, each sketch is clear of the heading, the notes and the other sketches" {
  set_time_limit(300s)
  places = Story(0)
  var extents = Map<Scene, Bounds>()
  for visits in storylines() {
    film = Film(visits)

    // The longest name leaves the least room between the notes.
    for named in [visits, visits.map(visit => Visit { ..visit, role: :grandmother })] {
      write_up = WriteUp(named, film)
      var taken_to = heading_baseline
      for id, item in write_up.entries {
        if item.content is not :sketch { continue }

        reach = extents.get_or_insert_by(visits[item.lap].left(), () => {
          extent(id, write_up, Story { ..places, visits })
        })

        (low, high) = (item.start.plus(reach.low), item.start.plus(reach.high))
        expect observer.sketch_left < low.x and high.x < observer.text_left
        expect low.y > taken_to
        taken_to = high.y
      }
    }
  }
}
