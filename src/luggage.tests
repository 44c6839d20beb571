import unicode
import ./player { Card }
import ./scene { Scene }
import ./screenings { Screening, made_to_order, screenings_of, with_long_names }
import ./story { Story, Visit }
import ./track

test "a story made to order has the seed's own luggage" {
  (ordered, own) = (Screening(made_to_order()), Screening(Story(0)))
  look = Luggage { ..own.look(), address: ordered.story.right_city }
  expect ordered.copies(look.body(), :hall).size == 1
}

// The white card that the suitcase's address is written on.
fn Screening.label(self) -> Card { @player.card(@only(blank_label())) }

test "a long name is written in full, inside the label" {
  screening = with_long_names()
  screening.expect_on(screening.label(), unicode.upper(screening.story.right_city))
}

test "the ribbon on the strap doesn't cover the city on seed 29's label" {
  screening = Screening(Story(29))
  tick = 67 * track.ticks_per_second
  expect screening.film.frames[tick].prop(:ribbon).spot == :ribbon_on_strap
  [name] = screening.label().lines else panic("a short name takes one line")
  expect name.words == "BERGEN" and screening.player.share_seen(name.mark, tick) == 1.0
}

fn arrangement(visit: Visit) -> List<Scene> { [visit.found] }

test "nothing that's lent covers the city on the label, but the blanket" {
  set_time_limit(300s)
  screenings_of(arrangement, screening => {
    lines = screening.label().lines
    expect not lines.is_empty()
    for lap, visit in screening.story.visits {
      if visit.found.has(:scarf_spread) { continue }
      for line in lines {
        expect screening.player.share_seen(line.mark, screening.film.timings[lap].begins) == 1.0
      }
    }
  })
}
