import ./carousel
import ./handwriting
import ./story { Story }

test "the notes go through every manner, from exact to fond" {
  laps = each(7, 8, 9)
  manners = List.filled_by(laps - 1, lap => Int(manner(lap, laps)))
  expect manners.is_sorted() and Set.of(manners).size == 4
}

test "the spec's story is noted as it happens" {
  visits = Story(0).visits
  film = Film(visits)
  expect List.filled_by(7, lap => for_lap(lap, visits[lap], film).join(" ")) == [
    "Lap 1: 15.60 s. Tilt: 4°. Pilot: subject set upright.",
    "Lap 2: 17.65 s. Tilt: 4°. Child: ribbon fixed to handle.",
    "About 16 s. Tilt: total. A cleaner laid it down to rest.",
    "A nurse mended its strap with the bow. Bravery: high. It did not flinch.",
    "A nun wrapped it in a scarf. Snugness: about three teas.",
    "A sailor took the ribbon off its strap. Oh, its poor strap.",
    "A chef took its scarf off. Everything is as it began. Subject seems cold.",
  ]
}

test "a lap's time is how long the suitcase takes to get back to where it was let go" {
  film = Film(Story(u64(each(0..5))).visits)
  start = film.frames[film.timings[0].released - 1].ground

  // It's at the same place as it's let go, and never otherwise.
  var passings = List<Int>()
  for tick, frame in film.frames {
    if frame.ground == start { passings.push(tick) }
  }

  expect passings.size == film.timings.size
  for lap, tick in passings {
    earlier = if lap == 0 {
      passings[passings.size - 1] - film.frames.size
    } else {
      passings[lap - 1]
    }

    expect lap_seconds(film, lap) == F64(tick - earlier) / 20.0
    expect tick - earlier > carousel.ticks_per_circuit
  }
}

test "every remark can be written" {
  for deed in Deed.all {
    for words in [clinical(deed), story.telling(deed), remarks(deed).0, remarks(deed).1] {
      expect handwriting.width(words, 1.0) > 0.0
    }
  }
}
