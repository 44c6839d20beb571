import ./carousel
import ./handwriting
import ./scene { Sign, Spot }
import ./showings { showings }
import ./story { Story }

test "the notes go through every manner, from exact to fond" {
  laps = each(7, 8, 9)
  manners = List.filled_by(laps - 1, lap => Int(manner(lap, laps)))
  expect manners.is_sorted() and Set.of(manners).size == 4
}

test "the spec's story is noted as it happens" {
  visits = Story(0).visits
  film = Film(visits)
  expect List.filled_by(7, lap => for_lap(lap, visits[lap], film).join(" ")) == [
    "Lap 1: 15.60 s. Tilt: 4°. Pilot: subject set upright.",
    "Lap 2: 17.65 s. Tilt: 4°. Child: ribbon fixed to handle.",
    "About 16 s. Tilt: total. A cleaner laid it down to rest.",
    "A nurse mended its strap with the bow. Bravery: high. It did not flinch.",
    "A nun wrapped it in a scarf. Snugness: about three teas.",
    "A sailor took the ribbon off its strap. Oh, its poor strap.",
    "A chef took its scarf off. Everything is as it began. Subject seems cold.",
  ]
}

// How many ticks each lap takes, going by the frames alone. The suitcase is at the same place
// whenever it's let go, and never otherwise.
fn lap_ticks(film: Film) -> List<Int> {
  start = film.frames[film.timings[0].released - 1].ground
  passings =
    List.filled_by(film.frames.size, tick => tick).filter(tick => film.frames[tick].ground == start)

  expect passings.size == film.timings.size
  List.filled_by(passings.size, lap => {
    (passings[lap] - passings[(lap - 1).floor_mod(passings.size)]).floor_mod(film.frames.size)
  })
}

test "a lap's time is how long the suitcase takes to get back to where it was let go" {
  film = Film(Story(u64(each(0..5))).visits)
  for lap, ticks in lap_ticks(film) {
    expect lap_seconds(film, lap) == F64(ticks) / 20.0
    expect ticks > carousel.ticks_per_circuit
  }
}

test "every remark can be written" {
  for deed in Deed.all {
    for words in [clinical(deed), story.telling(deed), remarks(deed).0, remarks(deed).1] {
      expect handwriting.width(words, 1.0) > 0.0
    }
  }
}

fn mentions(words: Str, phrases: Str) -> Bool {
  lowered = words.lower_ascii()
  phrases.split('|').any(phrase => lowered.contains(phrase))
}

// What a reader would take a report to mean: that something went from one spot to another. This
// goes by the English alone.
fn meaning(report: Str) -> (Spot, Spot)? {
  is_taken = mentions(report, " off|untied|remov|withdrawn| away| back|returned|in water")
  is_reused = mentions(report, "with the bow|moved to|made the scarf|reused")
  (rack, worn) = if mentions(report, "ribbon|bow") {
    if is_reused and mentions(report, "strap") { return (:ribbon_on_handle, :ribbon_on_strap) }
    (
      Spot.ribbon_on_rack,
      if mentions(report, "strap") { Spot.ribbon_on_strap } else { Spot.ribbon_on_handle },
    )
  } else if mentions(report, "scarf|blanket") {
    if is_reused and mentions(report, "blanket") { return (:scarf_wrapped, :scarf_spread) }
    (
      Spot.scarf_on_rack,
      if mentions(report, "blanket|tucked") { Spot.scarf_spread } else { Spot.scarf_wrapped },
    )
  } else if mentions(report, "hat") {
    (Spot.hat_on_rack, Spot.hat_worn)
  } else if mentions(report, "umbrella") {
    (Spot.umbrella_on_rack, Spot.umbrella_open)
  } else if mentions(report, "flower") {
    (Spot.flower_on_rack, Spot.flower_worn)
  } else if mentions(report, "bear") {
    (Spot.bear_on_rack, Spot.bear_riding)
  } else if mentions(report, "glasses") {
    (Spot.glasses_on_rack, Spot.glasses_worn)
  } else if mentions(report, "upright") {
    return (:lying, :upright)
  } else if mentions(report, "laid") {
    return (:upright, :lying)
  } else {
    return none
  }

  if is_taken { (worn, rack) } else { (rack, worn) }
}

test "the words for a deed say what was moved, from where and to where" {
  deed = each(Deed.all)
  expect meaning(story.telling(deed)) == (deed.from, deed.to)
  expect meaning(clinical(deed)) == (deed.from, deed.to)
}

// Words that would make a reader think that a sign had just been left.
table suggesting(sign: Sign) -> Str {
  :upright         => "dignity|trying so hard"
  :lying           => "tiredness|quietly"
  :bow             => "prettiness|red is"
  :worn_handle     => "festivity: down|miss the bow"
  :mended_strap    => "flinch|hurt|thought of that"
  :torn_strap      => "only just|poor strap"
  :scarf           => "teas|yellow"
  :blanket         => "off the scale|sleep well|dream"
  :fragile_label   => "as labelled|get up: nil|let it sleep|hadn't"
  :hat             => "jauntiness|uncle"
  :dent            => "dent"
  :umbrella        => "readiness|drier"
  :furled_umbrella => "umbrellas: 0|smaller without"
  :flower          => "admirers|brought one"
  :flower_in_jar   => "wistfulness|while it lasted"
  :bear            => "halved|get on"
  :bear_on_shelf   => "doubled|goodbye"
  :glasses         => "mystery|know it anywhere"
  :sad_clasps      => "eye contact|looked at me"
}

test "a remark is about what has just happened, and nothing else" {
  deed = each(Deed.all)
  for remark in [remarks(deed).0, remarks(deed).1] {
    suggested = Sign.all.filter(sign => mentions(remark, suggesting(sign)))
    expect suggested == [deed.leaves]
  }
}

// The number that's written just before a unit.
fn figure_before(note: Str, unit: Str) -> F64? {
  (before, some(_)) = note.cut_text(unit) else return none
  (try before.words().last()).to_float()
}

test "every note in every loop is true of its lap" {
  set_time_limit(300s)
  showings(showing => {
    (visits, film) = (showing.visits, showing.film)
    ticks = lap_ticks(film)
    expect ticks.size == visits.size
    for lap, visit in visits {
      sentences = for_lap(lap, visit, film)
      note = sentences.join(" ")

      // It says who came, and what they did.
      [event] = sentences.filter(sentence => mentions(sentence, visit.role.name)) else {
        panic("one sentence should name the stranger")
      }

      expect meaning(event) == (visit.deed.from, visit.deed.to)
      for sign in Sign.all {
        if mentions(note, suggesting(sign)) { expect sign == visit.deed.leaves }
      }

      // The early notes are measurements, which are as true as they're exact.
      seconds = F64(ticks[lap]) / 20.0
      is_lying = visit.left().has(:lying)
      if note.starts_with("Lap") {
        expect note.starts_with("Lap {lap + 1}: ") and figure_before(note, " s.") == seconds
        expect figure_before(note, "°") == if is_lying { 90.0 } else { 4.0 }
      } else if sentences[0] != event {
        expect figure_before(note, " s") == seconds.round()
        expect mentions(sentences[0], "tilt: total|flat out") == is_lying
        expect mentions(sentences[0], "tilt: slight|nearly straight") == not is_lying
      }

      expect mentions(note, "as it began") == (visit.left() == visits[0].found)
      expect mentions(note, "cold") == (lap == visits.size - 1)
    }
  })
}

test "seed 0's lap times are those of its slot" {
  visits = Story(0).visits
  for (seconds, measurements) in [
    (60, ["Lap 1: 7.95 s. Tilt: 4°.", "Lap 2: 8.99 s. Tilt: 4°.", "About 8 s. Tilt: total."]),
    (300, ["Lap 1: 39.73 s. Tilt: 4°.", "Lap 2: 44.95 s. Tilt: 4°.", "About 40 s. Tilt: total."]),
  ] {
    film = Film(visits).fitted(seconds)
    for lap, words in measurements { expect for_lap(lap, visits[lap], film)[0] == words }
  }
}

fn without_digits(note: Str) -> List<Char> { note.char_list().filter(c => not c.is_digit()) }

test "in a slot, every note in every loop has its lap's share of the time, and the same words" {
  set_time_limit(300s)
  showings(showing => {
    (visits, film) = (showing.visits, showing.film.fitted(showing.slot))
    ticks = lap_ticks(film)
    for lap, visit in visits {
      seconds = F64(showing.slot * ticks[lap]) / F64(film.frames.size)
      (note, usual) = (for_lap(lap, visit, film), for_lap(lap, visit, showing.film))
      expect without_digits(note[0]) == without_digits(usual[0]) and note[1..] == usual[1..]
      if note[0].starts_with("Lap") {
        expect figure_before(note[0], " s.") == seconds.to_fixed(2).to_float()
        expect figure_before(note[0], "°") == figure_before(usual[0], "°")
      } else if note[0].starts_with("A ") {
        expect note == usual
      } else {
        expect figure_before(note[0], " s") == seconds.round()
      }
    }
  })
}
