// Whole files for the tests to play, each with the story and the film that it should show.
import markup
import random
import ./cast { Role }
import ./film { Film }
import ./geometry { Point }
import ./luggage { Luggage }
import ./page
import ./pencil { Colour }
import ./player { Card, Drawn, Player, bounds }
import ./puppet
import ./scene { Deed, Sign, Spot }
import ./showings
import ./story { Story, Visit }
import ./wishes { Part, Wishes }

pub data Screening { story: Story, film: Film, player: Player }

pub fn Screening.new(story: Story) -> Screening {
  Screening { story, film: Film(story.visits), player: Player(page.svg(story)) }
}

// A file that's fitted to a slot. The player takes the film's ticks to fill just that time.
pub fn fitted(story: Story, seconds: Int) -> Screening {
  film = Film(story.visits).fitted(seconds)
  ticks_per_second = F64(film.frames.size) / F64(seconds)
  Screening { story, film, player: Player(page.svg(story, seconds), ticks_per_second) }
}

// Plays a few files, in which every feature of any visit to any loop comes up.
pub fn screenings_of<K: Key + Copy>(features: fn(Visit) -> List<K>, watch: fn(Screening)) {
  (storylines, places) = (showings.storylines(), [Story(0), Story(1), Story(2)])
  offered = storylines.map(visits => Set.of(visits.flat_map(features)))

  // Those with the most that's new come first, so that fewer are needed.
  var had = Set<K>()
  for wanted in reverse 1..=12 {
    for index, visits in storylines {
      if offered[index].count(feature => not had.has(feature)) < wanted { continue }
      had.add_all(offered[index])
      watch(Screening(Story { ..places[index % places.size], seed: u64(index), visits }))
    }
  }
}

type Feature = doing(Spot, Deed) | noticing(Spot, Sign) | acting(Role)

fn features(visit: Visit) -> List<Feature> {
  posture = visit.found.suitcase
  [:doing(posture, visit.deed), :noticing(posture, visit.seen), :acting(visit.role)]
}

// A story that's made to order in every way.
pub fn made_to_order() -> Story {
  Story(0, Wishes {
    right_city: "São José dos Campos",
    wrong_city: "Newcastle upon Tyne",
    things: [:bear, :umbrella],
    laps: 9,
    cast: [Part { role: :cellist, gift: :bear }, Part { role: :child, gift: :umbrella }],
  })
}

// A file for each pair of some long and awkward names, each way round.
pub fn with_long_names() -> Screening {
  (right, wrong) = each(
    ("São José dos Campos", "Newcastle upon Tyne"),
    ("WWWWWWWWWWWWWWWWWWWW", "mmmmmmmmmmmmmmmmmmmm"),
    ("Åçñ-Îøü Çôãè", "ÅÇ"),
    ("Ç", "L’Aquila"),
    ("St. John's", "Aix-en-Provence"),
    ("A                  B", "Å-WWWWWWWWWWWWWWWWWÇ"),
  )

  (right_city, wrong_city) = each((Text(right), Text(wrong)), (Text(wrong), Text(right)))
  Screening(Story { ..Story(1), right_city, wrong_city })
}

// Some seeds' own stories, one that's made to order, a fast one and a slow one, and then enough
// others to have every role, and every deed and sign in each of the suitcase's postures.
pub fn screenings(watch: fn(Screening)) {
  for seed in [0, 1, 2, u64.max_value()] { watch(Screening(Story(seed))) }
  watch(Screening(made_to_order()))
  watch(fitted(made_to_order(), 60))
  watch(fitted(Story(0), 300))
  screenings_of(features, watch)
}

pub type Region = wings | hall | inset | margin

pub fn region(at: Point) -> Region {
  if at.x < 0.0 {
    :wings
  } else if at.x > 920.0 {
    :margin
  } else if at.x > 600.0 and at.y < 260.0 {
    :inset
  } else {
    :hall
  }
}

// The copies of a drawing that are in a part of the page at a tick.
pub fn Screening.copies(self, drawing: Html, within: Region, tick: Int = 0) -> List<Drawn> {
  @player.copies(drawing).filter(drawn => region(@player.place(drawn, tick).origin) == within)
}

// The hall's copy of a drawing, which has to be its only one.
pub fn Screening.only(self, drawing: Html) -> Drawn {
  [drawn] = @copies(drawing, :hall) else panic("the hall should have exactly one of these")
  drawn
}

// What can be read in a part of the page as the loop begins.
pub fn Screening.legible(self, within: Region) -> List<Text> {
  @player.writing().filter_map(line => {
    is_there = region(@player.outline(line.mark, 0)[0]) == within
    if is_there and @player.share_seen(line.mark, 0) > 0.9 { line.words } else { none }
  })
}

// Checks that the writing on a card says this, and is all in view and inside the card's edge.
pub fn Screening.expect_on(self, card: Card, words: Str) {
  expect card.words().replace(" ", "") == words.replace(" ", "")

  edge = bounds(@player.outline(card.edge, 0))
  for line in card.lines {
    writing = bounds(@player.outline(line.mark, 0))
    expect edge.low.x < writing.low.x and writing.high.x < edge.high.x
    expect edge.low.y < writing.low.y and writing.high.y < edge.high.y
    expect @player.share_seen(line.mark, 0) == 1.0
  }
}

// Every person has two of these.
pub fn Screening.hands(self) -> List<Drawn> {
  skins: List<Colour> = [:peach, :tan, :brown]
  skins.flat_map(skin => @player.copies(puppet.hand(skin)))
}

// How the suitcase looks, which is the first thing that the page chooses.
pub fn Screening.look(self) -> Luggage {
  var rng = random.stream(@story.seed, 1)
  Luggage(@story.right_city, edit rng)
}
