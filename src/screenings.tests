// Whole files for the tests to play, each with the story and the film that it should show.
import markup
import ./cast { Role }
import ./film { Film }
import ./geometry { Point }
import ./page
import ./pencil { Colour }
import ./player { Drawn, Player }
import ./puppet
import ./scene { Deed, Sign, Spot }
import ./showings
import ./story { Story }

pub data Screening { story: Story, film: Film, player: Player }

pub fn Screening.new(story: Story) -> Screening {
  Screening { story, film: Film(story.visits), player: Player(page.svg(story)) }
}

type Feature = doing(Spot, Deed) | noticing(Spot, Sign) | acting(Role)

// Two seeds' own stories, and then enough others to have every role, and every deed and sign in
// each of the suitcase's postures.
pub fn screenings(watch: fn(Screening)) {
  for seed in [0, u64.max_value()] { watch(Screening(Story(seed))) }

  var had = Set<Feature>()
  for index, visits in showings.castings() {
    before = had.size
    for visit in visits {
      posture = visit.found.suitcase
      had.extend([:doing(posture, visit.deed), :noticing(posture, visit.seen), :acting(visit.role)])
    }

    if had.size > before { watch(Screening(Story { ..Story(u64(index)), visits })) }
  }
}

pub type Region = wings | hall | inset | margin

pub fn region(at: Point) -> Region {
  if at.x < 0.0 {
    :wings
  } else if at.x > 920.0 {
    :margin
  } else if at.x > 600.0 and at.y < 260.0 {
    :inset
  } else {
    :hall
  }
}

// The copies of a drawing that are in a part of the page at a tick.
pub fn Screening.copies(self, drawing: Html, within: Region, tick: Int = 0) -> List<Drawn> {
  @player.copies(drawing).filter(drawn => region(@player.place(drawn, tick).origin) == within)
}

// The hall's copy of a drawing, which has to be its only one.
pub fn Screening.only(self, drawing: Html) -> Drawn {
  [drawn] = @copies(drawing, :hall) else panic("the hall should have exactly one of these")
  drawn
}

// Every person has two of these.
pub fn Screening.hands(self) -> List<Drawn> {
  skins: List<Colour> = [:peach, :tan, :brown]
  skins.flat_map(skin => @player.copies(puppet.hand(skin)))
}
