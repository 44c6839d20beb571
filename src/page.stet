// The notebook page, as a whole SVG file.
import markup
import random { Rng }
import xxh
import ./action
import ./carousel
import ./film { Film }
import ./geometry { number, point }
import ./hall
import ./handwriting { write }
import ./inset
import ./luggage { Luggage }
import ./margin
import ./observer { WriteUp }
import ./props
import ./puppet
import ./pencil { Colour }
import ./story { Story }
import ./track

const width = 1280
const height = 800

// The red rule, to the right of which the observer writes.
const margin_left = 920

fn squared_paper() -> Html {
  """
    <pattern id='squares' width='20' height='20' patternUnits='userSpaceOnUse'>
    <path d='M0 .5h20M.5 0v20' stroke='#8fb4cf' stroke-width='.8' opacity='.45'/>
    </pattern>
    <linearGradient id='gutter'><stop stop-color='#5b4a2a' stop-opacity='.3'/><stop offset='1' stop-color='#5b4a2a' stop-opacity='0'/></linearGradient>
    <rect width='{width}' height='{height}' fill='{Colour.paper.hex}'/>
    <rect width='{width}' height='{height}' fill='url(#squares)'/>
    <rect width='36' height='{height}' fill='url(#gutter)'/>
    <path d='M{margin_left} 0v{height}m3 0V0' stroke='#d9736d' opacity='.7'/>
    """
}

// Specks of bare paper, laid over the drawing so that its lines break up as graphite does.
fn grain(edit rng: Rng) -> Html {
  var specks = ""
  for _ in 0..1100 {
    specks.add("M{number(97.0 * rng.float())} {number(97.0 * rng.float())}l.6-.7")
  }

  """
    <pattern id='grain' width='97' height='97' patternUnits='userSpaceOnUse'>
    <path d='{specks}' stroke='{Colour.paper.hex}' stroke-width='.7' opacity='.5'/>
    </pattern>
    <rect width='{width}' height='{height}' fill='url(#grain)' stroke='none'/>
    """
}

// The observer has been here for some time.
fn tea_stain(edit rng: Rng) -> Html {
  ring = Html.join([
    pencil.line("-44,6 -33,-30 2,-45 36,-27 45,5 30,34 0,45 -26,36", :tan, 4.0),
    pencil.line("-40,-14 -14,-40 20,-38|40,12 24,34 -8,41 -38,18", :brown, 1.5),
  ])

  at = point(740.0 + 100.0 * rng.float(), 745.0 + 20.0 * rng.float())
  "<g opacity='.22'>{pencil.placed(ring, at, 360.0 * rng.float())}</g>"
}

fn edition(story: Story) -> Text {
  if story.is_to_order { "no. {story.seed}, to order" } else { "no. {story.seed}" }
}

fn heading(story: Story) -> Html {
  Html.join([
    write("Notes on an Unclaimed Suitcase", point(60.0, 78.0), 1.55),
    pencil.line("58,90 300,92 556,88|120,96 330,96 520,94"),
    write(edition(story), point(62.0, 119.0), 0.8),
  ])
}

// Everything that's pencilled on the page, from back to front.
fn picture(story: Story, seconds: Int?) -> List<Html> {
  var rng = random.stream(story.seed, 1)
  look = Luggage(story.right_city, edit rng)
  var film = Film(story.visits)
  if seconds is some(length) { film = film.fitted(length) }

  var layers: List<Html> = [
    tea_stain(edit rng),
    heading(story),
    hall.backdrop(story.wrong_city, film.tempo),
    carousel.running(film.tempo),
    hall.caption(),
    hall.rack(),
    action.suitcase(look, film.frames, film.tempo),
  ]

  for thing in props.all { layers.push(action.prop(thing, film.frames, film.tempo)) }
  for lap, visit in story.visits { layers.push(action.stranger(lap, visit, film, edit rng)) }
  layers.push(
    inset.draw(story.right_city, look, film, story.visits.size, puppet.any_skin(edit rng))
  )
  write_up = WriteUp(story.visits, film)
  layers.push(margin.draw(story, look, write_up, puppet.any_skin(edit rng), film.tempo))
  layers.push(grain(edit rng))
  layers
}

// Pictures that are pasted into one web page share its ids. So each id, and each reference to one,
// begins with a hash of the whole picture. No city's name can be taken for one: it has no = or #.
fn with_own_ids(file: Str) -> Text {
  prefix = "p{xxh.xxh64(file).hex(16)}_"
  file
    .replace(" id='", " id='{prefix}")
    .replace("href='#", "href='#{prefix}")
    .replace("url(#", "url(#{prefix}")
}

// The loop lasts for `seconds`, or else for as long as the story takes at the usual tempo.
pub fn svg(story: Story, seconds: Int? = none) -> Text {
  // All the samples of each keyed animation take just as long as the slot.
  claim before track.Tempo.animation(tempo, _, samples) {
    if seconds is some(length) { tempo.ticks == samples.size and tempo.seconds == length }
  }

  // The belt, the draught and the lap times keep to the slot too, or else to the usual tempo.
  claim before track.Tempo.seconds_for(tempo, _) {
    if seconds is some(length) { tempo.seconds == length } else { tempo == track.usual_tempo }
  }

  drawing = picture(story, seconds)
  page: Html = """
    <svg xmlns='http://www.w3.org/2000/svg' viewBox='0 0 {width} {height}' role='img'>
    <title>Notes on an Unclaimed Suitcase, {edition(story)}</title>
    <desc>{story.summary()}</desc>
    <defs>{pencil.definitions()}<clipPath id='page'><rect width='{width}' height='{height}'/></clipPath></defs>
    {squared_paper()}
    <g clip-path='url(#page)' fill='none' stroke='{Colour.graphite.hex}' stroke-width='1.2' stroke-linecap='round' stroke-linejoin='round'>
    {drawing}
    </g>
    </svg>

    """

  with_own_ids(page.xml())
}
