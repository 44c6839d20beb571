// Draws the margin: the notes, a small sketch beside each, and the hand that writes them.
import markup
import ./geometry { Placement, Point, point }
import ./handwriting { write }
import ./luggage { Luggage }
import ./observer { WriteUp, note_size }
import ./pencil { Colour, line, placed, shape }
import ./props
import ./scene { Scene }
import ./story { Story }
import ./track { Tempo }

// The suitcase as a stranger left it, standing on the origin.
fn sketch(scene: Scene) -> Html {
  (ground, angle) = (Placement { at: point(0.0, 0.0) }, F64(luggage.tilt(scene.suitcase)))
  droop = if scene.has(:ribbon_on_strap) { 0.0 } else { luggage.strap_droop }
  body: Html = "<use href='#sketched'/>{placed(luggage.strap_end(), luggage.strap_pivot, droop)}"
  var drawing = placed(body, luggage.resting_on(ground, angle).at, angle)
  for thing in props.all {
    spot = scene.spot(thing)
    if not spot.is_lent { continue }

    var parts = props.rigid_part(thing)
    if props.unfolded_part(spot) is some(part) { parts.add(part) }
    anchor = props.anchor(spot, ground, angle)
    drawing.add(placed(parts, anchor.at, anchor.angle))
  }

  drawing
}

// An entry is uncovered from left to right as the pencil goes along it, and fades to nothing as the
// rubber passes over it.
fn entry(id: Int, write_up: WriteUp, story: Story, tempo: Tempo) -> Html {
  item = write_up.entries[id]
  drawing = match item.content {
    :words(text, size) => write(text, item.start, size)
    :sketch => {
      // An umbrella nearly doubles the height, so that sketch has to be smaller to fit.
      scene = story.visits[item.lap].left()
      scale = if scene.has(:umbrella_open) { 0.22 } else { 0.3 }
      small = placed(sketch(scene), item.start.plus(point(36.0, 6.0)), scale: scale)
      "<g stroke-width='2.4'>{small}</g>"
    }
  }

  (corner, height) = (item.start.plus(point(-2.0, -64.0)), 80.0)
  uncovered: List<List<Point>> = List.filled_by(write_up.ticks, tick => {
    across = (item.width + 4.0) * item.written(tick)
    [
      corner,
      corner.plus(point(across, 0.0)),
      corner.plus(point(across, height)),
      corner.plus(point(0.0, height)),
    ]
  })

  ink = List.filled_by(write_up.ticks, tick => write_up.ink(item, tick))
  written: Html = "<g clip-path='url(#written{id})'>{drawing}</g>"
  "<clipPath id='written{id}'>{tempo.jointed(uncovered)}</clipPath>{tempo.faded(written, ink)}"
}

// The pencil lies along the x axis, with its middle at the origin and its point to the left.
fn stub() -> Html {
  Html.join([
    shape("-44,-4.5! 42,-4.5! 42,4.5! -44,4.5! z", :green),
    shape("-44,-4.5! -44,4.5! -60,0! z", :straw),
    line("-55,0 -60,0", width: 2.6),
    shape("42,-5! 48,-5! 48,5! 42,5! z", :steel),
    shape("48,-5! 57,-5 61,0 57,5 48,5! z", :pink),
  ])
}

// The observer's hand, with the end of the pencil at the origin.
fn hand(write_up: WriteUp, skin: Colour, tempo: Tempo) -> Html {
  hands = write_up.hands()
  turning = tempo.turned(stub(), hands.map(each_tick => -52.0 + 180.0 * each_tick.reversal))
  drawing = Html.join([
    shape("26,-12 34,-30 70,-52 104,-38 132,-2! 116,34! 84,26 56,20 52,8! 38,4 38,-6! z", skin),
    line("38,-6 58,-14|52,8 70,0", width: 1.0),
    placed(turning, point(37.0, -47.0)),
    shape("84,-48! 58,-58 32,-46 16,-28 22,-22 40,-36 62,-38! z", skin),
    shape("88,-4! 58,-10 32,-18 30,-28 42,-29 72,-28! z", skin),
    shape("134,-14! 480,130! 450,210! 108,42! z", :grey),
    line("152,-5 126,51|160,-2 134,55", width: 0.9),
  ])

  tempo.moved(drawing, hands.map(each_tick => each_tick.at))
}

// The title, and the particulars under it. If the cities need a line each, the lines close up.
fn heading(story: Story) -> Html {
  left = observer.sketch_left + 10.0
  room = observer.right - left
  (subject, damage) = ("Subject: one suitcase, unclaimed.", "One dent. One wheel missing.")
  (label, place) = ("Label says {story.right_city}.", "This is {story.wrong_city}.")
  particulars: List<(Text, F64)> = if handwriting.width("{label} {place}", note_size) <= room {
    [(subject, 76.0), ("{label} {place}", 96.0), (damage, 116.0)]
  } else {
    [(subject, 62.0), (label, 80.0), (place, 98.0), (damage, 116.0)]
  }

  var drawing =
    Html.join([write("Observations", point(left, 38.0), 1.1), line("{left},45 1010,46 1090,44")])

  for (text, y) in particulars {
    drawing.add(write(text, point(left, y), handwriting.fitted_size(text, note_size, room)))
  }

  drawing
}

pub fn draw(story: Story, look: Luggage, write_up: WriteUp, skin: Colour, tempo: Tempo) -> Html {
  entries = List.filled_by(write_up.entries.size, id => entry(id, write_up, story, tempo))
  sketched: Html = "<defs><g id='sketched'>{look.body()}</g></defs>"
  "{sketched}{heading(story)}{entries}{hand(write_up, skin, tempo)}"
}

test "a sketch has only what has been lent" {
  bare = Scene { suitcase: :upright }
  expect not sketch(bare).text().contains("url(#red)")
  expect sketch(bare.after(:tie_bow)).text().contains("url(#red)")
}
