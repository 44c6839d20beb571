// Draws a film: the suitcase, the lost property, the strangers and what they say.
import markup
import random { Rng }
import ./costume { Costume }
import ./film { Film, Frame }
import ./geometry { Placement, Point, mix, point }
import ./handwriting { write, write_centred }
import ./luggage { Luggage }
import ./pencil { line, placed, shade, shape }
import ./props
import ./puppet { Puppet }
import ./scene { Spot, Thing }
import ./signs
import ./story { Visit }
import ./track { Tempo }

// How far the strap's loose end hangs down. The ribbon draws it up as it's tied.
fn strap_angle(frame: Frame) -> F64 {
  ribbon = frame.prop(:ribbon)
  luggage.strap_droop * if ribbon.spot == :ribbon_on_strap { 1.0 - ribbon.unfolded } else { 1.0 }
}

pub fn suitcase(look: Luggage, frames: [Frame], tempo: Tempo) -> Html {
  strap = placed(tempo.turned(luggage.strap_end(), frames.map(strap_angle)), luggage.strap_pivot)
  shadow = shade("-60,0 -36,-5 0,-6 36,-5 60,0 36,5 0,6 -36,5 z", :graphite, 0.3)
  shivers = tempo.faded(luggage.shivers(), frames.map(frame => frame.shiver))
  Html.join([
    tempo.following(Html.join([shadow, shivers]), frames.map(frame => frame.ground)),
    tempo.following(Html.join([look.body(), strap]), frames.map(frame => frame.suitcase())),
  ])
}

// Shows as much of a soft part as `shares` says. An umbrella's canopy only changes in width.
fn gathered(part: Html, thing: Thing, shares: [F64], tempo: Tempo) -> Html {
  tempo.scaled(
    part,
    shares.map(share => point(share, if thing == :umbrella { 1.0 } else { share })),
  )
}

// Each thing is drawn once and moved about, so there's only ever one ribbon.
pub fn prop(thing: Thing, frames: [Frame], tempo: Tempo) -> Html {
  states = frames.map(frame => frame.prop(thing))
  var parts = props.rigid_part(thing)
  if props.folded_part(thing) is some(part) {
    parts.add(gathered(part, thing, states.map(state => 1.0 - state.unfolded), tempo))
  }

  for spot in Spot.all {
    if states.any(state => state.spot == spot) and props.unfolded_part(spot) is some(part) {
      shares = states.map(state => if state.spot == spot { state.unfolded } else { 0.0 })
      parts.add(gathered(part, thing, shares, tempo))
    }
  }

  "<g id='the-{thing.name}'>{tempo.following(parts, states.map(state => state.placement))}</g>"
}

const speech_size = 0.9
const speech_room = 290.0

// A bubble's tail leaves it between these two distances from the speaker, and slants back to its
// tip.
const tail_left = 38.0
const tail_right = 62.0
const tip_x = 34.0
const shortest_tail = 16.0
const tail_clearance = 3.0

// A bubble only rises above its usual place to keep some tail.
fn bubble_bottom(tip_y: F64) -> F64 { min(350.0, tip_y - shortest_tail) }

// Whether a tail comes down as far as a point, or nearly.
fn tail_meets(tip_y: F64, at: Point) -> Bool {
  along = (at.x - tail_clearance - tip_x) / (tail_right - tip_x)
  lowest = mix(tip_y, bubble_bottom(tip_y), max(along, 0.0))
  at.x > tip_x - tail_clearance and along < 1.0 and at.y < lowest + tail_clearance
}

// How far down the page a tail goes, if it's shown in these frames. It stops short of the speaker's
// own hat, and of the lent hat and the umbrella as they pass below it.
fn tail_tip(speaker: Costume, shown: [Frame]) -> F64 {
  obstacles = shown.flat_map(frame => {
    (hat, umbrella) = (frame.prop(:hat), frame.prop(:umbrella))
    on_page = props.hat_top().map(at => hat.placement.locate(at))
      + props.umbrella_top(umbrella.unfolded).map(at => umbrella.placement.locate(at))

    on_page.map(at => point(at.x - frame.pose.x, at.y))
  })

  var tip_y = film.floor - speaker.height * speaker.size - 26.0
  while obstacles.any(at => tail_meets(tip_y, at)) { tip_y -= 1.0 }
  tip_y
}

// A speech bubble for someone who stands at x = 0.
fn bubble(words: Str, tip_y: F64) -> Html {
  // Two lines of about the same length look better than a long one and a short one.
  whole = handwriting.width(words, speech_size)
  lines = handwriting.wrap(
    words,
    speech_size,
    if whole < speech_room { whole + 1.0 } else { whole / 2.0 + 50.0 },
  )
  widest =
    lines.map(text => handwriting.width(text, speech_size)).max() else panic("there are words")

  (left, right, bottom) = (-10.0, widest + 28.0, bubble_bottom(tip_y))
  top = bottom - 20.0 - 25.0 * F64(lines.size)
  tail = "{tail_right},{bottom}! {tip_x},{tip_y}! {tail_left},{bottom}!"
  corners = [
    "{left + 14.0},{bottom} {left},{bottom - 16.0} {left},{top + 16.0} {left + 16.0},{top}",
    "{right - 16.0},{top} {right},{top + 16.0} {right},{bottom - 16.0} {right - 16.0},{bottom}",
  ]

  var drawing = shape("{tail} {corners.join(" ")} z", :white)
  for i, text in lines {
    drawing.add(write(text, point(10.0, top + 29.0 + 25.0 * F64(i)), speech_size))
  }

  drawing
}

// The observer's red ring round what a stranger has noticed, with a dotted line from their eye.
fn ring(visit: Visit, looking: Frame, size: F64) -> Html {
  area = signs.area(visit.seen, looking.ground, looking.angle)
  eye = point(looking.pose.x + 44.0 * size * looking.pose.facing, film.floor - 284.0 * size)
  edge = area.centre.plus(eye.minus(area.centre).unit().times(area.radius))
  spiral = List.filled_by(11, i => {
    at = area.centre.plus(
      point(area.radius + 0.6 * F64(i) - 3.0, 0.0).turned(200.0 + 40.0 * F64(i))
    )
    "{at.x},{at.y}"
  })

  sight = line("{eye.x},{eye.y} {edge.x},{edge.y}", :red, 2.0)
  "{line(spiral.join(" "), :red, 2.4)}<g stroke-dasharray='1 7'>{sight}</g>"
}

// One stranger, who waits off the page during the other laps.
pub fn stranger(lap: Int, visit: Visit, whole: Film, edit rng: Rng) -> Html {
  (offstage, tempo) = (whole.frames[0].offstage(), whole.tempo)
  frames = whole.frames.map(frame => if frame.lap == lap { frame } else { offstage })
  clothes = costume.of(visit.role)
  size = clothes.size
  person = Puppet { number: lap, costume: clothes, skin: puppet.any_skin(edit rng) }

  reason_tip = tail_tip(clothes, frames.filter(frame => frame.explaining > 0.0))
  farewell_tip = tail_tip(clothes, frames.filter(frame => frame.parting > 0.0))
  captions = Html.join([
    write_centred("{lap + 1}. a {visit.role.name}", point(0.0, film.floor + 38.0), 0.85),
    tempo.faded(bubble(visit.reason, reason_tip), frames.map(frame => frame.explaining)),
    tempo.faded(bubble(visit.role.farewell, farewell_tip), frames.map(frame => frame.parting)),
  ])

  noticed = ring(visit, whole.frames[whole.timings[lap].begins], size)
  Html.join([
    placed(person.animate(frames.map(frame => frame.pose), tempo), point(0.0, film.floor)),
    tempo.faded(noticed, frames.map(frame => frame.noticing)),
    tempo.moved(captions, frames.map(frame => point(frame.pose.x, 0.0))),
  ])
}
