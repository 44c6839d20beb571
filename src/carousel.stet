// The carousel: an oval belt seen from above and in front, with a still ledge all around it.
import markup
import math { pi }
import ./geometry { Placement, Point, mix, number, point }
import ./pencil { Colour, line, shade, shape }
import ./track { Tempo }

// Lengths along the floor. On the page, depth is foreshortened.
const half_straight = 132.0
const radius = 115.0
const half_belt = 36.0
const ledge_width = 34.0
const foreshortening = 0.6

pub const centre = point(585.0, 545.0)
pub const length = 4.0 * half_straight + 2.0 * pi * radius

// How far down the page the ledge is from the middle of the belt, at the front.
pub const ledge_drop = (half_belt + 0.7 * ledge_width) * foreshortening

// The belt never stops or changes speed.
pub const ticks_per_circuit = 160
pub const speed = length / F64(ticks_per_circuit)

// The belt looks the same again after this many ticks, so a loop has to be a multiple of it.
pub const ticks_per_slat = 4

// Where a bag stands once it has gone `distance` from the right-hand end of the front straight. It
// goes left along the front, and right along the back, where it looks smaller.
pub fn place(distance: F64) -> Placement {
  along = distance.floor_mod(length / 2.0)
  bend = (along - 2.0 * half_straight) / radius
  near = if bend <= 0.0 {
    point(half_straight - along, radius)
  } else {
    point(-half_straight - radius * bend.sin(), radius * bend.cos())
  }

  floor = if distance.floor_mod(length) < length / 2.0 { near } else { near.times(-1.0) }
  Placement {
    at: centre.plus(point(floor.x, floor.y * foreshortening)),
    scale: mix(1.06, 1.2, floor.y / radius),
  }
}

// The near half of an oval that's `reach` from the middle, from right to left.
fn near_half(reach: F64) -> List<Point> {
  right = [0.0, 22.0, 45.0, 68.0, 88.0].map(angle => {
    spoke = point(reach, 0.0).turned(angle)
    point(half_straight + spoke.x, spoke.y * foreshortening)
  })

  right + [point(0.0, reach * foreshortening)] + right.reversed().map(at => point(-at.x, at.y))
}

fn outline(points: [Point]) -> Text {
  points.map(at => "{centre.x + at.x},{centre.y + at.y}").join(" ")
}

fn sharp_ended(points: [Point]) -> Text { "{outline(points[..1])}! {outline(points[1..])}!" }

fn ring(reach: F64) -> Text {
  near = near_half(reach)
  outline(near + near[1..near.size - 1].map(at => at.times(-1.0))) + " z"
}

// The carousel with no slats, and with its ledge and its island in this colour.
pub fn body(colour: Colour) -> Html {
  outer = radius + half_belt + ledge_width
  rim = near_half(outer)
  foot = rim.reversed().map(at => at.plus(point(0.0, 44.0)))
  seams = rim[1..rim.size - 1].map(at => outline([at, at.plus(point(0.0, 44.0))])).join("|")
  Html.join([
    shade(outline(foot.map(at => point(at.x * 1.02, at.y + 12.0))) + " z", :grey, 0.3),
    shape("{sharp_ended(rim)} {sharp_ended(foot)} z", colour),
    line(seams, width: 0.8),
    shape(ring(outer), :paper),
    shade(ring(outer), colour, 0.45),
    shape(ring(radius + half_belt), :paper),
    shade(ring(radius + half_belt), :grey, 0.6),
    shape(ring(radius - half_belt), :paper),
    shade(ring(radius - half_belt), colour, 0.45),
  ])
}

// The slats are the dashes of one wide line, which slides along itself by a slat at a time.
pub fn running(tempo: Tempo) -> Html {
  slat = speed * F64(ticks_per_slat)
  straight = 2.0 * half_straight
  turn = "a{radius} {radius} 0 0 1 0"
  route =
    "M{half_straight} {radius}h-{straight}{turn}-{2.0 * radius}h{straight}{turn} {2.0 * radius}"
  """
    {body(:steel)}
    <path transform='translate({centre.text()}) scale(1 {foreshortening})' d='{route}' stroke-width='{2.0 * half_belt - 4.0}' stroke-linecap='butt' stroke-dasharray='1.5 {number(slat - 1.5, 3)}' opacity='.55'>{tempo.sliding_dashes(slat, ticks_per_slat)}</path>
    """
}

test "a bag goes round without a jump, and comes back to where it was" {
  for tick in 0..2 * ticks_per_circuit {
    distance = speed * F64(tick)
    step = place(distance).at.distance(place(distance + speed).at)
    expect 0.59 * speed < step < 1.01 * speed
    expect place(distance).at.distance(place(distance + length).at) < 0.001
  }
}
