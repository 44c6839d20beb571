// Draws lines and shapes so that they look pencilled.
//
// An outline is written as points, such as "0,0 10,5! 20,0 z". The line curves through them, but
// turns sharply at one that's marked "!", and a final "z" closes it. "|" lifts the pencil.
import markup
import ./geometry { Point, point }

pub table Colour | hex: Str {
  paper          | "#fbf7ea"
  white          | "#ffffff"
  graphite       | "#45444c"
  black          | "#26252d"
  grey           | "#8d8f98"
  steel          | "#c3c9cf"
  red            | "#d0302f"
  pink           | "#ee8fa5"
  orange         | "#e8853a"
  yellow         | "#f2c230"
  straw          | "#dfc47e"
  tan            | "#c98f4e"
  brown          | "#7f4f2c"
  green          | "#4f8f55"
  teal           | "#3a9c9c"
  sky            | "#86b9e0"
  blue           | "#3f6fbd"
  navy           | "#27386b"
  plum           | "#8a5494"
  peach          | "#f3c9a5"
}

pub data Knot { at: Point, is_corner: Bool = false }
pub data Stroke { knots: List<Knot>, is_closed: Bool = false }

fn parse_knot(word: Str) -> Knot? {
  (x, y) = word.trim_suffix("!").cut(',')
  Knot { at: point(try x.to_float(), try (try y).to_float()), is_corner: word.ends_with("!") }
}

pub fn strokes(outline: Str) -> List<Stroke> {
  outline.split('|').map(part => Stroke {
    knots: part.trim_suffix("z").words().map(word => {
      parse_knot(word) else panic("the program's own outlines are well formed")
    }),
    is_closed: part.ends_with("z"),
  })
}

// An offset of up to 1 each way, which looks random but is always the same for a place and a pass.
pub fn tremor(at: Point, pass: Int) -> Point {
  phase = at.x * 12.9898 + at.y * 78.233 + F64(pass) * 37.719
  point(phase.sin(), (phase * 1.7 + 2.0).sin())
}

// The Bezier handle with which the line leaves `knot` for `next`, having come from `previous`. It's
// kept short enough that a short step after a long one doesn't loop.
fn handle(previous: Point, knot: Knot, next: Point) -> Point {
  onward = next.minus(knot.at).times(0.36)
  through = next.minus(previous).times(0.2)
  if knot.is_corner { onward } else { through.unit().times(min(through.length(), onward.length())) }
}

fn Stroke.knot(self, index: Int) -> Knot {
  count = @knots.size
  @knots[if @is_closed { index.floor_mod(count) } else { index.clamp(0, count - 1) }]
}

// Returns SVG path data. `shake` is how far the hand may stray, and each `pass` strays differently.
pub fn Stroke.path(self, shake: F64, pass: Int) -> Text {
  var from = @knots[0].at.plus(tremor(@knots[0].at, pass).times(shake)).snapped()
  var path = "M{from.text()}c"
  for i in 1..@knots.size + if @is_closed { 1 } else { 0 } {
    (start, end) = (@knot(i - 1), @knot(i))
    to = end.at.plus(tremor(end.at, pass).times(shake)).snapped()
    step = to.minus(from)
    bow = tremor(start.at.plus(end.at), pass).times(shake * min(step.length() / 45.0, 2.0))
    leaving = handle(@knot(i - 2).at, start, end.at).plus(bow)
    arriving = handle(@knot(i + 1).at, end, start.at).plus(step)
    path.add("{leaving.text()} {arriving.text()} {step.text()} ")
    from = to
  }

  path.trim_end().replace(" -", "-")
}

fn path(all_strokes: [Stroke], shake: F64, pass: Int) -> Text {
  all_strokes.map(stroke => stroke.path(shake, pass)).join("")
}

pub fn line(outline: Str, colour: Colour = :graphite, width: F64 = 1.3) -> Html {
  "<path d='{path(strokes(outline), 0.4, 0)}' stroke='{colour.hex}' stroke-width='{width}'/>"
}

// Colours an area in, with no line around it.
pub fn shade(outline: Str, colour: Colour, opacity: F64 = 1.0) -> Html {
  data = path(strokes(outline), 0.4, 0)
  "<path d='{data}' fill='url(#{colour.name})' stroke='none' opacity='{opacity}'/>"
}

// Colours an outline in and draws round it twice, the second time lightly and less carefully.
fn filled(outline: [Stroke], colour: Colour) -> Html {
  """
    <path d='{path(outline, 0.4, 0)}' fill='url(#{colour.name})'/><path d='{path(outline, 1.5, 1)}' class='again'/>
    """
}

pub fn shape(outline: Str, colour: Colour) -> Html { filled(strokes(outline), colour) }

pub fn box(left: F64, top: F64, width: F64, height: F64, colour: Colour) -> Html {
  (right, bottom) = (left + width, top + height)
  shape("{left},{top}! {right},{top}! {right},{bottom}! {left},{bottom}! z", colour)
}

pub fn oval(x: F64, y: F64, x_radius: F64, y_radius: F64, colour: Colour) -> Html {
  knots = List.filled_by(8, i => {
    spoke = point(1.0, 0.0).turned(45.0 * F64(i))
    Knot { at: point(x + spoke.x * x_radius, y + spoke.y * y_radius) }
  })

  filled([Stroke { knots, is_closed: true }], colour)
}

pub fn dot(x: F64, y: F64, radius: F64, colour: Colour = :graphite) -> Html {
  "<circle cx='{x}' cy='{y}' r='{radius}' fill='{colour.hex}' stroke='none'/>"
}

// Moves a drawing, having turned and scaled it about its own origin.
pub fn placed(drawing: Html, at: Point, angle: F64 = 0.0, scale: F64 = 1.0) -> Html {
  "<g transform='translate({at.text()}) rotate({angle}) scale({scale})'>{drawing}</g>"
}

// Each colour is an opaque tile of hatching, so that what's in front hides what's behind.
fn hatching(colour: Colour) -> Html {
  """
    <pattern id='{colour.name}' width='13' height='46' patternUnits='userSpaceOnUse' patternTransform='rotate(38)'>
    <rect width='13' height='46' fill='{Colour.paper.hex}'/><rect width='13' height='46' fill='{colour.hex}' opacity='.5'/>
    <path d='M1 0v19m.4 4v23M4.2 3l.5 30m-.4 3v10M7.6 0v8m.2 3l-.5 33M11 0l.4 26m-.5 4v16' stroke='{colour.hex}' stroke-width='1.5' opacity='.6'/>
    </pattern>
    """
}

// What every pencilled drawing refers to. It has to be in the file once.
pub fn definitions() -> Html {
  "<style>.again\{stroke-width:.7;stroke-opacity:.55}</style>{Colour.all.map(hatching)}"
}

test "an outline is read as strokes, corners and curves" {
  expect strokes("0,0 1,-2.5! z|3,4") == [
    Stroke {
      knots: [Knot { at: point(0.0, 0.0) }, Knot { at: point(1.0, -2.5), is_corner: true }],
      is_closed: true,
    },
    Stroke { knots: [Knot { at: point(3.0, 4.0) }] },
  ]
}

test "a steady hand goes straight from corner to corner, and a closed line comes back" {
  expect strokes("0,0! 10,0! z")[0].path(0.0, 0) == "M0 0c3.6 0 6.4 0 10 0-3.6 0-6.4 0-10 0"
}
