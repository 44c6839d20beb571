// Reads an SVG file, and says where each of its marks is at any tick. It knows just the SVG that
// the program writes, and panics at anything else, which a browser might show differently.
import markup
import ./geometry { Point, point }
import ./handwriting
import ./pencil

// Where a drawing's origin is on the page, and where one step along each of its axes leads.
pub data Transform {
  origin: Point = point(0.0, 0.0),
  across: Point = point(1.0, 0.0),
  down: Point = point(0.0, 1.0),
}

fn Transform.step(self, local: Point) -> Point {
  point(@across.x * local.x + @down.x * local.y, @across.y * local.x + @down.y * local.y)
}

pub fn Transform.locate(self, local: Point) -> Point { @origin.plus(@step(local)) }

pub fn Transform.angle(self) -> F64 { @across.y.atan2(@across.x).to_degrees() }

fn Transform.of(self, inner: Transform) -> Transform {
  Transform { origin: @locate(inner.origin), across: @step(inner.across), down: @step(inner.down) }
}

fn transform(kind: Str, values: [F64]) -> Transform {
  (first, last) = (values[0], values[values.size - 1])
  match kind {
    "translate" if values.size == 2 => Transform { origin: point(first, last) }
    "scale" => Transform { across: point(first, 0.0), down: point(0.0, last) }
    "rotate" if values.size == 1 => {
      (sin, cos) = (first.to_radians().sin(), first.to_radians().cos())
      Transform { across: point(cos, sin), down: point(-sin, cos) }
    }
    else => panic("the player doesn't know this transform")
  }
}

fn numbers(text: Str) -> List<F64> {
  text.words().map(word => word.to_float() else panic("this should be a number"))
}

fn points(values: [F64]) -> List<Point> {
  List.filled_by(values.size / 2, i => point(values[2 * i], values[2 * i + 1]))
}

// Returns points along each stroke of a pencilled path. Other paths have none.
fn traced(path: Str) -> List<List<Point>> {
  path.split('M').filter_map(stroke => {
    (start, curves) = stroke.replace("-", " -").cut('c')
    steps = points(numbers(try curves))
    var along = points(numbers(start))
    for i in 0..steps.size by 3 {
      from = along[along.size - 1]
      along.push(
        from.plus(steps[i].plus(steps[i + 1]).times(0.375)).plus(steps[i + 2].times(0.125))
      )
      along.push(from.plus(steps[i + 2]))
    }

    along
  })
}

const known_attributes = Set.of(
  """
    xmlns viewBox role id class href aria-label clip-path transform opacity d points cx cy r width
    height fill stroke stroke-width stroke-dasharray stroke-linecap stroke-linejoin patternUnits
    patternTransform offset stop-color stop-opacity attributeName type dur repeatCount keyTimes values
    from to
    """.words()
    .map(word => Text(word))
)

data Tag { name: Text, attributes: Map<Text, Text> }

fn Tag.new(source: Str) -> Tag {
  (name, rest) = source.cut(' ')
  var attributes = Map<Text, Text>()
  parts = (rest else "").split('\'').list()
  for i in 1..parts.size by 2 {
    key = parts[i - 1].trim().trim_suffix("=")
    if not known_attributes.has(key) { panic("the player doesn't know this attribute") }
    attributes[key] = parts[i].replace("&#39;", "'")
  }

  Tag { name, attributes }
}

fn Tag.get(self, key: Str) -> Str {
  if @attributes.get(key) is some(value) { value } else { "" }
}

data Animation { kind: Text, ticks: F64, times: List<F64>, values: List<List<F64>> }

fn Animation.new(tag: Tag, ticks_per_second: F64) -> Animation {
  Animation {
    kind: tag.get(if tag.name == "animate" { "attributeName" } else { "type" }),
    ticks: (ticks_per_second * numbers(tag.get("dur").trim_suffix("s"))[0]).round(),
    times: numbers(tag.get("keyTimes").replace(";", " ")),
    values: tag.get("values").split(';').map(numbers),
  }
}

fn Animation.at(self, tick: Int) -> List<F64> {
  now = F64(tick).floor_mod(@ticks) / @ticks
  next = @times.partition_point(time => time <= now)
  part = (now - @times[next - 1]) / (@times[next] - @times[next - 1])
  List.filled_by(@values[next].size, i => {
    @values[next - 1][i] * (1.0 - part) + @values[next][i] * part
  })
}

data Element {
  tag: Tag,
  transform: Transform,
  opacity: F64,
  children: List<Int> = [],
  animation: Animation? = none,
}

fn Element.new(tag: Tag) -> Element {
  var whole = Transform {}
  for call in tag.get("transform").split(')') {
    if call.cut('(') is (kind, some(values)) {
      whole = whole.of(transform(kind.trim(), numbers(values)))
    }
  }

  opacity = tag.get("opacity").to_float() else 1.0
  Element { tag, transform: whole, opacity }
}

fn elements(source: Str, ticks_per_second: F64) -> List<Element> {
  var all: List<Element> = [Element(Tag("g"))], open: List<Int> = [0]
  for piece in source.split('<').list()[1..] {
    inside = piece.cut('>').0
    if inside.starts_with("/") {
      _ = open.pop()
      continue
    }

    (tag, parent) = (Tag(inside.trim_suffix("/")), open[open.size - 1])
    if tag.name.starts_with("animate") {
      if all[parent].animation is not none { panic("the player knows one animation an element") }
      if tag.get("attributeName") != "stroke-dashoffset" {
        all[parent].animation = Animation(tag, ticks_per_second)
      }
    } else {
      all[parent].children.push(all.size)
      if not inside.ends_with("/") { open.push(all.size) }
      all.push(Element(tag))
    }
  }

  all
}

// A path, a dot or a limb, as it's painted. One that's used twice makes two marks.
data Mark { element: Int, ancestry: List<Int>, strokes: List<List<Point>> }

// The marks are in the order that they're painted.
pub type Player { elements: List<Element>, marks: List<Mark> = [] }

pub fn Player.new(source: Str, ticks_per_second: F64 = 20.0) -> Player {
  var player = Player { elements: elements(source, ticks_per_second) }
  player.paint(0, [])
  player
}

// Finds the element that "#id" or "url(#id)" refers to.
fn Player.target(self, reference: Str) -> Int {
  id = reference.trim_prefix("url(").trim_suffix(")").trim_prefix("#")
  @elements.find_where(element => element.tag.get("id") == id) else panic("nothing has this id")
}

fn Player.paint(edit self, element: Int, above: [Int]) {
  (tag, ancestry) = (copy @elements[element].tag, above + [element])
  match tag.name {
    "svg" | "g" => for child in copy @elements[element].children { @paint(child, ancestry) }
    "use" => @paint(@target(tag.get("href")), ancestry)
    "path" | "circle" | "polyline" =>
      @marks.push(Mark { element, ancestry, strokes: traced(tag.get("d")) })
    // The only rectangles are the paper and its grain.
    "rect" | "title" | "desc" | "defs" | "pattern" | "linearGradient" | "clipPath" => {}
    else => panic("the player doesn't know this element")
  }
}

// A run of marks that make up one drawing.
pub data Drawn { first: Int, count: Int = 1 }

fn Player.tag(self, mark: Int) -> read Tag { @elements[@marks[mark].element].tag }

// A whole file begins each of its ids in the same way, as far as an underscore.
fn Player.id_prefix(self) -> Text {
  named = @elements.first_where(element => element.tag.get("id").has('_')) else return ""
  named.tag.get("id").cut('_').0 + "_"
}

// Finds each copy of a drawing, by its strokes and their colours.
pub fn Player.copies(self, drawing: Html) -> List<Drawn> {
  wanted = Player(drawing.text().replace("url(#", "url(#{@id_prefix()}"))
  count = wanted.marks.size
  var found = List<Drawn>()
  for first in 0..=@marks.size - count {
    var same = 0
    while same < count and @tag(first + same) == wanted.tag(same) { same += 1 }
    if same == count { found.push(Drawn { first, count }) }
  }

  found
}

pub fn Player.place(self, drawn: Drawn, tick: Int) -> Transform {
  var whole = Transform {}
  for index in @marks[drawn.first].ancestry {
    element = @elements[index]
    if element.animation is some(moving) and moving.kind is not "opacity" | "points" {
      whole = whole.of(transform(moving.kind, moving.at(tick)))
    } else {
      whole = whole.of(element.transform)
    }
  }

  whole
}

pub fn Player.opacity(self, drawn: Drawn, tick: Int) -> F64 {
  var opacity = 1.0
  for index in @marks[drawn.first].ancestry {
    element = @elements[index]
    opacity *= if element.animation is some(fading) and fading.kind == "opacity" {
      fading.at(tick)[0]
    } else {
      element.opacity
    }
  }

  opacity
}

// Points along a drawing's lines on the page, about a pixel apart.
pub fn Player.outline(self, drawn: Drawn, tick: Int) -> List<Point> {
  var all = List<Point>()
  for mark in drawn.first..drawn.first + drawn.count {
    for stroke in @strokes(mark, tick) {
      for i in 1..stroke.size {
        // Writing can be so small that none of its steps is a pixel long.
        length = stroke[i].distance(stroke[i - 1])
        rounded = if @tag(mark).attributes.has("aria-label") {
          length.ceil()
        } else {
          length.round()
        }

        steps = rounded.to_int() else panic("a line is finite")
        for step in 0..steps {
          all.push(stroke[i - 1].toward(stroke[i], F64(step) / F64(steps)))
        }
      }
    }
  }

  all
}

// A limb's one stroke is its joints.
fn Player.strokes(self, mark: Int, tick: Int) -> List<List<Point>> {
  place = @place(Drawn { first: mark }, tick)
  if @elements[@marks[mark].element].animation is some(limb) {
    return [points(limb.at(tick)).map(joint => place.locate(joint))]
  }

  @marks[mark].strokes.map(stroke => stroke.map(at => place.locate(at)))
}

// A mark's attribute, or else that of the nearest element around it that has one.
fn Player.inherited(self, mark: Int, key: Str) -> Str {
  index = @marks[mark].ancestry.last_where(one => @elements[one].tag.attributes.has(key))
  if index is some(found) { @elements[found].tag.get(key) } else { "" }
}

pub data Bounds { low: Point, high: Point }

pub fn bounds(all: [Point]) -> Bounds {
  var low = all[0], high = all[0]
  for at in all {
    low = point(min(low.x, at.x), min(low.y, at.y))
    high = point(max(high.x, at.x), max(high.y, at.y))
  }

  Bounds { low, high }
}

// The bounds of a mark that doesn't move, out to the edges of its line.
pub fn Player.inked(self, mark: Drawn) -> Bounds {
  middle = bounds(@outline(mark, 0))
  reach = point(0.5, 0.5).times(numbers(@inherited(mark.first, "stroke-width"))[0])
  Bounds { low: middle.low.minus(reach), high: middle.high.plus(reach) }
}

pub fn Bounds.centre(self) -> Point { @low.toward(@high, 0.5) }

// Whether they overlap, or would with the width of the widest limb.
fn Bounds.comes_near(self, other: Bounds) -> Bool {
  gap_across = max(@low.x - other.high.x, other.low.x - @high.x)
  max(gap_across, max(@low.y - other.high.y, other.low.y - @high.y)) < 20.0
}

fn is_inside(at: Point, corners: [Point]) -> Bool {
  var crossings = 0
  for i, from in corners {
    to = corners[(i + 1) % corners.size]
    if (from.y > at.y) == (to.y > at.y) { continue }
    if at.x < from.x + (to.x - from.x) * (at.y - from.y) / (to.y - from.y) { crossings += 1 }
  }

  crossings % 2 == 1
}

fn is_along(at: Point, joints: [Point], reach: F64) -> Bool {
  for i in 1..joints.size {
    (span, offset) = (joints[i].minus(joints[i - 1]), at.minus(joints[i - 1]))
    part = (offset.x * span.x + offset.y * span.y) / (span.x * span.x + span.y * span.y)
    if offset.distance(span.times(part.clamp(0.0, 1.0))) < reach { return true }
  }

  false
}

// The points of a drawing that can be seen: they aren't faint, clipped away, off the page, or
// behind a limb or a coloured area that's painted later.
fn Player.visible(self, drawn: Drawn, tick: Int) -> List<Point> {
  if @opacity(drawn, tick) < 0.9 { return [] }

  var left = @outline(drawn, tick)
  if left.is_empty() { return [] }

  whole = bounds(left)
  for index in @marks[drawn.first].ancestry {
    clip = @elements[index].tag.attributes.get("clip-path") else continue
    window = @elements[@elements[@target(clip)].children[0]]
    if window.animation is some(moving) {
      corners = points(moving.at(tick))
      left.retain(at => is_inside(at, corners))
    } else {
      size = points(numbers("{window.tag.get("width")} {window.tag.get("height")}"))[0]
      left.retain(at => 0.0 <= at.x <= size.x and 0.0 <= at.y <= size.y)
    }
  }

  for mark in drawn.first + drawn.count..@marks.size {
    if left.is_empty() { break }
    (later, is_limb) = (Drawn { first: mark }, @tag(mark).name == "polyline")
    if not (is_limb or @tag(mark).get("fill") != "") or @opacity(later, tick) < 0.5 { continue }

    for stroke in @strokes(mark, tick) {
      if not whole.comes_near(bounds(stroke)) { continue }

      if is_limb {
        width = numbers(@inherited(mark, "stroke-width"))[0] * @place(later, tick).down.length()
        left.retain(at => not is_along(at, stroke, width / 2.0))
      } else {
        left.retain(at => not is_inside(at, stroke))
      }
    }
  }

  left
}

// How much of a drawing can be seen, from 0 to 1.
pub fn Player.share_seen(self, drawn: Drawn, tick: Int) -> F64 {
  seen = @visible(drawn, tick).size
  if seen == 0 { 0.0 } else { F64(seen) / F64(@outline(drawn, tick).size) }
}

pub fn Player.all_marks(self) -> List<Drawn> {
  List.filled_by(@marks.size, first => Drawn { first })
}

// The marks that have this attribute, with its value.
pub fn Player.marks_with(self, key: Str) -> List<(Drawn, Text)> {
  var found = List<(Drawn, Text)>()
  for first in 0..@marks.size {
    if @tag(first).attributes.get(key) is some(value) { found.push((Drawn { first }, value)) }
  }

  found
}

// A line of handwriting, and what it says.
pub data Writing { mark: Drawn, words: Text }

// Every line on the page, whether or not it can be seen, in the order that they're painted.
pub fn Player.writing(self) -> List<Writing> {
  @marks_with("aria-label").map(((mark, words)) => Writing { mark, words })
}

// A shape with writing on it, such as a label or a speech bubble.
pub data Card { edge: Drawn, lines: List<Writing> }

pub fn Card.words(self) -> Text { @lines.map(line => line.words).join(" ") }

// A shape is two marks, its edge and then its edge again. The lines that are painted straight after
// those are written on it.
pub fn Player.cards(self) -> List<Card> {
  var found = List<Card>()
  for line in @writing() {
    at = line.mark.first
    if at >= 2 and @tag(at - 1).get("class") == "again" {
      found.push(Card { edge: Drawn { first: at - 2 }, lines: [line] })
    } else if edit found.last() is some(card) and at == card.edge.first + 2 + card.lines.size {
      card.lines.push(line)
    }
  }

  found
}

// The card that a copy of a shape makes, with its writing.
pub fn Player.card(self, shape: Drawn) -> Card {
  @cards().first_where(card => card.edge.first == shape.first) else panic("it has no writing")
}

test "the player moves, turns, scales and fades a drawing as a browser would" {
  dash: Html = "<path d='M0 0c1 0 2 0 3 0' stroke='red'/>"
  player = Player("""
    <defs><g id='dash'>{dash.text()}</g></defs>
    <g transform='translate(10 20) rotate(90)' opacity='.5'><g transform='scale(9)'>
    <animateTransform type='scale' dur='1s' keyTimes='0;0.5;1' values='1 1;3 1;1 1'/>
    <g><animate attributeName='opacity' dur='1s' keyTimes='0;1' values='1;0'/><use href='#dash'/></g>
    </g></g><path d='M0 0c1 0 2 0 3 0' stroke='blue'/>
    """)

  [drawn] = player.copies(dash) else panic("there's one red dash")
  for (tick, y, opacity) in [
    (0, 23.0, 0.5),
    (5, 26.0, 0.375),
    (10, 29.0, 0.25),
    (25, 26.0, 0.375),
  ] {
    expect player.place(drawn, tick).locate(point(3.0, 0.0)).distance(point(10.0, y)) < 0.001
    expect player.opacity(drawn, tick) == opacity
  }
}

test "the player sees just what's in front, and isn't clipped away" {
  dash: Html = "<path d='M0 5c10 0 30 0 40 0' stroke='red'/>"
  block = "<path d='M-1 0c0 0 0 0 10.5 0 0 0 0 0 0 9 0 0 0 0-10.5 0' fill='blue'/>"
  limb = "<animate attributeName='points' dur='1s' keyTimes='0;1' values='20 0 20 9;20 0 20 9'/>"
  clip = "<clipPath id='left'><rect width='19.5' height='9'/></clipPath>"
  for (source, share) in [
    ("{block}{dash.text()}", 1.0),
    ("{dash.text()}{block}", 0.75),
    ("{dash.text()}<g opacity='.1'>{block}</g>", 1.0),
    ("{dash.text()}<g stroke-width='5'><polyline>{limb}</polyline></g>", 0.875),
    ("{clip}<g clip-path='url(#left)'>{dash.text()}</g>", 0.5),
    ("<g opacity='.1'>{dash.text()}</g>", 0.0),
  ] {
    player = Player(source)
    expect player.share_seen(player.copies(dash)[0], 0) == share
  }
}

test "a card has just the lines that are painted straight after its shape" {
  written =
    ["loose", "on", "card", "beside"].map(word => { handwriting.write(word, point(0.0, 0.0), 1.0) })

  (shape, dash) = (pencil.box(0.0, 0.0, 9.0, 9.0, :white), pencil.line("0,0 9,0"))
  player = Player(Html.join([written[0], shape, written[1], written[2], dash, written[3]]).text())
  expect player.cards().map(card => (card.edge.first, card.words())) == [(1, "on card")]
}
