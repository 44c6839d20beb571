// Points on the page, where y runs down and angles run clockwise, in degrees.

pub data Point { x: F64, y: F64 }

pub fn point(x: F64, y: F64) -> Point { Point { x, y } }

pub fn Point.plus(self, other: Point) -> Point { point(@x + other.x, @y + other.y) }
pub fn Point.minus(self, other: Point) -> Point { point(@x - other.x, @y - other.y) }
pub fn Point.times(self, factor: F64) -> Point { point(@x * factor, @y * factor) }
pub fn Point.length(self) -> F64 { @x.hypot(@y) }
pub fn Point.distance(self, other: Point) -> F64 { @minus(other).length() }

// The same direction with a length of 1. A point with no direction is left as it is.
pub fn Point.unit(self) -> Point {
  if @length() == 0.0 { self } else { @times(1.0 / @length()) }
}

pub fn Point.turned(self, degrees: F64) -> Point {
  (sin, cos) = (degrees.to_radians().sin(), degrees.to_radians().cos())
  point(@x * cos - @y * sin, @x * sin + @y * cos)
}

pub fn Point.toward(self, other: Point, part: F64) -> Point { @plus(other.minus(self).times(part)) }

// Where a drawing's origin is on the page, and how the drawing is turned and scaled about it.
pub data Placement { at: Point, angle: F64 = 0.0, scale: F64 = 1.0 }

// Where a point of the drawing is on the page.
pub fn Placement.locate(self, local: Point) -> Point {
  @at.plus(local.times(@scale).turned(@angle))
}

// The placement of something that's fixed to the drawing.
pub fn Placement.carry(self, local: Placement) -> Placement {
  Placement { at: @locate(local.at), angle: @angle + local.angle, scale: @scale * local.scale }
}

pub fn mix(from: F64, to: F64, part: F64) -> F64 { from + (to - from) * part }

// Rises from 0 to 1 as `part` does, but starts and stops gently, and stays there beyond either end.
pub fn ease(part: F64) -> F64 {
  within = part.clamp(0.0, 1.0)
  within * within * (3.0 - 2.0 * within)
}

// The nearest point that `text` writes exactly, so that steps between points add up without drift.
pub fn Point.snapped(self) -> Point { point(@x.round_to(1), @y.round_to(1)) }

// Writes a number for SVG, with no more places than it needs and never as "-0".
pub fn number(value: F64, places: Int = 1) -> Text {
  (value.round_to(places) + 0.0).without_exponent()
}

pub fn Point.text(self) -> Text { "{number(@x)} {number(@y)}" }

expect point(1.0, 0.0).turned(90.0).text() == "0 1"
expect point(-0.04, 12.26).text() == "0 12.3"
