// The suitcase. It's drawn upright about its own middle, with the handle on top.
import markup
import random { Rng }
import unicode
import ./geometry { Placement, Point, point }
import ./handwriting { fitted_size, write, write_centred }
import ./pencil { Colour, box, dot, line, oval, shade, shape }
import ./scene { Spot }

pub const half_width = 42.0
pub const half_height = 62.0

pub type Finish = leather | ribbed | checked | spotted

pub data Luggage { colour: Colour, finish: Finish, address: Text }

pub fn Luggage.new(address: Str, edit rng: Rng) -> Luggage {
  // None of these is the colour of anything that's lent to it.
  colours: List<Colour> = [:tan, :teal, :green, :sky, :plum]
  Luggage {
    colour: colours[rng.below(colours.size)],
    finish: Finish.all[rng.below(Finish.all.size)],
    address,
  }
}

// The suitcase's angle at rest. It has lost a wheel, so it never stands quite straight.
pub fn tilt(posture: Spot) -> Int {
  if posture == :lying { -90 } else { 4 }
}

// While it's being tipped, it counts as lying once it's past halfway.
pub fn is_lying(angle: F64) -> Bool { angle < -45.0 }

// Where the suitcase is, when it's turned by `angle` and its lowest corner is on the ground.
pub fn resting_on(ground: Placement, angle: F64) -> Placement {
  (sin, cos) = (angle.to_radians().sin().abs(), angle.to_radians().cos().abs())
  ground.carry(Placement { at: point(0.0, -half_width * sin - half_height * cos), angle })
}

// Where it's held to be tipped.
pub const handle = point(0.0, -75.0)

// Where it's held to be slid along, which is on the side that faces the stranger.
pub fn flank(angle: F64) -> Point {
  if is_lying(angle) { point(24.0, -58.0) } else { point(-40.0, -4.0) }
}

fn finish(style: Finish) -> Html {
  match style {
    :leather => line("-36,-54! 22,-55|36,-38 36,55! -36,55! -36,-54", :brown, 0.8)
    :ribbed => line("-30,-56 -30,56|-10,-56 -10,56|10,-56 10,56|30,-42 30,56", width: 0.5)
    :checked => Html.join([
      line("-28,-60 -28,60|0,-60 0,60|28,-44 28,60", :paper, 2.0),
      line("-41,-52 24,-52|-41,-28 41,-28|-41,4 41,4|-41,32 41,32|-41,56 41,56", :navy, 0.7),
    ])
    :spotted => Html.join([
      dot(-32.0, -28.0, 3.0, :paper),
      dot(0.0, -52.0, 3.0, :paper),
      dot(33.0, -28.0, 3.0, :paper),
      dot(-18.0, 6.0, 3.0, :paper),
      dot(16.0, 6.0, 3.0, :paper),
      dot(-24.0, 44.0, 3.0, :paper),
    ])
  }
}

// The clasps slope, and look like a pair of sad eyes.
pub fn clasps() -> Html {
  Html.join([
    shape("-25,-41! -10,-46! -9,-32! -24,-31! z", :white),
    shape("21,-41! 6,-46! 5,-32! 20,-31! z", :white),
    dot(-16.0, -36.5, 2.7),
    dot(12.0, -36.5, 2.7),
  ])
}

pub fn dent() -> Html {
  line("22,-56 24,-48 31,-44|26,-45 24,-41|33,-44 33,-40", width: 1.0)
}

// The paint has worn off its top.
pub fn worn_handle() -> Html {
  Html.join([
    shape(
      "-17,-61! -17,-74 -11,-79 9,-79 15,-74 15,-61! 9,-61! 9,-72! -11,-72! -11,-61! z",
      :brown,
    ),
    shade("-8,-78! 6,-78! 6,-73! -8,-73! z", :paper),
  ])
}

pub fn fragile_label() -> Html {
  Html.join([
    box(-33.0, -20.0, 66.0, 16.0, :white),
    write("FRAGILE", point(-29.0, -7.5), 0.53, :red),
    line("27,-7 27,-17|24,-13 27,-17! 30,-13", :red),
  ])
}

pub fn blank_label() -> Html { shape("-8,38! 36,38! 36,54! -8,54! -14,46! z", :white) }

const label_room = 40.0

// The name goes on two lines if that lets it be larger. It can break after a hyphen or at a space.
fn written_address(name: Str) -> Html {
  var largest = fitted_size(name, 0.45, label_room)
  var writing = write_centred(name, point(13.0, 50.0), largest)
  for at, byte in name.bytes {
    if byte is not ' ' | '-' { continue }

    (first, second) = (name[..at + 1].trim(), name[at + 1..].trim())
    size = min(fitted_size(first, 0.26, label_room), fitted_size(second, 0.26, label_room))
    if size > largest {
      largest = size
      writing = Html.join([
        write_centred(first, point(13.0, 45.3), size),
        write_centred(second, point(13.0, 52.0), size),
      ])
    }
  }

  writing
}

// Everything but the loose end of the strap.
pub fn Luggage.body(self) -> Html {
  Html.join([
    worn_handle(),
    oval(-31.0, 62.0, 5.5, 5.5, :black),
    shape(
      "-42,-55 -36,-62 22,-62! 29,-58! 29,-51! 36,-49! 42,-42! 42,55 36,62 -36,62 -42,55 z",
      @colour,
    ),
    finish(@finish),
    dent(),
    shape("-42,48! -32,52 -29,62! -38,61 z", :brown),
    shape("42,48! 32,52 29,62! 38,61 z", :brown),
    shape("-42,-48! -32,-52 -29,-62! -38,-61 z", :brown),
    clasps(),
    fragile_label(),
    blank_label(),
    written_address(unicode.upper(@address)),
    box(-43.0, 14.0, 23.0, 12.0, :brown),
    shape("43,14! 43,26! 17,26! 20,22! 15,20! 20,17! 16,14! z", :brown),
    box(26.0, 11.5, 8.0, 17.0, :yellow),
  ])
}

// The torn end of the strap swings about this point. At an angle of 0, it meets the other end.
pub const strap_pivot = point(-22.0, 20.0)
pub const strap_droop = 78.0

pub fn strap_end() -> Html {
  Html.join([
    shape("-3,-6! 38,-6! 42,-3! 37,0! 42,2! 38,6! -3,6! -6,0 z", :brown),
    line("41,-4 46,-5|40,0 47,1|40,4 45,7", :brown, 1.0),
    dot(0.0, 0.0, 2.0, :yellow),
  ])
}

// The marks on either side of a suitcase that's shivering, about the ground below it.
pub fn shivers() -> Html {
  Html.join([
    line("-86,-70 -92,-61! -85,-52! -92,-43! -86,-34|-97,-62 -102,-55! -96,-48! -101,-41", :blue),
    line("76,-70 82,-61! 75,-52! 82,-43! 76,-34|87,-62 92,-55! 86,-48! 91,-41", :blue),
    write("brr", point(66.0, -84.0), 0.85, :blue),
  ])
}

test "the suitcase rests on the ground however it's turned" {
  placement = resting_on(Placement { at: point(0.0, 100.0), scale: 2.0 }, F64(each(-90..=4)))
  corners: List<Point> = [point(-42.0, 62.0), point(42.0, 62.0), point(-42.0, -62.0)]
  lowest = corners.map(corner => placement.locate(corner).y).max() else panic("there are corners")
  expect (lowest - 100.0).abs() < 0.001
}
