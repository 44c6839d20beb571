// The lost property: how each thing looks, and where it goes on the rack and on the suitcase.
//
// Each is drawn about the point where a hand holds it.
import markup
import ./geometry { Placement, Point, mix, point }
import ./luggage
import ./pencil { dot, line, oval, shape }
import ./scene { Spot, Thing }

// In the order that they're drawn, so that the later ones are in front.
pub const all: List<Thing> = [:umbrella, :glasses, :scarf, :flower, :ribbon, :hat, :bear]

// Things are this large at the front of the picture, where people handle them.
const front_scale = 1.2

fn at(x: F64, y: F64, angle: F64 = 0.0) -> Placement { Placement { at: point(x, y), angle } }

fn on_rack(x: F64, y: F64, angle: F64 = 0.0) -> Placement {
  Placement { ..at(x, y, angle), scale: front_scale }
}

// Where something in `spot` is on the page, when the suitcase stands on `ground` at this angle.
pub fn anchor(spot: Spot, ground: Placement, angle: F64) -> Placement {
  suitcase = luggage.resting_on(ground, angle)
  match spot {
    :upright | :lying => suitcase
    :ribbon_on_rack => on_rack(209.0, 574.0)
    :ribbon_on_handle => suitcase.carry(at(-5.0, -77.0))
    :ribbon_on_strap => suitcase.carry(at(16.0, 20.0))
    :scarf_on_rack => on_rack(167.0, 574.0)
    :scarf_wrapped => suitcase.carry(at(-30.0, -12.0))
    :scarf_spread => suitcase.carry(at(42.0, -22.0, 90.0))
    :hat_on_rack => on_rack(148.0, 546.0)
    :hat_worn => suitcase.carry(at(32.0, -53.0, 42.0))
    :umbrella_on_rack => on_rack(83.0, 582.0, 180.0)
    :umbrella_open => suitcase.carry(
      if luggage.is_lying(angle) { at(44.0, -40.0, 100.0) } else { at(-24.0, -68.0, 4.0) }
    )
    :flower_on_rack => on_rack(202.0, 540.0, 4.0)
    :flower_worn => suitcase.carry(at(37.0, 16.0, 24.0))
    :bear_on_rack => on_rack(86.0, 519.0)
    :bear_riding => suitcase.carry(at(54.0, 34.0, -6.0))
    :glasses_on_rack => on_rack(121.0, 600.0, 90.0)
    :glasses_worn => suitcase.carry(at(-2.0, -39.0))
  }
}

fn bear() -> Html {
  Html.join([
    oval(-10.0, -21.0, 5.0, 5.0, :brown),
    oval(10.0, -21.0, 5.0, 5.0, :brown),
    oval(0.0, 13.0, 12.0, 14.0, :orange),
    oval(-13.0, 8.0, 4.5, 8.0, :orange),
    oval(13.0, 8.0, 4.5, 8.0, :orange),
    oval(-11.0, 23.0, 7.0, 5.0, :orange),
    oval(11.0, 23.0, 7.0, 5.0, :orange),
    oval(0.0, -11.0, 13.0, 12.0, :orange),
    oval(0.0, -6.0, 5.5, 4.5, :peach),
    dot(-5.0, -14.0, 1.5),
    dot(5.0, -14.0, 1.5),
    dot(0.0, -7.5, 1.9),
  ])
}

fn flower() -> Html {
  petals = List.filled_by(6, i => {
    spoke = point(8.5, 0.0).turned(60.0 * F64(i))
    oval(spoke.x, spoke.y - 42.0, 5.5, 5.5, :pink)
  })

  stem = line("0,8 -1,-14 0,-38", :green, 2.4)
  "{stem}{shape("0,-16! 7,-26 13,-26! 9,-18 z", :green)}{petals}{oval(0.0, -42.0, 4.5, 4.5, :yellow)}"
}

fn glasses() -> Html {
  Html.join([
    line("-33,-7 -25,-6|-4,-5 0,-7 4,-5|25,-6 33,-7", :black, 2.2),
    shape("-27,-9! -3,-9! -5,5 -15,10 -25,5 z|27,-9! 3,-9! 5,5 15,10 25,5 z", :black),
    line("-20,0 -16,-5|10,0 14,-5", :white, 1.3),
  ])
}

// Points along the upper half of an oval that's centred at this height.
fn dome(y: F64, x_radius: F64, y_radius: F64) -> List<Point> {
  List.filled_by(37, i => {
    spoke = point(1.0, 0.0).turned(-5.0 * F64(i))
    point(spoke.x * x_radius, y + spoke.y * y_radius)
  })
}

fn hat() -> Html {
  Html.join([
    shape("-18,0! -16,-18 -8,-24 0,-21 8,-24 16,-18 18,0! z", :straw),
    shape("-18,-1! -17,-9! 17,-9! 18,-1! z", :navy),
    shape("-30,1 -20,-3 0,-2 20,-3 30,1 20,6 0,7 -20,6 z", :straw),
  ])
}

// Points along the top of the hat, for a bubble's tail to stop short of. They have to change with
// the drawing above: the dome is just wider than its brim, and just higher than its crown.
pub fn hat_top() -> List<Point> { dome(1.0, 31.0, 27.0) }

const umbrella_length = 104.0

fn umbrella_stick() -> Html {
  Html.join([line("0,0 0,-{umbrella_length}", width: 2.0), line("0,-6 0,4 5,9 10,4", :brown, 3.5)])
}

fn furled_canopy() -> Html {
  Html.join([
    shape("0,-98! 7,-52 10,-26! 3,-30! -2,-25! -10,-28! -7,-52 z", :blue),
    line("0,-96 2,-31|-7,-50 7,-46"),
  ])
}

fn open_canopy() -> Html {
  Html.join([
    shape(
      "-68,-60! -50,-87 0,-100 50,-87 68,-60! 51,-66 34,-59! 17,-66 0,-59! -17,-66 -34,-59! -51,-66 z",
      :blue,
    ),
    line("0,-100 -24,-85 -34,-59|0,-100 0,-59|0,-100 24,-85 34,-59"),
  ])
}

// Points along the top of the umbrella, and its spike. `unfolded` is from 0 to 1. They have to
// change with the two canopies above: the dome rises from the open one's rim to just over its top,
// and widens from the furled one's width to just over the open one's.
pub fn umbrella_top(unfolded: F64) -> List<Point> {
  dome(-60.0, mix(10.0, 69.0, unfolded), 41.0) + [point(0.0, -umbrella_length)]
}

// The part of a thing that always looks the same.
pub fn rigid_part(thing: Thing) -> Html {
  match thing {
    :suitcase | :ribbon | :scarf => ""
    :hat => hat()
    :umbrella => umbrella_stick()
    :flower => flower()
    :bear => bear()
    :glasses => glasses()
  }
}

// The part of a thing that shrinks away as it's tied, wrapped or opened.
pub fn folded_part(thing: Thing) -> Html? {
  match thing {
    :ribbon => Html.join([
      shape("-2,0! -9,18 -4,38 -10,58! -6,55! -3,60! 3,38 -2,18 3,0! z", :red),
      shape("-2,0! 4,15 2,30 9,47! 11,42! 16,44! 9,29 11,14 3,-1! z", :red),
    ])
    :scarf => Html.join([
      shape("-3,0! 13,2! 17,62! 1,64! z", :yellow),
      shape("-12,3! -4,-4 6,0! 4,80! -14,79! z", :yellow),
      line("-12,20 5,21|-12,40 4,41|-13,60 3,61|6,30 14,29|6,48 15,47", :orange, 4.0),
      line("-12,80 -13,88|-7,80 -7,88|-2,80 -2,88|3,80 4,88|8,64 8,71|14,63 15,70"),
    ])
    :umbrella => furled_canopy()
    :suitcase | :hat | :flower | :bear | :glasses => none
  }
}

// What takes the folded part's place in a spot.
pub fn unfolded_part(spot: Spot) -> Html? {
  match spot {
    :ribbon_on_handle => Html.join([
      shape("0,0! -14,8 -21,20! -16,18! -14,23! -8,11 z", :red),
      shape("0,0! 12,7 17,19! 12,17! 10,22! 6,11 z", :red),
      shape("0,0! -10,-14 -21,-15 -22,-4 -12,0 z", :red),
      shape("0,0! 9,-15 20,-17 22,-6 12,-1 z", :red),
      oval(0.0, -1.0, 4.5, 4.5, :red),
    ])
    :ribbon_on_strap => Html.join([
      // The loose end lies along the strap, so that it stays off the label.
      shape("-2,7! -12,8 -22,6! -19,11! -22,15! -10,14 z", :red),
      shape("-12,-9! 10,-9! 11,9! -11,9! z", :red),
      line("-7,-9 -3,9|0,-9 4,9|6,-9 9,4", width: 1.0),
      shape("0,-8! -8,-17 -12,-13 z", :red),
      shape("0,-8! 7,-18 12,-14 z", :red),
    ])
    :scarf_wrapped => Html.join([
      shape("-15,-13! 30,-11 75,-14! 77,0 75,13! 30,15 -15,13! -17,0 z", :yellow),
      line("16,-10 15,13|34,-9 34,13|52,-10 53,12|68,-11 69,11", :orange, 4.0),
      shape("-8,4! 6,6! -6,40! -22,35! z", :yellow),
      line("-10,16 1,20|-15,27 -3,31", :orange, 4.0),
      line("-21,36 -25,43|-16,38 -19,45|-11,39 -13,46|-7,41 -8,48"),
      oval(0.0, 1.0, 9.0, 10.0, :yellow),
    ])
    :scarf_spread => Html.join([
      shape("0,-3! 40,-5 80,-3 89,6 91,44 94,84! 60,82 30,85 -2,83! 1,40 z", :yellow),
      line("28,-2 27,40 28,82|48,-2 49,40 48,81|68,-1 69,40 71,81", :orange, 4.0),
      shape("-3,-5! 12,-6! 11,84! -4,85! z", :yellow),
      line("90,14 97,15|91,28 98,29|91,42 98,43|92,56 99,57|93,70 100,71"),
    ])
    :umbrella_open => open_canopy()
    else => none
  }
}

test "a thing has a folded part exactly if it unfolds in every spot where it's lent" {
  for spot in Spot.all {
    expect (unfolded_part(spot) is not none)
      == (spot.is_lent and folded_part(spot.thing) is not none)
  }
}
