// The inset: the owner at the right city's carousel, where every bag comes round but theirs.
import markup
import ./carousel
import ./costume
import ./figure { Pose }
import ./film { Film }
import ./geometry { Placement, ease, mix, point }
import ./handwriting { write }
import ./luggage { Luggage }
import ./pencil { Colour, box, line, oval, placed, shade, shape }
import ./puppet { Puppet }

// The inset is drawn at the main picture's size and place, and then shrunk onto its card.
const owner_x = 350.0

// The gap is nearest to the owner's hand when it has gone this far along the belt.
const within_reach = 170.0

// How far the gap has gone at each tick. It goes round twice a lap, and is within the owner's reach
// just when a stranger has the suitcase in front of them.
fn gap_distances(whole: Film) -> List<F64> {
  claim if whole.has_laps_in_order() { result.size == whole.frames.size }

  var distances = List<F64>()
  for lap, timing in whole.timings {
    invariant if whole.has_laps_in_order() {
      distances.size
        == if lap < whole.timings.size { whole.timings[lap].begins } else { whole.frames.size }
    }

    ends = if whole.timings.get(lap + 1) is some(next) { next.begins } else { whole.frames.size }
    for tick in timing.begins..ends {
      distances.push(
        within_reach + 2.0 * carousel.length * F64(tick - timing.begins) / F64(ends - timing.begins)
      )
    }
  }

  distances
}

// The owner's hand goes out as the gap comes, follows it, and sinks once it has passed.
fn owner_pose(gap_distance: F64) -> Pose {
  half = carousel.length / 2.0
  past = (gap_distance - within_reach + half).floor_mod(carousel.length) - half
  hope = ease((past + 480.0) / 300.0) * ease((260.0 - past) / 200.0)

  shoulder = point(0.0, -246.0)
  gap = carousel.place(within_reach + past.clamp(-200.0, 40.0)).at
    .minus(point(owner_x, film.floor + 135.0))
  reaching = shoulder.plus(gap.minus(shoulder).unit().times(160.0))
  Pose { x: owner_x, hand: point(40.0, -214.0).toward(reaching, hope), nod: mix(20.0, -20.0, hope) }
}

// Other people's bags, each standing on the origin.
fn other_bags() -> List<Html> {
  grip = line("-12,-50 -10,-62 10,-62 12,-50", width: 4.0)
  [
    Html.join([
      grip,
      box(-40.0, -50.0, 80.0, 50.0, :grey),
      line("-24,-50 -24,0|24,-50 24,0", width: 2.0),
    ]),
    Html.join([grip, shape("-46,-4 -44,-38 0,-50 44,-38 46,-4 0,1 z", :navy)]),
    Html.join([
      box(-30.0, -56.0, 60.0, 56.0, :straw),
      line("0,-56 0,0|-30,-28 30,-28", width: 2.0),
    ]),
    Html.join([grip, box(-34.0, -52.0, 68.0, 52.0, :black)]),
    Html.join([grip, oval(0.0, -27.0, 32.0, 27.0, :pink)]),
  ]
}

// A dashed line round where the suitcase would be.
fn gap(colour: Colour) -> Html {
  outline = "-42,-6 -42,-118 -36,-124 36,-124 42,-118 42,-6 36,0 -36,0 z"
  edge = line("{outline}|-15,-124 -13,-140 13,-140 15,-124", :red, 3.6)
  "{shade(outline, colour, 0.14)}<g stroke-dasharray='7 11'>{edge}</g>"
}

// `number` is the owner's puppet's.
pub fn draw(city: Str, look: Luggage, whole: Film, number: Int, skin: Colour) -> Html {
  distances = gap_distances(whole)
  others = other_bags()
  spacing = carousel.length / F64(others.size + 1)
  var hall = carousel.body(:straw)
  for i, bag in others + [gap(look.colour)] {
    ahead = spacing * F64(i + 1)
    hall.add(
      whole.tempo.following(bag, distances.map(distance => carousel.place(distance + ahead)))
    )
  }

  owner = Puppet { number, costume: costume.owner(look.colour), skin }
  hall.add(placed(owner.animate(distances.map(owner_pose), whole.tempo), point(0.0, film.floor)))

  shrunk = placed(hall, point(-90.0, -91.0), scale: 0.405)
  caption = "Meanwhile, in {city}"
  card = Html.join([
    shade("4,5! 298,5! 298,231! 4,231! z", :graphite, 0.2),
    box(0.0, 0.0, 294.0, 226.0, :white),
    write(caption, point(16.0, 32.0), handwriting.fitted_size(caption, 0.85, 260.0)),
    "<g stroke-width='2.6'>{shrunk}</g>",
    write("the owner", point(84.0, 216.0), 0.65),
    shade("-16,12! 22,-18! 34,-2! -4,28! z|258,-4! 270,-19! 308,12! 296,27! z", :straw, 0.55),
  ])

  placed(card, point(606.0, 26.0), angle: 1.2)
}

test "the owner reaches furthest when the gap is nearest, and never moves in a jump" {
  expect owner_pose(within_reach).hand.x > 140.0
  expect owner_pose(within_reach + carousel.length / 2.0).hand.x < 70.0
  for step in 0..400 {
    (before, now) = (owner_pose(8.0 * F64(step)), owner_pose(8.0 * F64(step + 1)))
    expect now.hand.distance(before.hand) < 12.0 and now.skeleton().stretch() < 1.01
  }
}
