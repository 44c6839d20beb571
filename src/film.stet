// The story acted out: where everything is at each tick of the loop.
//
// Things have no motion of their own here. Each is either fixed to its spot or in a stranger's
// hand, so whatever happens on the page has someone who causes it.
import math { pi, tau }
import ./carousel
import ./costume
import ./figure { Pose }
import ./geometry { Placement, Point, ease, mix, point }
import ./luggage
import ./props
import ./scene { Deed, Spot, Thing }
import ./signs
import ./story { Visit }
import ./track { Tempo }

// The line that strangers walk along, and a place on it that's off the page.
pub const floor = 738.0
const wings = -110.0

// `unfolded` goes from 0 to 1 as the thing is tied, wrapped or opened in its spot.
pub data Prop { spot: Spot, placement: Placement, unfolded: F64 }

pub data Frame {
  // The ground under the suitcase, and the suitcase's angle.
  ground: Placement,
  angle: F64,
  shiver: F64 = 0.0,
  // These are in the order of `props.all`.
  props: List<Prop>,
  // Whose turn it is, and how they stand. Only one stranger is on the page at a time.
  lap: Int = 0,
  pose: Pose = Pose { x: wings },
  // How clearly each of these is shown, from 0 to 1.
  noticing: F64 = 0.0,
  explaining: F64 = 0.0,
  parting: F64 = 0.0,
}

pub fn Frame.suitcase(self) -> Placement { luggage.resting_on(@ground, @angle) }

// The same frame with no stranger in it.
pub fn Frame.offstage(self) -> Frame { Frame { ground: @ground, angle: @angle, props: @props } }

fn prop_index(thing: Thing) -> Int {
  props.all.find(thing) else panic("the suitcase isn't a prop")
}

pub fn Frame.prop(self, thing: Thing) -> Prop { @props[prop_index(thing)] }

// The ticks at which a visit begins, with the stranger looking, and at which they let the suitcase
// go.
pub data Timing { begins: Int, released: Int }

// The frame after the last is the first.
pub data Film { frames: List<Frame>, timings: List<Timing>, tempo: Tempo }

// The visits share out the frames between them, from the first frame on.
pub spec fn Film.has_laps_in_order(self) -> Bool {
  @timings.size > 0
    and @timings[0].begins == 0
    and @timings[@timings.size - 1].begins <= @frames.size
    and every lap in 1..@timings.size { @timings[lap - 1].begins <= @timings[lap].begins }
}

// The suitcase is caught this far along the belt. It slides to a stop on the ledge, and later takes
// as long to pick up speed, so between them it loses the time of one slide.
const catch_distance = 150.0
const slide_ticks = 12
const slide = carousel.speed * F64(slide_ticks) / 2.0
const ride_ticks = carousel.ticks_per_circuit

const viewpoint = 358.0
const crossing_ticks = 52
const greeting_ticks = 16

// The stretch of the belt that's in the draught from the vent.
const draught_begins = 440.0
const draught_ends = 900.0

const carrying = point(72.0, -205.0)
const chin = point(36.0, -256.0)
const waving = point(70.0, -290.0)

type Director {
  now: Frame,
  frames: List<Frame> = [],
  // The size of the stranger whose turn it is, and what's in their hand.
  size: F64 = 1.0,
  held: Thing? = none,
  // How many ticks ago the suitcase was let go. It's none while it's off the belt.
  riding: Int? = 0,
}

// The share of a move that's done at each of its ticks.
fn parts(ticks: Int) -> List<F64> { List.filled_by(ticks, tick => F64(tick + 1) / F64(ticks)) }

fn on_ledge(distance: F64, how_far: F64) -> Placement {
  belt = carousel.place(distance)
  Placement { ..belt, at: belt.at.plus(point(0.0, how_far * carousel.ledge_drop)) }
}

// Where a stranger's hand is on the page.
pub fn hand_on_page(pose: Pose, size: F64) -> Point {
  point(pose.x + pose.hand.x * pose.facing * size, floor + pose.hand.y * size)
}

fn Director.ride(edit self, ticks: Int) {
  start = min(F64(ticks) / F64(slide_ticks), 1.0)
  travelled = slide * start * start + carousel.speed * F64(max(ticks - slide_ticks, 0))
  distance = catch_distance + slide + travelled

  draught = ease((distance - draught_begins) / 60.0) * ease((draught_ends - distance) / 120.0)
  @now.shiver = if @now.prop(:scarf).spot.is_lent { 0.0 } else { draught }
  @now.ground = carousel.place(distance)
  @now.ground.at.x += @now.shiver * if ticks % 2 == 0 { 2.2 } else { -2.2 }
  @riding = ticks
}

// Lets one tick pass, and records it.
fn Director.shoot(edit self) {
  if @riding is some(ticks) { @ride(ticks + 1) }

  (ground, angle, hand) = (@now.ground, @now.angle, hand_on_page(@now.pose, @size))
  for edit prop in @now.props {
    if @held == prop.spot.thing {
      prop.placement.at = hand
    } else {
      prop.placement = props.anchor(prop.spot, ground, angle)
    }
  }

  @frames.push(@now)
}

fn Director.wait(edit self, ticks: Int) {
  claim @frames.size >= old @frames.size

  for _ in 0..ticks { @shoot() }
}

// The pose's `hand` that touches a point on the page.
fn Director.touching(self, target: Point) -> Point {
  point((target.x - @now.pose.x) * @now.pose.facing, target.y - floor).times(1.0 / @size)
}

// Where to stand to handle something. The rack is to the left, and the suitcase to the right.
fn Director.stance(self, target: Point, facing: F64) -> F64 {
  target.x - facing * @size * figure.working_distance((target.y - floor) / @size)
}

// Puts the stranger `part` of the way through a walk.
fn Director.stride(edit self, from: F64, to: F64, part: F64) {
  steps = (to - from) * @now.pose.facing / (figure.stride * @size)
  whole_steps = max(steps.abs().round(), 1.0)
  @now.pose.x = mix(from, to, part)
  @now.pose.steps = if part < 1.0 { whole_steps * part } else { 0.0 }
  @now.pose.pace = steps / whole_steps * ease(min(part, 1.0 - part) * whole_steps * 3.0)
}

fn Director.walk(edit self, to: F64, ticks: Int) {
  from = @now.pose.x
  for part in parts(ticks) {
    @stride(from, to, mix(part, ease(part), 0.4))
    @shoot()
  }
}

fn Director.turn(edit self, facing: F64) {
  from = @now.pose.facing
  if from == facing { return }

  for part in parts(5) {
    @now.pose.facing = mix(from, facing, part)
    @shoot()
  }
}

// Goes to where `target` is within reach.
fn Director.approach(edit self, target: Point, facing: F64) {
  @turn(facing)
  to = @stance(target, facing)
  ticks = ((to - @now.pose.x).abs() / 9.0).to_int() else panic("the page is only so wide")
  @walk(to, ticks + 5)
}

// Moves the hand, and turns whatever it holds to `angle`.
fn Director.move_hand(edit self, hand: Point, angle: F64 = 0.0, ticks: Int = 9) {
  before = copy @now
  for part in parts(ticks) {
    @now.pose.hand = before.pose.hand.toward(hand, ease(part))
    if @held is some(thing) {
      @now.props[prop_index(thing)].placement.angle =
        mix(before.prop(thing).placement.angle, angle, ease(part))
    }

    @shoot()
  }
}

// Goes to a spot, and puts a hand on it.
fn Director.reach(edit self, spot: Spot) {
  target = props.anchor(spot, @now.ground, @now.angle)
  @approach(target.at, if spot.is_lent { 1.0 } else { -1.0 })
  @move_hand(@touching(target.at), target.angle)
}

// Ties or unties something with both hands, until it's as unfolded as `goal`.
fn Director.fasten(edit self, spot: Spot, goal: F64) {
  if props.unfolded_part(spot) is none { return }

  centre = @now.pose.hand
  for part in parts(20) {
    busy = ease(min(part, 1.0 - part) * 4.0)
    @now.pose.hand = centre.plus(point(8.0 * busy, 0.0).turned(720.0 * part))
    @now.pose.helping = busy
    @now.props[prop_index(spot.thing)].unfolded = mix(1.0 - goal, goal, ease(part * 1.4 - 0.2))
    @shoot()
  }
}

fn Director.move_prop(edit self, deed: Deed) {
  thing = deed.to.thing
  @reach(deed.from)
  @fasten(deed.from, 0.0)

  @held = thing
  hanging = if deed.from.is_lent { deed.to } else { deed.from }
  @move_hand(carrying, props.anchor(hanging, @now.ground, @now.angle).angle)
  @now.props[prop_index(thing)].spot = deed.to
  @reach(deed.to)
  @held = none

  @fasten(deed.to, 1.0)
  @move_hand(figure.hand_at_rest)
}

// Raises or lowers the suitcase by its handle.
fn Director.tip(edit self, posture: Spot) {
  (from, to) = (@now.angle, F64(luggage.tilt(posture)))
  first_grip = @now.suitcase().locate(luggage.handle)
  last_grip = luggage.resting_on(@now.ground, to).locate(luggage.handle)
  @approach(first_grip, 1.0)
  @move_hand(@touching(first_grip))

  (start, end) = (@now.pose.x, @stance(last_grip, 1.0))
  for part in parts(34) {
    @now.angle = mix(from, to, ease(part))
    @stride(start, end, ease(part))
    @now.pose.hand = @touching(@now.suitcase().locate(luggage.handle))
    @now.pose.helping = ease(min(part, 1.0 - part) * 6.0)
    @shoot()
  }

  @move_hand(figure.hand_at_rest)
  @wait(8)
}

// Where a hand goes to slide the suitcase, when it stands on `ground`.
fn Director.flank(self, ground: Placement) -> Point {
  luggage.resting_on(ground, @now.angle).locate(luggage.flank(@now.angle))
}

// A stranger walks in, draws the suitcase onto the ledge, and notices something.
fn Director.meet(edit self, lap: Int, visit: Visit) {
  claim @frames.size >= old @frames.size

  ridden = @riding else panic("the last stranger let the suitcase go")
  @wait(ride_ticks - ridden - crossing_ticks - greeting_ticks)
  @now.lap = lap
  @now.pose = Pose { x: wings }
  @size = costume.of(visit.role).size

  contact = @flank(carousel.place(catch_distance))
  start = @stance(contact, 1.0)
  @walk(start, crossing_ticks)
  @move_hand(@touching(contact), ticks: greeting_ticks)

  @riding = none
  for part in parts(slide_ticks) {
    @now.ground = on_ledge(catch_distance + slide * part * (2.0 - part), ease(part))
    @stride(start, start - slide, ease(part))
    @now.pose.hand = @touching(@flank(@now.ground))
    @shoot()
  }

  // Someone with short arms has to step back, or they'd hide what they're looking at.
  caught = @now.pose
  for part in parts(7) {
    @stride(caught.x, min(caught.x, viewpoint), ease(part))
    @now.pose.hand = caught.hand.toward(chin, ease(part))
    @shoot()
  }

  @turn(
    if signs.area(visit.seen, @now.ground, @now.angle).centre.x < @now.pose.x { -1.0 } else { 1.0 }
  )
  for part in parts(5) {
    (@now.noticing, @now.explaining, @now.pose.nod) = (part, part, 12.0 * part)
    @shoot()
  }
}

fn Director.oblige(edit self, deed: Deed) {
  claim @frames.size >= old @frames.size

  @wait(28)
  for part in parts(6) {
    @now.noticing = 1.0 - part
    @now.pose.hand = chin.toward(figure.hand_at_rest, ease(part))
    @shoot()
  }

  if deed.to.thing == :suitcase { @tip(deed.to) } else { @move_prop(deed) }
}

// Slides the suitcase back onto the belt.
fn Director.release(edit self) {
  claim @frames.size >= old @frames.size

  @approach(@flank(@now.ground), 1.0)
  @move_hand(@touching(@flank(@now.ground)), ticks: 7)
  for part in parts(9) {
    @now.ground = on_ledge(catch_distance + slide, 1.0 - ease(part))
    @now.pose.hand = @touching(@flank(@now.ground))
    (@now.explaining, @now.pose.nod) = (1.0 - part, 12.0 * (1.0 - part))
    @shoot()
  }

  @riding = 0
}

fn Director.leave(edit self) {
  claim @frames.size >= old @frames.size

  from = @now.pose.hand
  for part in parts(32) {
    wave = waving.plus(point(16.0 * (3.0 * tau * part).sin(), 0.0))
    raised = from.toward(wave, ease(part * 4.0))
    @now.pose.hand = raised.toward(figure.hand_at_rest, ease(part * 4.0 - 3.0))
    @now.parting = ease(min(part, 1.0 - part) * 10.0)

    // They turn to watch it go by.
    @now.pose.facing = (pi * ease(part * 6.0 - 2.5)).cos()
    @shoot()
  }

  @walk(wings, crossing_ticks)
}

pub fn Film.new(visits: [Visit]) -> Film {
  require visits.size > 0
  claim result.has_laps_in_order()

  opening = visits[0].found
  (ground, angle) = (carousel.place(0.0), F64(luggage.tilt(opening.suitcase)))
  on_rack = props.all.map(thing => {
    spot = opening.spot(thing)
    Prop { spot, placement: props.anchor(spot, ground, angle), unfolded: 0.0 }
  })

  // The first stranger's entrance is also the film's end, so here it's only rehearsed.
  var director = Director { now: Frame { ground, angle, props: on_rack } }
  director.meet(0, visits[0])
  director.frames.clear()

  var timings = List<Timing>()
  for lap, visit in visits {
    invariant timings.size == lap
    invariant if lap == 0 {
      director.frames.size == 0
    } else {
      timings[0].begins == 0 and timings[lap - 1].begins <= director.frames.size
    }

    invariant every i in 1..timings.size { timings[i - 1].begins <= timings[i].begins }

    begins = director.frames.size
    director.oblige(visit.deed)
    director.release()
    timings.push(Timing { begins, released: director.frames.size })
    director.leave()
    next = (lap + 1) % visits.size
    director.meet(next, visits[next])
  }

  director.wait((-director.frames.size).floor_mod(carousel.ticks_per_slat))
  Film { frames: take director.frames, timings, tempo: track.usual_tempo }
}

// The same film, played faster or slower so that it lasts this long.
pub fn Film.fitted(take self, seconds: Int) -> Film {
  claim result.tempo.ticks == result.frames.size and result.tempo.seconds == seconds

  // Nothing is cut, and no pause is added.
  claim identical(result.frames, @frames) and result.timings == @timings

  tempo = Tempo { ticks: @frames.size, seconds }
  Film { ..self, tempo }
}
