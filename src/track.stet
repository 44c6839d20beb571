// Turns a value for each tick of the loop into an SVG animation that repeats forever.
import markup
import ./geometry { Placement, Point, number, point }

pub const ticks_per_second = 20

// How fast the page plays: so many ticks take so many seconds.
pub data Tempo { ticks: Int, seconds: Int } where ticks > 0, seconds > 0

pub const usual_tempo = Tempo { ticks: ticks_per_second, seconds: 1 }

pub fn Tempo.seconds_for(self, ticks: Int) -> F64 { F64(ticks * @seconds) / F64(@ticks) }

// The numbers that an attribute has at one tick.
pub type Sample = List<F64>

data Key { tick: Int, sample: Sample }

// Returns the furthest tick that a straight line from `start` can go to while it stays within
// `tolerance` of the samples on the way. The tick after the last sample has the first again.
fn straight_until(samples: [Sample], start: Size, tolerance: F64) -> Int {
  require start < samples.size
  claim start < result <= samples.size

  first = samples[start]
  var lowest = first.map(_ => -F64.infinity()), highest = first.map(_ => F64.infinity())
  for end in start + 2..=samples.size {
    span = F64(end - start)
    for i, from in first {
      passed = samples[end - 1][i] - from
      lowest[i] = max(lowest[i], (passed - tolerance) / (span - 1.0))
      highest[i] = min(highest[i], (passed + tolerance) / (span - 1.0))
      if not (lowest[i] <= (samples[end % samples.size][i] - from) / span <= highest[i]) {
        return end - 1
      }
    }
  }

  samples.size
}

// Leaves out the samples that the player can fill in by itself.
fn keys(samples: [Sample], tolerance: F64) -> List<Key> {
  require samples.size > 0

  // An animation lasts for the whole loop, and ends with the value that it began with.
  claim result.size >= 2 and result[0].tick == 0 and result[result.size - 1].tick == samples.size
  claim identical(result[result.size - 1].sample, result[0].sample)

  // Time only goes forward, and each key has the value of its own tick.
  claim every i in 1..result.size { result[i - 1].tick < result[i].tick }
  claim every key in result[..result.size - 1] {
    0 <= key.tick < samples.size and identical(key.sample, samples[key.tick])
  }

  var kept: List<Key> = [Key { tick: 0, sample: samples[0] }]
  var tick = straight_until(samples, 0, tolerance)
  while tick < samples.size {
    kept.push(Key { tick, sample: samples[tick] })
    tick = straight_until(samples, tick, tolerance)
  }

  kept.push(Key { tick, sample: samples[0] })
  kept
}

// `places` is how many decimal places a viewer could notice.
pub table Attribute | element: Str                      | places: Int {
  position          | "animateTransform attributeName='transform' type='translate'" | 1
  angle             | "animateTransform attributeName='transform' type='rotate'" | 1
  scale             | "animateTransform attributeName='transform' type='scale'" | 3
  opacity           | "animate attributeName='opacity'" | 2
  points            | "animate attributeName='points'"  | 1
}

// How far what's played may stray from the samples. An opacity has to be exact, or something that
// has faded out could leave a faint trace until the next key.
fn Attribute.tolerance(self) -> F64 {
  if self == :opacity { 0.0 } else { 3.0 / F64(10.pow(@places)) }
}

pub fn Tempo.animation(self, attribute: Attribute, samples: [Sample]) -> Html {
  kept = keys(samples, attribute.tolerance())
  values = kept.map(key => key.sample.map(value => number(value, attribute.places)).join(" "))
  times = kept.map(key => number(F64(key.tick) / F64(samples.size), 6))

  // Html refuses to put anything in an animation's values. These are only ever numbers.
  markup.any_html("""
    <{attribute.element} dur='{@seconds_for(samples.size)}s' repeatCount='indefinite' keyTimes='{times.join(";")}' values='{values.join(";")}'/>
    """)
}

fn pair(at: Point) -> Sample { [at.x, at.y] }

fn single(value: F64) -> Sample { [value] }

// Each of these also sets the first tick's value, for a viewer that only shows a still picture.

pub fn Tempo.moved(self, drawing: Html, positions: [Point]) -> Html {
  motion = @animation(:position, positions.map(pair))
  "<g transform='translate({positions[0].text()})'>{motion}{drawing}</g>"
}

pub fn Tempo.turned(self, drawing: Html, angles: [F64]) -> Html {
  turning = @animation(:angle, angles.map(single))
  "<g transform='rotate({number(angles[0])})'>{turning}{drawing}</g>"
}

pub fn Tempo.scaled(self, drawing: Html, factors: [Point]) -> Html {
  first = "{number(factors[0].x, 3)} {number(factors[0].y, 3)}"
  "<g transform='scale({first})'>{@animation(:scale, factors.map(pair))}{drawing}</g>"
}

pub fn Tempo.following(self, drawing: Html, placements: [Placement]) -> Html {
  sized = @scaled(drawing, placements.map(placement => point(placement.scale, placement.scale)))
  angled = @turned(sized, placements.map(placement => placement.angle))
  @moved(angled, placements.map(placement => placement.at))
}

pub fn Tempo.faded(self, drawing: Html, opacities: [F64]) -> Html {
  fading = @animation(:opacity, opacities.map(single))
  "<g opacity='{number(opacities[0], 2)}'>{fading}{drawing}</g>"
}

// A line through joints that move. It takes its colour and width from whatever encloses it.
pub fn Tempo.jointed(self, joints: [List<Point>]) -> Html {
  first = joints[0].map(joint => joint.text()).join(" ")
  bending = @animation(:points, joints.map(each_tick => each_tick.flat_map(pair)))
  "<polyline points='{first}'>{bending}</polyline>"
}

// The fewest repeats of so many ticks that take a whole number of milliseconds. A browser rounds
// any other length, and what it times would then drift out of step with the loop.
fn Tempo.exact_repeats(self, ticks: Int) -> Int {
  require ticks > 0
  claim result > 0 and (1000 * result * ticks * @seconds) % @ticks == 0

  // If the ticks go evenly into a fitted loop, then so do their repeats.
  claim if @ticks % ticks == 0 { @ticks % (result * ticks) == 0 }

  @ticks / @ticks.gcd(1000 * ticks * @seconds)
}

// Slides a dashed line forward by one `period` of its dashes in each `ticks`, over and over.
pub fn Tempo.sliding_dashes(self, period: F64, ticks: Int) -> Html {
  repeats = @exact_repeats(ticks)

  // The period is rounded first, as it is in the line's own pattern.
  distance = period.round_to(3) * F64(repeats)
  markup.any_html("""
    <animate attributeName='stroke-dashoffset' dur='{@seconds_for(repeats * ticks)}s' repeatCount='indefinite' from='{number(distance, 3)}' to='0'/>
    """)
}
