import markup
import ./cast { Role }
import ./film { Timing }
import ./luggage
import ./pencil { Colour }
import ./player { Drawn, bounds }
import ./scene { Scene }
import ./screenings { Screening, screenings_of }
import ./story { Story, Visit }

fn unfolded(spot: Spot) -> Html { props.unfolded_part(spot) else panic("this spot unfolds") }

// The drawing that a stranger who notices a sign is looking at.
fn Screening.evidence(self, sign: Sign) -> Drawn {
  @only(match sign {
    :upright | :lying => @look().body()
    :bow => unfolded(:ribbon_on_handle)
    :worn_handle => luggage.worn_handle()
    :mended_strap => unfolded(:ribbon_on_strap)
    :torn_strap => luggage.strap_end()
    :scarf => unfolded(:scarf_wrapped)
    :blanket => unfolded(:scarf_spread)
    :fragile_label => luggage.fragile_label()
    :hat => props.rigid_part(:hat)
    :dent => luggage.dent()
    :umbrella => unfolded(:umbrella_open)
    :furled_umbrella => props.folded_part(:umbrella) else panic("an umbrella folds")
    :flower | :flower_in_jar => props.rigid_part(:flower)
    :bear | :bear_on_shelf => props.rigid_part(:bear)
    :glasses => props.rigid_part(:glasses)
    :sad_clasps => luggage.clasps()
  })
}

// The red marks that are there only while a stranger is looking.
fn Screening.pointers(self, timing: Timing) -> List<Drawn> {
  red = @player.marks_with("stroke").filter(mark => mark.1 == Colour.red.hex).map(mark => mark.0)
  red.filter(mark => {
    @player.opacity(mark, timing.begins) - @player.opacity(mark, timing.released) > 0.05
  })
}

type Sight = among(Scene, Sign) | past(Role, Spot, Sign)

// What could be in the way of a sign is the other things, or the stranger.
fn sights(visit: Visit) -> List<Sight> {
  [:among(visit.found, visit.seen), :past(visit.role, visit.found.suitcase, visit.seen)]
}

test "what a stranger notices is in view, and is what the red ring is round" {
  set_time_limit(600s)
  screenings_of(sights, screening => {
    player = screening.player
    for lap, visit in screening.story.visits {
      begins = screening.film.timings[lap].begins
      evidence = screening.evidence(visit.seen)

      // The suitcase's posture is plain even when much of it is under what it wears.
      is_posture = visit.seen is :upright | :lying
      expect player.share_seen(evidence, begins) > if is_posture { 0.5 } else { 0.75 }

      passing = screening.pointers(screening.film.timings[lap])
      expect passing.size == 2
      (ring, gaze) = (passing[0], player.outline(passing[1], begins))
      expect player.opacity(ring, begins + 20) == 1.0
      expect player.share_seen(ring, begins) > 0.99

      // Most of the sign is inside the ring, and the ring isn't much larger.
      round = bounds(player.outline(ring, begins))
      radius = (round.high.x - round.low.x) / 2.0
      distances = player.outline(evidence, begins).map(at => at.distance(round.centre()))
      expect 4 * distances.count(distance => distance < radius) > 3 * distances.size
      expect distances.any(distance => distance > radius / 2.0)

      // The stranger faces it, and the dotted line leads there from their face.
      pose = screening.film.frames[begins].pose
      expect pose.facing * (round.centre().x - pose.x) > 0.0
      expect 0.0 < pose.facing * (gaze[0].x - pose.x) < 50.0
      expect (gaze[gaze.size - 1].distance(round.centre()) - radius).abs() < 8.0
    }
  })
}

test "the bear doesn't hide the torn strap of a suitcase that's lying down" {
  screening = Screening(Story(195))
  (visit, tick) = (screening.story.visits[3], screening.film.timings[3].begins)
  expect visit.seen == :torn_strap and visit.found.has(:bear_riding) and visit.found.has(:lying)
  expect screening.player.share_seen(screening.evidence(visit.seen), tick) == 1.0
}

test "the speech bubble doesn't hide the ring round a raised umbrella" {
  screening = Screening(Story(25))
  (player, visit, timing) = (screening.player, screening.story.visits[2], screening.film.timings[2])
  expect visit.seen == :umbrella and visit.found.has(:upright)
  expect player.share_seen(screening.pointers(timing)[0], timing.begins) == 1.0
}
