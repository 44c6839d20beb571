// What the observer writes about each lap. The measurements are read off the film.
import ./film { Film }
import ./geometry { number }
import ./luggage
import ./scene { Deed }
import ./story { Visit }

pub const last_words = "Subject seems cold."

// The observer goes through these in order.
type Manner = exact | rough | fanciful | fond

fn manner(lap: Int, laps: Int) -> Manner { Manner.all[lap * Manner.all.size / (laps - 1)] }

table clinical(deed: Deed) -> Str {
  :stand_up       => "subject set upright"
  :lay_down       => "subject laid flat"
  :tie_bow        => "ribbon fixed to handle"
  :untie_bow      => "ribbon taken off handle"
  :mend_with_bow  => "ribbon moved to strap"
  :bind_strap     => "ribbon fixed to strap"
  :free_strap     => "ribbon taken off strap"
  :wrap_scarf     => "scarf applied, 1"
  :unwrap_scarf   => "scarf removed"
  :tuck_in        => "scarf applied as blanket"
  :spread_scarf   => "scarf reused as blanket"
  :uncover        => "blanket removed"
  :lend_hat       => "hat applied, 1"
  :remove_hat     => "hat removed"
  :open_umbrella  => "umbrella deployed"
  :furl_umbrella  => "umbrella withdrawn"
  :give_flower    => "flower attached, 1"
  :water_flower   => "flower returned to jar"
  :lend_bear      => "bear supplied, 1"
  :shelve_bear    => "bear withdrawn"
  :lend_glasses   => "sunglasses fitted"
  :remove_glasses => "sunglasses removed"
}

// What's still set out like a measurement, and then what isn't.
table remarks(deed: Deed) -> (Str, Str) {
  :stand_up       => ("Dignity: much improved.", "It is trying so hard.")
  :lay_down       => ("Tiredness: considerable.", "I am writing more quietly.")
  :tie_bow        => ("Prettiness: 9 out of 10.", "Red is its colour, I think.")
  :untie_bow      => ("Festivity: down sharply.", "I miss the bow.")
  :mend_with_bow  => ("Bravery: high. It did not flinch.", "I hope that didn't hurt.")
  :bind_strap     => ("Bravery: high. It did not flinch.", "I should have thought of that.")
  :free_strap     => ("Holding together: only just.", "Oh, its poor strap.")
  :wrap_scarf     => ("Snugness: about three teas.", "Yellow suits it.")
  :unwrap_scarf   => ("Fragility: as labelled.", "I wish they hadn't.")
  :tuck_in        => ("Snugness: off the scale.", "Sleep well, subject.")
  :spread_scarf   => ("Snugness: off the scale.", "Do suitcases dream?")
  :uncover        => ("Willingness to get up: nil.", "I would have let it sleep.")
  :lend_hat       => ("Jauntiness: 42 degrees.", "It looks like my uncle.")
  :remove_hat     => ("Dent: still there. Pride: less so.", "I like the dent, actually.")
  :open_umbrella  => ("Rain: none. Readiness: total.", "I feel drier just looking at it.")
  :furl_umbrella  => ("Umbrellas: 0. Hope: some.", "It looks smaller without.")
  :give_flower    => ("Admirers: at least 1.", "I wish I had brought one.")
  :water_flower   => ("Wistfulness: 7 out of 10.", "It was nice while it lasted.")
  :lend_bear      => ("Loneliness: roughly halved.", "They seem to get on.")
  :shelve_bear    => ("Loneliness: roughly doubled.", "They never said goodbye.")
  :lend_glasses   => ("Mystery: considerable.", "I would know it anywhere.")
  :remove_glasses => ("Eye contact: too much.", "I think it looked at me.")
}

// A lap runs from when one stranger lets the suitcase go until the next one does.
fn lap_seconds(film: Film, lap: Int) -> F64 {
  previous = film.timings[(lap - 1).floor_mod(film.timings.size)]
  ticks = (film.timings[lap].released - previous.released).floor_mod(film.frames.size)
  film.tempo.seconds_for(ticks)
}

fn rough_measure(lap: Int, seconds: Str, is_lying: Bool) -> Text {
  if lap % 2 == 0 {
    "About {seconds} s. Tilt: {if is_lying { "total" } else { "slight" }}."
  } else {
    "{seconds} s or so. {if is_lying { "Flat out" } else { "Nearly straight" }}."
  }
}

// The sentences for a lap, each of which starts a new line. They're written as the lap ends.
pub fn for_lap(lap: Int, visit: Visit, film: Film) -> List<Text> {
  event = "A {visit.role.name} {story.telling(visit.deed)}."
  if lap == film.timings.size - 1 { return [event, "Everything is as it began.", last_words] }

  seconds = lap_seconds(film, lap)
  angle = film.frames[film.timings[lap].released].angle
  match manner(lap, film.timings.size) {
    :exact => [
      "Lap {lap + 1}: {seconds.to_fixed(2)} s. Tilt: {number(angle.abs())}°.",
      "{visit.role.name[..1].upper_ascii()}{visit.role.name[1..]}: {clinical(visit.deed)}.",
    ]
    :rough => [rough_measure(lap, number(seconds, 0), luggage.is_lying(angle)), event]
    :fanciful => [event, remarks(visit.deed).0]
    :fond => [event, remarks(visit.deed).1]
  }
}
