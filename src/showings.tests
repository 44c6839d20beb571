// Films for the tests to watch.
import ./cast { Role }
import ./chain
import ./film { Film }
import ./story { Visit }

// Filming every loop would take too long for each test.
const one_in = 10

pub data Showing { visits: List<Visit>, film: Film }

// Films one of every few loops, with the roles taking turns.
pub fn showings(watch: fn(Showing)) {
  for index, kindnesses in chain.all_loops() {
    if index % one_in != 0 or not kindnesses.is_loop() { continue }
    roles = List.filled_by(9, lap => Role.all[(index / one_in + 7 * lap) % Role.all.size])
    visits = story.cast_visits(kindnesses, roles)
    watch(Showing { visits, film: Film(visits) })
  }
}
