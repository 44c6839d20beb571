// Films for the tests to watch. Watching them all takes a while, so such a test sets a time limit.
import ./cast { Role }
import ./chain { Chain }
import ./film { Film }
import ./scene { Deed, Sign, Spot }
import ./story { Visit }

// `slot` is a number of seconds to try fitting the film to. The showings have each from 60 to 300.
pub data Showing { visits: List<Visit>, film: Film, slot: Int }

// All that a stranger's movements depend on.
pub data Encounter { role: Role, posture: Spot, seen: Sign, deed: Deed }

pub fn encounter(visit: Visit) -> Encounter {
  Encounter { role: visit.role, posture: visit.found.suitcase, seen: visit.seen, deed: visit.deed }
}

// Casts a loop, and gives each lap to someone who hasn't had its encounter yet, if there is one.
fn with_newcomers(kindnesses: Chain, had: Set<Encounter>, offset: Int) -> List<Visit> {
  proved require kindnesses.is_loop()

  roles = List.filled_by(9, lap => Role.all[(offset + 7 * lap) % Role.all.size])
  story.cast_visits(kindnesses, roles).map(visit => {
    newcomer = Role.all.first_where(role => not had.has(Encounter { ..encounter(visit), role }))
    Visit { ..visit, role: newcomer else visit.role }
  })
}

// Every loop. Some come again with other casts, until every role has had every encounter.
pub fn storylines() -> List<List<Visit>> {
  var all = List<List<Visit>>(), had = Set<Encounter>()
  loops = chain.all_loops()
  for turn in 0..Role.all.size {
    for index, kindnesses in loops {
      visits = with_newcomers(kindnesses, had, index)
      if turn == 0 or visits.any(visit => not had.has(encounter(visit))) {
        had.extend(visits.map(encounter))
        all.push(visits)
      }
    }
  }

  all
}

pub fn showings(watch: fn(Showing)) {
  for index, visits in storylines() {
    watch(Showing { visits, film: Film(visits), slot: 60 + index % 241 })
  }
}
