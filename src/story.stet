// What one seed's animation is about: who does what, why, and where.
import random { Rng }
import ./cast { Role }
import ./casting
import ./chain { Chain }
import ./city
import ./reasons
import ./scene { Deed, Scene, Sign, Thing }
import ./wishes { Part, Wishes }

// One lap's encounter.
pub data Visit { role: Role, found: Scene, seen: Sign, reason: Text, deed: Deed }

pub fn Visit.left(self) -> Scene { @found.after(@deed) }

// The next stranger finds just what the last one left. What they notice is the mark of the last
// deed, which is in view and wasn't until then. They give the reason that's on file for what they
// do about it, which is possible, and doesn't just reverse the last deed.
spec fn follows(next: Visit, last: Visit) -> Bool {
  next.found == last.left()
    and next.seen == last.deed.leaves
    and next.found.shows(next.seen)
    and not last.found.shows(next.seen)
    and reasons.reason(next.seen, next.deed) is some(words)
    and next.reason == words
    and next.found.allows(next.deed)
    and not next.deed.undoes(last.deed)
}

// Each visit follows the one before, and the first follows the last.
pub spec fn goes_round(visits: [Visit]) -> Bool {
  visits.size > 0
    and follows(visits[0], visits[visits.size - 1])
    and every lap in 1..visits.size { follows(visits[lap], visits[lap - 1]) }
}

// Pairs of places that a tired baggage handler might confuse.
const mixups: List<(Text, Text)> = [
  ("Oslo", "Osaka"),
  ("Lima", "Lille"),
  ("Perth", "Porto"),
  ("Genoa", "Geneva"),
  ("Dakar", "Dhaka"),
  ("Turin", "Tunis"),
  ("Bern", "Bergen"),
  ("Quito", "Kyoto"),
  ("Cork", "Corfu"),
  ("Malmo", "Malta"),
  ("Riga", "Rio"),
  ("Basel", "Basra"),
]

pub data Story {
  seed: u64,
  right_city: Text,
  wrong_city: Text,
  visits: List<Visit>,
  // Whether wishes made it differ from the seed's own.
  is_to_order: Bool,
}

// Returns the right city and the wrong one. One that wasn't given is the seed's own, or the seed's
// other one if its own has been taken.
fn cities(own_right: Str, own_wrong: Str, wished: Wishes) -> (Text, Text) {
  require not city.is_same(own_right, own_wrong)

  claim not city.is_same(result.0, result.1)

  match (wished.right_city, wished.wrong_city) {
    (some(right), some(wrong)) => (right, wrong)
    (some(right), none) =>
      (right, if city.is_same(right, own_wrong) { own_right } else { own_wrong })
    (none, some(wrong)) =>
      (if city.is_same(own_right, wrong) { own_wrong } else { own_right }, wrong)
    (none, none) => (own_right, own_wrong)
  }
}

// How well a loop suits the people who would act it, with enough luck that the same few don't win.
fn appeal(candidate: Chain, roles: [Role], edit rng: Rng) -> F64 {
  var in_character = 0
  for lap, deed in candidate.deeds {
    if cast.habits(roles[lap]).has(deed) { in_character += 1 }
  }

  // "They took your bear?" is a puzzling thing to hear before one has seen the bear taken.
  opening = candidate.deeds[candidate.deeds.size - 1].leaves
  puzzlement = if opening is :furled_umbrella | :flower_in_jar | :bear_on_shelf { 1.0 } else { 0.0 }

  F64(in_character) / F64(candidate.deeds.size) + 0.2 * rng.float() - puzzlement
}

// Casts the roles in a loop, in order.
pub fn cast_visits(kindnesses: Chain, roles: [Role]) -> List<Visit> {
  proved require kindnesses.is_loop()
  claim goes_round(result)
  claim result.size == kindnesses.deeds.size
  claim every lap, visit in result { visit.role == roles[lap] }
  claim every lap, visit in result { visit.deed == kindnesses.deeds[lap] }

  laps = kindnesses.deeds.size
  List.filled_by(laps, lap => {
    deed = kindnesses.deeds[lap]
    seen = kindnesses.deeds[if lap == 0 { laps - 1 } else { lap - 1 }].leaves
    reason = reasons.reason(seen, deed) else panic("each deed in a loop answers the one before")
    Visit { role: roles[lap], found: kindnesses.scenes[lap], seen, reason, deed }
  })
}

spec fn lends_all(visits: [Visit], things: [Thing]) -> Bool {
  every thing in things {
    any visit in visits { visit.deed.lends(thing) }
  }
}

// Everyone who's named has a lap, and each giver is the first to take their gift from the rack.
spec fn has_cast(visits: [Visit], parts: [Part]) -> Bool {
  roles = visits.map(visit => visit.role)
  deeds = visits.map(visit => visit.deed)
  every part in parts { roles.has(part.role) and casting.gives(part, roles, deeds) }
}

// Casts a loop that the wishes allow, from the seed's queue and those who are wished for.
fn cast_to_order(kindnesses: Chain, queue: [Role], wished: Wishes) -> List<Visit> {
  proved require kindnesses.is_loop() and wished.allow(kindnesses.deeds)
  proved require queue.all_distinct(role => role)
  claim goes_round(result) and result.size == kindnesses.deeds.size
  claim result.all_distinct(visit => visit.role)
  claim if wished.cast.is_empty() { result.map(visit => visit.role) == queue[..result.size] }
  claim lends_all(result, wished.things) and has_cast(result, wished.cast)

  roles = casting.recast(queue[..kindnesses.deeds.size], kindnesses.deeds, wished)
  visits = cast_visits(kindnesses, roles)
  prove visits.map(visit => visit.deed) == kindnesses.deeds
  visits
}

pub fn Story.new(seed: u64, wished: Wishes = Wishes {}) -> Story {
  claim goes_round(result.visits)
  claim 7 <= result.visits.size <= 9
  claim result.seed == seed
  claim not city.is_same(result.right_city, result.wrong_city)

  // A city that's wished for is named as it was typed.
  claim if wished.right_city is some(name) { result.right_city == name }
  claim if wished.wrong_city is some(name) { result.wrong_city == name }

  // It has the length that's wished for, and each thing is lent.
  claim if wished.laps is some(laps) { result.visits.size == laps }
  claim lends_all(result.visits, wished.things)

  // It has the strangers who are wished for, or else the seed's in order. Nobody comes twice.
  claim has_cast(result.visits, wished.cast)
  claim if wished.cast.is_empty() {
    result.visits.map(visit => visit.role) == cast.queue(seed)[..result.visits.size]
  }

  claim result.visits.all_distinct(visit => visit.role)

  var rng = random.new(seed)
  roles = cast.queue(seed)
  loops = chain.all_loops()
  appeals = loops.map(candidate => appeal(candidate, roles, edit rng))
  own = appeals.find_max_by(score => score) else panic("there are loops")

  // The seed's own loop is its favourite of all, so it's kept whenever the wishes allow it.
  allowed = List.filled_by(loops.size, at => at).filter(at => wished.allow(loops[at].deeds))
  best = allowed.max_by(at => appeals[at]) else panic("wishes that no loop allows are refused")

  (one, other) = mixups[rng.below(mixups.size)]
  (own_right, own_wrong) = if rng.chance(0.5) { (one, other) } else { (other, one) }
  (right_city, wrong_city) = cities(own_right, own_wrong, wished)

  visits = cast_to_order(loops[best], roles, wished)
  is_to_order = best != own
    or visits.map(visit => visit.role) != roles[..visits.size]
    or right_city != own_right
    or wrong_city != own_wrong

  Story { seed, right_city, wrong_city, visits, is_to_order }
}

pub spec fn share_people(one: [Visit], other: [Visit]) -> Bool {
  one.size == other.size and every lap in 0..one.size { one[lap].role == other[lap].role }
}

// Unless a cast is wished for, each seed has its own chain of people, as far as sixteen people
// allow.
pub proof fn seeds_have_different_people(one: u64, other: u64, for_one: Wishes, for_other: Wishes) {
  require for_one.cast.is_empty() and for_other.cast.is_empty()
  require share_people(Story(one, for_one).visits, Story(other, for_other).visits)

  claim one % 57_657_600 == other % 57_657_600

  cast.queue_tells_seed(one, other)
}

// A slot changes nothing of the story, its cities or whether it's made to order.
pub proof fn slot_keeps_story(seed: u64, wished: Wishes, seconds: Int) {
  claim Story(seed, Wishes { ..wished, seconds }) == Story(seed, wished)
}

// The story in words, with a line for each lap.
pub fn Story.summary(self) -> Text {
  var lines = List<Text>()
  lines.push("A suitcase for {@right_city} goes round and round in {@wrong_city}.")
  for lap, visit in @visits {
    lines.push("{lap + 1}. A {visit.role.name} {telling(visit.deed)}: \"{visit.reason}\"")
  }

  lines.push("Everything is as it began.")
  lines.join("\n")
}

// What a stranger did, to follow their name.
pub table telling(deed: Deed) -> Str {
  :stand_up       => "stood it upright"
  :lay_down       => "laid it down to rest"
  :tie_bow        => "tied a ribbon to its handle"
  :untie_bow      => "untied its bow"
  :mend_with_bow  => "mended its strap with the bow"
  :bind_strap     => "bound its strap with a ribbon"
  :free_strap     => "took the ribbon off its strap"
  :wrap_scarf     => "wrapped it in a scarf"
  :unwrap_scarf   => "took its scarf off"
  :tuck_in        => "tucked it in with a scarf"
  :spread_scarf   => "made the scarf a blanket"
  :uncover        => "took its blanket off"
  :lend_hat       => "gave it a hat"
  :remove_hat     => "took its hat off"
  :open_umbrella  => "put an umbrella over it"
  :furl_umbrella  => "put the umbrella away"
  :give_flower    => "gave it a flower"
  :water_flower   => "put its flower in water"
  :lend_bear      => "gave it a bear"
  :shelve_bear    => "put the bear back"
  :lend_glasses   => "lent it sunglasses"
  :remove_glasses => "took its sunglasses off"
}
