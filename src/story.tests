test "seed 0 is the spec's story" {
  expect Story(0).visits[..4].map(visit => (visit.role, visit.deed))
    == [(:pilot, :stand_up), (:child, :tie_bow), (:cleaner, :lay_down), (:nurse, :mend_with_bow)]
}

test "seeds differ in what's done as well as in who does it, and it's mostly in character" {
  var chains = Set<List<Deed>>(), laps = 0, in_character = 0
  for seed in 0..40 {
    visits = Story(u64(seed)).visits
    chains.add(visits.map(visit => visit.deed))
    laps += visits.size
    in_character += visits.count(visit => cast.habits(visit.role).has(visit.deed))
  }

  expect chains.size >= 36
  expect 2 * in_character > laps
}

test "the story in words has each lap's stranger, deed and reason, in order" {
  story = Story(u64(each(0..5)))
  lines = story.summary().lines().map(line => Text(line))
  expect lines.size == story.visits.size + 2
  expect lines[0] == "A suitcase for {story.right_city} goes round and round in {story.wrong_city}."
  for lap, visit in story.visits {
    expect lines[lap + 1].starts_with("{lap + 1}. A {visit.role.name} {telling(visit.deed)}:")
    expect lines[lap + 1].ends_with("\"{visit.reason}\"")
  }
}

test "a city that isn't given is the seed's own, or its other one if that's taken" {
  own = Story(u64(each(0..12)))
  (right, wrong) = (own.right_city, own.wrong_city)
  expect not city.is_same(right, wrong)
  for (wished, cities) in [
    (Wishes { right_city: "Glasgow" }, (Text("Glasgow"), wrong)),
    (Wishes { wrong_city: "Glasgow" }, (right, Text("Glasgow"))),
    (Wishes { right_city: wrong.upper_ascii() }, (wrong.upper_ascii(), right)),
    (Wishes { wrong_city: right.upper_ascii() }, (wrong, right.upper_ascii())),
    (Wishes { right_city: right.upper_ascii() }, (right.upper_ascii(), wrong)),
  ] {
    expect Story(own.seed, wished)
      == Story { ..own, right_city: cities.0, wrong_city: cities.1, is_to_order: true }
  }

  expect Story(own.seed, Wishes { right_city: right, wrong_city: wrong }) == own
}

expect mixups.all(((one, other)) => not city.is_same(one, other))

test "a seed keeps its own story if that has the things and the length" {
  own = Story(u64(each(0..8)))
  things = Thing.all.filter(thing => own.visits.any(visit => visit.deed.lends(thing)))
  expect Story(own.seed, Wishes { things, laps: own.visits.size }) == own
}

test "otherwise the loop varies with the seed, which keeps its strangers and its cities" {
  // Only three loops have the hat and seven laps.
  wished = each(Wishes { things: [:hat], laps: 7 }, Wishes { things: [:bear, :glasses] })
  var chains = Set<List<Deed>>()
  for seed in 0..12 {
    (own, ordered) = (Story(u64(seed)), Story(u64(seed), wished))
    chains.add(ordered.visits.map(visit => visit.deed))
    expect ordered.visits[..7].map(visit => visit.role) == own.visits[..7].map(visit => visit.role)
    expect (ordered.right_city, ordered.wrong_city) == (own.right_city, own.wrong_city)
    expect ordered.is_to_order == (ordered.visits != own.visits)
    for thing in wished.things {
      expect ordered.visits.any(visit => visit.found.spot(thing).is_lent)
    }
  }

  expect chains.size >= 3
}

test "a cast changes a story only if it has to, and lengthens one that's too short for it" {
  own = Story(0)
  expect Story(0, Wishes { things: [:ribbon], cast: [Part { role: :child, gift: :ribbon }] }) == own

  seven = Story(0, Wishes { cast: Role.all[9..].map(role => Part { role }) })
  expect seven.is_to_order
  expect seven.visits.map(visit => Visit { ..visit, role: :nun })
    == own.visits.map(visit => Visit { ..visit, role: :nun })

  expect Story(0, Wishes { cast: Role.all[7..].map(role => Part { role }) }).visits.size == 9
}
