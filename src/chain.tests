import ./scene { Sign }

test "every loop has the ribbon, tips the suitcase, and never repeats itself" {
  for chain in all_loops() {
    laps = chain.deeds.size
    expect 7 <= laps <= 9
    expect chain.deeds.has(:stand_up) and chain.deeds.has(:lay_down)
    expect chain.deeds.any(deed => deed.to.thing == :ribbon)
    expect Thing.all.all(thing => not chain.scenes[0].spot(thing).is_lent)
    expect Set.of(chain.deeds).size == laps
    expect Set.of(chain.scenes).size == laps
  }
}

test "the spec's four kindnesses begin a loop" {
  opening: List<Deed> = [:stand_up, :tie_bow, :lay_down, :mend_with_bow]
  expect all_loops().any(chain => chain.deeds[..4] == opening)
}

test "there are many loops, and every kindness and every sign is in one" {
  loops = all_loops()
  expect Set.of(loops.map(chain => chain.deeds)).size == 1697

  deeds = Set.of(loops.flat_map(chain => chain.deeds))
  expect deeds.size == Deed.all.size
  expect Sign.all.all(sign => deeds.any(deed => deed.leaves == sign))
}
