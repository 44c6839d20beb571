fn is_accepted(request: Request) -> Bool {
  _ = request.wishes() catch _ { return false }
  true
}

test "things and a length are refused just when no loop has them" {
  laps: Int? = each(none, 7, 8, 9)
  loops = chain.all_loops()
  for chosen in 0..128 {
    things = gifts.filter(thing => ((chosen >> (Int(thing) - 1)) & 1) == 1)
    request = Request {
      things: things.map(gift_name),
      laps: if laps is some(count) { ["{count}"] } else { [] },
    }

    wished = Wishes { things, laps }
    expect is_accepted(request) == loops.any(candidate => wished.allow(candidate.deeds))
    if is_accepted(request) { expect request.wishes() == wished }
  }
}

test "a cast is refused just when no loop has its gifts, and a lap for each of its strangers" {
  laps: Int? = each(none, 7, 8, 9)
  loops = chain.all_loops()
  for chosen in 0..128 {
    things = gifts.filter(thing => ((chosen >> (Int(thing) - 1)) & 1) == 1)
    for strangers in max(things.size, 6)..=10 {
      parts = List.filled_by(strangers, i => Part { role: Role.all[i], gift: things.get(i) })
      typed = parts.map(part => {
        if part.gift is some(thing) {
          "{part.role.name}:{gift_name(thing)}"
        } else {
          Text(part.role.name)
        }
      })

      request = Request {
        cast: [typed.join(",")],
        laps: if laps is some(count) { ["{count}"] } else { [] },
      }

      wished = Wishes { things, laps, cast: parts }
      expect is_accepted(request) == loops.any(candidate => wished.allow(candidate.deeds))
      if is_accepted(request) { expect request.wishes() == wished }
    }
  }
}

test "a slot is accepted just when it's from 60 to 300 seconds, and is all that it wishes" {
  for seconds in -10..=400 {
    request = Request { seconds: ["{seconds}"] }
    expect is_accepted(request) == (60 <= seconds <= 300)
    if is_accepted(request) { expect request.wishes() == Wishes { seconds } }
  }
}
