fn is_accepted(request: Request) -> Bool {
  _ = request.wishes() catch _ { return false }
  true
}

test "things and a length are refused just when no loop has them" {
  laps: Int? = each(none, 7, 8, 9)
  loops = chain.all_loops()
  for chosen in 0..128 {
    things = gifts.filter(thing => ((chosen >> (Int(thing) - 1)) & 1) == 1)
    request = Request {
      things: things.map(gift_name),
      laps: if laps is some(count) { ["{count}"] } else { [] },
    }

    wished = Wishes { things, laps }
    expect is_accepted(request) == loops.any(candidate => wished.allow(candidate.deeds))
    if is_accepted(request) { expect request.wishes() == wished }
  }
}
