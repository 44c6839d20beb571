fn is_accepted(request: Request) -> Bool {
  _ = request.wishes() catch _ { return false }
  true
}

test "things and a length are refused just when no loop has them" {
  laps: Int? = each(none, 7, 8, 9)
  loops = chain.all_loops()
  for chosen in 0..128 {
    things = gifts.filter(thing => ((chosen >> (Int(thing) - 1)) & 1) == 1)
    request = Request {
      things: things.map(gift_name),
      laps: if laps is some(count) { ["{count}"] } else { [] },
    }

    wished = Wishes { things, laps }
    expect is_accepted(request) == loops.any(candidate => wished.allow(candidate.deeds))
    if is_accepted(request) { expect request.wishes() == wished }
  }
}

test "a cast is refused just when no loop has its gifts, and a lap for each of its strangers" {
  laps: Int? = each(none, 7, 8, 9)
  loops = chain.all_loops()
  for chosen in 0..128 {
    things = gifts.filter(thing => ((chosen >> (Int(thing) - 1)) & 1) == 1)
    for strangers in max(things.size, 6)..=10 {
      parts = List.filled_by(strangers, i => Part { role: Role.all[i], gift: things.get(i) })
      typed = parts.map(part => {
        if part.gift is some(thing) {
          "{part.role.name}:{gift_name(thing)}"
        } else {
          Text(part.role.name)
        }
      })

      request = Request {
        cast: [typed.join(",")],
        laps: if laps is some(count) { ["{count}"] } else { [] },
      }

      wished = Wishes { things, laps, cast: parts }
      expect is_accepted(request) == loops.any(candidate => wished.allow(candidate.deeds))
      if is_accepted(request) { expect request.wishes() == wished }
    }
  }
}

test "a slot is accepted just when it's from 60 to 300 seconds, and is all that it wishes" {
  for seconds in -10..=400 {
    request = Request { seconds: ["{seconds}"] }
    expect is_accepted(request) == (60 <= seconds <= 300)
    if is_accepted(request) { expect request.wishes() == Wishes { seconds } }
  }
}

fn faults_of(request: Request) -> List<Text> {
  _ = request.wishes() catch refusal { return refusal.faults }
  []
}

fn Request.is_told(self, words: Str) -> Bool { faults_of(self).any(fault => fault.contains(words)) }

// Every list of up to three of these, in every order.
fn any_three(values: [Str]) -> List<Text> {
  List.filled_by(each(0..=3), _ => Text(values[each(0..values.size)]))
}

test "every city that's given is judged, by itself and against the other option's" {
  (right_city, wrong_city) = (any_three(["Oslo", "Lima", "123"]), any_three(["Lima", "Riga"]))
  for request in [
    Request { right_city, wrong_city },
    Request { right_city: wrong_city, wrong_city: right_city },
  ] {
    expect request.is_told("takes a name") == right_city.has("123")
    expect request.is_told("two cities") == (right_city.has("Lima") and wrong_city.has("Lima"))
  }
}

test "every length that's given is judged, by itself and against the things and the cast" {
  laps = any_three(["6", "7", "8", "9"])
  nine = Role.all[..9].map(role => role.name).join(",")
  request = Request { laps, things: ["hat,bear"], cast: [nine] }
  expect request.is_told("takes 7, 8 or 9") == laps.has("6")
  expect request.is_told("too many things") == laps.has("7")
  expect request.is_told("9 strangers") == (laps.has("7") or laps.has("8"))
}

test "every gift in the cast is judged, whatever is wrong with its giver" {
  typed = any_three(["nurse", "nurse:hat", "nurse:bear", "nun:hat", "astronaut:hat"])
  request = Request { cast: typed, things: ["scarf"] }
  hats = Set.of(typed.filter(part => part.ends_with(":hat"))).size
  expect request.is_told("two givers") == (hats > 1)
  expect request.is_told("too many things") == (hats > 0 and typed.has("nurse:bear"))
  expect request.is_told("nurse twice") == (typed.count(part => part.starts_with("nurse")) > 1)
  expect request.is_told("no stranger") == typed.has("astronaut:hat")
}
