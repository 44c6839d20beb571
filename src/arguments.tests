// These tests call `judge` by itself, which is quick enough to try every case of a rule.

// A use of the option for each value.
fn typed(option: Str, values: [Text]) -> List<Text> {
  values.flat_map(value => [Text(option), value])
}

fn typed_laps(laps: Int?) -> List<Text> {
  if laps is some(count) { ["--laps", "{count}"] } else { [] }
}

fn wishes_of(words: [Text]) -> Wishes { judge(words.map(word => word[..])).wished }

fn faults_of(words: [Text]) -> List<Text> {
  _ = wishes_of(words) catch Refusal(refusal) { return refusal.faults }
  []
}

fn is_told(words: [Text], phrase: Str) -> Bool {
  faults_of(words).any(fault => fault.contains(phrase))
}

// The start of each option's line in a help, as in "-s, --seed N".
fn options_in(lines: [Text]) -> List<Text> {
  lines.filter(line => line.starts_with("  -")).map(line => Text(line.trim().cut_text("  ").0))
}

test "the help lists just the options that are declared" {
  var declared = List<Text>()
  _ = sorted_into_options(["--help"]) catch e { declared = e.help.map(line => "{line}") }
  expect options_in(help().lines().map(line => Text(line))) == options_in(declared)
}

test "things and a length are refused just when no loop has them" {
  laps: Int? = each(none, 7, 8, 9)
  loops = chain.all_loops()
  for chosen in 0..128 {
    things = gifts.filter(thing => ((chosen >> (Int(thing) - 1)) & 1) == 1)
    words = typed("--with", things.map(gift_name)) + typed_laps(laps)
    wished = Wishes { things, laps }
    is_accepted = faults_of(words).is_empty()
    expect is_accepted == loops.any(candidate => wished.allow(candidate.deeds))
    if is_accepted { expect wishes_of(words) == wished }
  }
}

test "a cast is refused just when no loop has its gifts, and a lap for each of its strangers" {
  laps: Int? = each(none, 7, 8, 9)
  loops = chain.all_loops()
  for chosen in 0..128 {
    things = gifts.filter(thing => ((chosen >> (Int(thing) - 1)) & 1) == 1)
    for strangers in max(things.size, 6)..=10 {
      parts = List.filled_by(strangers, i => Part { role: Role.all[i], gift: things.get(i) })
      people = parts.map(part => {
        if part.gift is some(thing) {
          "{part.role.name}:{gift_name(thing)}"
        } else {
          Text(part.role.name)
        }
      })

      words = typed("--cast", [people.join(",")]) + typed_laps(laps)
      wished = Wishes { things, laps, cast: parts }
      is_accepted = faults_of(words).is_empty()
      expect is_accepted == loops.any(candidate => wished.allow(candidate.deeds))
      if is_accepted { expect wishes_of(words) == wished }
    }
  }
}

test "a slot is accepted just when it's from 60 to 300 seconds, and is all that it wishes" {
  for seconds in -10..=400 {
    words = typed("--seconds", ["{seconds}"])
    is_accepted = faults_of(words).is_empty()
    expect is_accepted == (60 <= seconds <= 300)
    if is_accepted { expect wishes_of(words) == Wishes { seconds } }
  }
}

// Every list of up to three of these, in every order.
fn any_three(values: [Str]) -> List<Text> {
  List.filled_by(each(0..=3), _ => Text(values[each(0..values.size)]))
}

test "every city that's given is judged, by itself and against the other option's" {
  (these, those) = (any_three(["Oslo", "Lima", "123"]), any_three(["Lima", "Riga"]))
  for (one, other) in [("--for", "--in"), ("--in", "--for")] {
    words = typed(one, these) + typed(other, those)
    expect is_told(words, "takes a name") == these.has("123")
    expect is_told(words, "two cities") == (these.has("Lima") and those.has("Lima"))
  }
}

test "every length that's given is judged, by itself and against the things and the cast" {
  laps = any_three(["6", "7", "8", "9"])
  nine = Role.all[..9].map(role => role.name).join(",")
  words = typed("--laps", laps) + typed("--with", ["hat,bear"]) + typed("--cast", [nine])
  expect is_told(words, "takes 7, 8 or 9") == laps.has("6")
  expect is_told(words, "too many things") == laps.has("7")
  expect is_told(words, "9 strangers") == (laps.has("7") or laps.has("8"))
}

test "every gift in the cast is judged, whatever is wrong with its giver" {
  people = any_three(["nurse", "nurse:hat", "nurse:bear", "nun:hat", "astronaut:hat"])
  words = typed("--cast", people) + typed("--with", ["scarf"])
  hats = Set.of(people.filter(part => part.ends_with(":hat"))).size
  expect is_told(words, "two givers") == (hats > 1)
  expect is_told(words, "too many things") == (hats > 0 and people.has("nurse:bear"))
  expect is_told(words, "nurse twice") == (people.count(part => part.starts_with("nurse")) > 1)
  expect is_told(words, "no stranger") == people.has("astronaut:hat")
}
