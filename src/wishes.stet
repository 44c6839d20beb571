// What a user may ask of a story. Nothing here knows the seed, so no refusal can depend on it.
import ./cast { Role }
import ./chain { max_laps, min_laps }
import ./city
import ./scene { Deed, Thing }

// A stranger who's wished for, and what they're to give.
pub data Part { role: Role, gift: Thing? = none }

fn are_same_city(right_city: Text?, wrong_city: Text?) -> Bool {
  right_city is some(right) and wrong_city is some(wrong) and city.is_same(right, wrong)
}

fn Part.clashes(self, other: Part) -> Bool {
  @role == other.role or (@gift is not none and @gift == other.gift)
}

const min_seconds = 60
const max_seconds = 300

// The things include the cast's gifts. `seconds` is asked of the picture, and not of the story.
pub data Wishes {
  right_city: Text? = none,
  wrong_city: Text? = none,
  things: List<Thing> = [],
  laps: Int? = none,
  cast: List<Part> = [],
  seconds: Int? = none,
}
  where not are_same_city(right_city, wrong_city),
    every i in 0..cast.size {
      every j in 0..i { not cast[i].clashes(cast[j]) }
    }

// Whether a loop of these deeds has all that's wished of it.
pub fn Wishes.allow(self, deeds: [Deed]) -> Bool {
  (@laps is none or @laps == deeds.size)
    and @cast.size <= deeds.size
    and @things.all(thing => deeds.any(deed => deed.lends(thing)))
}

// What was typed after each use of each option.
pub data Request {
  right_city: List<Text> = [],
  wrong_city: List<Text> = [],
  things: List<Text> = [],
  laps: List<Text> = [],
  cast: List<Text> = [],
  seconds: List<Text> = [],
}

// Each fault names its options, and says what would be accepted.
pub data Refusal { faults: List<Text> }

// Reads every value of an option that takes only one, so that none is dropped and no fault depends
// on their order. Returns the good ones. `accepted` says in words which those are.
pub fn read_values<T>(
  option: Str,
  values: [Text],
  accepted: Str,
  parse: pure fn(Text) -> T?,
  edit faults: List<Text>,
) -> List<T> {
  if values.any(value => value != values[0]) {
    faults.push("{option} was given different values, and takes only one")
  }

  good = values.filter_map(parse)
  if good.size < values.size { faults.push("{option} takes {accepted}") }
  good
}

fn read_cities(option: Str, values: [Text], edit faults: List<Text>) -> List<Text> {
  accepted = "a name of up to {city.max_characters} characters that begins and ends with a "
    + "letter. It may have spaces, hyphens, apostrophes, full stops, a to z and {city.accents}, "
    + "in either case"

  read_values(
    option,
    values,
    accepted,
    name => if city.is_name(name) { name } else { none },
    edit faults,
  )
}

fn number_within(text: Str, low: Int, high: Int) -> Int? {
  if text.to_int() is some(number) and low <= number <= high { number } else { none }
}

// Returns the fewest that were asked for, which have the least room.
fn read_laps(values: [Text], edit faults: List<Text>) -> Int? {
  read_values(
    "--laps",
    values,
    "7, 8 or 9",
    text => number_within(text, min_laps, max_laps),
    edit faults,
  ).min()
}

fn read_seconds(values: [Text], edit faults: List<Text>) -> Int? {
  claim if result is some(seconds) { 60 <= seconds <= 300 }

  accepted = "a whole number from {min_seconds} to {max_seconds}"
  read_values(
    "--seconds",
    values,
    accepted,
    text => number_within(text, min_seconds, max_seconds),
    edit faults,
  ).first()
}

// An option's lists, read as one.
fn items(lists: [Text]) -> List<Text> {
  lists.flat_map(list => list.split(',').map(item => Text(item)))
}

const gifts: List<Thing> = Thing.all.filter(thing => thing != :suitcase)

fn gift_name(thing: Thing) -> Text {
  if thing == :glasses { "sunglasses" } else { thing.name }
}

pub fn gift_names() -> Text { gifts.map(gift_name).join(", ") }

pub fn stranger_names() -> Text { Role.all.map(role => role.name).join(", ") }

fn read_gift(option: Str, name: Str, edit faults: List<Text>) -> Thing? {
  if gifts.first_where(thing => gift_name(thing) == name) is some(thing) { return thing }

  faults.push("{option} has no thing called \"{name}\". The things are {gift_names()}")
  none
}

fn read_things(lists: [Text], edit faults: List<Text>) -> List<Thing> {
  var things = List<Thing>()
  for name in items(lists) {
    thing = read_gift("--with", name, edit faults) else continue
    if things.has(thing) {
      faults.push("--with has {name} twice, and takes each thing once")
    } else {
      things.push(thing)
    }
  }

  things
}

// Returns the parts and their gifts. A gift counts even if there's a fault in its giver.
fn read_cast(lists: [Text], edit faults: List<Text>) -> (List<Part>, List<Thing>) {
  var parts = List<Part>(), givers = Map<Thing, Text>()
  for item in items(lists) {
    (name, after_colon) = item.cut(':')
    gift = if after_colon is some(typed) { read_gift("--cast", typed, edit faults) } else { none }
    if gift is some(thing) and givers.get_or_insert(thing, name) != name {
      faults.push_unique(
        "--cast has two givers of the {gift_name(thing)}, and takes one for each thing"
      )
    }

    role = Role.from_name(name) else {
      faults.push("--cast has no stranger called \"{name}\". The strangers are {stranger_names()}")
      continue
    }

    if parts.any(earlier => earlier.role == role) {
      faults.push("--cast has {name} twice, and takes each stranger once")
    } else {
      parts.push(Part { role, gift })
    }
  }

  (parts, givers.keys())
}

fn check_room_for_cast(strangers: Int, laps: Int?, edit faults: List<Text>) {
  if laps is some(count) and strangers > count {
    faults.push("--cast has {strangers} strangers, and with --laps {count} takes at most {count}")
  } else if strangers > max_laps {
    faults.push("--cast has {strangers} strangers, and takes at most {max_laps}")
  }
}

// Every loop has the ribbon, and no loop has room for more than two of the other things.
fn check_room_for_things(listed: [Thing], given: [Thing], laps: Int?, edit faults: List<Text>) {
  var options = List<Text>()
  if listed.any(thing => thing != :ribbon) { options.push("--with") }
  if given.any(thing => thing != :ribbon) { options.push("--cast") }

  extras = gifts.count(thing => thing != :ribbon and (listed.has(thing) or given.has(thing)))
  fault = "too many things in {options.join(" and ")}"
  if extras > 2 {
    faults.push("{fault}: a story has at most two besides the ribbon")
  }

  if extras > 1 and laps == 7 {
    faults.push("{fault} for --laps 7: that has one besides the ribbon, and 8 or 9 have two")
  }
}

// Fails with every fault, and not just the first.
pub fn Request.wishes(self) -> Wishes {
  var faults = List<Text>()
  right_cities = read_cities("--for", @right_city, edit faults)
  wrong_cities = read_cities("--in", @wrong_city, edit faults)
  if right_cities.any(right => wrong_cities.any(wrong => city.is_same(right, wrong))) {
    faults.push("--for and --in take two cities that differ in more than capitals and accents")
  }

  listed = read_things(@things, edit faults)
  laps = read_laps(@laps, edit faults)
  (parts, given) = read_cast(@cast, edit faults)
  check_room_for_cast(parts.size, laps, edit faults)
  check_room_for_things(listed, given, laps, edit faults)
  seconds = read_seconds(@seconds, edit faults)

  if not faults.is_empty() { fail Refusal { faults } }
  (right_city, wrong_city) = (right_cities.first(), wrong_cities.first())
  things = listed + given.filter(thing => not listed.has(thing))
  Wishes { right_city, wrong_city, things, laps, cast: parts, seconds }
}
