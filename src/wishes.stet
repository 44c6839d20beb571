// What a user may ask of a story. Nothing here knows the seed, so no refusal can depend on it.
import ./cast { Role }
import ./chain { max_laps, min_laps }
import ./city
import ./scene { Deed, Thing }

// A stranger who's wished for, and what they're to give.
pub data Part { role: Role, gift: Thing? = none }

fn are_same_city(right_city: Text?, wrong_city: Text?) -> Bool {
  right_city is some(right) and wrong_city is some(wrong) and city.is_same(right, wrong)
}

fn Part.clashes(self, other: Part) -> Bool {
  @role == other.role or (@gift is not none and @gift == other.gift)
}

const min_seconds = 60
const max_seconds = 300

// The things include the cast's gifts. `seconds` is asked of the picture, and not of the story.
pub data Wishes {
  right_city: Text? = none,
  wrong_city: Text? = none,
  things: List<Thing> = [],
  laps: Int? = none,
  cast: List<Part> = [],
  seconds: Int? = none,
}
  where not are_same_city(right_city, wrong_city),
    every i in 0..cast.size {
      every j in 0..i { not cast[i].clashes(cast[j]) }
    }

// Whether a loop of these deeds has all that's wished of it.
pub fn Wishes.allow(self, deeds: [Deed]) -> Bool {
  (@laps is none or @laps == deeds.size)
    and @cast.size <= deeds.size
    and @things.all(thing => deeds.any(deed => deed.lends(thing)))
}

// What was typed after each use of each option.
pub data Request {
  right_city: List<Text> = [],
  wrong_city: List<Text> = [],
  things: List<Text> = [],
  laps: List<Text> = [],
  cast: List<Text> = [],
  seconds: List<Text> = [],
}

// Each fault names its options, and says what would be accepted.
pub data Refusal { faults: List<Text> }

// An option's value. Keeping only the last of several would drop a wish.
fn only_value(option: Str, values: [Text], edit faults: List<Text>) -> Text? {
  first = try values.first()
  if values.any(value => value != first) {
    faults.push("{option} was given different values, and takes only one")
  }

  first
}

fn read_city(option: Str, values: [Text], edit faults: List<Text>) -> Text? {
  name = try only_value(option, values, edit faults)
  if city.is_name(name) { return name }

  faults.push(
    "{option} takes a name of up to {city.max_characters} characters that begins and ends with a "
      + "letter. It may have spaces, hyphens, apostrophes, full stops, a to z and {city.accents}, "
      + "in either case"
  )

  none
}

fn read_laps(values: [Text], edit faults: List<Text>) -> Int? {
  text = try only_value("--laps", values, edit faults)
  if text.to_int() is some(laps) and min_laps <= laps <= max_laps { return laps }

  faults.push("--laps takes 7, 8 or 9")
  none
}

fn is_slot(text: Str) -> Bool {
  text.to_int() is some(seconds) and min_seconds <= seconds <= max_seconds
}

fn read_seconds(values: [Text], edit faults: List<Text>) -> Int? {
  claim if result is some(seconds) { 60 <= seconds <= 300 }

  text = try only_value("--seconds", values, edit faults)
  if values.all(value => is_slot(value)) { return text.to_int() }

  faults.push("--seconds takes a whole number from {min_seconds} to {max_seconds}")
  none
}

// An option's lists, read as one.
fn items(lists: [Text]) -> List<Text> {
  lists.flat_map(list => list.split(',').map(item => Text(item)))
}

const gifts: List<Thing> = Thing.all.filter(thing => thing != :suitcase)

fn gift_name(thing: Thing) -> Text {
  if thing == :glasses { "sunglasses" } else { thing.name }
}

pub fn gift_names() -> Text { gifts.map(gift_name).join(", ") }

pub fn stranger_names() -> Text { Role.all.map(role => role.name).join(", ") }

fn read_gift(option: Str, name: Str, edit faults: List<Text>) -> Thing? {
  if gifts.first_where(thing => gift_name(thing) == name) is some(thing) { return thing }

  faults.push("{option} has no thing called \"{name}\". The things are {gift_names()}")
  none
}

fn read_things(lists: [Text], edit faults: List<Text>) -> List<Thing> {
  var things = List<Thing>()
  for name in items(lists) {
    thing = read_gift("--with", name, edit faults) else continue
    if things.has(thing) {
      faults.push("--with has {name} twice, and takes each thing once")
    } else {
      things.push(thing)
    }
  }

  things
}

fn read_part(item: Str, edit faults: List<Text>) -> Part? {
  (name, after_colon) = item.cut(':')
  gift = if after_colon is some(typed) { read_gift("--cast", typed, edit faults) } else { none }
  if Role.from_name(name) is some(role) { return Part { role, gift } }

  faults.push("--cast has no stranger called \"{name}\". The strangers are {stranger_names()}")
  none
}

fn read_cast(lists: [Text], edit faults: List<Text>) -> List<Part> {
  var parts = List<Part>()
  for item in items(lists) {
    part = read_part(item, edit faults) else continue
    if parts.any(earlier => earlier.role == part.role) {
      faults.push("--cast has {part.role.name} twice, and takes each stranger once")
      continue
    }

    if part.gift is some(thing) and parts.any(earlier => earlier.gift == thing) {
      faults.push("--cast has two givers of the {gift_name(thing)}, and takes one for each thing")
    }

    parts.push(part)
  }

  parts
}

fn check_room_for_cast(strangers: Int, laps: Int?, edit faults: List<Text>) {
  if laps is some(count) and strangers > count {
    faults.push("--cast has {strangers} strangers, and with --laps {count} takes at most {count}")
  } else if strangers > max_laps {
    faults.push("--cast has {strangers} strangers, and takes at most {max_laps}")
  }
}

// Every loop has the ribbon, and no loop has room for more than two of the other things.
fn check_room_for_things(listed: [Thing], given: [Thing], laps: Int?, edit faults: List<Text>) {
  var options = List<Text>()
  if listed.any(thing => thing != :ribbon) { options.push("--with") }
  if given.any(thing => thing != :ribbon) { options.push("--cast") }

  extras = gifts.count(thing => thing != :ribbon and (listed.has(thing) or given.has(thing)))
  fault = "too many things in {options.join(" and ")}"
  if extras > 2 {
    faults.push("{fault}: a story has at most two besides the ribbon")
  }

  if extras > 1 and laps == 7 {
    faults.push("{fault} for --laps 7: that has one besides the ribbon, and 8 or 9 have two")
  }
}

// Fails with every fault, and not just the first.
pub fn Request.wishes(self) -> Wishes {
  var faults = List<Text>()
  right_city = read_city("--for", @right_city, edit faults)
  wrong_city = read_city("--in", @wrong_city, edit faults)
  if are_same_city(right_city, wrong_city) {
    faults.push("--for and --in take two cities that differ in more than capitals and accents")
  }

  listed = read_things(@things, edit faults)
  laps = read_laps(@laps, edit faults)
  parts = read_cast(@cast, edit faults)
  given = parts.filter_map(part => part.gift)
  check_room_for_cast(parts.size, laps, edit faults)
  check_room_for_things(listed, given, laps, edit faults)
  seconds = read_seconds(@seconds, edit faults)

  if not faults.is_empty() { fail Refusal { faults } }
  things = listed + given.filter(thing => not listed.has(thing))
  Wishes { right_city, wrong_city, things, laps, cast: parts, seconds }
}
