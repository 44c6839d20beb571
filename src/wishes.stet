// What a user may ask of a story. Nothing here knows the seed, so no refusal can depend on it.
import ./city

pub data Wishes { right_city: Text? = none, wrong_city: Text? = none }
  where not (right_city is some(right) and wrong_city is some(wrong) and city.is_same(right, wrong))

// What was typed after each use of each option.
pub data Request { right_city: List<Text> = [], wrong_city: List<Text> = [] }

// Each fault names its options, and says what would be accepted.
pub data Refusal { faults: List<Text> }

// An option's value. Keeping only the last of several would drop a wish.
fn only_value(option: Str, values: [Text], edit faults: List<Text>) -> Text? {
  first = try values.first()
  if values.any(value => value != first) {
    faults.push("{option} was given different values, and takes only one")
  }

  first
}

fn read_city(option: Str, values: [Text], edit faults: List<Text>) -> Text? {
  name = try only_value(option, values, edit faults)
  if city.is_name(name) { return name }

  faults.push(
    "{option} takes a name of up to {city.max_characters} characters that begins and ends with a "
      + "letter. It may have spaces, hyphens, apostrophes, full stops, a to z and {city.accents}, "
      + "in either case"
  )

  none
}

// Fails with every fault, and not just the first.
pub fn Request.wishes(self) -> Wishes {
  var faults = List<Text>()
  right_city = read_city("--for", @right_city, edit faults)
  wrong_city = read_city("--in", @wrong_city, edit faults)
  if right_city is some(right) and wrong_city is some(wrong) and city.is_same(right, wrong) {
    faults.push("--for and --in take two cities that differ in more than capitals and accents")
  }

  if not faults.is_empty() { fail Refusal { faults } }
  Wishes { right_city, wrong_city }
}
