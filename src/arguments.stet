// The command line, from what's typed to what's accepted. An option is declared in `Options`,
// described in `help`, and handed by `judge` to the function further down that reads it.
import cli { AnyText }
import ./cast { Role }
import ./chain { max_laps, min_laps }
import ./city
import ./scene { Thing }
import ./wishes { Part, Wishes }

// std/cli stops at the first fault, so it's only asked to sort the words into options. Each is a
// list of whatever was typed for it, and `strays` has the words that belong to none.
data Options<Out> {
  seed: List<AnyText>,
  out: List<Out>,
  words: Bool,
  right_city: List<AnyText>,
  wrong_city: List<AnyText>,
  things: List<AnyText>,
  laps: List<AnyText>,
  cast: List<AnyText>,
  seconds: List<AnyText>,
  strays: List<Text>,
}

Options<Out: cli.Cli> is cli.Cli {
  seed as "-s --seed N",
  out as "-o --out FILE",
  right_city as "--for CITY",
  wrong_city as "--in CITY",
  things as "--with THINGS",
  laps as "--laps N",
  cast as "--cast PEOPLE",
  seconds as "--seconds N",
  strays as "WORD"
}

// The library forces this second shape. Only a `cli.File` can be saved to, and it can only be read
// from the real command line, by a type that isn't generic. `judge` has to fill gaps in the words
// first, so it reads the same options again, with the file's name as mere text.
data RealCommandLine { options: Options<cli.File> }

RealCommandLine is cli.Cli

// std/cli's own help would offer the repeats and the stray words, which are there to be refused.
pub fn help() -> Text {
  """
    usage: suitcase [options]
    Draws a looping SVG of a lost suitcase, and the strangers who look after it.
      -s, --seed N    which story to tell (a random one if it's left out)
      -o, --out FILE  save to this file, and don't print
      --words         tell the story in words, and don't draw it
      --for CITY      where the suitcase should be
      --in CITY       where it is
      --with THINGS   have these lent, as in bear,hat
      --laps N        how long the story is: 7, 8 or 9
      --cast PEOPLE   include these, as in nurse,cellist:bear (the cellist gives the bear)
      --seconds N     play faster or slower, so that a loop lasts this long: 60 to 300
      -h, --help
    things: {gift_names()}
    strangers: {stranger_names()}
    """
}

pub data Accepted { seed: u64?, in_words: Bool, wished: Wishes }

// Each fault names its options, and says what would be accepted.
pub data Refusal { faults: List<Text> }

// Returns what the command line asks for, and the file to save that in, if it names one.
pub fn read() -> (Accepted, Path?) {
  var stop: cli.Error? = none
  out = cli.read<RealCommandLine>("suitcase", prints_help: false).options.out catch e {
    if e.reason is :help | :no_path { fail e }

    // std/cli misreads what follows an option that has no value, so other faults come first.
    stop = e
    []
  }

  given = Env.args()
  accepted = judge(given.map(word => word[..]))
  if stop is some(e) { fail e }
  (accepted, out.first()?.path())
}

// Fails with every fault, unless there's a misspelt option, after which there's no telling what was
// meant. No wish is judged against the seed, so whether it's refused can't depend on that.
fn judge(words: [Str]) -> Accepted {
  typed = sorted_into_options(with_gaps_filled(words))

  var faults = List<Text>()
  seed = read_seed(typed.seed, edit faults)
  check_out(typed.out, edit faults)
  check_strays(typed.strays, edit faults)

  right_cities = read_cities("--for", typed.right_city, edit faults)
  wrong_cities = read_cities("--in", typed.wrong_city, edit faults)
  if right_cities.any(right => wrong_cities.any(wrong => city.is_same(right, wrong))) {
    faults.push("--for and --in take two cities that differ in more than capitals and accents")
  }

  listed = read_things(typed.things, edit faults)
  laps = read_laps(typed.laps, edit faults)
  (parts, given) = read_cast(typed.cast, edit faults)
  check_room_for_cast(parts.size, laps, edit faults)
  check_room_for_things(listed, given, laps, edit faults)
  seconds = read_seconds(typed.seconds, edit faults)

  if not faults.is_empty() { fail Refusal { faults } }
  (right_city, wrong_city) = (right_cities.first(), wrong_cities.first())
  things = listed + given.filter(thing => not listed.has(thing))
  wished = Wishes { right_city, wrong_city, things, laps, cast: parts, seconds }
  Accepted { seed, in_words: typed.words, wished }
}

fn sorted_into_options(words: [Str]) -> Options<AnyText> {
  cli.parse<Options<AnyText>>("suitcase", words)
}

fn needs_value(word: Str) -> Bool {
  _ = sorted_into_options([word]) catch e { return e.reason is :missing_value }
  false
}

fn is_option(word: Str) -> Bool {
  alone = sorted_into_options([word]) catch e { return e.reason is :missing_value }
  alone.strays.is_empty()
}

// An empty shell variable leaves an option with no value. This gives it an empty one, so that it
// doesn't swallow the next option and hide that one's faults.
fn with_gaps_filled(words: [Str]) -> List<Str> {
  var filled = List<Str>()
  for at, word in words {
    if word == "--" { return filled + words[at..] }

    filled.push(word)
    if needs_value(word) and (at == words.size - 1 or is_option(words[at + 1])) { filled.push("") }
  }

  filled
}

// Reads every value of an option that takes only one, so that none is dropped and no fault depends
// on their order. Returns the good ones. `accepted` says in words which those are.
fn read_values<T: Owned>(
  option: Str,
  values: [AnyText],
  accepted: Str,
  parse: pure fn(Text) -> T?,
  edit faults: List<Text>,
) -> List<T> {
  texts = values.map(value => value.text())
  if texts.any(text => text != texts[0]) {
    faults.push("{option} was given different values, and takes only one")
  }

  good = texts.filter_map(parse)
  if good.size < values.size { faults.push("{option} takes {accepted}") }
  good
}

fn read_seed(values: [AnyText], edit faults: List<Text>) -> u64? {
  accepted = "a whole number from 0 to {u64.max_value()}"
  read_values("--seed", values, accepted, text => text.to_u64(), edit faults).first()
}

fn file_name(text: Text) -> Text? {
  if text is "" | "-" { none } else { text }
}

fn check_out(values: [AnyText], edit faults: List<Text>) {
  _ = read_values("--out", values, "the name of a file", file_name, edit faults)
}

fn check_strays(strays: [Text], edit faults: List<Text>) {
  for word in strays {
    faults.push(
      "\"{word}\" doesn't belong to any option. A name with a space needs quotation marks"
    )
  }
}

fn read_cities(option: Str, values: [AnyText], edit faults: List<Text>) -> List<Text> {
  accepted = "a name of up to {city.max_characters} characters that begins and ends with a "
    + "letter. It may have spaces, hyphens, apostrophes, full stops, a to z and {city.accents}, "
    + "in either case"

  read_values(
    option,
    values,
    accepted,
    name => if city.is_name(name) { name } else { none },
    edit faults,
  )
}

fn number_within(text: Str, low: Int, high: Int) -> Int? {
  if text.to_int() is some(number) and low <= number <= high { number } else { none }
}

// Returns the fewest that were asked for, which have the least room.
fn read_laps(values: [AnyText], edit faults: List<Text>) -> Int? {
  read_values(
    "--laps",
    values,
    "7, 8 or 9",
    text => number_within(text, min_laps, max_laps),
    edit faults,
  ).min()
}

const min_seconds = 60
const max_seconds = 300

fn read_seconds(values: [AnyText], edit faults: List<Text>) -> Int? {
  claim if result is some(seconds) { 60 <= seconds <= 300 }

  accepted = "a whole number from {min_seconds} to {max_seconds}"
  read_values(
    "--seconds",
    values,
    accepted,
    text => number_within(text, min_seconds, max_seconds),
    edit faults,
  ).first()
}

// An option's lists, read as one.
fn items(lists: [AnyText]) -> List<Text> {
  lists.flat_map(list => list.text().split(',').map(item => Text(item)))
}

const gifts: List<Thing> = Thing.all.filter(thing => thing != :suitcase)

fn gift_name(thing: Thing) -> Text {
  if thing == :glasses { "sunglasses" } else { thing.name }
}

fn gift_names() -> Text { gifts.map(gift_name).join(", ") }

fn stranger_names() -> Text { Role.all.map(role => role.name).join(", ") }

fn read_gift(option: Str, name: Str, edit faults: List<Text>) -> Thing? {
  if gifts.first_where(thing => gift_name(thing) == name) is some(thing) { return thing }

  faults.push("{option} has no thing called \"{name}\". The things are {gift_names()}")
  none
}

fn read_things(lists: [AnyText], edit faults: List<Text>) -> List<Thing> {
  var things = List<Thing>()
  for name in items(lists) {
    thing = read_gift("--with", name, edit faults) else continue
    if things.has(thing) {
      faults.push("--with has {name} twice, and takes each thing once")
    } else {
      things.push(thing)
    }
  }

  things
}

// Returns the parts and their gifts. A gift counts even if there's a fault in its giver.
fn read_cast(lists: [AnyText], edit faults: List<Text>) -> (List<Part>, List<Thing>) {
  var parts = List<Part>(), givers = Map<Thing, Text>()
  for item in items(lists) {
    (name, after_colon) = item.cut(':')
    gift = if after_colon is some(typed) { read_gift("--cast", typed, edit faults) } else { none }
    if gift is some(thing) and givers.get_or_insert(thing, name) != name {
      faults.push_unique(
        "--cast has two givers of the {gift_name(thing)}, and takes one for each thing"
      )
    }

    role = Role.from_name(name) else {
      faults.push("--cast has no stranger called \"{name}\". The strangers are {stranger_names()}")
      continue
    }

    if parts.any(earlier => earlier.role == role) {
      faults.push("--cast has {name} twice, and takes each stranger once")
    } else {
      parts.push(Part { role, gift })
    }
  }

  (parts, givers.keys())
}

fn check_room_for_cast(strangers: Int, laps: Int?, edit faults: List<Text>) {
  if laps is some(count) and strangers > count {
    faults.push("--cast has {strangers} strangers, and with --laps {count} takes at most {count}")
  } else if strangers > max_laps {
    faults.push("--cast has {strangers} strangers, and takes at most {max_laps}")
  }
}

// Every loop has the ribbon, and no loop has room for more than two of the other things.
fn check_room_for_things(listed: [Thing], given: [Thing], laps: Int?, edit faults: List<Text>) {
  var options = List<Text>()
  if listed.any(thing => thing != :ribbon) { options.push("--with") }
  if given.any(thing => thing != :ribbon) { options.push("--cast") }

  extras = gifts.count(thing => thing != :ribbon and (listed.has(thing) or given.has(thing)))
  fault = "too many things in {options.join(" and ")}"
  if extras > 2 {
    faults.push("{fault}: a story has at most two besides the ribbon")
  }

  if extras > 1 and laps == 7 {
    faults.push("{fault} for --laps 7: that has one besides the ribbon, and 8 or 9 have two")
  }
}
