// Finds every fault in a command line. std/cli stops at the first, so it's only asked to sort the
// words into options, and each is a list of whatever was typed for it.
import cli
import ./wishes { Refusal, Request, Wishes, read_values }

// The options that the help lists after --seed and --out.
pub data Choices {
  words: Bool,                    // tell the story in words, and don't draw it
  right_city: List<cli.AnyText>,  // where the suitcase should be
  wrong_city: List<cli.AnyText>,  // where it is
  // have these lent, as in bear,hat
  things: List<cli.AnyText>,
  laps: List<cli.AnyText>,  // how long the story is: 7, 8 or 9
  cast: List<cli.AnyText>,  // include these, as in nurse,cellist:bear (the cellist gives the bear)
  seconds: List<cli.AnyText>,  // play faster or slower, so that a loop lasts this long: 60 to 300
  strays: List<Text>,
}

pub Choices is cli.Cli {
  right_city as "--for CITY",
  wrong_city as "--in CITY",
  things as "--with THINGS",
  laps as "--laps N",
  cast as "--cast PEOPLE",
  seconds as "--seconds N",
  strays as "WORD"
}

// main's Options, but with no `cli.File`, which can only be read from the real command line.
data Typed { seed: List<cli.AnyText>, out: List<cli.AnyText>, choices: Choices }

Typed is cli.Cli { seed as "-s --seed N", out as "-o --out FILE" }

fn parse(words: [Str]) -> Typed { cli.parse<Typed>("suitcase", words) }

fn needs_value(word: Str) -> Bool {
  _ = parse([word]) catch e { return e.reason is :missing_value }
  false
}

fn is_option(word: Str) -> Bool {
  alone = parse([word]) catch e { return e.reason is :missing_value }
  alone.choices.strays.is_empty()
}

// An empty shell variable leaves an option with no value. This gives it an empty one, so that it
// doesn't swallow the next option and hide that one's faults.
fn with_gaps_filled(words: [Str]) -> List<Str> {
  var filled = List<Str>()
  for at, word in words {
    if word == "--" { return filled + words[at..] }

    filled.push(word)
    if needs_value(word) and (at == words.size - 1 or is_option(words[at + 1])) { filled.push("") }
  }

  filled
}

fn texts(values: [cli.AnyText]) -> List<Text> { values.map(value => value.text()) }

fn Choices.request(self) -> Request {
  Request {
    right_city: texts(@right_city),
    wrong_city: texts(@wrong_city),
    things: texts(@things),
    laps: texts(@laps),
    cast: texts(@cast),
    seconds: texts(@seconds),
  }
}

fn file_name(text: Text) -> Text? {
  if text is "" | "-" { none } else { text }
}

// Returns the seed, if one was given, and the wishes. Fails with every fault, unless there's a
// misspelt option, after which there's no telling what was meant.
pub fn judge(words: [Str]) -> (u64?, Wishes) {
  typed = parse(with_gaps_filled(words))

  var faults = List<Text>()
  any_seed = "a whole number from 0 to {u64.max_value()}"
  seeds = read_values("--seed", texts(typed.seed), any_seed, text => text.to_u64(), edit faults)
  _ = read_values("--out", texts(typed.out), "the name of a file", file_name, edit faults)
  for word in typed.choices.strays {
    faults.push(
      "\"{word}\" doesn't belong to any option. A name with a space needs quotation marks"
    )
  }

  wished = typed.choices.request().wishes() catch refusal {
    fail Refusal { faults: faults + refusal.faults }
  }

  if not faults.is_empty() { fail Refusal { faults } }
  (seeds.first(), wished)
}
