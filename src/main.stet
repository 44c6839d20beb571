import cli
import io
import ./page
import ./story { Story }
import ./wishes { Refusal, Request, Wishes, read_values }

// Draws a looping SVG of a lost suitcase, and the strangers who look after it.
data Options {
  seed: List<cli.AnyText>,        // which story to tell (a random one if it's left out)
  out: List<cli.File>,            // save to this file, and don't print
  words: Bool,                    // tell the story in words, and don't draw it
  right_city: List<cli.AnyText>,  // where the suitcase should be
  wrong_city: List<cli.AnyText>,  // where it is
  // have these lent, as in bear,hat
  things: List<cli.AnyText>,
  laps: List<cli.AnyText>,  // how long the story is: 7, 8 or 9
  cast: List<cli.AnyText>,  // include these, as in nurse,cellist:bear (the cellist gives the bear)
  seconds: List<cli.AnyText>,  // play faster or slower, so that a loop lasts this long: 60 to 300
  strays: List<Text>,
}

Options is cli.Cli {
  seed as "-s --seed N",
  out as "-o --out FILE",
  right_city as "--for CITY",
  wrong_city as "--in CITY",
  things as "--with THINGS",
  laps as "--laps N",
  cast as "--cast PEOPLE",
  seconds as "--seconds N",
  strays as "WORD"
}

fn texts(values: [cli.AnyText]) -> List<Text> { values.map(value => value.text()) }

fn Options.request(self) -> Request {
  Request {
    right_city: texts(@right_city),
    wrong_city: texts(@wrong_city),
    things: texts(@things),
    laps: texts(@laps),
    cast: texts(@cast),
    seconds: texts(@seconds),
  }
}

// Returns the seed, if one was given, and the wishes. Fails with every fault.
fn Options.order(self) -> (u64?, Wishes) {
  var faults = List<Text>()
  any_seed = "a whole number from 0 to {u64.max_value()}"
  seeds = read_values("--seed", texts(@seed), any_seed, text => text.to_u64(), edit faults)
  _ = read_values(
    "--out",
    @out.map(file => Text(file.text())),
    "a file",
    name => some(name),
    edit faults,
  )
  for word in @strays {
    faults.push(
      "\"{word}\" doesn't belong to any option. A name with a space needs quotation marks"
    )
  }

  wished = @request().wishes() catch refusal { fail Refusal { faults: faults + refusal.faults } }
  if not faults.is_empty() { fail Refusal { faults } }
  (seeds.first(), wished)
}

// A seed that the program picks is short, so that it's easy to copy.
const random_seeds = 1_000_000

fn print_help(usage: [LogLine]) {
  // Repeats and stray words are only declared so that they can be refused along with other faults.
  for line in usage {
    Console.print("{line}".trim_suffix(" (can be repeated)").trim_suffix(" [WORD...]"))
  }

  Console.print("things: {wishes.gift_names()}")
  Console.print("strangers: {wishes.stranger_names()}")
}

fn main() -> u8 {
  options = cli.read<Options>("suitcase", prints_help: false) catch e {
    if e.reason is not :help { return cli.report(e) }
    print_help(e.help)
    return 0
  }

  (seed, wished) = options.order() catch refusal {
    for fault in refusal.faults { io.print_error("suitcase: {fault}") }
    return 2
  }

  story = Story(seed else u64(Random.below(random_seeds)), wished)

  // A picture always has its seed under the title. Words only tell one that the user didn't give.
  seed_line = if seed is none { "Seed {story.seed}.\n" } else { "" }
  output = if options.words {
    "{seed_line}{story.summary()}\n"
  } else {
    page.svg(story, wished.seconds)
  }

  io.save_or_print(options.out.first()?.path(), add => add(output)) catch e {
    return io.report(1, "suitcase: {e}")
  }

  0
}
