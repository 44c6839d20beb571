import cli
import io
import ./page
import ./story { Story }
import ./wishes { Request }

// Draws a looping SVG of a lost suitcase, and the strangers who look after it.
data Options {
  seed: u64?,                     // which story to tell (a random one if it's left out)
  out: cli.File?,                 // save to this file, and don't print
  words: Bool,                    // tell the story in words, and don't draw it
  right_city: List<cli.AnyText>,  // where the suitcase should be
  wrong_city: List<cli.AnyText>,  // where it is
  // have these lent, as in bear,hat
  things: List<cli.AnyText>,
  laps: List<cli.AnyText>,  // how long the story is: 7, 8 or 9
  cast: List<cli.AnyText>,  // include these, as in nurse,cellist:bear (the cellist gives the bear)
  seconds: List<cli.AnyText>,  // play faster or slower, so that a loop lasts this long: 60 to 300
}

Options is cli.Cli {
  seed as "-s --seed N",
  out as "-o --out FILE",
  right_city as "--for CITY",
  wrong_city as "--in CITY",
  things as "--with THINGS",
  laps as "--laps N",
  cast as "--cast PEOPLE",
  seconds as "--seconds N"
}

fn texts(values: [cli.AnyText]) -> List<Text> { values.map(value => value.text()) }

fn Options.request(self) -> Request {
  Request {
    right_city: texts(@right_city),
    wrong_city: texts(@wrong_city),
    things: texts(@things),
    laps: texts(@laps),
    cast: texts(@cast),
    seconds: texts(@seconds),
  }
}

// A seed that the program picks is short, so that it's easy to copy.
const random_seeds = 1_000_000

fn print_help(usage: [LogLine]) {
  // Wishes are declared as lists only so that a repeated one isn't silently dropped.
  for line in usage { Console.print("{line}".trim_suffix(" (can be repeated)")) }
  Console.print("things: {wishes.gift_names()}")
  Console.print("strangers: {wishes.stranger_names()}")
}

fn main() -> u8 {
  options = cli.read<Options>("suitcase", prints_help: false) catch e {
    if e.reason is not :help { return cli.report(e) }
    print_help(e.help)
    return 0
  }

  wished = options.request().wishes() catch refusal {
    for fault in refusal.faults { io.print_error("suitcase: {fault}") }
    return 2
  }

  story = Story(options.seed else u64(Random.below(random_seeds)), wished)

  // A picture always has its seed under the title. Words only tell one that the user didn't give.
  seed_line = if options.seed is none { "Seed {story.seed}.\n" } else { "" }
  output = if options.words {
    "{seed_line}{story.summary()}\n"
  } else {
    page.svg(story, wished.seconds)
  }

  io.save_or_print(options.out?.path(), add => add(output)) catch e {
    return io.report(1, "suitcase: {e}")
  }

  0
}
