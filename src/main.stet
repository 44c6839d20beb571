import cli
import io
import ./arguments { Choices }
import ./page
import ./story { Story }
import ./wishes { Refusal, Wishes }

// Draws a looping SVG of a lost suitcase, and the strangers who look after it.
data Options {
  seed: List<cli.AnyText>,  // which story to tell (a random one if it's left out)
  out: List<cli.File>,      // save to this file, and don't print
  choices: Choices,
}

Options is cli.Cli { seed as "-s --seed N", out as "-o --out FILE" }

// A seed that the program picks is short, so that it's easy to copy.
const random_seeds = 1_000_000

fn print_help(usage: [LogLine]) {
  // Repeats and stray words are only declared so that they can be refused along with other faults.
  for line in usage {
    Console.print("{line}".trim_suffix(" (can be repeated)").trim_suffix(" [WORD...]"))
  }

  Console.print("things: {wishes.gift_names()}")
  Console.print("strangers: {wishes.stranger_names()}")
}

// Returns the options, the seed if one was given, and the wishes.
fn read_command_line() -> (Options, u64?, Wishes) {
  given = Env.args()
  words = given.map(word => word[..])
  options = cli.read<Options>("suitcase", prints_help: false) catch e {
    // std/cli misreads what follows an option that has no value, so other faults come first.
    if e.reason is not :help | :no_path { _ = arguments.judge(words) }
    fail e
  }

  (seed, wished) = arguments.judge(words)
  (options, seed, wished)
}

fn main() -> u8 {
  (options, seed, wished) = read_command_line() catch e {
    match e {
      cli.Error(stop) => {
        if stop.reason is not :help { return cli.report(stop) }
        print_help(stop.help)
        return 0
      }
      Refusal(refusal) => {
        for fault in refusal.faults { io.print_error("suitcase: {fault}") }
        return 2
      }
    }
  }

  story = Story(seed else u64(Random.below(random_seeds)), wished)

  // A picture always has its seed under the title. Words only tell one that the user didn't give.
  seed_line = if seed is none { "Seed {story.seed}.\n" } else { "" }
  output = if options.choices.words {
    "{seed_line}{story.summary()}\n"
  } else {
    page.svg(story, wished.seconds)
  }

  io.save_or_print(options.out.first()?.path(), add => add(output)) catch e {
    return io.report(1, "suitcase: {e}")
  }

  0
}
