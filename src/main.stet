import cli
import io
import ./page
import ./story { Story }

// Draws a looping SVG of a lost suitcase, and the strangers who look after it.
data Options {
  seed: u64?,      // which story to tell (a random one if it's left out)
  out: cli.File?,  // save to this file, and don't print
  words: Bool,     // tell the story in words, and don't draw it
}

Options is cli.Cli { seed as "-s --seed N", out as "-o --out FILE" }

// A seed that the program picks is short, so that it's easy to copy.
const random_seeds = 1_000_000

fn main() -> u8 {
  options = cli.read<Options>("suitcase") catch e { return cli.report(e) }
  story = Story(options.seed else u64(Random.below(random_seeds)))

  // A picture always has its seed under the title. Words only tell one that the user didn't give.
  seed_line = if options.seed is none { "Seed {story.seed}.\n" } else { "" }
  output = if options.words { "{seed_line}{story.summary()}\n" } else { page.svg(story) }
  io.save_or_print(options.out?.path(), add => add(output)) catch e {
    return io.report(1, "suitcase: {e}")
  }

  0
}
