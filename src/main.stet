import cli
import io
import ./arguments { Accepted, Refusal }
import ./page
import ./story { Story }

// A seed that the program picks is short, so that it's easy to copy.
const random_seeds = 1_000_000

fn main() -> u8 {
  (Accepted { seed, in_words, wished }, out) = arguments.read() catch e {
    match e {
      cli.Error(stop) => {
        if stop.reason is not :help { return cli.report(stop) }
        Console.print(arguments.help())
        return 0
      }
      Refusal(refusal) => {
        for fault in refusal.faults { io.print_error("suitcase: {fault}") }
        return 2
      }
    }
  }

  story = Story(seed else u64(Random.below(random_seeds)), wished)

  // A picture always has its seed under the title. Words only tell one that the user didn't give.
  seed_line = if seed is none { "Seed {story.seed}.\n" } else { "" }
  output = if in_words { "{seed_line}{story.summary()}\n" } else { page.svg(story, wished.seconds) }

  io.save_or_print(out, add => add(output)) catch e { return io.report(1, "suitcase: {e}") }

  0
}
