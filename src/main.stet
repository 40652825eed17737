import cli
import io
import ./show

// Hands a warning down for three hundred years, while the vowels shift under it.
data Options {
  seed: u64?,    // which invented history to tell (otherwise one is picked at random)
  scroll: Bool,  // only add lines, and never redraw the screen
}

Options is cli.Cli { seed as "SEED" }

// A seed that is picked for you is short, so that it is easy to type again.
const random_seeds = 10_000

fn main() -> u8 {
  options = cli.read<Options>("warning") catch e { return cli.report(e) }
  seed = options.seed else u64(Random.below(random_seeds))
  show.run(seed, options.scroll) catch e {
    return if e.reason is :closed { 141 } else { io.report(1, "warning: {e}") }
  }

  0
}
