import cli
import io
import ./archive
import ./history { History }
import ./show
import ./warnings { Warning }

// Hands a warning down for three hundred years, while the vowels shift under it.
data Options {
  seed: u64?,      // which invented history to tell (otherwise one is picked at random)
  warning: Text?,  // which warning to send: boat, pool, flaw, line, tall, mule, coal or law
  scroll: Bool,    // only add lines, and never redraw the screen
}

Options is cli.Cli { seed as "SEED", warning as "--warning NAME" }

// A seed that is picked for you is short, so that it is easy to type again.
const random_seeds = 10_000

fn main() -> u8 {
  options = cli.read<Options>("warning") catch e { return cli.report(e) }
  story = first_history(options) catch e { return cli.report(e) }
  show.run(story, options.scroll) catch e {
    return if e.reason is :closed { 141 } else { io.report(1, "warning: {e}") }
  }

  0
}

fn first_history(options: Options) -> History {
  // Whatever warning is named, the vowels do what they do in that seed with none.
  claim if succeeds { result.seasons == History.invent(result.seed).seasons }
  claim if succeeds and options.seed is some(seed) { result.seed == seed }
  claim if succeeds and options.warning is some(name) { result.warning == archive.named(name) }

  name = options.warning else return History.invent(options.seed else random_seed())
  warning = archive.named(name) else fail cli.invalid("warning", "--warning has an unknown name")
  seed = options.seed else return random_history_for(warning)
  History.invent(seed).with_warning(warning) else fail cli.invalid(
    "warning",
    "{warning.name()} would arrive unchanged in seed {seed}, so try another seed or warning",
  )
}

fn random_seed() -> u64 { u64(Random.below(random_seeds)) }

// Nearly every seed changes it, so this seldom takes a second try.
fn random_history_for(warning: Warning) -> History {
  loop {
    if History.invent(random_seed()).with_warning(warning) is some(story) { return story }
  }
}
