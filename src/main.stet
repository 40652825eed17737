import cli
import io
import terminal
import ./chronicle
import ./history { History }
import ./scroll { Sheet }

// Hands a warning down for three hundred years, while the vowels shift under it.
data Options {
  seed: u64?,  // which invented history to tell (otherwise one is picked at random)
}

Options is cli.Cli { seed as "SEED" }

// A seed that is picked for you is short, so that it is easy to type again.
const random_seeds = 10_000

fn tell(story: History, sheet: Sheet) {
  io.write_stdout(scroll.opening(story, sheet))
  entries = chronicle.entries(story)
  for season in 0..=history.last_season {
    io.write_stdout(scroll.season(story, entries, season, sheet))
  }

  for line in chronicle.ending(story) { io.write_stdout(sheet.print(line, story.last_speech())) }
}

fn main() -> u8 {
  options = cli.read<Options>("warning") catch e { return cli.report(e) }
  seed = options.seed else u64(Random.below(random_seeds))
  sheet = Sheet { columns: 80, rows: 24, support: terminal.palette(:output) }
  tell(History.invent(seed), sheet) catch e {
    return if e.reason is :closed { 141 } else { io.report(1, "warning: {e}") }
  }

  0
}
