// Wording that the tests of several subjects look for. It is spelled out here, and not taken from
// the code that prints it.
import extra/tui
import server/scenarios { HostProcess }
import ../onlooker
import ./driver { screen }

pub const question =
  "Enter for another; any seed, warning, again, back, next, year 78 or q to quit."

pub const trails_of_seed_0: List<Text> = [
  "MIND became MAUND in 52, MOANED in 95, MOONED in 221, MOANED in 281.",
  "BOAT became BOOT in 6, BEAT in 78, BITE in 130, BOUGHT in 199.",
]

pub const ending_of_seed_0: List<Text> = [
  "The message reaches Tamsin, twelfth Keeper of the Words: MOANED THE BOUGHT.",
  "Solemnly, she kneels before all that was bought on Tuesday and moans, on one note, for eleven "
    + "hours.",
  "The shop will not take any of it back.",
  "At the quay, the rope parts. All that they own sets off for Norway.",
  trails_of_seed_0[0],
  trails_of_seed_0[1],
  "Old Maud had said MIND THE BOAT. This was an invented history, seed 0.",
  question,
]

// Returns the sentences of seed 0's ending that are on the screen, with no word broken.
pub fn ending_shown(process: HostProcess, columns: tui.Dimension = 80) -> List<Text> {
  words = onlooker.prose(screen(process, columns))
  ending_of_seed_0.filter(sentence => words.contains(sentence))
}

pub fn seeds_told(output: Str) -> List<Text> {
  output.lines().filter_map(line => {
    Text(try line.strip_prefix("THE THREE HUNDRED YEAR WARNING  an invented history, seed "))
  })
}
