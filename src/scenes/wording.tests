// Wording that the tests of several subjects look for. It is spelled out here, and not taken from
// the code that prints it.
import extra/tui
import server/scenarios { HostProcess }
import ../chronicle { EndingLine }
import ../onlooker
import ./driver { screen }

pub const question =
  "Enter for another; any seed, warning, again, back, next, year 78 or q to quit."

pub table ending_of_seed_0(line: EndingLine) -> Str {
  :arrival    => "The message reaches Tamsin, twelfth Keeper of the Words: MOANED THE BOUGHT."
  :deed       => deed_of_seed_0
  :sequel     => "The shop will not take any of it back."
  :disaster   => "At the quay, the rope parts. All that they own sets off for Norway."
  :verb_trail => "MIND became MAUND in 52, MOANED in 95, MOONED in 221, MOANED in 281."
  :noun_trail => "BOAT became BOOT in 6, BEAT in 78, BITE in 130, BOUGHT in 199."
  :closing    => "Old Maud had said MIND THE BOAT. This was an invented history, seed 0."
  :question   => question
}

const deed_of_seed_0 =
  "Solemnly, she kneels before all that was bought on Tuesday and moans, on one note, for eleven "
    + "hours."

pub const trails_of_seed_0: List<Text> = [
  ending_of_seed_0(:verb_trail),
  ending_of_seed_0(:noun_trail),
]

// This is the order in which they have to be told.
pub const whole_ending: List<EndingLine> = [
  :arrival,
  :deed,
  :sequel,
  :disaster,
  :verb_trail,
  :noun_trail,
  :closing,
  :question,
]

// Returns the lines of seed 0's ending that are on the screen, with no word broken.
pub fn ending_shown(process: HostProcess, columns: tui.Dimension = 80) -> List<EndingLine> {
  words = onlooker.prose(screen(process, columns))
  whole_ending.filter(line => words.contains(ending_of_seed_0(line)))
}

pub fn seeds_told(output: Str) -> List<Text> {
  output.lines().filter_map(line => {
    Text(try line.strip_prefix("THE THREE HUNDRED YEAR WARNING  an invented history, seed "))
  })
}
