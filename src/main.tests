// The command line. These tests, and those in scenes/, run the real main on a simulated machine.
import server/scenarios { run_command }
import ./onlooker
import ./scenes/wording { seeds_told }

pub fn with_tool(scene: fn()) { scenarios.run(main, autostart: false, scene) }

test "with no seed, the one that was picked is named and tells the same story again"
    with scenarios {
  with_tool(() => {
    told = run_command("")
    seed = told.stdout.lines()[0].words().last() else panic("no heading")
    expect run_command(seed) == told
    expect seed.size <= 4
  })
}

test "a seed has to be a whole number that fits" with scenarios {
  with_tool(() => {
    expect run_command("18446744073709551615").exit_code == 0
    for seed in ["boat", "-1", "1.5", "18446744073709551616"] {
      refused = run_command(seed)
      expect refused.exit_code == 2 and refused.stdout == ""
    }
  })
}

// Returns the year and the wording of each piece of news about the vowels in a piped story.
fn vowel_news(story: Str) -> List<Text> {
  news = story.lines().filter(line => line.starts_with("Year ") and not line.contains(" wavers "))
  news.map(line => "{line[..10]}{line[29..]}")
}

test "--warning sends that warning through the seed's history" with scenarios {
  sentences: List<Text> = [
    "A nine-year winter comes in 300 years.",
    "Old Maud leaves three words to be handed down: PILE THE COAL.",
    "The message reaches Tamsin, twelfth Keeper of the Words: POLL THE CALL.",
    "Solemnly, she asks the call of the curlew about the next election,",
    "It begins to snow.",
    "PILE became PALL in 52, POLL in 95, POOL in 221, POLL in 281. "
      + "COAL became COOL in 6, KEEL in 78, KYLE in 130, CALL in 199.",
  ]

  with_tool(() => {
    told = run_command("0 --warning coal")
    expect told.exit_code == 0 and told.stderr == ""
    for sentence in sentences { expect onlooker.prose(told.stdout).contains(sentence) }
    expect vowel_news(told.stdout) == vowel_news(run_command("0").stdout)
    expect vowel_news(told.stdout).has("Year 100  AW flees to OO's old home!")
  })
}

test "--warning takes its name in any case" with scenarios {
  with_tool(() => {
    lines = run_command("0 --warning LAW").stdout.lines().map(line => Text(line))
    expect lines.has("The message reaches Tamsin, twelfth Keeper of the Words: GNAW THE LEI.")
    expect lines.has("KNOW became NEW in 6, KNEE in 78, NIGH in 130, GNAW in 199.")
    expect lines.has("Old Maud had said KNOW THE LAW. This was an invented history, seed 0.")
  })
}

const warning_names: List<Text> = ["boat", "pool", "flaw", "line", "tall", "mule", "coal", "law"]

test "naming a seed's own warning is the same as naming none" with scenarios {
  seed = each(0..8)
  with_tool(() => {
    expect run_command("{seed} --warning {warning_names[seed]}") == run_command("{seed}")
  })
}

test "a warning that is unknown, or that would arrive unchanged, is refused" with scenarios {
  arguments =
    each("0 --warning goat", "0 --warning", "0 --warning=", "--warning goat", "4 --warning line")
  with_tool(() => {
    refused = run_command(arguments)
    expect refused.exit_code == 2 and refused.stdout == "" and refused.stderr.lines().size == 1
    expect refused.stderr.contains("unchanged in seed 4") == arguments.ends_with("line")
  })
}

test "with a warning and no seed, a seed is picked and named" with scenarios {
  with_tool(() => {
    told = run_command("--warning line")
    [seed] = seeds_told(told.stdout) else panic("one story is told")
    expect told.stdout.contains("had said BAIT THE LINE.")
    expect run_command("{seed} --warning line") == told
  })
}

test "a random seed that would leave the warning unchanged is picked again" {
  for seed in [4, 8, 9] { Random.below.answer_next(seed) }
  story = first_history(Options { seed: none, warning: "line", scroll: false })
  expect story.seed == 9 and story.warning.first_text() == "BAIT THE LINE"
}

test "the help lists the warnings in their order" with scenarios {
  expect archive.all.map(warning => warning.name()) == warning_names
  with_tool(() => {
    help = onlooker.prose(run_command("--help").stdout)
    expect help.contains("{warning_names[..7].join(", ")} or law")
  })
}
