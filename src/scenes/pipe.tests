// The story as a pipe or a file gets it.
import codec
import sha256
import server/scenarios { run_command, start_command }
import ../chronicle
import ../history { History }
import ../main { with_tool }
import ../onlooker
import ./wording { question, seeds_told, trails_of_seed_0 }

test "a pipe gets the whole story in plain lines, labeled as invented" with scenarios {
  with_tool(() => {
    told = run_command("0")
    expect told.exit_code == 0 and told.stderr == ""
    expect told.stdout.starts_with("THE THREE HUNDRED YEAR WARNING  an invented history, seed 0\n")
    expect told.stdout.contains("BOAT wavers into BOOT.")
    expect told.stdout.contains("Solemnly, she ")
    expect told.stdout.lines().all(line => line.is_ascii() and line.size <= 80)
    expect not told.stdout.has(0x1b)
    expect run_command("0") == told
  })
}

test "in a pipe, every line of news has its year and the warning as it is just then"
    with scenarios {
  seed = u64(each(0..3))
  story = History.invent(seed)
  expected = chronicle.entries(story).map(entry => {
    words = onlooker.warning_to_see(story.warning, story.seasons[entry.season].speech, :plain)
    "Year {entry.season / 4} {words.map(word => word.text).join(" ")}"
  })

  with_tool(() => {
    news = run_command("{seed}").stdout.lines().filter(line => line.starts_with("Year "))
    expect news.map(line => line.words().list()[..5].join(" ")) == expected
  })
}

test "in a pipe, the trails come just before the closing line" with scenarios {
  with_tool(() => {
    expect run_command("0").stdout.contains("\n{trails_of_seed_0.join("\n")}\nOld Maud had said")
  })
}

// The piped story has to have these lines in this order, each in its place by year. They are the
// news that the test is about and the trails, so they are spelled out to be read. The digest pins
// down all the rest, and leaves them out so that a change to how news or trails are picked can be
// seen to change nothing else.
fn expect_story(seed: u64, lines: [Text], digest_of_the_rest: Str) {
  story = run_command("{seed}").stdout.lines().map(line => Text(line))
  expect story.filter(line => lines.has(line)) == lines
  expect story.filter_map(line => (try line.strip_prefix("Year "))[..3].trim().to_int()).is_sorted()

  rest = story.filter(line => not lines.has(line)).map(line => "{line}\n").join("")
  expect codec.hex(sha256.sha256(rest)) == digest_of_the_rest
}

test "in seed 0, BOAT wavers into BOOT, back and forward again, and is news once" with scenarios {
  lines = [Text("Year   6  MIND THE BOOT      BOAT wavers into BOOT.")] + trails_of_seed_0
  with_tool(() => {
    expect_story(0, lines, "c600e338c3f647024303a96359d02a87429abcd64e5e37d0423971548873d1c0")
  })
}

test "in seed 2, a word that changes for a year is news both ways" with scenarios {
  lines: List<Text> = [
    "Year  56  SUE THE FLY        SIGH wavers into SUE.",
    "Year  57  SIGH THE FLY       SUE wavers into SIGH.",
    "Year 126  SAY THE FLU        FLY wavers into FLU.",
    "Year 127  SAY THE FLY        FLU wavers into FLY.",
    "SEE became SIGH in 57, SAY in 80, SIGH in 152, SAY in 241.",
    "FLAW became FLY in 6, FLAY in 64, FLEA in 86, FLY in 127, FLAW in 158, FLOE in",
    "208.",
  ]

  with_tool(() => {
    expect_story(2, lines, "d9437e441e2e025c8843d650e62932814f96541e8a8f552b35cee20db0eaad5a")
  })
}

test "in seed 7, both words change at once, and the verb's news comes first" with scenarios {
  lines: List<Text> = [
    "Year 186  NEW THE LOO        NIGH wavers into NEW.",
    "Year 186  NEW THE LOO        LIE wavers into LOO.",
    "Year 187  NIGH THE LIE       NEW wavers into NIGH.",
    "Year 187  NIGH THE LIE       LOO wavers into LIE.",
    "KNOW became NEW in 24, KNEE in 134, NIGH in 187, NEIGH in 257.",
    "LAW became LOW in 5, LOO in 24, LEE in 134, LIE in 187, LEI in 257.",
  ]

  with_tool(() => {
    expect_story(7, lines, "255cb03b036e69ba0938bb7e49d569e91892899d8c7244b0f08546042fb74e38")
  })
}

test "piped lines each choose the next history, once the last has ended" with scenarios {
  with_tool(() => {
    told = run_command("5", input: "\nboat\n42\nagain\nq\n7\n")
    expect told.exit_code == 0 and seeds_told(told.stdout) == ["5", "6", "42", "42"]
    expect told.stdout.count("Solemnly, she ") == 4
    expect told.stdout.count("or q to quit.") == 5

    wrapped = run_command("18446744073709551615", input: "\n")
    expect seeds_told(wrapped.stdout) == ["18446744073709551615", "0"]
  })
}

test "a piped s has nothing to skip, so the last question is asked again" with scenarios {
  with_tool(() => {
    expect run_command("0", input: "s\n").stdout == run_command("0").stdout + "\n{question}\n"
  })
}

test "a piped line may end in LF, in CR LF or in nothing, and a seed may start with zeros"
    with scenarios {
  with_tool(() => {
    told = run_command("0", input: "w\nq\n")
    expect seeds_told(told.stdout) == ["0", "0"]
    expect run_command("0", input: "w\r\nq\r\n") == told and run_command("0", input: "w") == told
    expect seeds_told(run_command("0", input: "007\n").stdout) == ["0", "7"]
  })
}

test "with only the output in a pipe, it tells one history and asks nothing" with scenarios {
  with_tool(() => {
    process = start_command("0", has_piped_output: true, has_terminal: true)
    expect process.wait_for_exit(1s) == 0
    expect process.stdout().ends_with("This was an invented history, seed 0.\n")
  })
}

test "a reader that goes away ends the program quietly" with scenarios {
  with_tool(() => {
    process = start_command("0")
    process.close_output()
    expect process.wait_for_exit(1m) == 141 and process.stderr() == ""
  })
}
