// Moving through time with b, n and y.
import sim
import server/scenarios { run_command, start_command }
import ../chronicle { Hint }
import ../history { History }
import ../layout { Sheet }
import ../main { with_tool }
import ../mosaic { Mosaic }
import ../onlooker
import ../stage { Stage }
import ./driver { expect_silence, expect_stop, frame_of, screen, type_line, watch_for }

test "n stops at each piece of news about words, and then stays in year 300" with scenarios {
  with_tool(() => {
    process = start_command("0", has_terminal: true)
    expect_stop(process, "n", 6, ["MIND THE BOOT", "BOAT wavers into BOOT."])
    for year in [52, 78, 95, 129, 130, 199, 221, 281, 300, 300] { expect_stop(process, "n", year) }
    expect_silence(process, 1m)
    type_line(process, "")
    expect screen(process).contains("The message reaches Tamsin")
    process.signal(:kill)
  })
}

test "y goes to a year's first season, b goes back to year 0, and a typo goes nowhere"
    with scenarios {
  with_tool(() => {
    process = start_command("0", has_terminal: true)
    expect_stop(process, "YEAR 52", 52, ["MIND THE BOOT"])
    expect_stop(process, "n", 52, ["MAUND THE BOOT"])
    expect_stop(process, "y 78", 78, ["MAUND THE BEAT"])
    for year in [52, 6] { expect_stop(process, "b", year) }
    for line in ["b", "b", "y", "y 301", "y -1", "boat"] {
      expect_stop(process, line, 0, ["seed 0", "Old Maud leaves three words"])
      expect_silence(process, 10s)
    }

    type_line(process, "78")
    expect screen(process).contains("seed 78") and not screen(process).contains("Paused.")
    process.signal(:kill)
  })
}

test "a season in which both words change is one stop" with scenarios {
  with_tool(() => {
    process = start_command("7", has_terminal: true)
    expect_stop(process, "y 10", 10)
    expect_stop(process, "n", 24, ["NEW THE LOO", "KNOW wavers into NEW. LOW wavers into LOO."])
    expect_stop(process, "n", 134)
    process.signal(:kill)
  })
}

test "n and b stop at the news of the warning that is being told" with scenarios {
  with_tool(() => {
    process = start_command("0 --warning law", has_terminal: true)
    expect_stop(process, "n", 6, ["NEW THE LAW", "KNOW wavers into NEW."])
    expect_stop(process, "n", 59, ["LAW wavers into LOW."])  // MIND would have changed in 52.
    expect_stop(process, "b", 6)
    process.signal(:kill)
  })
}

test "the ending and the last question count as year 300" with scenarios {
  (onward, (line, year)) = (each("", "s"), each(("b", 281), ("n", 300), ("y 5", 5)))
  with_tool(() => {
    process = start_command("0", has_terminal: true)
    expect_stop(process, "y 300", 300)
    type_line(process, onward)
    expect_stop(process, line, year)
    process.signal(:kill)
  })
}

test "after a skip, the viewer can go back, and watch the rest at the usual pace" with scenarios {
  sim.set_max_delay(0ms)  // Otherwise each season starts a little late, and that adds up.
  rest = History.invent(0).seasons[81..]
  length = Duration.from_ms(rest.sum(each => if onlooker.is_tense(each.speech) { 160 } else { 50 }))
  with_tool(() => {
    process = start_command("0", has_terminal: true)
    type_line(process, "s")
    expect_stop(process, "b", 281, ["MOONED wavers into MOANED."])
    expect_stop(process, "y 200", 200, ["MOANED THE BOUGHT", "AW+EE+OO"])
    news = "OO leans on EE, and will not stop."
    expect_stop(process, "y 20", 20, ["MIND THE BOOT", "time slows", news])
    expect not screen(process).has('+') and not screen(process).contains("wavers")

    process.type_text("\r")
    ending_starts = Clock.monotonic() + length
    while not screen(process).contains("OO swallows EE") { watch_for(50ms) }
    expect screen(process).contains("Year  24")

    watch_for(ending_starts - 25ms - Clock.monotonic())
    expect screen(process).contains("Year 300") and not screen(process).contains("Tamsin")
    watch_for(50ms)
    expect screen(process).contains("Tamsin, twelfth Keeper of the Words: MOANED THE BOUGHT.")
    expect not screen(process).contains("Solemnly")
    process.signal(:kill)
  })
}

// What a viewer can do to get somewhere else in the same history.
type Detour = year(u16) | next | back | skip_and_back | play_one_season
type Detours = List<Detour> where it.size <= 8

test "however a season is reached, it is the picture that is seen straight through" (
  seed: u64,
  detours: Detours,
) with scenarios {
  sim.set_max_delay(0ms)  // Otherwise a pause might come a season late.
  story = History.invent(seed)
  entries = chronicle.entries(story)
  stops = entries.filter(entry => entry.topic == :words).map(entry => entry.season)
  stage = Stage.new(Sheet { columns: 80, rows: 24, support: :ansi16 })
  with_tool(() => {
    process = start_command("{seed}", has_terminal: true)
    type_line(process, "")
    var season = 0
    for detour in detours {
      (keys, reached): (Text, Int) = match detour {
        :year(number) => ("y {number % 301}", Int(number) % 301 * 4)
        :next => ("n", stops.first_where(stop => stop > season) else 1200)
        :back => ("b", stops.last_where(stop => stop < season) else 0)
        :skip_and_back => ("s\rb", stops.last_where(stop => stop < 1200) else 0)
        :play_one_season if season == 1200 => ("\rn", 1200)
        :play_one_season => ("\r", season + 1)
      }

      type_line(process, keys)
      season = reached
      expect frame_of(process).runs()[..23] == stage.draw(story, entries, season, :paused).runs()
    }

    process.signal(:kill)
  })
}

test "with --scroll, a move prints its season once, and waits" with scenarios {
  with_tool(() => {
    process = start_command("TERM=dumb 0 --scroll", has_terminal: true)
    type_line(process, "y 78")
    expect_silence(process, 1m)
    expect process.terminal_output().trim_end().ends_with(Hint.paused.full)
    type_line(process, "")
    watch_for(10s)
    for text in ["BOOT wavers into BEAT.", "Year 78:", "MAUND wavers into MOANED."] {
      expect process.terminal_output().count(text) == 1
    }

    process.signal(:kill)
  })
}

// Returns what these piped lines add, after the whole of seed 0's story and its last question.
fn added_by(input: Str) -> Text {
  told = run_command("0", input: input)
  expect told.exit_code == 0 and told.stderr == ""
  told.stdout.strip_prefix(run_command("0").stdout) else panic("the story has changed")
}

test "a piped move prints that season's news and mouth, and the last one ends the program"
    with scenarios {
  (story, mosaic) = (History.invent(0), Mosaic.new(80, 20, :plain))
  change = story.seasons[400..].find_where(
    each => story.warning.text(each.speech).ends_with("BOOT")
  ) else panic("BEAT never changes")
  with_tool(() => {
    added = added_by("y 100\nn\n")
    lines = added.lines()
    expect lines.size == 48
    expect lines[0] == "Year 100  MOANED THE BEAT    AW flees to OO's old home!"
    expect lines[2..22] == mosaic.draw(story, 400).text().lines()
    expect lines[22].trim() == "Year 100:  MOANED THE BEAT"
    expect lines[24] == "Year 129  MOANED THE BOOT    BEAT wavers into BOOT."
    expect lines[26..46] == mosaic.draw(story, 400 + change).text().lines()
    expect lines[46].trim() == "Year 129:  MOANED THE BOOT"
  })
}

test "a move prints one mouth, even in a season that has one anyway" with scenarios {
  year = each(0, 300)
  with_tool(() => {
    added = added_by("y {year}\nboat\n")
    expect added.lines().size == 23 and added.count("Year {year}:") == 1
  })
}

test "after a piped move, an empty line tells the rest of the same story" with scenarios {
  move = each("y 0", "y 78", "b", "n")
  with_tool(() => {
    rest = added_by("{move}\n\n")[added_by("{move}\n").size..]
    expect run_command("0").stdout.ends_with(rest) and rest.contains("Solemnly, she ")
    expect rest.contains("BOOT wavers into BEAT.") == (move == "y 0")
    expect rest.contains("MAUND wavers into MOANED.") == move.starts_with("y")
  })
}

test "on a screen, piped moves wait for the last question, and the last one ends the program"
    with scenarios {
  with_tool(() => {
    process = start_command("0", piped_input: "y 100\nn\n", has_terminal: true)
    watch_for(1m)
    expect process.exit_code() is none
    expect process.wait_for_exit(2m) == 0 and process.terminal_output().contains("Solemnly, she ")
    expect screen(process).contains("Year 129") and not screen(process).contains("Paused.")
  })
}
