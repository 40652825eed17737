// Telling a history again: with the same warning at a, and with the next one at w.
import extra/tui
import server/scenarios { HostProcess, run_command, start_command }
import ../chronicle { Hint }
import ../main { with_tool }
import ../onlooker
import ../palette
import ../vowels { Vowel }
import ./driver {
  expect_silence, expect_stop, frame_after_fg, frame_of, ls_and_fg, screen, type_line, watch_for,
}
import ./wording { question, seeds_told }

test "a keeps the warning, and a seed or Enter starts a history with its own" with scenarios {
  (line, arguments) = each(("a", "0 --warning coal"), ("0", "0"), ("", "1"))
  with_tool(() => {
    expect run_command("0 --warning coal", input: "{line}\n").stdout
      == run_command("0 --warning coal").stdout + run_command(arguments).stdout
  })
}

// Returns a warning whose vowels have merged, so that both words wear this one's color.
fn merged_warning(verb: Str, noun: Str, wears: Vowel) -> List<onlooker.Seen> {
  color = palette.color_of(wears, :ansi16)
  [
    onlooker.Seen { text: verb, color },
    onlooker.Seen { text: "THE", color: :usual },
    onlooker.Seen { text: noun, color },
  ]
}

test "w tells the same history again, with the next warning" with scenarios {
  with_tool(() => {
    process = start_command("0", has_terminal: true)
    expect_stop(process, "y 30", 30)
    mouth = copy frame_of(process).runs()[..17]
    expect_stop(process, "y 100", 100)

    type_line(process, "w")
    expect onlooker.read_warning(frame_of(process), 1).map(word => word.text)
      == ["FLEE", "THE", "POOL"]
    for text in [
      "seed 0",
      "Year   0",
      Hint.playing.full,
      "Something lies under the village pool.",
    ] {
      expect screen(process).contains(text)
    }

    watch_for(6200ms)
    expect screen(process).contains("Year   1")
    expect_stop(process, "y 30", 30)
    expect frame_of(process).runs()[..17] == mouth
    expect onlooker.read_warning(frame_of(process), 1) == merged_warning("FLEE", "PEEL", :oo)

    type_line(process, "s")
    expect onlooker.warning_after("Words:", frame_of(process))
      == merged_warning("FLAY", "PAIL", :aw)
    expect screen(process).contains("Tamsin") and screen(process).contains("the pool hatches.")
    process.signal(:kill)
  })
}

test "at the last question, WARNING goes from law to boat" with scenarios {
  with_tool(() => {
    process = start_command("7", has_terminal: true)
    type_line(process, "s")
    expect screen(process).contains(question) and question.contains(" warning,")
    type_line(process, "WARNING")
    expect screen(process).contains("handed down: MIND THE BOAT.")
    type_line(process, "s")
    expect screen(process).contains("Keeper of the Words: MEANED THE BAIT.")
    expect screen(process)
      .contains("BOAT became BOOT in 24, BEAT in 134, BITE in 187, BAIT in 257.")
    process.signal(:kill)
  })
}

test "w works while it plays, in a pause, in the ending and at the last question" with scenarios {
  (keys, option) = (each("boat", "", "y 300\r", "s"), each("", "--scroll"))
  with_tool(() => {
    process = start_command("0 {option}", has_terminal: true)
    watch_for(7s)
    type_line(process, keys)
    before = process.terminal_output().size
    type_line(process, "w")
    expect process.terminal_output()[before..].contains("Something lies under the village pool.")
    watch_for(7s)
    after = process.terminal_output()[before..]
    expect after.contains("Year   1") and not after.contains("Solemnly")
    process.signal(:kill)
  })
}

fn warnings_received(output: Str) -> List<Text> {
  output.lines().filter_map(line => Text((try line.cut_text("of the Words: ").1).trim_suffix(".")))
}

test "piped lines go from warning to warning, and back to a seed's own" with scenarios {
  with_tool(() => {
    told = run_command("0", input: "w\nw\na\n\n0\n")
    expect seeds_told(told.stdout) == ["0", "0", "0", "0", "1", "0"]
    expect warnings_received(told.stdout) == [
      "MOANED THE BOUGHT",
      "FLAY THE PAIL",
      "SAY THE FLAY",
      "SAY THE FLAY",
      "FLOW THE POOL",
      "MOANED THE BOUGHT",
    ]
  })
}

fn notice(warnings: Str) -> Text { "Passed over for arriving unchanged: {warnings}." }

test "w names a warning that would arrive unchanged and passes over it, and a doesn't name it again"
    with scenarios {
  (first, passed_over, next) =
    each(("4 --warning flaw", "BAIT THE LINE", "4"), ("23", "MIND THE BOAT", "23 --warning pool"))
  with_tool(() => {
    expect run_command(first, input: "w\na\n").stdout
      == run_command(first).stdout + "{notice(passed_over)}\n" + run_command(next).stdout.repeat(2)
  })
}

test "piped, seed 496 gains a line before its second heading and before its third" with scenarios {
  with_tool(() => {
    expect run_command("496", input: "w\nw\n").stdout
      == [
        run_command("496 --warning boat").stdout,
        "Passed over for arriving unchanged: FLEE THE POOL, SEE THE FLAW.\n",
        run_command("496 --warning line").stdout,
        "Passed over for arriving unchanged: FOOL THE TALL, STALL THE MULE.\n",
        run_command("496 --warning coal").stdout,
      ].join("")
  })
}

test "with --scroll, the opening follows what was passed over at once" with scenarios {
  with_tool(() => {
    process = start_command("27 --warning mule --scroll", has_terminal: true)
    watch_for(100ms)
    process.resize(30, 24)
    before = process.terminal_output().size
    type_line(process, "w")
    shown =
      onlooker.prose(onlooker.terminal_after(process.terminal_output()[before..], 30, 40).text())
    expect shown.starts_with("{notice("PILE THE COAL, KNOW THE LAW, MIND THE BOAT")} THE THREE")
    expect shown.contains("handed down: FLEE THE POOL.")
    process.signal(:kill)
  })
}

const notice_of_seed_4 =
  "THE THREE HUNDRED YEAR WARNING an invented history, seed 4 " + notice("BAIT THE LINE")

fn expect_opening(process: HostProcess, warning: Str, columns: tui.Dimension = 80) {
  shown = onlooker.prose(screen(process, columns))
  expect shown.contains("Year 0 ") and shown.ends_with("handed down: {warning}.")
  expect shown.contains("Enter pauses") and not shown.contains("Passed over")
}

test "what w passed over is up for two and a half seconds, and then year 0 for six, just once"
    with scenarios {
  with_tool(() => {
    process = start_command("4 --warning flaw", has_terminal: true)
    type_line(process, "w")
    expect onlooker.prose(screen(process)) == notice_of_seed_4
    expect_silence(process, 2350ms)
    watch_for(100ms)
    expect_opening(process, "FOOL THE TALL")
    expect_silence(process, 5900ms)
    watch_for(400ms)
    expect screen(process).contains("Year   1")

    before = process.terminal_output().size
    expect_stop(process, "b", 0)
    type_line(process, "a")
    expect_opening(process, "FOOL THE TALL")
    type_line(process, "w")
    expect_opening(process, "STALL THE MULE")
    expect not process.terminal_output()[before..].contains("Passed over")
    process.signal(:kill)
  })
}

test "at 30 by 24 three warnings are named whole, and Enter brings a year 0 that plays"
    with scenarios {
  with_tool(() => {
    process = start_command("27 --warning mule", has_terminal: true)
    process.resize(30, 24)
    type_line(process, "w")
    expect onlooker.prose(screen(process, 30))
      == "an invented history, seed 27 {notice("PILE THE COAL, KNOW THE LAW, MIND THE BOAT")}"

    type_line(process, "")
    expect_opening(process, "FLEE THE POOL", 30)
    expect_silence(process, 5850ms)
    watch_for(400ms)
    expect screen(process, 30).contains("Year   1")
    process.signal(:kill)
  })
}

test "while what w passed over is up, every other command works as it would in year 0"
    with scenarios {
  line = each("b", "n", "y 78", "s", "a", "w", "12", "q")
  with_tool(() => {
    passing = start_command("4 --warning flaw", has_terminal: true)
    type_line(passing, "w")
    type_line(passing, line)
    direct = start_command("4", has_terminal: true)
    type_line(direct, line)
    expect passing.exit_code() == direct.exit_code()
    if line == "q" { return }

    watch_for(3s)
    expect frame_of(passing).runs() == frame_of(direct).runs()
    for process in [passing, direct] { process.signal(:kill) }
  })
}

test "a second w replaces what the first passed over at once, and gets its own time"
    with scenarios {
  heading = "THE THREE HUNDRED YEAR WARNING an invented history, seed 496"
  with_tool(() => {
    process = start_command("496", has_terminal: true)
    type_line(process, "w")
    watch_for(900ms)
    expect onlooker.prose(screen(process)) == "{heading} {notice("FLEE THE POOL, SEE THE FLAW")}"

    type_line(process, "w")
    expect onlooker.prose(screen(process)) == "{heading} {notice("FOOL THE TALL, STALL THE MULE")}"
    expect_silence(process, 2350ms)
    watch_for(100ms)
    expect_opening(process, "PILE THE COAL")
    process.signal(:kill)
  })
}

test "what w passed over outlasts a stray line, a new size and fg, and is up no longer for them"
    with scenarios {
  with_tool(() => {
    process = start_command("4 --warning flaw", has_terminal: true)
    type_line(process, "w")
    type_line(process, "boat")
    shown = frame_after_fg(process, ls_and_fg, away: 100ms)
    expect onlooker.prose(shown.text()) == notice_of_seed_4

    process.resize(60, 24)
    watch_for(1s)
    expect onlooker.prose(screen(process, 60)) == notice_of_seed_4
    watch_for(250ms)
    expect_opening(process, "FOOL THE TALL", 60)
    process.signal(:kill)
  })
}
