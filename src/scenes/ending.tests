// The ending and the last question, on a terminal.
import sim
import extra/tui
import server/scenarios { becomes_true, start_command }
import ../chronicle { EndingLine }
import ../finale
import ../history { History }
import ../layout { Sheet }
import ../main { with_tool }
import ../onlooker
import ./driver { expect_silence, frame_of, screen, type_line, watch_for }
import ./wording { ending_of_seed_0, ending_shown, question, trails_of_seed_0, whole_ending }

test "the ending has the words that arrived and those that were sent, in their colors by then"
    with scenarios {
  (seed, option) = (u64(each(0..8)), each("", "--scroll"))
  story = History.invent(seed)
  arrived = onlooker.warning_to_see(story.warning, story.seasons[1200].speech, :ansi16)
  with_tool(() => {
    process = start_command("{seed} {option}", has_terminal: true)
    type_line(process, "s")
    expect becomes_true(1m, () => process.terminal_output().contains("or q to quit."))
    shown = frame_of(process)
    expect onlooker.warning_after("Words:", shown) == arrived

    sent = onlooker.warning_after("said", shown)
    expect sent.map(word => word.text).join(" ") == story.warning.first_text()
    expect sent.map(word => word.color) == arrived.map(word => word.color)
    expect shown.text().contains(story.warning.disaster)
    process.signal(:kill)
  })
}

test "the ending gains a line every two and a half seconds, even as the window changes"
    with scenarios {
  sim.set_max_delay(0ms)  // Otherwise each line comes a little late, and that adds up.
  story = History.invent(0)
  with_tool(() => {
    process = start_command("0", has_terminal: true)
    type_line(process, "y 300")
    type_line(process, "")
    var columns: tui.Dimension = 80
    for at, line in whole_ending {
      expect ending_shown(process, columns) == whole_ending[..at + 1]
      columns += 3
      process.resize(columns, 24)
      watch_for(1s)
      expect frame_of(process, columns).runs()[..22]
        == finale.draw(story, line, Sheet { columns, rows: 24, support: :ansi16 }).runs()
      watch_for(1350ms)
      expect ending_shown(process, columns) == whole_ending[..at + 1]
      watch_for(150ms)
    }

    process.signal(:kill)
  })
}

test "in the ending, Enter brings the next line, and a stray line doesn't" with scenarios {
  with_tool(() => {
    process = start_command("0 --scroll", has_terminal: true)
    expect becomes_true(3m, () => process.terminal_output().contains("The message reaches"))
    type_line(process, "boat")
    expect not process.terminal_output().contains("Solemnly, she ")
    type_line(process, "")
    expect process.terminal_output().contains("Solemnly, she ")
    type_line(process, "q")
    expect process.exit_code() == 0 and not process.terminal_output().contains("had said")
  })
}

test "after a skip the whole ending is on the screen, and it follows the window" with scenarios {
  with_tool(() => {
    process = start_command("0", has_terminal: true)
    type_line(process, "s")
    frame = frame_of(process)
    expect frame.text().lines()[0].trim()
      == "THE THREE HUNDRED YEAR WARNING  an invented history, seed 0"
    expect onlooker.read_large_words(onlooker.cells(frame)[4..7], 1).map(word => word.text)
      == ["MOANED", "THE", "BOUGHT"]
    expect ending_shown(process) == whole_ending
    expect_silence(process, 10s)

    process.resize(30, 24)
    watch_for(1s)
    narrow = screen(process, 30).lines().map(row => Text(row.trim()))
    expect narrow[0] == "an invented history, seed 0" and narrow.has("MOANED THE BOUGHT")
    expect ending_shown(process, 30) == [:arrival, :deed, :sequel, :disaster, :closing, :question]
    expect_silence(process, 10s)
    process.signal(:kill)
  })
}

test "a short screen loses the trails and the deed's edges, and then the last lines"
    with scenarios {
  with_tool(() => {
    process = start_command("0", has_terminal: true)
    process.resize(80, 12)
    type_line(process, "s")
    rows = screen(process, 80, 12).trim_end().lines().map(row => onlooker.prose(row))
    expect rows.size == 10
    expect rows[..4] == [
      "THE THREE HUNDRED YEAR WARNING an invented history, seed 0",
      "/\\".repeat(40),
      "MOANED THE BOUGHT",
      ending_of_seed_0(:arrival),
    ]

    expect rows[4..6].join(" ") == ending_of_seed_0(:deed)
    expect rows[6..] == [EndingLine.sequel, :disaster, :closing, :question].map(
      line => Text(ending_of_seed_0(line))
    )

    process.resize(30, 10)
    watch_for(1s)
    fewer = screen(process, 30, 10).trim_end().lines().map(row => onlooker.prose(row))
    expect fewer.size == 8 and fewer[..2] == ["an invented history, seed 0", "MOANED THE BOUGHT"]
    expect fewer[2..5].join(" ") == ending_of_seed_0(:arrival) and fewer[5..].join(" ") == question
    process.signal(:kill)
  })
}

test "seed 2601, with its long trail, also fits in 80 by 24" with scenarios {
  with_tool(() => {
    process = start_command("2601", has_terminal: true)
    type_line(process, "s")
    shown = onlooker.prose(screen(process))
    expect shown.starts_with("THE THREE HUNDRED YEAR WARNING") and shown.ends_with(question)
    for line in EndingLine.all {
      expect shown.contains(chronicle.text_of(chronicle.ending(History.invent(2601), line)))
    }

    process.signal(:kill)
  })
}

test "with --scroll, the trails are shown even at 30 by 24" with scenarios {
  with_tool(() => {
    process = start_command("0 --scroll", has_terminal: true)
    process.resize(30, 24)
    type_line(process, "s")
    watch_for(1s)
    for trail in trails_of_seed_0 { expect onlooker.prose(screen(process, 30)).contains(trail) }
    process.signal(:kill)
  })
}

test "the last question names the commands, and breaks no word on a narrow screen" with scenarios {
  option = each("", "--scroll")
  with_tool(() => {
    process = start_command("0 {option}", has_terminal: true)
    process.resize(30, 24)
    type_line(process, "s")
    watch_for(1s)
    expect onlooker.prose(screen(process, 30)).ends_with(question)
    process.signal(:kill)
  })
}
