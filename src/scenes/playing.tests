// A history as it plays on a terminal, and as it is paused.
import sim
import extra/tui
import server/scenarios { start_command }
import ../chronicle { Hint }
import ../history { History }
import ../layout { Sheet }
import ../main { with_tool }
import ../onlooker
import ../palette
import ../stage { Stage }
import ./driver { frame_of, screen, type_line, watch_for }
import ./wording { question }

test "on a terminal the years tick in place, and slow down at a near collision" with scenarios {
  with_tool(() => {
    process = start_command("0", has_terminal: true)
    watch_for(5s)
    expect screen(process).starts_with("          THE THREE HUNDRED YEAR WARNING")
    expect screen(process).contains("Year   0") and screen(process).contains("Old Maud leaves")

    // Four years pass in the next 0.8 s, and then OH closes on OO and three take 2 s.
    watch_for(1780ms)
    expect screen(process).contains("Year   4") and not screen(process).contains("time slows")
    watch_for(2s)
    expect screen(process).contains("Year   7") and screen(process).contains("time slows")
    expect screen(process).count("OH crowds OO") == 1
    process.signal(:kill)
  })
}

test "each season of a whole history is on the terminal at its time, with nothing left over"
    with scenarios {
  set_time_limit(120s)
  sim.set_max_delay(0ms)  // Otherwise each season starts a little late, and that adds up.
  story = History.invent(0)
  entries = chronicle.entries(story)
  stage = Stage.new(Sheet { columns: 80, rows: 24, support: :ansi16 })
  with_tool(() => {
    process = start_command("0", has_terminal: true)
    var pane = tui.Pane.new(80, 24, 0), bytes_read = 0, starts = Clock.monotonic()
    for season, moment in story.seasons {
      is_slow = onlooker.is_tense(moment.speech)
      watch_for(starts + 25ms - Clock.monotonic())
      starts += if season == 0 { 6s } else if is_slow { 160ms } else { 50ms }

      printed = process.terminal_output()
      _ = pane.push(printed.bytes[bytes_read..])
      bytes_read = printed.size

      shown = pane.frame(0)
      hint = if season < 1200 { Hint.playing } else { Hint.blank }
      expect shown.runs()[..23] == stage.draw(story, entries, season, hint).runs()
      expect onlooker.read_warning(shown, 1)
        == onlooker.warning_to_see(story.warning, moment.speech, :ansi16)
      expect shown.text().contains("time slows") == is_slow
    }

    process.signal(:kill)
  })
}

test "in full color too, the large warning goes from BOAT to BOOT in OH's color" with scenarios {
  with_tool(() => {
    process = start_command("COLORTERM=truecolor 0", has_terminal: true)
    for (wait, noun) in [(1s, "BOAT"), (10s, "BOOT")] {
      watch_for(wait)
      shown = onlooker.read_warning(frame_of(process), 1)
      expect shown.map(word => word.text) == ["MIND", "THE", noun]
      expect shown[2].color == palette.of(:oh).color()
    }

    process.signal(:kill)
  })
}

test "with --scroll, or on a dumb terminal, the cursor is never moved" with scenarios {
  arguments = each("0 --scroll", "TERM=dumb 0")
  with_tool(() => {
    process = start_command(arguments, has_terminal: true)
    watch_for(10s)
    expect process.terminal_output().contains("wavers into")
    expect not process.terminal_output().contains("Year  50")
    expect not process.terminal_output().contains("\u{1b}[H")
    process.signal(:kill)
  })
}

test "year 0 stays up for six seconds, even after a stray line or the end of the input"
    with scenarios {
  is_closed = each(false, true)
  with_tool(() => {
    process = start_command("0", has_terminal: true)
    watch_for(1s)
    first = screen(process)
    if is_closed { process.close_input() } else { process.type_text("boat\r") }
    watch_for(4900ms)
    expect screen(process) == first
    watch_for(400ms)
    expect screen(process).contains("Year   1")
    process.signal(:kill)
  })
}

test "Enter pauses and resumes, s skips to the end, and q quits" with scenarios {
  with_tool(() => {
    process = start_command("0", has_terminal: true)
    watch_for(6300ms)
    type_line(process, "")
    watch_for(1m)
    expect screen(process).contains("Year   1") and screen(process).contains("Paused.")

    type_line(process, "")
    watch_for(300ms)
    expect screen(process).contains("Year   3") and not screen(process).contains("Paused.")

    type_line(process, "s")
    expect screen(process).contains("Solemnly, she ") and screen(process).contains(question)
    expect process.exit_code() is none

    type_line(process, "12")
    expect screen(process).contains("seed 12") and screen(process).contains("Year   0")
    type_line(process, "q")
    expect process.exit_code() == 0
  })
}

test "a stray line doesn't end a pause" with scenarios {
  option = each("", "--scroll")
  with_tool(() => {
    process = start_command("0 {option}", has_terminal: true)
    type_line(process, "")
    watch_for(1m)
    paused = screen(process)
    expect paused.contains("Paused. Enter resumes; b back, n next, y YEAR")
    type_line(process, "boat")
    watch_for(1m)
    expect screen(process) == paused

    type_line(process, "")
    watch_for(1s)
    expect process.terminal_output().contains("Year   1")
    process.signal(:kill)
  })
}

test "the end of the input ends a pause" with scenarios {
  with_tool(() => {
    process = start_command("0", has_terminal: true)
    type_line(process, "")
    watch_for(1m)
    process.close_input()
    watch_for(1s)
    expect process.terminal_output().contains("Year   1")
    process.signal(:kill)
  })
}

test "a history plays to its end after the input has closed" with scenarios {
  with_tool(() => {
    process = start_command("0 --scroll", has_terminal: true)
    process.close_input()
    watch_for(1m)
    expect process.exit_code() is none
    expect process.wait_for_exit(2m) == 0 and process.terminal_output().contains("Solemnly, she ")
  })
}
