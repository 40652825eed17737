// Ctrl-Z and fg, and the signals that end the program.
import unix { SignalKind }
import extra/tui
import server/scenarios { start_command }
import ../chronicle { Hint }
import ../main { with_tool }
import ../onlooker { Upset }
import ./driver {
  Place, clear_and_fg, early_places, expect_silence, expect_stop, frame_after_fg, frame_of, go_to,
  ls_and_fg, screen, type_line, watch_for,
}
import ./wording { ending_shown, whole_ending }

test "the picture comes back whole after Ctrl-Z and fg" with scenarios {
  with_tool(() => {
    process = start_command("0", has_terminal: true)
    watch_for(7s)
    shown = frame_after_fg(process, ls_and_fg, away: 5s)
    expect shown.runs() == frame_of(process).runs() and shown.text().contains(Hint.playing.full)
    process.signal(:kill)
  })
}

test "while the years go by, the picture mends itself after a shell prints, even with no signal"
    with scenarios {
  with_tool(() => {
    process = start_command("0", has_terminal: true)
    watch_for(7s)
    before = process.terminal_output()
    watch_for(2s)
    after = process.terminal_output()[before.size..]
    shell = "^Z\n[1]+  Stopped\n$ fg\nout/main 0\n"
    expect onlooker.terminal_after(before + shell + after, 80, 24).text() == screen(process)
    process.signal(:kill)
  })
}

test "after Ctrl-Z, clear and fg, a pause is back, and goes on in the same year" with scenarios {
  with_tool(() => {
    process = start_command("0", has_terminal: true)
    expect_stop(process, "y 20", 20, ["OO leans on EE, and will not stop.", Hint.paused.full])
    paused = frame_of(process)
    expect frame_after_fg(process, clear_and_fg, away: 5s).runs() == paused.runs()
    expect_silence(process, 3s)

    type_line(process, "")
    expect screen(process).contains("Year  20") and not screen(process).contains("Paused.")
    watch_for(600ms)
    expect screen(process).contains("Year  21")
    process.signal(:kill)
  })
}

test "after Ctrl-Z, ls and fg, the ending is back, and the question still waits" with scenarios {
  with_tool(() => {
    process = start_command("0", has_terminal: true)
    type_line(process, "s")
    expect ending_shown(process) == whole_ending
    asking = frame_of(process)
    expect frame_after_fg(process, ls_and_fg, away: 5s).runs() == asking.runs()
    expect_stop(process, "b", 281)
    process.signal(:kill)
  })
}

test "after Ctrl-Z and fg early in year 0, the opening is back" with scenarios {
  with_tool(() => {
    process = start_command("0", has_terminal: true)
    watch_for(1s)
    opening = frame_of(process)
    expect opening.text().contains("Old Maud leaves three words")
    expect frame_after_fg(process, clear_and_fg, away: 500ms).runs() == opening.runs()
    process.signal(:kill)
  })
}

// The viewer goes to this place and stops the program for a time, while the shell has the screen.
data Absence { place: Place, milliseconds: u16, upsets: List<Upset> }
  where place != :opening_without_input  // Nothing could be typed after that.

type Absences = List<Absence> where 1 <= it.size <= 3

test "wherever the telling is, a second after fg the screen is as if no shell had touched it" (
  absences: Absences,
) with scenarios {
  with_tool(() => {
    process = start_command("0", has_terminal: true)
    for Absence { place, milliseconds, upsets } in absences {
      if early_places.has(place) { type_line(process, "0") }
      go_to(place, process)
      before = frame_of(process)
      shell = upsets.map(upset => upset.printed()).join("")
      shown = frame_after_fg(process, shell, away: Duration.from_ms(milliseconds))
      expect shown.runs() == frame_of(process).runs() and shown.cursor == frame_of(process).cursor

      if place is :paused_in_opening | :paused_in_season_3 | :paused(_) | :question {
        expect shown.runs() == before.runs()
        expect_silence(process, 3s)
      }
    }

    process.signal(:kill)
  })
}

test "with --scroll, or on a dumb terminal, fg prints nothing" with scenarios {
  (arguments, place) =
    (each("0 --scroll", "TERM=dumb 0"), each(Place.opening, :paused(20), :question))
  with_tool(() => {
    process = start_command(arguments, has_terminal: true)
    go_to(place, process)
    watch_for(1s)
    process.signal(:stop)
    process.signal(:cont)
    expect_silence(process, 3s)
    process.signal(:kill)
  })
}

// Returns whether the cursor is showing, and what is typed next has no color or style.
fn is_fit_for_a_shell(printed: [u8]) -> Bool {
  var pane = tui.Pane.new(80, 24, 0)
  _ = pane.push(concat([printed, "\r?"]))
  shown = pane.frame(0)
  (column, row) = shown.cursor else return false
  column == 1 and onlooker.cells(shown)[row][0] == onlooker.Cell { glyph: '?', style: tui.Style {} }
}

test "a signal ends it at once, and leaves the terminal fit for use, wherever the output was cut"
    with scenarios {
  signal = each(SignalKind.int, :quit, :term)
  arguments = each("0", "0 --scroll")
  typed = each("boat", "", "s")  // It is playing, paused, or asking what to do next.
  with_tool(() => {
    process = start_command(arguments, has_terminal: true)
    watch_for(6100ms)
    type_line(process, typed)
    before = process.terminal_output()
    process.signal(signal)
    expect process.wait_for_exit(10ms) == Int(signal.exit_code())

    // At Ctrl-C a terminal drops what it hasn't shown yet, even from the middle of an escape.
    after = process.terminal_output()[before.size..]
    for cut in 0..before.size by before.size / 40 {
      expect is_fit_for_a_shell(concat([before.bytes[..cut], after]))
    }
  })
}

test "a signal ends it at once, even while time stands still" with scenarios {
  (place, arguments) = (each(early_places), each("0", "0 --scroll"))
  with_tool(() => {
    process = start_command(arguments, has_terminal: true)
    go_to(place, process)
    watch_for(1s)
    process.signal(:int)
    expect process.wait_for_exit(10ms) == Int(SignalKind.int.exit_code())
    expect is_fit_for_a_shell(process.terminal_output())
  })
}
