// Windows that change their size, and narrow ones.
import codec
import sha256
import sim
import extra/tui
import server/scenarios { start_command }
import ../chronicle { Hint }
import ../history { History }
import ../layout { Sheet }
import ../main { with_tool }
import ../onlooker
import ../stage { Stage }
import ./driver {
  Place, early_places, expect_silence, frame_of, go_to, screen, type_line, watch_for,
}

test "the picture follows the size of the window" with scenarios {
  with_tool(() => {
    process = start_command("0", has_terminal: true)
    watch_for(6500ms)
    process.resize(120, 40)
    watch_for(200ms)
    lines = screen(process, 120, 40).lines().map(line => Text(line))
    expect lines[1].size == 120 and lines[36].contains("Year ")
    process.signal(:kill)
  })
}

test "a paused picture follows the window, and is still before and after" with scenarios {
  with_tool(() => {
    process = start_command("0", has_terminal: true)
    while not process.terminal_output().contains("Year  20") { watch_for(50ms) }
    type_line(process, "")
    expect_silence(process, 3s)

    process.resize(120, 40)
    watch_for(1s)
    lines = screen(process, 120, 40).lines().map(line => Text(line))
    expect lines[1].size == 120 and lines[36].contains("Year  20") and lines[36].contains("Paused.")
    expect_silence(process, 1m)

    before = process.terminal_output().size
    type_line(process, "")
    watch_for(600ms)
    after = process.terminal_output()[before..]
    expect after.contains("Year  21") and not after.contains("Year  25")
    process.signal(:kill)
  })
}

test "the opening follows the window, and the years still start at the sixth second"
    with scenarios {
  with_tool(() => {
    process = start_command("0", has_terminal: true)
    watch_for(2s)
    process.resize(100, 30)
    watch_for(1s)
    lines = screen(process, 100, 30).lines().map(line => Text(line))
    expect lines[1].size == 100 and lines[26].contains("Year   0")
    expect lines[28].contains("Old Maud leaves three words")

    expect_silence(process, 2900ms)
    watch_for(400ms)
    expect screen(process, 100, 30).contains("Year   1")
    process.signal(:kill)
  })
}

// The window is given this size, after a delay in milliseconds.
data Resize { delay: u8, columns: u8, rows: u8 }
type Resizes = List<Resize> where 1 <= it.size <= 4

test "whenever time stands still, the picture has the window's size within a second" (
  resizes: Resizes,
) with scenarios {
  sim.set_max_delay(0ms)  // Otherwise a pause might come a season early.
  (place, season, hint): (Place, Size, Hint) = each(
    (:opening, 0, :playing),
    (:opening_without_input, 0, :blank),
    (:paused_in_opening, 0, :paused),
    (:paused_in_season_3, 3, :paused),
  )

  story = History.invent(0)
  with_tool(() => {
    process = start_command("0", has_terminal: true)
    go_to(place, process)
    for resize in resizes {
      (columns, rows) = (10 + Int(resize.columns) % 120, 5 + Int(resize.rows) % 40)
      watch_for(Duration.from_ms(resize.delay))
      process.resize(columns, rows)
      watch_for(1s)

      stage = Stage.new(Sheet { columns, rows, support: :ansi16 })
      expect frame_of(process, columns, rows).runs()[..rows - 1]
        == stage.draw(story, chronicle.entries(story), season, hint).runs()
    }

    expect_silence(process, if hint == :paused { 10s } else { 500ms })
    process.signal(:kill)
  })
}

test "a half-typed command still works after the window is resized" with scenarios {
  place = each(Place.opening, :paused_in_opening, :paused_in_season_3)
  with_tool(() => {
    process = start_command("0", has_terminal: true)
    go_to(place, process)
    process.type_text("4")
    process.resize(100, 30)
    watch_for(1s)
    type_line(process, "2")
    expect screen(process, 100, 30).contains("seed 42")
    process.signal(:kill)
  })
}

test "with --scroll, resizing prints nothing" with scenarios {
  place = each(early_places)
  with_tool(() => {
    process = start_command("0 --scroll", has_terminal: true)
    watch_for(10ms)
    go_to(place, process)
    process.resize(60, 30)
    expect_silence(process, 3s)
    process.signal(:kill)
  })
}

// Returns what is printed for seed 0 in its first second, on a terminal of this size.
fn first_printed(option: Str, columns: Int, rows: Int) -> Text {
  process = start_command("0 {option}", has_terminal: true)
  process.resize(columns, rows)
  watch_for(1s)
  process.signal(:kill)
  process.terminal_output()
}

test "at 30 by 24, --scroll wraps the heading, and a redrawn screen leaves out the title"
    with scenarios {
  with_tool(() => {
    scrolled = onlooker.terminal_after(first_printed("--scroll", 30, 24), 30, 24).text()
    expect scrolled.lines()[..2]
      == ["THE THREE HUNDRED YEAR WARNING", "an invented history, seed 0"]

    redrawn = onlooker.terminal_after(first_printed("", 30, 24), 30, 24).text()
    expect redrawn.lines()[0].trim() == "an invented history, seed 0"
    expect not redrawn.contains("THREE HUNDRED")
  })
}

test "at 120 by 40, the mouth is 80 by 20 with --scroll, and otherwise 120 by 32" with scenarios {
  (option, columns, rows) = each(("--scroll", 80, 20), ("", 120, 32))
  with_tool(() => {
    lines = onlooker.terminal_after(first_printed(option, 120, 40), 120, 40).text().lines()
    mouth = lines.filter(line => line.contains("::"))
    expect mouth.size == rows and mouth.all(line => line.size == columns)
    expect lines.all(line => line.char_count() <= columns)
  })
}

test "a terminal that gives its size as 0 by 0 is taken to be 80 by 24" with scenarios {
  option = each("", "--scroll")
  with_tool(() => {
    expect first_printed(option, 0, 0) == first_printed(option, 80, 24)
  })
}

test "on a narrow screen, the opening and both hints are whole" with scenarios {
  columns: tui.Dimension = each(30, 40, 50)
  (playing, paused) = if columns < 50 {
    ("Enter pauses; b, n, y 78, s, q", "Paused. Enter, b, n, or y YEAR")
  } else {
    (Hint.playing.full, Hint.paused.full)
  }

  with_tool(() => {
    process = start_command("0", has_terminal: true)
    process.resize(columns, 24)
    watch_for(1s)
    opening = "All that the village owns is in one boat, on a rope good for 300 years. "
      + "Old Maud leaves three words to be handed down: MIND THE BOAT."
    expect onlooker.prose(screen(process, columns)).contains(opening)
    expect screen(process, columns).contains(playing)

    type_line(process, "")
    expect onlooker.prose(screen(process, columns)).contains(opening)
    expect screen(process, columns).contains(paused)
    process.signal(:kill)
  })
}

test "with --scroll, the hint breaks no word on a narrow screen" with scenarios {
  with_tool(() => {
    process = start_command("0 --scroll", has_terminal: true)
    process.resize(35, 24)
    type_line(process, "")
    expect onlooker.prose(screen(process, 35)).ends_with(Hint.paused.full)
    process.signal(:kill)
  })
}

test "at 30 by 24, all four clusters of seed 40 are named in year 95" with scenarios {
  setting = each("COLORTERM=truecolor", "NO_COLOR=1")
  with_tool(() => {
    process = start_command("{setting} 40", has_terminal: true)
    process.resize(30, 24)
    type_line(process, "y 95")
    names = onlooker.names_in(frame_of(process, 30))
    expect names.map(name => name.text).sorted() == ["AW", "EE", "EYE+AY", "OH+OO"]
    process.signal(:kill)
  })
}

test "at 30 by 24, years 94 and 96 of seed 40 look as they always have" with scenarios {
  (year, digest) = each(
    (94, "58d53c8ba1676ba56fd799b5a3d45bb35f708b9b3ba7a95c3b37a3cd73d4f954"),
    (96, "250164931ac4f1e9e1de97907805d1ab0b38c88aaa810342776770dce646288a"),
  )

  with_tool(() => {
    process = start_command("40", has_terminal: true)
    process.resize(30, 24)
    type_line(process, "y {year}")
    expect codec.hex(sha256.sha256(screen(process, 30))) == digest
    process.signal(:kill)
  })
}

test "at 30 by 24 with --scroll, a crowded mouth has all its names" with scenarios {
  (seed, year, names) = each((25, 81, "AW AY EE+EYE OH OO"), (95, 214, "AW AY OH OO+EE+EYE"))
  with_tool(() => {
    process = start_command("{seed} --scroll", has_terminal: true)
    watch_for(100ms)
    process.resize(30, 24)
    before = process.terminal_output().size
    type_line(process, "y {year}")
    plate = onlooker.terminal_after(process.terminal_output()[before..], 30, 24)
    expect onlooker.names_in(plate).map(name => name.text).sorted().join(" ") == names
    process.signal(:kill)
  })
}
