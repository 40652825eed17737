import ./onlooker { Upset }

const sheet = Sheet { columns: 80, rows: 24, support: :ansi16 }

test "whatever else is printed, two years later the picture is whole and the cursor is below it" (
  upsets: List<Upset>,
  at: u16,
) {
  (story, first) = (History.invent(0), Int(at) % 1190)
  entries = chronicle.entries(story)
  var film = Projector.new(sheet)
  var printed = film.show(story, entries, :season(first, :blank), sheet)
  for upset in upsets { printed.add(upset.printed()) }
  last = first + 2 * 4
  for season in first + 1..=last {
    printed.add(film.show(story, entries, :season(season, :blank), sheet))
  }

  // Typing is echoed wherever the cursor is, so a mark there mustn't be in the picture.
  shown = onlooker.terminal_after("{printed}\r?", 80, 24)
  expect shown.runs()[..23] == Stage.new(sheet).draw(story, entries, last, :blank).runs()
  expect shown.text().lines()[23].starts_with("?")
}

test "what is being typed stays where it is while the years go by" {
  story = History.invent(0)
  entries = chronicle.entries(story)
  var film = Projector.new(sheet), printed = ""
  for season, key in "1234567890".char_list() {
    printed.add("{film.show(story, entries, :season(season, :blank), sheet)}{key}")
  }

  expect onlooker.terminal_after(printed, 80, 24).text().lines()[23].trim_end() == "1234567890"
}

test "nothing scrolls in the ending, even as lines are typed, and none of them is left behind" {
  story = History.invent(0)
  entries = chronicle.entries(story)
  var film = Projector.new(sheet)
  var printed = film.show(story, entries, :season(1200, :paused), sheet)
  for line in EndingLine.all {
    printed.add("{film.show(story, entries, :ending(line), sheet)}boat\n")
    film.forget_screen()
  }

  printed.add(film.show(story, entries, :ending(:question), sheet))
  var pane = tui.Pane.new(80, 24, 0)
  _ = pane.push(printed.replace("\n", "\r\n").bytes)
  expect pane.lines_scrolled == 0
  expect pane.frame(0).runs() == finale.draw(story, :question, sheet).runs() + [[], []]
}

test "what is being typed stays where it is while the ending is told" {
  story = History.invent(0)
  var film = Projector.new(sheet), printed = ""
  for at, key in "year 278".char_list() {
    printed.add("{film.show(story, [], :ending(EndingLine.all[at]), sheet)}{key}")
  }

  expect onlooker.terminal_after(printed, 80, 24).text().lines()[22].trim_end() == "year 278"
}

test "on the terminal, the deed's slab is as wide in its rows of text as at its edges" {
  var film = Projector.new(sheet)
  shown = onlooker.terminal_after(film.show(History.invent(0), [], :ending(:deed), sheet), 80, 24)
  widths = onlooker.cells(shown).map(row => row.count(cell => cell.style.reverse))
  expect widths.filter(width => width > 0) == [54, 54, 54, 54]
}
