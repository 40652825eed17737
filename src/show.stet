// Tells histories in real time on a terminal, or all at once anywhere else.
import io
import sockets
import tasks
import terminal
import ./chronicle { Entry }
import ./history { History }
import ./pace
import ./projector { Projector }
import ./scroll { Sheet }
import ./stage { paused_hint, playing_hint }
import ./viewer { Command, Viewer }

const time_to_read_opening = 6s
const time_to_read_line = 2500ms
const time_to_tidy_up = 2s
const time_between_size_checks = 250ms
const usual_columns = 80
const usual_rows = 24

const question = "Enter for another history, a number for that seed, a for again, or q to quit."

const colors_off = "\u{1b}[0m"

// What the viewer wants instead of this history, or after it.
type Choice = history(seed: u64) | quit

// A film redraws the screen, and a scroll only adds lines.
type Medium = film(Projector) | scroll

type Show { viewer: Viewer, is_film: Bool }

// One telling of a history. Once it is hurried, it doesn't wait again.
type Telling { story: History, entries: List<Entry>, medium: Medium, is_hurried: Bool }

pub fn run(first_seed: u64, must_scroll: Bool) {
  is_plain = terminal.palette(:output) == :plain
  var show = Show { viewer: Viewer.new(), is_film: not must_scroll and not is_plain }
  if is_plain { return show.tell_from(first_seed) }

  (_, received) = sockets.until_signal([:int, :quit, :term], time_to_tidy_up, () => {
    show.tell_from(first_seed) catch io.Error { reason: :canceled, .. } { show.tidy_up() }
  })

  if received is some(signal) { Signals.exit_with_signal(signal) }
}

// At Ctrl-C a terminal drops what it hasn't shown yet, so any write may have been cut short.
fn Show.tidy_up(self) {
  cursor = if @is_film { projector.recover_cursor(@sheet()) } else { "" }
  as_cleanup(() => io.write_stdout("{colors_off}{cursor}"))
}

fn Show.tell_from(edit self, first_seed: u64) {
  var choice = Choice.history(first_seed)
  while choice is :history(seed) {
    choice = @tell(History.invent(seed)) else @ask_what_next(seed)
  }
}

// This asks every time, so that a film follows the window's size.
fn Show.sheet(self) -> Sheet {
  usual = Sheet { columns: usual_columns, rows: usual_rows, support: terminal.palette(:output) }
  :ok(columns, rows) = Terminal.size(:output) else return usual
  if not Terminal.is_terminal(:output) or columns < 1 or rows < 1 { return usual }
  Sheet { ..usual, columns: if @is_film { columns } else { min(columns, usual_columns) }, rows }
}

// Returns none if the history was told to its end.
fn Show.tell(edit self, story: History) -> Choice? {
  var telling = Telling {
    story,
    entries: chronicle.entries(story),
    medium: if @is_film { :film(Projector.new(@sheet())) } else { :scroll },
    is_hurried: not Terminal.is_terminal(:output),
  }

  io.write_stdout(
    if @is_film { projector.make_room(@sheet()) } else { scroll.opening(story, @sheet()) }
  )
  for season in 0..=history.last_season {
    if @play_season(edit telling, season) is some(choice) { return choice }
  }

  for line in chronicle.ending(story) {
    io.write_stdout(@sheet().print(line, story.last_speech()))
    if telling.is_hurried { continue }
    command = @wait_for_reader() else continue
    if choice_of(command, story.seed) is some(choice) { return choice }
    telling.is_hurried = command == :skip
  }

  none
}

// Leaves time to read a line of the ending, unless a command is typed first.
fn Show.wait_for_reader(edit self) -> Command? {
  deadline = Clock.monotonic() + time_to_read_line
  loop {
    command = try @viewer.listen_until(deadline)
    if command != :unknown { return command }
  }
}

fn Show.play_season(edit self, edit telling: Telling, season: Size) -> Choice? {
  deadline = Clock.monotonic() + time_on_screen(telling.story, season)
  hint = if season == history.last_season { "" } else { playing_hint }
  if telling.medium is :scroll {
    news = scroll.season(telling.story, telling.entries, season, @sheet())
    if not news.is_empty() { io.write_stdout(news) }
  } else if not telling.is_hurried or season == history.last_season {
    @project(edit telling, season, hint)
  }

  if telling.is_hurried { return none }

  // A line that isn't a command doesn't cut the season short, but it does push the picture up.
  var command = try @hold(edit telling, season, hint, deadline)
  while command == :unknown {
    telling.forget_screen()
    @project(edit telling, season, hint)
    command = try @hold(edit telling, season, hint, deadline)
  }

  if command == :enter { command = try @pause(edit telling, season) }
  telling.forget_screen()
  telling.is_hurried = command == :skip
  choice_of(command, telling.story.seed)
}

fn Telling.forget_screen(edit self) {
  if edit @medium is :film(film) { film.forget_screen() }
}

// Waits for the next line, and returns it.
fn Show.pause(edit self, edit telling: Telling, season: Size) -> Command? {
  match edit telling.medium {
    :film(film) => film.forget_screen()
    :scroll => io.write_stdout("{paused_hint}\n")
  }

  @project(edit telling, season, paused_hint)
  @hold(edit telling, season, paused_hint, deadline: none)
}

// Keeps a season on the screen, at the window's size, until a line is typed or the deadline comes.
// With no deadline, it gives up when the input ends.
fn Show.hold(
  edit self,
  edit telling: Telling,
  season: Size,
  hint: Str,
  deadline: MonotonicTime?,
) -> Command? {
  loop {
    next_check = Clock.monotonic() + time_between_size_checks
    if deadline is some(end) and end <= next_check { return @viewer.listen_until(end) }
    if @viewer.listen_until(next_check) is some(command) { return command }
    if tasks.is_canceled() or (deadline is none and not @viewer.can_interrupt()) { return none }
    if telling.medium is :film(film) and not film.fits(@sheet()) {
      @project(edit telling, season, hint)
    }
  }
}

fn Show.project(self, edit telling: Telling, season: Size, hint: Str) {
  if edit telling.medium is :film(film) {
    shown_hint = if @viewer.can_interrupt() { hint } else { "" }
    io.write_stdout(film.show(telling.story, telling.entries, season, shown_hint, @sheet()))
  }
}

fn time_on_screen(story: History, season: Size) -> Duration {
  if season == 0 { time_to_read_opening } else { pace.season_length(story.seasons[season].speech) }
}

fn choice_of(command: Command, current_seed: u64) -> Choice? {
  match command {
    :again => :history(current_seed)
    :seed(seed) => :history(seed)
    :quit => :quit
    :enter | :skip | :unknown => none
  }
}

fn Show.ask_what_next(edit self, seed: u64) -> Choice {
  // With the output in a file or a pager, nobody at the keyboard would see the question.
  if Terminal.is_terminal(:input) and not Terminal.is_terminal(:output) { return :quit }
  loop {
    io.write_stdout("\n{question}\n")
    command = @viewer.ask() else return :quit
    if command == :enter { return :history(seed +% 1) }
    if choice_of(command, seed) is some(choice) { return choice }
  }
}
