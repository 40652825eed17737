// Tells histories in real time on a terminal, or all at once anywhere else.
import io
import sockets
import tasks
import terminal
import ./chronicle { EndingLine, Entry, Hint }
import ./history { History }
import ./job { Job }
import ./layout { Sheet }
import ./pace
import ./projector { Projector, Slide }
import ./scroll
import ./speech { Speech }
import ./travel
import ./viewer { Command, Viewer }
import ./warnings { Warning }

const time_to_read_opening = 6s
const time_to_read_line = 2500ms
const time_to_tidy_up = 2s
const time_between_screen_checks = 250ms
const usual_columns = 80
const usual_rows = 24

const colors_off = "\u{1b}[0m"

// What the viewer wants instead of this history, or after it.
type Choice = history(story: History, passed_over: List<Warning>) | quit

// What a telling does next.
type Step =
  | play(season: Size)
  | pause(season: Size)
  | visit(season: Size)  // The viewer has moved here.
  | recite(EndingLine)
  | ask
  | leave(Choice)

// A film redraws the screen, and a scroll only adds lines.
type Medium = film(Projector) | scroll

type Show { viewer: Viewer, job: Job, is_film: Bool }

// One telling of a history. Once it is hurried, it doesn't wait again until the viewer moves.
type Telling { story: History, entries: List<Entry>, medium: Medium, is_hurried: Bool }

pub fn run(first: History, must_scroll: Bool) {
  is_plain = terminal.palette(:output) == :plain
  is_film = not must_scroll and not is_plain
  var show = Show {
    viewer: Viewer.new(),
    job: if is_film { Job.watched() } else { Job.unwatched() },
    is_film,
  }

  if is_plain { return show.tell_from(first) }

  (_, received) = sockets.until_signal([:int, :quit, :term], time_to_tidy_up, () => {
    show.tell_from(first) catch io.Error { reason: :canceled, .. } {}
    if tasks.is_canceled() { show.tidy_up() }
  })

  if received is some(signal) { Signals.exit_with_signal(signal) }
}

// At Ctrl-C a terminal drops what it hasn't shown yet, so any write may have been cut short.
fn Show.tidy_up(self) {
  cursor = if @is_film { projector.recover_cursor(@sheet()) } else { "" }
  as_cleanup(() => io.write_stdout("{colors_off}{cursor}"))
}

fn Show.tell_from(edit self, first: History) {
  var choice = Choice.history(first, [])
  while choice is :history(story, passed_over) { choice = @tell(story, passed_over) }
}

// This asks every time, so that a film follows the window's size.
fn Show.sheet(self) -> Sheet {
  usual = Sheet { columns: usual_columns, rows: usual_rows, support: terminal.palette(:output) }
  :ok(columns, rows) = Terminal.size(:output) else return usual
  if not Terminal.is_terminal(:output) or columns < 1 or rows < 1 { return usual }
  Sheet { ..usual, columns: if @is_film { columns } else { min(columns, usual_columns) }, rows }
}

fn Show.wrapped(self, text: Str) -> Text { @sheet().print([chronicle.plain(text)], Speech.first()) }

fn Show.tell(edit self, story: History, passed_over: [Warning]) -> Choice {
  var telling = Telling {
    story,
    entries: chronicle.entries(story),
    medium: if @is_film { :film(Projector.new(@sheet())) } else { :scroll },
    is_hurried: is_unwatched(),
  }

  io.write_stdout(
    if @is_film {
      projector.make_room(@sheet())
    } else {
      scroll.opening(story, passed_over, @sheet())
    }
  )
  var step = @announce(edit telling, passed_over)
  loop {
    step = match step {
      :play(season) => @play(edit telling, season)
      :pause(season) => @pause(edit telling, season)
      :visit(season) => @visit(telling, season)
      :recite(line) => @recite(edit telling, line)
      :ask => @ask_what_next(edit telling)
      :leave(choice) => return choice
    }
  }
}

// Output to a file or a pipe is never kept waiting.
fn is_unwatched() -> Bool { not Terminal.is_terminal(:output) }

fn step_after(season: Size) -> Step {
  if season < history.last_season { :play(season + 1) } else { :recite(chronicle.first_of_ending) }
}

// Returns the step that the command leads to from this season, where Enter leads to `onward`.
fn Telling.obey(edit self, command: Command, season: Size, onward: Step) -> Step {
  @is_hurried = command == :skip or is_unwatched()
  match command {
    :enter | :skip | :unknown => onward
    :move(move) => :visit(travel.destination(move, season, @entries))
    :again => :leave(:history(@story, []))
    :next_warning => {
      (retold, passed_over) = @story.with_next_warning()
      :leave(:history(retold, passed_over))
    }
    :seed(seed) => :leave(:history(History.invent(seed), []))
    :quit => :leave(:quit)
  }
}

// A film names the warnings that were passed over on a screen of their own, before year 0. A scroll
// has them in its opening.
fn Show.announce(edit self, edit telling: Telling, passed_over: [Warning]) -> Step {
  onward = Step.play(0)
  if passed_over.is_empty() or telling.medium is :scroll { return onward }

  deadline = Clock.monotonic() + time_to_read_line
  slide = Slide.notice(chronicle.passing_over(passed_over))
  @project(edit telling, slide)
  command = @hold(edit telling, slide, deadline) else return onward
  telling.obey(command, 0, onward)
}

fn Show.play(edit self, edit telling: Telling, season: Size) -> Step {
  deadline = Clock.monotonic() + time_on_screen(telling.story, season)
  slide = Slide.season(season, if season == history.last_season { :blank } else { :playing })
  if telling.medium is :scroll {
    news = scroll.season(telling.story, telling.entries, season, @sheet())
    if not news.is_empty() { io.write_stdout(news) }
  } else if not telling.is_hurried {
    @project(edit telling, slide)
  }

  onward = step_after(season)
  if telling.is_hurried { return onward }
  command = @hold(edit telling, slide, deadline) else return onward
  if command == :enter { :pause(season) } else { telling.obey(command, season, onward) }
}

fn Show.visit(self, telling: Telling, season: Size) -> Step {
  if telling.medium is :scroll {
    io.write_stdout(scroll.visit(telling.story, telling.entries, season, @sheet()))
  }

  :pause(season)
}

fn Show.pause(edit self, edit telling: Telling, season: Size) -> Step {
  if telling.medium is :scroll and @viewer.can_interrupt() {
    io.write_stdout(@wrapped(Hint.paused.full))
  }

  slide = Slide.season(season, :paused)
  @project(edit telling, slide)
  command = @hold(edit telling, slide, deadline: none) else {
    // Someone who closes a terminal's input may still be watching, but a pipe has had its say.
    return if @viewer.is_at_terminal { step_after(season) } else { :leave(:quit) }
  }

  telling.obey(command, season, step_after(season))
}

fn Show.recite(edit self, edit telling: Telling, line: EndingLine) -> Step {
  deadline = Clock.monotonic() + time_to_read_line
  is_last = line.next() == :question
  if telling.medium is :scroll {
    io.write_stdout(
      @sheet().print(chronicle.ending(telling.story, line), telling.story.last_speech())
    )
  } else if not telling.is_hurried or is_last {
    @project(edit telling, :ending(line))
  }

  onward: Step = if is_last { :ask } else { :recite(line.next()) }
  if telling.is_hurried { return onward }
  command = @hold(edit telling, :ending(line), deadline) else return onward
  telling.obey(command, history.last_season, onward)
}

fn Show.ask_what_next(edit self, edit telling: Telling) -> Step {
  // With the output in a file or a pager, nobody at the keyboard would see the question.
  if @viewer.is_at_terminal and is_unwatched() { return :leave(:quit) }
  command = @put_question(edit telling) else return :leave(:quit)
  if command == :enter {
    return :leave(:history(History.invent(telling.story.seed +% 1), []))
  }

  telling.obey(command, history.last_season, :ask)
}

// Returns the answer, or none if the input ends first.
fn Show.put_question(edit self, edit telling: Telling) -> Command? {
  if telling.medium is :scroll {
    io.write_stdout("\n{@wrapped(chronicle.question)}")
    return @viewer.ask()
  }

  slide = Slide.ending(:question)
  @project(edit telling, slide)
  @hold(edit telling, slide, deadline: none)
}

// Keeps a slide on the screen until a command is typed or the deadline comes.
fn Show.hold(edit self, edit telling: Telling, slide: Slide, deadline: MonotonicTime?) -> Command? {
  loop {
    command = try @wait_for_line(edit telling, slide, deadline)

    // Any line is echoed on the screen, even one that isn't a command.
    if edit telling.medium is :film(film) { film.forget_screen() }
    if command != :unknown { return command }
    @project(edit telling, slide)
  }
}

// Keeps a slide whole and at the window's size, until a line is typed or the deadline comes. With
// no deadline, it takes a line from a pipe too, and gives up when the input ends.
fn Show.wait_for_line(
  edit self,
  edit telling: Telling,
  slide: Slide,
  deadline: MonotonicTime?,
) -> Command? {
  loop {
    @restore(edit telling, slide)
    next_check = Clock.monotonic() + time_between_screen_checks
    if deadline is some(end) and end <= next_check { return @viewer.listen_until(end) }
    command = if deadline is none {
      @viewer.ask_until(next_check)
    } else {
      @viewer.listen_until(next_check)
    }

    if command is not none { return command }
    if tasks.is_canceled() or (deadline is none and @viewer.has_left) { return none }
  }
}

// Draws the slide again if the window has changed, or a shell has had the screen since Ctrl-Z.
fn Show.restore(self, edit telling: Telling, slide: Slide) {
  if edit telling.medium is :film(film) {
    if @job.was_continued() { film.forget_screen() } else if film.fits(@sheet()) { return }
    @project(edit telling, slide)
  }
}

fn Show.project(self, edit telling: Telling, slide: Slide) {
  if edit telling.medium is :film(film) {
    shown: Slide = match slide {
      :season(season, _) if not @viewer.can_interrupt() => :season(season, :blank)
      else => slide
    }

    io.write_stdout(film.show(telling.story, telling.entries, shown, @sheet()))
  }
}

fn time_on_screen(story: History, season: Size) -> Duration {
  if season == 0 { time_to_read_opening } else { pace.season_length(story.seasons[season].speech) }
}
