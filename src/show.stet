// When things happen: histories are told in real time on a terminal, and all at once anywhere else.
import io
import sockets
import tasks
import terminal
import ./chronicle { EndingLine }
import ./film { Film }
import ./history { History }
import ./medium { Cue, Medium, Script }
import ./pace
import ./scroll { Scroll }
import ./travel
import ./viewer { Command, Viewer }
import ./warnings { Warning }

const time_to_read_opening = 6s
const time_to_read_line = 2500ms
const time_to_tidy_up = 2s

const colors_off = "\u{1b}[0m"

// What the viewer wants instead of this history, or after it.
type Choice = history(story: History, passed_over: List<Warning>) | quit

// What a telling does next.
type Step =
  | play(season: Size)
  | pause(season: Size)
  | visit(season: Size)  // The viewer has moved here.
  | recite(EndingLine)
  | ask
  | leave(Choice)

type Show<M: Medium> { viewer: Viewer, medium: M }

// One telling of a history. Once it is hurried, it doesn't wait again until the viewer moves.
type Telling { script: Script, is_hurried: Bool }

pub fn run(first: History, must_scroll: Bool) {
  if terminal.palette(:output) == :plain {
    var show = Show { viewer: Viewer.new(), medium: Scroll {} }
    show.tell_from(first)
  } else if must_scroll {
    run_and_tidy_up(first, Scroll {})
  } else {
    run_and_tidy_up(first, Film.new())
  }
}

// Output that isn't plain has escapes, which a signal mustn't leave the terminal with.
fn run_and_tidy_up<M: Medium>(first: History, take medium: M) {
  var show = Show { viewer: Viewer.new(), medium }
  (_, received) = sockets.until_signal([:int, :quit, :term], time_to_tidy_up, () => {
    show.tell_from(first) catch io.Error { reason: :canceled, .. } {}
    if tasks.is_canceled() { show.tidy_up() }
  })

  if received is some(signal) { Signals.exit_with_signal(signal) }
}

// At Ctrl-C a terminal drops what it hasn't shown yet, so any write may have been cut short.
fn Show.tidy_up(self) {
  cursor = @medium.recover_cursor()
  as_cleanup(() => io.write_stdout("{colors_off}{cursor}"))
}

fn Show.tell_from(edit self, first: History) {
  var choice = Choice.history(first, [])
  while choice is :history(story, passed_over) {
    choice = @tell(Script { story, entries: chronicle.entries(story), passed_over })
  }
}

fn Show.tell(edit self, take script: Script) -> Choice {
  var telling = Telling { script, is_hurried: is_redirected() }
  var step = @open(edit telling)
  loop {
    step = match step {
      :play(season) => @play(edit telling, season)
      :pause(season) => @pause(edit telling, season, :pause(season))
      :visit(season) => @pause(edit telling, season, :visit(season))
      :recite(line) => @recite(edit telling, line)
      :ask => @ask_what_next(edit telling)
      :leave(choice) => return choice
    }
  }
}

// Output to a file or a pipe is never kept waiting.
fn is_redirected() -> Bool { not Terminal.is_terminal(:output) }

fn step_after(season: Size) -> Step {
  if season < history.last_season { :play(season + 1) } else { :recite(chronicle.first_of_ending) }
}

// Returns the step that the command leads to from this season, where Enter leads to `onward`.
fn Telling.obey(edit self, command: Command, season: Size, onward: Step) -> Step {
  @is_hurried = command == :skip or is_redirected()
  match command {
    :enter | :skip | :unknown => onward
    :move(move) => :visit(travel.destination(move, season, @script.entries))
    :again => :leave(:history(@script.story, []))
    :next_warning => {
      (retold, passed_over) = @script.story.with_next_warning()
      :leave(:history(retold, passed_over))
    }
    :seed(seed) => :leave(:history(History.invent(seed), []))
    :quit => :leave(:quit)
  }
}

fn Show.open(edit self, edit telling: Telling) -> Step {
  onward = Step.play(0)
  command = @medium.open(telling.script, edit @viewer, time_to_read_line) else return onward
  telling.obey(command, 0, onward)
}

fn Show.play(edit self, edit telling: Telling, season: Size) -> Step {
  onward = step_after(season)
  time = time_on_screen(telling.script.story, season)
  command = @show_for(telling, :play(season), time) else return onward
  if command == :enter { :pause(season) } else { telling.obey(command, season, onward) }
}

fn Show.pause(edit self, edit telling: Telling, season: Size, cue: Cue) -> Step {
  @medium.show(telling.script, cue, @viewer)
  command = @medium.hold(telling.script, cue, edit @viewer, deadline: none) else {
    // Someone who closes a terminal's input may still be watching, but a pipe has had its say.
    return if @viewer.is_at_terminal { step_after(season) } else { :leave(:quit) }
  }

  telling.obey(command, season, step_after(season))
}

fn Show.recite(edit self, edit telling: Telling, line: EndingLine) -> Step {
  onward: Step = if line.next() == :question { :ask } else { :recite(line.next()) }
  command = @show_for(telling, :recite(line), time_to_read_line) else return onward
  telling.obey(command, history.last_season, onward)
}

fn Show.ask_what_next(edit self, edit telling: Telling) -> Step {
  // With the output in a file or a pager, nobody at the keyboard would see the question.
  if @viewer.is_at_terminal and is_redirected() { return :leave(:quit) }
  command = @medium.ask(telling.script, edit @viewer) else return :leave(:quit)
  if command == :enter {
    return :leave(:history(History.invent(telling.script.story.seed +% 1), []))
  }

  telling.obey(command, history.last_season, :ask)
}

// Stays at the cue for this long, unless the telling is hurried. Returns any command typed.
fn Show.show_for(edit self, telling: Telling, cue: Cue, time: Duration) -> Command? {
  if telling.is_hurried {
    @medium.hurry_past(telling.script, cue, @viewer)
    return none
  }

  deadline = Clock.monotonic() + time
  @medium.show(telling.script, cue, @viewer)
  @medium.hold(telling.script, cue, edit @viewer, deadline)
}

fn time_on_screen(story: History, season: Size) -> Duration {
  if season == 0 { time_to_read_opening } else { pace.season_length(story.seasons[season].speech) }
}
