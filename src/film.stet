// The medium that redraws the screen. While it waits, it keeps the picture whole.
import io
import tasks
import ./chronicle
import ./history
import ./job { Job }
import ./layout { Sheet }
import ./medium { Cue, Medium, Script }
import ./projector { Projector, Slide }
import ./viewer { Command, Viewer }

const time_between_screen_checks = 250ms

pub type Film { projector: Projector, job: Job }

pub fn Film.new() -> Film {
  Film { job: Job.new(), projector: Projector.new(Sheet.of_output()) }
}

pub Film is Medium {
  fn open(edit self, script: Script, edit viewer: Viewer, time_to_read: Duration) -> Command? {
    io.write_stdout(projector.make_room(Sheet.of_output()))
    @projector.forget_screen()
    if script.passed_over.is_empty() { return none }

    deadline = Clock.monotonic() + time_to_read
    notice = Slide.notice(chronicle.passing_over(script.passed_over))
    @project(script, notice, viewer)
    @keep_up(script, notice, edit viewer, deadline)
  }

  fn show(edit self, script: Script, cue: Cue, viewer: Viewer) {
    @project(script, slide_for(cue), viewer)
  }

  // Each picture would be drawn over at once, so only the last one before the question is.
  fn hurry_past(edit self, script: Script, cue: Cue, viewer: Viewer) {
    if cue is :recite(line) and line.next() == :question { @show(script, cue, viewer) }
  }

  fn hold(
    edit self,
    script: Script,
    cue: Cue,
    edit viewer: Viewer,
    deadline: MonotonicTime?,
  ) -> Command? {
    @keep_up(script, slide_for(cue), edit viewer, deadline)
  }

  fn ask(edit self, script: Script, edit viewer: Viewer) -> Command? {
    @project(script, :ending(:question), viewer)
    @keep_up(script, :ending(:question), edit viewer, deadline: none)
  }

  fn recover_cursor(self) -> Text { projector.recover_cursor(Sheet.of_output()) }
}

fn slide_for(cue: Cue) -> Slide {
  match cue {
    :play(season) => :season(season, if season == history.last_season { :blank } else { :playing })
    :pause(season) | :visit(season) => :season(season, :paused)
    :recite(line) => :ending(line)
  }
}

// There is no hint for a viewer who can't type.
fn Film.project(edit self, script: Script, slide: Slide, viewer: Viewer) {
  shown: Slide = match slide {
    :season(season, _) if not viewer.can_interrupt() => :season(season, :blank)
    else => slide
  }

  io.write_stdout(@projector.show(script.story, script.entries, shown, Sheet.of_output()))
}

// Keeps a slide on the screen until a command is typed or the deadline comes.
fn Film.keep_up(
  edit self,
  script: Script,
  slide: Slide,
  edit viewer: Viewer,
  deadline: MonotonicTime?,
) -> Command? {
  loop {
    command = try @wait_for_line(script, slide, edit viewer, deadline)

    // Any line is echoed on the screen, even one that isn't a command.
    @projector.forget_screen()
    if command != :unknown { return command }
    @project(script, slide, viewer)
  }
}

// Keeps a slide whole and at the window's size, until a line is typed or the deadline comes.
fn Film.wait_for_line(
  edit self,
  script: Script,
  slide: Slide,
  edit viewer: Viewer,
  deadline: MonotonicTime?,
) -> Command? {
  loop {
    @restore(script, slide, viewer)
    next_check = Clock.monotonic() + time_between_screen_checks
    if deadline is some(end) and end <= next_check { return viewer.listen_until(end) }
    command = if deadline is none {
      viewer.ask_until(next_check)
    } else {
      viewer.listen_until(next_check)
    }

    if command is not none { return command }
    if tasks.is_canceled() or (deadline is none and viewer.has_left) { return none }
  }
}

// Draws the slide again if the window has changed, or a shell has had the screen since Ctrl-Z.
fn Film.restore(edit self, script: Script, slide: Slide, viewer: Viewer) {
  if @job.was_continued() {
    @projector.forget_screen()
  } else if @projector.fits(Sheet.of_output()) {
    return
  }

  @project(script, slide, viewer)
}
