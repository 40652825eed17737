// A way of printing a history. show.stet says when things happen, and a medium shows them.
// film.stet redraws the screen, and scroll.stet only adds lines.
import io
import ./chronicle { EndingLine, Entry }
import ./history { History }
import ./viewer { Command, Viewer }
import ./warnings { Warning }

// All that there is to tell. `passed_over` has the warnings that `w` left out on the way here.
pub data Script { story: History, entries: List<Entry>, passed_over: List<Warning> }

// A point that a telling has come to.
pub type Cue =
  | play(season: Size)
  | pause(season: Size)
  | visit(season: Size)  // The viewer has moved here, and it is paused.
  | recite(EndingLine)

pub trait Medium {
  // Starts a telling, and names the warnings that were passed over. If they get a screen of their
  // own, it is up for `time_to_read`, unless a command is typed first.
  open(edit self, script: Script, edit viewer: Viewer, time_to_read: Duration) -> Command?
    fails io.Error

  show(edit self, script: Script, cue: Cue, viewer: Viewer) fails io.Error

  // This takes the place of `show` when the telling won't wait at the cue.
  hurry_past(edit self, script: Script, cue: Cue, viewer: Viewer) fails io.Error

  // Stays at the cue until a command is typed or the deadline comes, and ignores other lines. With
  // no deadline, it takes a command from a pipe too, and gives up when the input ends.
  hold(
    edit self,
    script: Script,
    cue: Cue,
    edit viewer: Viewer,
    deadline: MonotonicTime?,
  ) -> Command? fails io.Error

  // Puts the last question. Returns the answer, or none if the input ends first.
  ask(edit self, script: Script, edit viewer: Viewer) -> Command? fails io.Error

  // Returns what to print to get the cursor back, if a write may have been cut short.
  recover_cursor(self) -> Text
}
