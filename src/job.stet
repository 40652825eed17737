// This program as a shell's job, which Ctrl-Z stops and `fg` continues.
import tasks

// Killing a stopped job continues it too. This is time for that signal to cancel the show.
const time_to_be_killed = 50ms

// `level` is where the signals arrive, or none if they couldn't be caught.
pub type Job { level: Int? }

// Watches until the program ends. `sockets.receive_signals` would do this too, but it can catch any
// signal, so the program would need more access.
pub fn Job.new() -> Job {
  // Nothing else needs the signal kept from it. `ms` is the time to clean up before a signal ends
  // the program, which this one never does.
  :held(level, _) = Signals.catch([:cont], mutes: false, ms: 0) else return Job { level: none }
  Job { level }
}

// Returns whether the program has been continued since this was last asked, and is to go on.
pub fn Job.was_continued(self) -> Bool {
  level = @level else return false
  has_signal = Signals.received(level, ms: 0) is :ok(_)  // This only looks, and doesn't wait.
  has_signal and tasks.sleep(time_to_be_killed) is :woke
}
