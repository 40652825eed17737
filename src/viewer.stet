// The person who is watching, and the lines that they type.
import io
import tasks

pub type Command =
  | enter  // An empty line.
  | skip
  | again
  | seed(u64)
  | quit
  | unknown

fn parse(line: [u8]) -> Command {
  word = (line.utf8() else return :unknown).trim().lower_ascii()
  match word {
    "" => :enter
    "s" | "skip" => :skip
    "a" | "again" => :again
    "q" | "quit" => :quit
    else => if word.to_u64() is some(seed) { :seed(seed) } else { :unknown }
  }
}

// Only lines from a terminal can interrupt a history. Those from a pipe or a file are all there
// from the start, so they wait for the end of one.
pub type Viewer { input: io.Reader, is_at_terminal: Bool, has_left: Bool = false }

pub fn Viewer.new() -> Viewer {
  Viewer { input: io.stdin(), is_at_terminal: Terminal.is_terminal(:input) }
}

pub fn Viewer.can_interrupt(self) -> Bool { @is_at_terminal and not @has_left }

// Returns the next command, or none once the input has ended.
pub fn Viewer.ask(edit self) -> Command? {
  if @has_left { return none }
  line = @input.read_line()
  @has_left = line is none
  parse(try line)
}

// Lets time pass until the deadline, unless a line is typed first.
pub fn Viewer.listen_until(edit self, deadline: MonotonicTime) -> Command? {
  if @can_interrupt() {
    // If the time runs out, any part of a line that has come is kept for the next call.
    command = tasks.limit_waits(time_until(deadline), () => @ask()) catch io.Error {
      reason: :busy | :canceled,
      ..,
    } {
      none
    }

    if not @has_left { return command }
  }

  _ = tasks.sleep(time_until(deadline))
  none
}

// However late it is, there is always a moment to look for a command.
fn time_until(deadline: MonotonicTime) -> Duration { max(deadline - Clock.monotonic(), 1ms) }

test "a command is one word or a seed, in any case" {
  expect ["", "  ", " Q ", "quit", "s", "SKIP", "a", "again", "42"].map(line => parse(line))
    == [:enter, :enter, :quit, :quit, :skip, :skip, :again, :again, :seed(42)]
  expect ["boat", "-1", "4 2", "18446744073709551616"].all(line => parse(line) == :unknown)
  expect parse([0xff]) == :unknown
}
