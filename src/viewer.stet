// The person who is watching, and the lines that they type.
import io
import tasks
import ./travel { Move, Year }

pub type Command =
  | enter  // An empty line.
  | skip
  | move(Move)
  | again
  | next_warning
  | seed(u64)
  | quit
  | unknown

fn parse(line: [u8]) -> Command {
  text = (line.utf8() else return :unknown).lower_ascii()
  match text.words().list() {
    [] => :enter
    ["s" | "skip"] => :skip
    ["n" | "next"] => :move(:next)
    ["b" | "back"] => :move(:back)
    ["y" | "year", number] if parse_year(number) is some(year) => :move(:to_year(year))
    ["a" | "again"] => :again
    ["w" | "warning"] => :next_warning
    ["q" | "quit"] => :quit
    [number] if number.to_u64() is some(seed) => :seed(seed)
    else => :unknown
  }
}

fn parse_year(number: Str) -> Year? { Year.of(try number.to_u64()) }

// Only lines from a terminal can interrupt a history. Those from a pipe or a file are all there
// from the start, so they wait until they are asked for.
pub type Viewer {
  input: io.Reader,
  pub readonly is_at_terminal: Bool,
  pub readonly has_left: Bool = false,
}

pub fn Viewer.new() -> Viewer {
  Viewer { input: io.stdin(), is_at_terminal: Terminal.is_terminal(:input) }
}

pub fn Viewer.can_interrupt(self) -> Bool { @is_at_terminal and not @has_left }

// Returns the next command, or none once the input has ended.
pub fn Viewer.ask(edit self) -> Command? {
  if @has_left { return none }
  line = @input.read_line()
  @has_left = line is none
  parse(try line)
}

// Does the same, but gives up at the deadline. Any part of a line is kept for the next call.
pub fn Viewer.ask_until(edit self, deadline: MonotonicTime) -> Command? {
  tasks.limit_waits(time_until(deadline), () => @ask()) catch io.Error {
    reason: :busy | :canceled,
    ..,
  } {
    none
  }
}

// Lets time pass until the deadline, unless a line is typed first.
pub fn Viewer.listen_until(edit self, deadline: MonotonicTime) -> Command? {
  if @can_interrupt() {
    command = @ask_until(deadline)
    if not @has_left { return command }
  }

  _ = tasks.sleep(time_until(deadline))
  none
}

// However late it is, there is always a moment to look for a command.
fn time_until(deadline: MonotonicTime) -> Duration { max(deadline - Clock.monotonic(), 1ms) }

test "a command is one word or a seed, in any case" {
  expect ["", "  ", " Q ", "quit", "s", "SKIP", "a", "again", "42"].map(line => parse(line))
    == [:enter, :enter, :quit, :quit, :skip, :skip, :again, :again, :seed(42)]
  expect ["boat", "-1", "4 2", "18446744073709551616"].all(line => parse(line) == :unknown)
  expect parse(each("w", " W ", "warning", "WARNING")) == :next_warning
  expect parse("w coal") == :unknown
  expect parse([0xff]) == :unknown
}

test "a move is next, back, or a year from 0 to 300" {
  expect parse(each("n", "NEXT")) == :move(:next) and parse(each(" B", "back")) == :move(:back)
  expect ["y 0", " YEAR  78 ", "y 300"].map(line => parse(line))
    == [:move(:to_year(0)), :move(:to_year(78)), :move(:to_year(300))]
  for line in ["y", "year", "y 301", "y -1", "y78", "y 7 8", "y 18446744073709551615", "n 2"] {
    expect parse(line) == :unknown
  }
}
